// Reads conditions, such as `water > 0 and not in Locked`, and actions, such as `valve = on`.
import ../machine/charts { Action, Chart, Effect, Event, Guard, Variable }
import ../machine/conditions {
  Comparison, Condition, Number, Operand, StateId, Sum, Term, VariableId, max_number,
}
import ./tokens { Mistake, Reader }

const max_nesting = 20

// What the names in a chart stand for.
pub data Names { states: List<Text>, variables: List<Variable> = [], events: List<Event> = [] }

// Reads a condition that stands by itself, as a watch does.
pub fn parse_condition(text: Str, chart: Chart) -> Guard {
  names = Names { states: chart.states.map(state => state.name), variables: chart.variables }
  var reader = Reader(text)
  guard = read_guard(edit reader, names)
  if not reader.is_at_end() { fail reader.expected("“and” or “or”") }
  guard
}

pub fn read_guard(edit reader: Reader, names: Names) -> Guard {
  start = reader.position
  condition = read_any_of(edit reader, names, 0)
  Guard { text: reader.text_since(start), condition }
}

fn read_any_of(edit reader: Reader, names: Names, depth: Int) -> Condition fails Mistake {
  var parts: List<Condition> = [read_all_of(edit reader, names, depth)]
  while reader.eat("or") { parts.push(read_all_of(edit reader, names, depth)) }
  if parts is [only] { only } else { :any_of(parts) }
}

fn read_all_of(edit reader: Reader, names: Names, depth: Int) -> Condition fails Mistake {
  var parts: List<Condition> = [read_test(edit reader, names, depth)]
  while reader.eat("and") { parts.push(read_test(edit reader, names, depth)) }
  if parts is [only] { only } else { :all_of(parts) }
}

fn read_test(edit reader: Reader, names: Names, depth: Int) -> Condition fails Mistake {
  if depth > max_nesting {
    fail Mistake { message: "This condition is nested too deeply.", at: reader.previous() }
  }

  if reader.eat("not") { return :opposite(read_test(edit reader, names, depth + 1)) }
  if reader.eat("in") { return :in_state(read_state(edit reader, names)) }
  if reader.eat("(") {
    inner = read_any_of(edit reader, names, depth + 1)
    reader.demand(")")
    return inner
  }

  if names.variables.any(variable => variable.is_switch and variable.name == reader.peek()) {
    return read_switch_test(edit reader, names)
  }

  left = read_sum(edit reader, names)
  for comparison in Comparison.all {
    if reader.eat(comparison.sign) {
      return :compare(left, comparison, read_sum(edit reader, names))
    }
  }

  fail reader.expected("a comparison such as “> 0”")
}

// A switch can be tested by its name alone, or as in `valve == off`.
fn read_switch_test(edit reader: Reader, names: Names) -> Condition {
  is_on = Condition.switched_on(read_variable(edit reader, names))
  wants_on = if reader.eat("==") {
    read_on_or_off(edit reader)
  } else if reader.eat("!=") {
    not read_on_or_off(edit reader)
  } else {
    true
  }

  if wants_on { is_on } else { :opposite(is_on) }
}

pub fn read_action(edit reader: Reader, names: Names) -> Action {
  start = reader.position
  effect = read_effect(edit reader, names)
  Action { text: reader.text_since(start), effect }
}

fn read_effect(edit reader: Reader, names: Names) -> Effect {
  if reader.eat("raise") { return :raise(read_event(edit reader, names)) }

  variable = read_variable(edit reader, names)
  reader.demand("=")
  if not names.variables[variable].is_switch {
    return :assign(variable, read_sum(edit reader, names))
  }

  setting = if read_on_or_off(edit reader) { 1 } else { 0 }
  :assign(variable, Sum { terms: [Term { operand: :constant(setting) }] })
}

fn read_sum(edit reader: Reader, names: Names) -> Sum {
  var terms: List<Term> = [Term { operand: read_operand(edit reader, names) }]
  while reader.eat("+") or reader.eat("-") {
    is_subtracted = reader.previous().text == "-"
    terms.push(Term { operand: read_operand(edit reader, names), is_subtracted })
  }

  Sum { terms }
}

fn read_operand(edit reader: Reader, names: Names) -> Operand {
  if reader.is_at_digits() or reader.peek() == "-" { return :constant(read_number(edit reader)) }

  variable = read_variable(edit reader, names)
  if names.variables[variable].is_switch {
    name = reader.previous()
    fail Mistake {
      message: "“{name.text}” is on or off, so it can't be used as a number.",
      at: name,
    }
  }

  :variable(variable)
}

pub fn read_number(edit reader: Reader) -> Number {
  sign = if reader.eat("-") { "-" } else { "" }
  digits = reader.digits()
  if "{sign}{digits.text}".to_int() is some(whole) and Number.of(whole) is some(number) {
    return number
  }

  fail Mistake { message: "Write a whole number of at most {max_number}.", at: digits }
}

fn read_on_or_off(edit reader: Reader) -> Bool {
  if reader.eat("on") { return true }
  if reader.eat("off") { return false }
  fail reader.expected("“on” or “off”")
}

pub fn read_state(edit reader: Reader, names: Names) -> StateId {
  name = reader.name("a state")
  names.states.find(name.text)
    else fail Mistake { message: "There's no state called “{name.text}”.", at: name }
}

fn read_variable(edit reader: Reader, names: Names) -> VariableId {
  name = reader.name("a variable")
  if names.variables.find_where(variable => variable.name == name.text) is some(id) { return id }

  advice = if names.states.has(name.text) {
    " To test the state, write “in {name.text}”."
  } else {
    ""
  }

  fail Mistake { message: "There's no variable called “{name.text}”.{advice}", at: name }
}

pub fn read_event(edit reader: Reader, names: Names) -> Text {
  name = reader.name("an event")
  if names.events.any(event => event.name == name.text) { return name.text }
  fail Mistake {
    message: "There's no event called “{name.text}”. List it above, as a button, a sensor or a signal.",
    at: name,
  }
}
