import ../samples

fn mistake_in(text: Str) -> Text {
  _ = parse_chart(text) catch mistake { return "{mistake.at.line}: {mistake.message}" }
  "none"
}

test "the washer's states nest as they're written" {
  chart = parse_chart(samples.without_interlock)
  inside_running = chart.states.filter(state => chart.states[state.parent].name == "Running")
  expect inside_running.map(state => "{state.name} {state.kind.name}")
    == ["Filling leaf", "Draining leaf", "Spinning leaf", "Washing region"]
  expect chart.states[1].kind == :parallel
  expect chart.events.count(event => event.origin == :sensor) == 6
}

test "a transition has an event, and may have a guard, actions and a target" {
  chart = parse_chart(
    `button go  var n = -2  state A { on go [n<0] / n = 1, raise go -> history B  on go }  state B`
  )
  [full, bare] = chart.transitions else panic("there are two")
  expect full.guard?.text == "n < 0" and full.target == Target { state: 2, history: :shallow }
  expect full.actions.map(action => action.text) == ["n = 1", "raise go"]
  expect bare == Transition { source: 1, event: "go", line: 1 }
  expect chart.variables == [Variable { name: "n", initial: -2, is_switch: false }]
}

test "a mistake is explained, with its line" {
  expect mistake_in("") == "1: Expected a state, but the text ends here."
  expect mistake_in("state A\n\nstate A") == "3: There's already a state called “A”."
  expect mistake_in("button a\nsensor a") == "2: There's already an event called “a”."
  expect mistake_in("var a = 1, a = on") == "1: There's already a variable called “a”."
  expect mistake_in("state on") == "1: Expected a name for the state, but found “on”."
  expect mistake_in("button go\nstate A \{ on go -> B }") == "2: There's no state called “B”."
  expect mistake_in(`state A {`).ends_with("the “}” that closes A, but the text ends here.")
}

// The text from the token that a mistake points at, to the end of its one line.
fn text_from_mistake(text: Str) -> Text {
  _ = parse_chart(text) catch mistake { return text[mistake.at.start..] }
  ""
}

test "actions after the arrow are refused at their slash, and are said to go before it" {
  late = `button a var n = 0 state A { on a -> B / n = 1 } state B`
  expect mistake_in(late) == "1: Actions go before the arrow, as in “on a / n = 1 -> B”."
  expect text_from_mistake(late) == `/ n = 1 } state B`
  expect mistake_in(late.replace("-> B", "/ n = 2 -> deep history B")) == mistake_in(late)
  expect mistake_in(`button a var n = 0 state A { on a / n = 1 -> B } state B`) == "none"
}

test "a name with another letter is refused at that letter, and is told what it may have" {
  (text, letter) = each(
    ("button a state Tür", "ü"),
    ("state Über", "Ü"),
    ("state Tu\u{308}r", "\u{308}"),
    ("state T state Tür", "ü"),
    ("var größe = 0 state A", "ö"),
    ("button onü state A", "ü"),
    (`button a state A { on a -> 门 }`, "门"),
  )

  expect mistake_in(text)
    == "1: A name may only have the letters A to Z in either case, digits and underscores, "
      + "so it can't have “{letter}”."
  expect text_from_mistake(text).starts_with(letter)
}

test "a sign, a comment or a letter that stands apart isn't taken for part of a name" {
  expect mistake_in("state Tuer_2# Tür") == "none"
  expect mistake_in(`button a state A { on a→A }`).starts_with("1: Expected “on”")
  expect mistake_in("state T ü").starts_with("1: Expected “state”")
  expect mistake_in("state T\n       ü").starts_with("2: Expected “state”")
}

test "a chart can reach its limits, but not pass them" {
  states = List.filled_by(60, i => "state S{i} ").join("")
  expect mistake_in(states) == "none"
  expect mistake_in("{states} state Extra") == "1: A chart can have at most 60 states."
  expect mistake_in("button go state A \{ {"on go ".repeat(120)} }") == "none"
  expect mistake_in("button go state A \{ {"on go ".repeat(121)} }")
    == "1: A chart can have at most 120 transitions."
}

test "half-typed text is read or refused, and never panics" (at: u16, cut: u8, typed: Text) {
  text = samples.without_interlock
  start = Int(at) * 37 % text.size
  end = min(start + cut, text.size)
  _ = mistake_in("{text[..start]}{typed}{text[end..]}")
}

test "several entry or exit lines add up, in the order that they're written" {
  state = parse_chart(
    `var n = 0  state A { entry / n = 1, n = 2  exit / n = 3  entry / n = 4  exit / n = 5, n = 6 }`
  ).states[1]
  expect state.entry.map(action => action.text) == ["n = 1", "n = 2", "n = 4"]
  expect state.exit.map(action => action.text) == ["n = 3", "n = 5", "n = 6"]
}

test "a switch starts as it's declared" {
  expect parse_chart("var a = on, b = off  state A").variables == [
    Variable { name: "a", initial: 1, is_switch: true },
    Variable { name: "b", initial: 0, is_switch: true },
  ]
}
