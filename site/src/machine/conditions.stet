// The sums and conditions that guards, actions and watches are made of.

// States and variables are known by their positions in the chart.
pub type StateId = Size
pub type VariableId = Size

pub const max_number = 999_999

// What a variable holds. A switch is 1 when it's on, and 0 when it's off.
pub type Number = Int where -max_number <= it <= max_number

pub type Operand = constant(Number) | variable(VariableId)
pub data Term { operand: Operand, is_subtracted: Bool = false }
pub data Sum { terms: List<Term> }

pub table Comparison | sign: Str {
  equal              | "=="
  unequal            | "!="
  less               | "<"
  at_most            | "<="
  greater            | ">"
  at_least           | ">="
}

pub type Condition =
  | in_state(StateId)
  | switched_on(VariableId)
  | compare(Sum, Comparison, Sum)
  | opposite(Condition)
  | all_of(List<Condition>)
  | any_of(List<Condition>)

// This and `is_met` say what a sum and a condition mean. A claim needs an answer for any position,
// so one that isn't in the chart counts as 0 or as inactive. The code would panic there.
pub spec fn Sum.worth(self, values: [Number]) -> Int {
  @terms.sum(term => (if term.is_subtracted { -1 } else { 1 }) * term.operand.worth(values))
}

spec fn Operand.worth(self, values: [Number]) -> Int {
  match self {
    :constant(number) => number
    :variable(id) => values.get(id) else 0
  }
}

pub spec fn Condition.is_met(self, active: [Bool], values: [Number]) -> Bool {
  match self {
    :in_state(state) => active.get(state) == true
    :switched_on(variable) => (values.get(variable) else 0) != 0
    :compare(left, comparison, right) => {
      excess = left.worth(values) - right.worth(values)
      if excess < 0 {
        comparison is :less | :at_most | :unequal
      } else if excess > 0 {
        comparison is :greater | :at_least | :unequal
      } else {
        comparison is :equal | :at_most | :at_least
      }
    }
    :opposite(inner) => not inner.is_met(active, values)
    :all_of(parts) => every part in parts { part.is_met(active, values) }
    :any_of(parts) => any part in parts { part.is_met(active, values) }
  }
}

pub fn Sum.total(self, values: [Number]) -> Int {
  claim result == @worth(values)

  @terms.sum(term => {
    value: Int = match term.operand {
      :constant(number) => number
      :variable(id) => values[id]
    }

    if term.is_subtracted { -value } else { value }
  })
}

fn Comparison.holds(self, left: Int, right: Int) -> Bool {
  match self {
    :equal => left == right
    :unequal => left != right
    :less => left < right
    :at_most => left <= right
    :greater => left > right
    :at_least => left >= right
  }
}

pub fn Condition.holds(self, active: [Bool], values: [Number]) -> Bool {
  claim result == @is_met(active, values)

  match self {
    :in_state(state) => active[state]
    :switched_on(variable) => values[variable] != 0
    :compare(left, comparison, right) => comparison.holds(left.total(values), right.total(values))
    :opposite(inner) => not inner.holds(active, values)
    :all_of(parts) => parts.all(part => part.holds(active, values))
    :any_of(parts) => parts.any(part => part.holds(active, values))
  }
}

pub fn Condition.reads(self, variable: VariableId) -> Bool {
  match self {
    :in_state(_) => false
    :switched_on(switch) => switch == variable
    :compare(left, _, right) =>
      (left.terms + right.terms).any(term => term.operand == :variable(variable))
    :opposite(inner) => inner.reads(variable)
    :all_of(parts) | :any_of(parts) => parts.any(part => part.reads(variable))
  }
}
