fn constant(number: Number) -> Sum { Sum { terms: [Term { operand: :constant(number) }] } }

test "a sum adds and subtracts its terms" {
  sum = Sum {
    terms: [Term { operand: :variable(1) }, Term { operand: :constant(3), is_subtracted: true }],
  }

  expect sum.total([100, 10]) == 7
}

test "each comparison is right below, at and above its limit" {
  answers = Comparison.all.map(comparison => {
    [4, 5, 6]
      .map(n => if Condition.compare(constant(n), comparison, constant(5)).holds([], []) {
        "y"
      } else {
        "n"
      })
      .join("")
  })

  expect answers == ["nyn", "yny", "ynn", "yyn", "nny", "nyy"]
}

test "conditions combine as logic does" (is_active: Bool, is_on: Bool) {
  values: List<Number> = [if is_on { 1 } else { 0 }]
  parts: List<Condition> = [:in_state(0), :opposite(:switched_on(0))]
  expect Condition.all_of(parts).holds([is_active], values) == (is_active and not is_on)
  expect Condition.any_of(parts).holds([is_active], values) == (is_active or not is_on)
}
