const washer_names = Names {
  states: ["", "Open", "Locked"],
  variables: [
    Variable { name: "water", initial: 0, is_switch: false },
    Variable { name: "valve", initial: 0, is_switch: true },
  ],
  events: [Event { name: "lock", origin: :signal }],
}

// Reads a condition, and tests it with the door open, 40 of water and the valve on.
fn answer(text: Str) -> Text {
  var reader = Reader(text)
  guard = read_guard(edit reader, washer_names) catch mistake { return mistake.message }
  "{guard.condition.holds([true, true, false], [40, 1])}"
}

fn action_from(text: Str) -> Action {
  var reader = Reader(text)
  read_action(edit reader, washer_names)
}

test "not binds tighter than and, and and tighter than or" {
  expect answer("water > 0 and not in Locked") == "true"
  expect answer("in Open or valve and in Locked") == "true"
  expect answer("(in Open or valve) and in Locked") == "false"
  expect answer("not in Open and in Locked") == "false"
}

test "sums are worked out from the left, and switches compare with on and off" {
  expect answer("water - 30 - 5 == 10 + -5") == "true"
  expect answer("valve == on and valve != off") == "true"
  expect answer("valve == off or valve != on") == "false"
}

test "a mistake in a condition is explained" {
  expect answer("") == "Expected a variable, but the text ends here."
  expect answer("water") == "Expected a comparison such as “> 0”, but the text ends here."
  expect answer("in Shut") == "There's no state called “Shut”."
  expect answer("Open") == "There's no variable called “Open”. To test the state, write “in Open”."
  expect answer("water > valve") == "“valve” is on or off, so it can't be used as a number."
  expect answer("water > 1000000") == "Write a whole number of at most 999999."
  expect answer("water ≥ 1") == "Expected a comparison such as “> 0”, but found “≥”."
  expect answer("(".repeat(5000)) == "This condition is nested too deeply."
}

test "an action raises an event or sets a variable, and its text is tidied" {
  expect action_from("raise   lock") == Action { text: "raise lock", effect: :raise("lock") }
  expect action_from("water=water+1 # One more.").text == "water = water + 1"
  expect action_from("valve = 1") fails Mistake {
    message: "Expected “on” or “off”, but found “1”.",
    ..,
  }

  expect action_from("raise alarm") fails Mistake { .. }
}

test "each sign is read as the comparison that it stands for" {
  limit = each(39, 40, 41)
  for (sign, expected) in [
    ("==", 40 == limit), ("!=", 40 != limit), ("<", 40 < limit), ("<=", 40 <= limit),
    (">", 40 > limit), (">=", 40 >= limit),
  ] {
    expect answer("water {sign} {limit}") == "{expected}"
  }
}
