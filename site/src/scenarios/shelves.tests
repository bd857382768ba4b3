import ../fixtures { chart_of, endless_pair, pair }
import ./verdicts { judge }
import ./wording { refusal_text }

fn boot_and_pair() -> Shelf {
  var shelf = Shelf()
  shelf.keep("Boot", [], chart_of(pair))
  shelf.keep("Pair", ["a", "b"], chart_of(pair))
  shelf
}

fn Shelf.names(self) -> List<Text> { @all.map(scenario => scenario.name) }

test "a name that's taken, blank or too long is refused, for keeping and for renaming" {
  (typed, message) = each(
    (" Boot ", "There's already a scenario called “Boot”."),
    ("\u{a0}Boot\u{3000}", "There's already a scenario called “Boot”."),
    ("", "A scenario needs a name."),
    (" \t\u{a0}", "A scenario needs a name."),
  )

  var shelf = boot_and_pair()
  expect shelf.keep(typed, [], chart_of(pair)) fails refusal
    and refusal_text(refusal, []) == message
  expect shelf.rename(1, typed) fails refusal and refusal_text(refusal, []) == message
  expect shelf.keep("x".repeat(61), [], chart_of(pair)) fails Refusal.long_name
  expect shelf.rename(1, "x".repeat(61)) fails Refusal.long_name
  expect shelf == boot_and_pair()
}

test "a name is trimmed, is measured in characters, and may stay as it is" {
  var shelf = boot_and_pair()
  shelf.keep(" {"é".repeat(60)} ", [], chart_of(pair))
  shelf.rename(0, " Boot ")
  shelf.rename(1, " boot")
  expect shelf.names() == ["Boot", "boot", "é".repeat(60)]
}

test "the 30th scenario is kept, and a 31st only once another is removed" {
  var shelf = boot_and_pair()
  for count in 3..=30 { shelf.keep("{count}", [], chart_of(pair)) }
  expect shelf.keep("31", [], chart_of(pair)) fails Refusal.full
  shelf.remove(1)
  shelf.keep("31", [], chart_of(pair))
  expect shelf.names()[..2] == ["Boot", "3"] and shelf.names()[29] == "31"
}

test "a run with a refused event, or one that's given up, is neither kept nor accepted" {
  (source, message) = each(
    (pair.replace("a, b", "a"), "event 2, b, is refused, since it isn't a button or a sensor."),
    ("{endless_pair}", "it's given up in event 2, b, since signals keep coming."),
  )

  var shelf = boot_and_pair()
  expect shelf.keep("Again", ["a", "b"], chart_of(source)) fails refusal
    and refusal_text(refusal, ["a", "b"]) == "This run can't be kept: {message}"
  expect shelf.accept(1, chart_of(source)) fails Refusal.cannot_run(_)
  expect shelf == boot_and_pair()
}

test "accepting changes one scenario, which then expects the new variables too" {
  chart = chart_of(pair.replace("n = 0", "n = 1, new = on"))
  var shelf = boot_and_pair()
  shelf.accept(1, chart)
  expect shelf.all.map(it => judge(it.events, it.expected, chart, []) is :passes) == [false, true]
  expect shelf.all[1].expected.variables.map(gauge => gauge.name) == ["n", "new"]
}
