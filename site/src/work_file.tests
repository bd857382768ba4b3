import ./fixtures { chart_of }
import ./machine/random_charts { random_chart_text }
import ./samples { without_interlock }

const source = "button a var n = 7 state A"

fn work_with(count: Int, events: [Text]) -> Work {
  var work = Work { draft: source, source, queue: queue_of(events) }
  work.watches.push(Watch { text: "in A", is_on: false })
  for at in 0..count { work.scenarios.keep("No. {at}", events, chart_of(source)) }

  work
}

fn refusal_of(text: Str) -> Text {
  _ = read_file(text) catch problem { return problem_text(problem) }
  "Opened"
}

test "a file gives back the work, whatever has been typed" (
  seed: u64,
  draft: Text,
  names: List<Text>,
  watch: Watch,
) {
  var work = Work { draft, source: random_chart_text(seed), watches: [watch] }
  for at, name in names {
    work.queue = queue_of(work.events() + ["e{name.size % 3}"])
    if at >= 20 { break }
    work.scenarios.keep(name, work.events(), chart_of(work.source)) catch _ { continue }
  }

  expect read_file(write_file(work)) == work
}

test "a file from before there was “Only at rest” opens, with it unticked" {
  text = `{"kind":"washer-statechart-work","draft":"state A","source":"state A","queue":[],`
    + `"watches":[{"text":"in A","is_on":true}],"scenarios":[]}`
  expect read_file(text).watches == [Watch { text: "in A", is_only_at_rest: false }]
}

test "a file at every limit is opened" {
  work = work_with(30, List<Text>.filled(60, "a"))
  expect read_file(write_file(work)) == work
}

test "a file that's cut short anywhere is refused" {
  text = write_file(work_with(2, ["a"]))
  for size in 0..text.size { expect read_file(text[..size]) fails _ }
  expect refusal_of(text[..text.size / 2]) == "It's damaged."
}

test "a file of another kind is refused" {
  whole = write_file(work_with(1, []))
  for text in [
    "",
    without_interlock,
    "[]",
    json.encode(work_with(1, [])),
    whole.replace("washer", "dryer"),
  ] {
    expect refusal_of(text) == "It isn't a file that “Save to a file” made."
  }
}

test "a file that the page couldn't have made is refused" {
  (from, to) = each(
    ("No. 1", "No. 0"),
    ("No. 1", " No. 0"),
    ("No. 1", ""),
    ("scenarios", "scenarioz"),
    ("is_on", "is_om"),
    (`"queue":["a"],`, ""),
    (`"events":["a"]`, `"events":[]`),
    (`"watches":[`, `"watches":[{"text":"in A"},`),
    ("[7]", "[7,7]"),
    ("[7]", "[1000000]"),
    ("[0]", "[-1]"),
    ("[0]", "[1]"),
  )

  expect refusal_of(write_file(work_with(2, ["a"])).replace(from, to)) == "It's damaged."
}

test "a file that's over a limit is refused, and says which" {
  var contents = json.decode<Contents>(write_file(work_with(30, [])))
  expect refusal_of(json.encode(contents).replace("No. 7", "x".repeat(61)))
    == "It has a scenario's name of more than 60 characters."

  states = List.filled_by(61, at => "state S{at}").join(" ")
  expect refusal_of(json.encode(Contents { ..contents, draft: states, source: states }))
    == "Its chart can't run. A chart can have at most 60 states."

  contents.scenarios.push(Scenario { ..contents.scenarios[0], name: "One more" })
  expect refusal_of(json.encode(contents)) == "It has more than 30 scenarios."

  long = List<Text>.filled(61, "a")
  for work in [work_with(0, long), Work { ..work_with(1, long), queue: [] }] {
    expect refusal_of(write_file(work)) == "It has a queue of more than 60 events."
  }
}
