import ./fixtures { chart_of }

test "a line is found in the draft among others that read the same, unless it has been changed" {
  work = Work { source: "a\nsame\nb\nsame", draft: "new\na\nsame\nB\nnew\nsame" }
  expect [1, 2, 3, 4].map(line => work.draft_line(line)) == [2, 3, 3, 6]
}

test "work that was saved before there were scenarios opens with none" {
  saved = `{"draft":"state A","source":"state A","queue":[{"id":1,"event":"a"}],"watches":[]}`
  expect read_saved(saved) is some(work)
    and work.events() == ["a"]
    and work.scenarios.all.is_empty()
}

test "a watch that was saved before there was “Only at rest” has it unticked" {
  saved = `{"draft":"state A","source":"state A","watches":[{"text":"in A","is_on":false}]}`
  expect read_saved(saved)?.watches
    == [Watch { text: "in A", is_on: false, is_only_at_rest: false }]
}

test "saved scenarios are read back, unless the page couldn't have made them" {
  source = "button a var n = 7 state A"
  var work = Work { draft: source, source }
  for name in ["One", "Two"] { work.scenarios.keep(name, ["a"], chart_of(source)) }

  saved = json.encode(work)
  expect read_saved(saved) == work

  (from, to) = each(
    ("Two", "One"),
    ("Two", ""),
    (`["a"]`, `["a","a"]`),
    ("[7]", "[]"),
    ("[7]", "[1000000]"),
    ("[0]", "[1]"),
  )

  expect read_saved(saved.replace(from, to)) is none
}
