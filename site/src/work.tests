test "a line is found in the draft among others that read the same, unless it has been changed" {
  work = Work { source: "a\nsame\nb\nsame", draft: "new\na\nsame\nB\nnew\nsame" }
  expect [1, 2, 3, 4].map(line => work.draft_line(line)) == [2, 3, 3, 6]
}
