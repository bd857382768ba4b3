test end_of_change {
  "speed = 60", "speed = 50", 0 => 9
  "a\nc", "a\nb\nc", 2          => 4
  "a\nb\nc", "a\nc", 4          => 2
  "a\nb\nc", "a\nc", 3          => 1
  "1200", "120", 4              => 3
  "1200", "120", 0              => 2
  "# ũ!", "# é!", 0             => 4
  "state A", "", 7              => 0
  "", "state A", 0              => 7
}
