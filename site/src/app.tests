import test_tabs { css, open_tab }

test "the diagram lights the states that are active" with test_tabs {
  tab = open_tab("/")
  expect tab.texts(css(".state.active > .name"))
    == ["Washer", "Program", "Idle", "Door", "Open", "Drum", "Dry"]
}
