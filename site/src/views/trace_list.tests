import test_tabs { css, open_tab, wait }
import ../helpers { place }

test "the trace lists an event's steps in order, and a click goes to one" with test_tabs {
  tab = open_tab("/")
  expect tab.texts(css("#trace .ahead .tag"))[..5] == ["event", "fire", "exit", "enter", "done"]
  expect tab.texts(css("#trace .ahead .summary"))[..5]
    == ["door_closed", "Open → Shut", "Open", "Shut", "Idle · Shut · Dry"]
  tab.click(css("#trace .summary", text: "Open → Shut"))
  expect place(tab) == "10 / 71"
  expect tab.texts(css("[aria-current=step] .summary")) == ["Open → Shut"]
}

test "the trace scrolls to the current step, forward and back" with test_tabs {
  tab = open_tab("/")
  for step in ["63", "2"] {
    tab.type("Step", step)
    wait(1s)
    (list, row) = (tab.bounding_box(css("#trace")), tab.bounding_box(css("[aria-current=step]")))
    expect list.y <= row.y and row.y + row.height <= list.y + list.height
  }
}
