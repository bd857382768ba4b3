import test_tabs { css, open_tab }
import ../helpers { place }

test "the trace lists an event's steps in order, and a click goes to one" with test_tabs {
  tab = open_tab("/")
  expect tab.texts(css("#trace .ahead .tag"))[..5] == ["event", "fire", "exit", "enter", "done"]
  expect tab.texts(css("#trace .ahead .summary"))[..5]
    == ["door_closed", "Open → Shut", "Open", "Shut", "Idle · Shut · Dry"]
  tab.click(css("#trace .summary", text: "Open → Shut"))
  expect place(tab) == "10 / 71"
  expect tab.texts(css("[aria-current=step] .summary")) == ["Open → Shut"]
}
