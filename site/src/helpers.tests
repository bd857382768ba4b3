import test_tabs { BrowserTab, css }

pub fn lit_states(tab: BrowserTab) -> List<Text> {
  tab.texts(css(".state.active[data-kind=leaf] > .name"))
}

pub fn place(tab: BrowserTab) -> Text { tab.texts(css(".count")).join("") }

pub fn sentence(tab: BrowserTab) -> Text { tab.texts(css(".sentence")).join("") }

pub fn queued(tab: BrowserTab) -> List<Text> { tab.texts(css(".queued .event")) }

pub fn choose(tab: BrowserTab, title: Str) {
  tab.click("Experiments")
  tab.click(css("[role=menuitemradio]", text: title))
}
