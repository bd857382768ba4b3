import test_tabs { BrowserTab, css }

pub fn lit_states(tab: BrowserTab) -> List<Text> {
  tab.texts(css(".state.active[data-kind=leaf] > .name"))
}

pub fn place(tab: BrowserTab) -> Text { tab.texts(css(".count")).join("") }

pub fn sentence(tab: BrowserTab) -> Text { tab.texts(css(".sentence")).join("") }

pub fn queued(tab: BrowserTab) -> List<Text> { tab.texts(css(".queued .event")) }

pub fn choose(tab: BrowserTab, title: Str) {
  tab.click("Experiments")
  tab.click(css("[role=menuitemradio]", text: title))
}

// Whether all of the target's height shows, both in the box that scrolls it and in a window that's
// this high. Scrolling goes by whole pixels.
pub fn is_in_view(tab: BrowserTab, target: Str, within: Str, window_height: Int = 720) -> Bool {
  (inner, outer) = (tab.bounding_box(target), tab.bounding_box(within))
  inner.y > max(outer.y, 0.0) - 1.0
    and inner.y + inner.height < min(outer.y + outer.height, F64(window_height)) + 1.0
}
