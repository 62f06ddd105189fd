// Helpers for the page tests.
import test_tabs { BrowserTab, css, open_tab }

// The page is slow to run at a screen's rate, and looks the same at this one.
pub fn tune_in() -> BrowserTab {
  tab = open_tab("/")
  tab.set_frame_rate(5)
  tab
}

pub fn paused_at(minute: Int) -> BrowserTab {
  tab = tune_in()
  tab.click("Pause")
  tab.type("Time of morning", "{minute}")
  tab
}

pub fn text_of(tab: BrowserTab, selector: Str) -> Text { tab.texts(css(selector)).join(" | ") }
