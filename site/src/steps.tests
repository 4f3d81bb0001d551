// The steps that the page tests share.
import test_tabs { BrowserTab, css, open_tab }

pub fn open_flight(title: Str) -> BrowserTab {
  tab = open_tab("/")
  tab.click(title)
  tab
}

// Answers one question for each item, which is a time to type or a choice to pick.
pub fn answer(tab: BrowserTab, replies: [Str]) {
  for reply in replies {
    if reply[0].is_digit() { tab.type("Time, 24-hour", reply) } else { tab.click(reply) }
    tab.click("Continue")
  }
}

pub fn text_of(tab: BrowserTab, selector: Str) -> Text { tab.texts(css(selector)).join(" | ") }

pub fn asked(tab: BrowserTab) -> Text { text_of(tab, "#question") }
