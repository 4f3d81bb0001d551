// The page never looks saved when it isn't.
import test_tabs { BrowserTab, css }
import ./steps { answer, lisbon_replies, open_flight, text_of }

with test_tabs

const warning = "Your changes aren't saved, and a reload will lose them."

fn is_warned(tab: BrowserTab) -> Bool {
  while tab.is_visible("Dismiss") { tab.click("Dismiss") }
  tab.has_text(css("body"), warning)
}

test "while storage is full every page says so, until a save succeeds" {
  tab = open_flight("TN 412 to Lisbon")
  tab.set_storage_full(true)
  for reply in lisbon_replies {
    answer(tab, [reply])
    expect is_warned(tab)
  }

  statement = text_of(tab, ".statement")
  tab.click("Copy statement")
  expect tab.copied() == tab.texts(css(".statement p")).join("\n")
  tab.click("All flights")
  expect is_warned(tab)

  tab.click("TN 412 to Lisbon")
  tab.set_storage_full(false)
  expect is_warned(tab)
  tab.type("Remarks (optional)", "The tug came late")
  expect not is_warned(tab)
  tab.reload()
  expect text_of(tab, ".statement") == "{statement} Remarks: The tug came late"
}
