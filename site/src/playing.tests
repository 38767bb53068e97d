// Helpers for the page tests.
import test_tabs { BrowserTab, css, open_tab }

// Sound needs Chromium, where a whole ride takes many times as long as in the simulated browser.
pub fn open_muted(address: Str = "/") -> BrowserTab {
  tab = open_tab(address)
  tab.click("Sound")
  tab
}

pub fn lay(tab: BrowserTab, words: Str) {
  for word in words.words() { tab.click(word) }
}

// The letters on the cliff, from the summit down.
pub fn track(tab: BrowserTab) -> Text { tab.texts(css(".plate")).join("") }

pub fn outline(tab: BrowserTab) -> Text { tab.texts(css(".outline text")).join("") }

pub fn message(tab: BrowserTab) -> Text { tab.texts(css(".signal-box p")).join("") }

pub fn ride(tab: BrowserTab) {
  tab.click("Send the train")
  tab.click("Skip to the valley")
}

pub fn stamps(tab: BrowserTab) -> Text { tab.texts(css(".stamp.earned b")).join(", ") }
