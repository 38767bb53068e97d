// Helpers for the page tests.
import test_tabs { BrowserTab, css, open_tab }

// Sound needs Chromium, where a whole ride takes many times as long as in the simulated browser.
pub fn open_muted(address: Str = "/") -> BrowserTab {
  tab = open_tab(address)
  tab.click("Sound")
  tab
}

pub fn open_from_map(tab: BrowserTab, name: Str) {
  tab.click("Lines")
  tab.click(css("[aria-label=\"{name}\"]"))
}

// +WORD couples the car and lays the word, and -WORD leaves a car and lays it.
pub fn lay(tab: BrowserTab, words: Str) {
  for word in words.words() {
    if word.starts_with("+") { tab.click("Couple the car") }
    if word.starts_with("-") { tab.click("Leave a car") }
    tab.click(word.strip_prefix("+") else word.strip_prefix("-") else word)
  }
}

// What the lever is for, and how it stands.
pub fn lever(tab: BrowserTab) -> Text {
  [label] = tab.texts(css(".lever button")) else return "no lever"
  if tab.is_disabled(label) { return "{label}: {tab.texts(css(".lever p")).join("")}" }
  "{label}: {if tab.attribute(label, "aria-pressed") == "true" { "on" } else { "off" }}"
}

pub fn heading(tab: BrowserTab) -> Text { tab.texts(css("hgroup p")).join("") }

// The letters on the cliff, from the summit down.
pub fn track(tab: BrowserTab) -> Text { tab.texts(css(".plate")).join("") }

pub fn outline(tab: BrowserTab) -> Text { tab.texts(css(".outline text")).join("") }

pub fn message(tab: BrowserTab) -> Text { tab.texts(css(".signal-box p")).join("") }

pub fn ride(tab: BrowserTab) {
  tab.click("Send the train")
  tab.click("Skip to the valley")
}

pub fn stamps(tab: BrowserTab) -> Text { tab.texts(css(".stamp.earned b")).join(", ") }
