// Reading and working a show's page. A helper that only one file needs stays in that file.
import test_tabs { BrowserTab, css }

// ## Reading it

pub fn says(tab: BrowserTab, text: Str) -> Bool { tab.has_text(css("body"), text) }

// Each notice's heading, and then its lines.
pub fn notices(tab: BrowserTab) -> List<Text> { tab.texts(css(".notice > *")) }

pub fn sign(tab: BrowserTab) -> Text { tab.texts(css(".on-air > *")).join(" | ") }
pub fn buttons(tab: BrowserTab) -> List<Text> { tab.texts(css(".call-buttons button")) }

// Each segment's title, and when it starts.
pub fn titles(tab: BrowserTab) -> Text { tab.texts(css(".segment strong")).join(" ") }
pub fn starts(tab: BrowserTab) -> Text { tab.texts(css(".segment time")).join(" ") }

// Each job's time, or else why it has none.
pub fn statuses(tab: BrowserTab) -> List<Text> { tab.texts(css(".job-status")) }

pub fn cues(tab: BrowserTab) -> List<Text> { tab.texts(css(".cue")) }

// ## Working it

pub fn open_settings(tab: BrowserTab, item: Str = "Edit title and times") {
  tab.click("Show settings")
  tab.click(item)
}

// Picks an item from a segment's menu, or a job's.
pub fn pick(tab: BrowserTab, title: Str, item: Str) {
  tab.click("Change {title}")
  tab.click(item)
}

pub fn drop(tab: BrowserTab, title: Str) { pick(tab, title, "Drop to standby") }

pub fn move_up(tab: BrowserTab, title: Str) {
  tab.press_in("Move {title}", "space")
  tab.press("up")
  tab.press("space")
}

pub fn set_length(tab: BrowserTab, title: Str, minutes: Str) {
  pick(tab, title, "Edit segment")
  tab.type(css("dialog [inputmode]"), minutes)
  tab.click("Preview")
}
