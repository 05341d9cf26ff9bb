// Steps and questions that the page tests share.
import test_tabs { BrowserTab, css, open_tab, wait }

// The simulated browser has no sound, so a test that makes any is moved to the slower Chromium.
pub fn open_quietly(address: Str, browser: Str = "tab") -> BrowserTab {
  tab = open_tab(address, browser: browser)
  tab.store(:local, "teapot-rebus-muted", "true")
  wait(1s)
  tab
}

// Presses the buttons for a sum such as "+boat -bat +pen".
pub fn line_up(tab: BrowserTab, sum: Str) {
  for term in sum.words() {
    verb = if term.starts_with("+") { "Add" } else { "Subtract" }
    tab.click("{verb} {term[1..]}")
  }
}

pub fn give(tab: BrowserTab, sum: Str) {
  line_up(tab, sum)
  tab.click("Rattle the lid")
}

// Gives a sum that's written as it is on a card, such as "boat-bat+pen=open".
pub fn give_card(tab: BrowserTab, written: Str) {
  give(tab, "+{written.cut('=').0}".replace("+", " +").replace("-", " -"))
}

// Takes every hint for the chosen order, and gives the sum that they point out.
pub fn follow_hints(tab: BrowserTab) {
  while not tab.is_disabled("Hint") { tab.click("Hint") }
  hint = status(tab).lower_ascii().replace("+ ", "+").replace("− ", "-")
  give(tab, hint.cut(':').1 else panic("a hint lists things after a colon"))
}

// Fills in the Staff Room's form from its top, and hands it in.
pub fn set_room(tab: BrowserTab, words: [Text], title: Str = "") {
  tab.type("Title", title)
  for at, word in words { tab.type("Order {at + 1}", word) }

  tab.click("Stock the room")
}

pub fn copied_address(tab: BrowserTab) -> Text {
  tab.click("Copy link")
  link = tab.copied() else panic("nothing was copied")
  expect link.starts_with("http") and link == tab.value(css("input[readonly]"))
  "/#{link.cut('#').1 else ""}"
}

pub fn listed(tab: BrowserTab) -> Text {
  tab.texts(css(".register li a, .register li small")).join(" / ")
}

pub fn titles(tab: BrowserTab) -> List<Text> { tab.texts(css(".register li a")) }

pub fn forget_room(tab: BrowserTab, title: Str) {
  tab.click("Forget {title}")
  tab.click("Forget it")
}

pub const title_field = css("dialog [aria-label=Title]")

pub fn retitle(tab: BrowserTab, from: Str, to: Str) {
  tab.click("Reword {from}")
  tab.type(title_field, to)
  tab.click("Save")
}

// The line on the blackboard, such as "BOAT−BAT+PEN".
pub fn line(tab: BrowserTab) -> Text {
  tab.texts(css(".line li:not(.prompt)")).join("").replace(" ", "")
}

pub fn status(tab: BrowserTab) -> Text { tab.texts(css("main p[role=status]")).join("") }

pub fn on_shelves(tab: BrowserTab) -> Text { tab.texts(css(".shelf .tag")).sorted().join(" ") }

pub fn orders(tab: BrowserTab) -> Text { tab.texts(css("[role=tab]")).join(", ") }
