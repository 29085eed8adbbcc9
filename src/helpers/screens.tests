// Reads and fills in the screens that several features' scenes use.
import test_tabs { BrowserTab, css }
import server/scenarios { TestClient }
import ./tour { Tour }

pub fn sign_in_by_form(tab: BrowserTab, name: Str, password: Str) {
  tab.type("Email", "{name}@example.com")
  tab.type("Password", password)
  tab.click("Sign in")
}

// The supplies under one heading, as in "Tape: 7 rolls".
pub fn figures(tab: BrowserTab, verdict: Str) -> List<Text> {
  (names, amounts) =
    (tab.texts(css(".lines-{verdict} h3")), tab.texts(css(".lines-{verdict} .figure")))
  List.filled_by(names.size, i => "{names[i]}: {amounts[i]}")
}

// The lines of a stop's list, each as its heading, its figure, its working and any warning.
pub fn line_at(tour: Tour, town: Str) -> List<Text> {
  tab = tour.ann.open_tab("/stops/{tour.stop(town).id}")
  tab.texts(css(".lists > div:has(.lines) h2, .lines p"))
}

// ## The dialog for a count or a purchase

// Opens a purchase of batteries in a new tab.
pub fn buying(by: TestClient, address: Str = "/") -> BrowserTab {
  tab = by.open_tab(address)
  tab.click("Bought Batteries")
  tab
}

// Opens a count of the batteries in a new tab, and types in its two boxes.
pub fn counting(by: TestClient, packs: Str, loose: Str, address: Str = "/") -> BrowserTab {
  tab = by.open_tab(address)
  tab.click("Count Batteries")
  fill_in(tab, packs, loose)
  tab
}

pub fn is_open(tab: BrowserTab) -> Bool { tab.count(css("dialog.recording")) > 0 }

// These are for the batteries that come in packs of 24.
pub fn fill_in(tab: BrowserTab, packs: Str, loose: Str) {
  tab.type("Full packs of 24", packs)
  tab.type("Loose pieces", loose)
}

pub fn boxes(tab: BrowserTab) -> (Text, Text) {
  (tab.value("Full packs of 24"), tab.value("Loose pieces"))
}

pub fn total(tab: BrowserTab) -> Text { tab.texts(css("dialog output"))[0] }
