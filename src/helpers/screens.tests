// Reads and fills in the screens that several features' scenes use.
import test_tabs { BrowserTab, css }

pub fn sign_in_by_form(tab: BrowserTab, name: Str, password: Str) {
  tab.type("Email", "{name}@example.com")
  tab.type("Password", password)
  tab.click("Sign in")
}

// The supplies under one heading, as in "Tape: 7 rolls".
pub fn figures(tab: BrowserTab, verdict: Str) -> List<Text> {
  (names, amounts) =
    (tab.texts(css(".lines-{verdict} h3")), tab.texts(css(".lines-{verdict} .figure")))
  List.filled_by(names.size, i => "{names[i]}: {amounts[i]}")
}

// ## The dialog for a count or a purchase

pub fn is_open(tab: BrowserTab) -> Bool { tab.count(css("dialog.recording")) > 0 }

// These are for the batteries that come in packs of 24.
pub fn fill_in(tab: BrowserTab, packs: Str, loose: Str) {
  tab.type("Full packs of 24", packs)
  tab.type("Loose pieces", loose)
}

pub fn boxes(tab: BrowserTab) -> (Text, Text) {
  (tab.value("Full packs of 24"), tab.value("Loose pieces"))
}

pub fn total(tab: BrowserTab) -> Text { tab.texts(css("dialog output"))[0] }
