// Phrases that several screens use.
import locale

pub fn keepers_text(names: [Text]) -> Text {
  if names.is_empty() { "Nobody yet" } else { locale.list(names) }
}
