// Lets a tab tell that another one has something open. A browser only has locks for https and
// localhost, and may refuse them. Nothing then counts as held.
import browser

// This lasts until its caller is stopped, or the page goes.
pub fn hold(name: Str) {
  if not window.is_secure_context { return }
  _ = await navigator.locks.request(name, _ => await sleep(forever)) catch _ { return }
}

pub fn is_held(name: Str) -> Bool {
  if not window.is_secure_context { return false }
  locks = await navigator.locks.query() catch _ { return false }
  (locks.held else []).any(it => it.name == name)
}
