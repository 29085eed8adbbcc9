// The sentences that tell an open screen what it has missed. The server words a count's, and the
// page a purchase's.
pub fn since_opening(what: Str) -> Text { "{what} after you opened this screen." }

pub fn bought(by: Str, amount: Str) -> Text { since_opening("{by} bought {amount}") }
