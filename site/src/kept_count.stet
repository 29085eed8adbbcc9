// The copy of an open count that its tab keeps, in case the page is reloaded.
import json { Json }
import page
import router
import ../../share/units { PackName, Unit }
import ../../src/stock { Counted }
import ../../src/supplies { ListedSupply }
import ./amount_field { Typed }
import ./tab_locks

const storage_key = "open-count"

pub data KeptCount {
  id: Text,
  screen: List<Text>,  // The segments of its path.
  opened: Opened,
  typed: Typed = Typed {},
  answer: Text? = none,   // The id of the one that's ticked in when_counted.stet.
  sent: Counted? = none,  // The amount that they last tried to save.
}

KeptCount is Json { is_saved = true }

// The supply as it was when the count first opened.
pub data Opened {
  id: Text,
  version: Int,
  aboard: Int,
  unit: Unit,
  pack_size: Int,
  pack_name: PackName,
}

pub fn blank(supply: ListedSupply) -> KeptCount {
  KeptCount { id: page.uuid(), screen: router.segments(), opened: opened_with(supply) }
}

fn opened_with(supply: ListedSupply) -> Opened {
  ListedSupply { id, version, aboard, unit, pack_size, pack_name, .. } = supply
  Opened { id, version, aboard, unit, pack_size, pack_name }
}

// The supply to go on counting, given those that the screen lists now. With the latest version, an
// old count could erase a purchase, and with the latest pack size it would have another total.
pub fn reopened(opened: Opened, listed: [ListedSupply]) -> ListedSupply? {
  claim (result is not none) == any it in listed { it.id == opened.id and it.may_record }

  Opened { id, version, aboard, unit, pack_size, pack_name } = opened
  latest = try listed.first_where(it => it.id == id and it.may_record)
  ListedSupply { ..latest, version, aboard, unit, pack_size, pack_name }
}

// Whatever has happened meanwhile, a reload can't make an old count look fresh, or change its
// meaning.
claim every first: ListedSupply {
  every listed: List<ListedSupply> {
    if reopened(opened_with(first), listed) is some(again) {
      again.id == first.id
        and again.version == first.version
        and again.unit == first.unit
        and again.pack_size == first.pack_size
    }
  }
}

// The count goes in `:session`, which is this tab's. But a tab that the phone has put away misses a
// sign-out, and a duplicated tab misses a cancel. So a count also needs its mark in `:local`, which
// all the tabs share, and which a sign-out erases.
pub fn keep(count: KeptCount) {
  is_kept = Storage.set(:session, storage_key, json.encode(count))
    and Storage.set(:local, count.mark(), "open")

  // An older copy would bring back an amount that has since been corrected.
  if not is_kept { forget() }
}

fn KeptCount.mark(self) -> Text { "{storage_key}/{@id}" }

fn stored() -> KeptCount? {
  json.try_decode<KeptCount>(try Storage.get(:session, storage_key))
}

pub fn forget() {
  if stored() is some(count) { _ = Storage.set(:local, count.mark(), none) }
  _ = Storage.set(:session, storage_key, none)
}

pub fn on_this_screen() -> KeptCount? {
  count = try stored()
  _ = try Storage.get(:local, count.mark())
  if count.screen == router.segments() { count } else { none }
}

// A duplicated tab starts with a copy of `:session`. The count and its mark stay the first tab's.
pub fn drop_if_duplicate() {
  count = stored() else return
  if await tab_locks.is_held(count.id) and stored() == count {
    _ = Storage.set(:session, storage_key, none)
  }
}

// Leaving a count's screen closes it, even by typing another address.
task forget_elsewhere {
  restart on router.url

  if on_this_screen() is none { forget() }
}
