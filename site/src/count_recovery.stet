// Reopens the count that was open when the page was reloaded. kept_count.stet has the tab's copy.
import ../../src/records
import ../../src/supplies { ListedSupply }
import ./kept_count { KeptCount }
import ./recording { Recording }

// This draws nothing. It takes the same parameters as `RecordDialog`.
pub view PickUpCount(listed: List<ListedSupply>?, edit recording: Recording?) {
  task pick_up {
    await kept_count.drop_if_duplicate()
    kept = kept_count.on_this_screen() else return
    supplies = listed else await all_supplies()
    is_saved = await was_saved(kept)

    // They may have opened another dialog during those waits.
    if @recording is not none or kept_count.on_this_screen() != kept { return }
    if is_saved { return kept_count.forget() }
    supply = kept_count.reopened(kept.opened, supplies) else return kept_count.forget()
    @recording = Recording { kind: :count, supply, picked_up: kept }
  }
}

// Nothing else would bring the count back, so this waits out a lost signal.
fn all_supplies() -> List<ListedSupply> {
  loop {
    return await Server.supplies.list() catch _ {
      await sleep(2s)
      continue
    }
  }
}

// The page may have reloaded between a save and its reply. If the server can't say, the count comes
// back, and its version stops it from being saved twice.
fn was_saved(kept: KeptCount) -> Bool {
  amount = kept.sent else return false
  await Server.records.was_counted(kept.opened.id, kept.opened.version, amount) catch _ { false }
}
