// The buttons and dialogs for a count or a purchase. A dialog belongs to its screen and not to a
// row, so that it stays open if someone else's change moves the row.
import icons { Icon }
import widgets/dialog
import ../../src/stock { RecordKind }
import ../../src/supplies { ListedSupply }
import ./count_form { CountForm }
import ./count_recovery { PickUpCount }
import ./kept_count { KeptCount }
import ./purchase_form { PurchaseForm }

// `supply` is as it was when the dialog opened, and doesn't follow later changes. `suggested` is in
// packs, which are units if the supply is bought singly. `picked_up` is a count from before a
// reload.
pub data Recording {
  kind: RecordKind,
  supply: ListedSupply,
  suggested: Int? = none,
  picked_up: KeptCount? = none,
}

pub view RecordButtons(supply: ListedSupply, packs_to_buy: Int = 0, edit recording: Recording?) {
  if supply.may_record {
    <div class="row tight record-buttons">
      <button
        aria-label="Count {supply.name}"
        on.click={@recording = Recording { kind: :count, supply }}
      >
        <Icon name={icons.clipboard_list}/>
        "Count"
      </button>
      <button
        aria-label="Bought {supply.name}"
        on.click={@recording = Recording {
          kind: :purchase,
          supply,
          suggested: if packs_to_buy > 0 { packs_to_buy } else { none },
        }}
      >
        <Icon name={icons.shopping_basket}/>
        "Bought"
      </button>
    </div>
  }
}

// `listed` has the supplies that the screen shows, or is none if its stop has gone.
pub view RecordDialog(listed: List<ListedSupply>?, edit recording: Recording?) {
  <PickUpCount listed={listed} recording={edit @recording}/>
  if @recording is some(opened) {
    <dialog.Dialog aria-label={opened.supply.name} class="recording" on.close={@recording = none}>
      match opened.kind {
        :count => {
          <CountForm
            key={opened.supply.version}
            supply={opened.supply}
            picked_up={opened.picked_up}
            on.restart={@recording = Recording { kind: :count, supply: value }}
            on.close={@recording = none}
          />
        }
        :purchase => <PurchaseForm
          supply={opened.supply}
          suggested={opened.suggested}
          on.close={@recording = none}
        />
      }
    </dialog.Dialog>
  }
}
