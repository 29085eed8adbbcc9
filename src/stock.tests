// A stock's arithmetic, against the plain model.
import ./helpers/tour { show }
import ./model { PlainShow, PlainStop, PlainSupply, PlainTour }

type Few = Int where 1 <= it <= 5
type Hour = Int where 10 <= it <= 13
type Step = buy(Few) | mark_or_undo(hour: Hour, share: Few)

// So little is bought that most shows go short.
test "what's aboard is as if the shows that were undone had never been marked" (steps: List<Step>) {
  shows = List.filled_by(4, i => PlainShow { show: show("{10 + i}", 1, 10 + i) })
  var stock = Stock {}
  var plain = PlainTour {
    ahead: [PlainStop { id: "boulia", town: "Boulia", sells: [], shows }],
    supplies: [PlainSupply { id: "tape", per_show: 1 }],
  }

  for step in steps {
    change: Change = match step {
      :buy(amount) => {
        expect plain.supplies[0].buy(amount)
        :purchase(amount)
      }
      :mark_or_undo(hour, share) => {
        key = ShowKey { stop_id: "boulia", show_id: show("Any", 1, hour).id }
        taken = stock.taken_by(key)
        plain.supplies[0].per_show = share
        expect plain.set_played(0, key.show_id, taken is none)
        taken.map(it => Change.show_undone(it))
          else Change.show(ShowUse { show: key, title: "{hour}", amount: share })
      }
    }

    stock = stock.after(change, Moment.epoch())
    expect stock.aboard == plain.supplies[0].aboard
  }
}
