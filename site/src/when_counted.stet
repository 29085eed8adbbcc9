// The question "When did you count?", whose answer says which shows a count allows for.
import locale
import ../../src/records { UnmarkedShow }
import ../../src/route { ShowKey }
import ./wall_clock
import ./words { when_text }

// This only asks if a show has begun that isn't marked as played.
pub view WhenCounted(edit chosen: Text?) {
  live unmarked = Server.records.unmarked_shows()
  live begun = (@unmarked else []).filter(
    it => locale.moment_at(it.show.date, it.show.starts) is some(starts)
      and starts <= wall_clock.now
  )

  if @begun.first() is some(first) {
    before = "before {timed_key(first)}"
    <fieldset name="answer" key={first.stop_id}>
      <legend>"When did you count?"</legend>
      <label>
        <input
          type="radio"
          name="answer"
          value=""
          required
          checked={@chosen == before}
          on.change={@chosen = before}
        />
        "Before {first.show.title} in {first.town}"
      </label>
      for it in @begun key timed_key(it) {
        after = "after {timed_key(it)}, asked from {first.stop_id}"
        <label>
          <input
            type="radio"
            name="answer"
            value={answer_for(it)}
            required
            checked={@chosen == after}
            on.change={@chosen = after}
          />
          "After {it.show.title} in {it.town}, {when_text(it.show)}"
        </label>
      }
    </fieldset>
  }
}

// A radio button has one value, and a show's id only tells it from the others at its stop.
fn answer_for(unmarked: UnmarkedShow) -> Text { "{unmarked.show.id} {unmarked.stop_id}" }

// This has the show's time, so that an answer is dropped if its show is moved.
fn timed_key(unmarked: UnmarkedShow) -> Text {
  "{answer_for(unmarked)} {unmarked.show.date} {unmarked.show.starts}"
}

pub fn show_in(answer: Str) -> ShowKey? {
  (show_id, stop_id) = answer.cut(' ')
  ShowKey { stop_id: try stop_id, show_id: try show_id.to_int() }
}
