// The question "When did you count?", whose answer says which shows a count allows for.
import locale
import ../../src/records { UnmarkedShow }
import ../../src/route { ShowKey }
import ./wall_clock
import ./words { when_text }

// `first_stop_id` is the first stop that the question names. If that changes, the route has been
// reordered or has moved on, so the same show may no longer have the same ones before it.
pub type Answer = before(first: UnmarkedShow) | after(over: UnmarkedShow, first_stop_id: Text)

// The answers on offer. There are none until a show has begun that isn't marked as played.
pub helper question() {
  live unmarked = Server.records.unmarked_shows()

  live begun = (@unmarked else []).filter(
    it => locale.moment_at(it.show.date, it.show.starts) is some(starts)
      and starts <= wall_clock.now
  )

  pub live answers = answers_for(@begun)

  // The show that this answer says the count came after.
  pub fn after_show(answer_id: Str?) -> ShowKey? {
    id = try answer_id
    answer = @answers.first_where(it => it.id() == id) else panic("the form drew that answer")
    :after(over, _) = answer else return none
    ShowKey { stop_id: over.stop_id, show_id: over.show.id }
  }
}

fn answers_for(begun: [UnmarkedShow]) -> List<Answer> {
  first = begun.first() else return []
  [Answer.before(first)] + begun.map(it => Answer.after(it, first.stop_id))
}

// `chosen` is the id of the answer that's ticked, which its form also reads as "answer_id".
pub view WhenCounted(answers: [Answer], edit chosen: Text?) {
  some(:before(first)) = answers.first() else return

  <fieldset name="answer_id" key={first.stop_id}>
    <legend>"When did you count?"</legend>
    for answer in answers key answer.id() {
      id = answer.id()
      <label>
        <input
          type="radio"
          name="answer_id"
          value={id}
          required
          checked={@chosen == id}
          on.change={@chosen = id}
        />
        {answer.label()}
      </label>
    }
  </fieldset>
}

fn Answer.label(self) -> Text {
  match self {
    :before(first) => "Before {first.show.title} in {first.town}"
    :after(over, _) => "After {over.show.title} in {over.town}, {when_text(over.show)}"
  }
}

// An id has all that its answer depends on, so the question is asked again if any of that changes.
// It's only ever compared. Its wording has to stay, since a tab can keep one across a release.
fn Answer.id(self) -> Text {
  match self {
    :before(first) => "before {show_and_time(first)}"
    :after(over, first_stop_id) => "after {show_and_time(over)}, asked from {first_stop_id}"
  }
}

// A show's id only tells it from the others at its stop.
fn show_and_time(it: UnmarkedShow) -> Text {
  "{it.show.id} {it.stop_id} {it.show.date} {it.show.starts}"
}
