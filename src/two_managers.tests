// Two managers edit Alpha at once, on `alpha_tour`.
import test_tabs { BrowserTab, css }
import server/scenarios { move_clock, wait }
import ./helpers/accounts { invited }
import ./helpers/screens { line_at }
import ./helpers/tour { Tour }
import ./helpers/tours { alpha_tour }
import ./main { play }

with scenarios, test_tabs

// Show 1 has begun, and Ann has counted 32.
fn counted(is_after_show: Bool) -> Tour {
  tour = alpha_tour(10)
  move_clock(11h)
  tour.count("Batteries", 32, after: if is_after_show { "Show 1" } else { none }, by: tour.ann)
  tour
}

fn two_forms(tour: Tour) -> (BrowserTab, BrowserTab) {
  address = "/route/{tour.stop("Alpha").id}"
  (tour.manager.open_tab(address), invited("Max", :manager).0.open_tab(address))
}

fn alpha_shows(tour: Tour) -> List<Text> {
  tour.stop("Alpha").details.shows.map(it => "{it.title} {it.starts}")
}

test "a counted show that one manager renames as another puts it off is still one show" {
  play(() => {
    tour = counted(is_after_show: true)
    (first, second) = two_forms(tour)
    first.type("Name of show 1", "Gala")
    second.type("Time of show 1", "19:30")
    second.click("Save")
    wait(2s)
    first.click("Save")
    expect first.value("Time of show 1") == "19:30" and not first.screen().contains("was removed")
    wait(1s)
    first.click("Save")
    expect alpha_shows(tour) == ["Gala 19:30:00", "Show 2 19:00:00"]
    expect line_at(tour, "Alpha")[1..3] == [
      "1 pack (24 pieces)",
      "32 pieces for 4 shows before Camooweal, plus a reserve of 8, with 32 aboard.",
    ]
  })
}

test "a manager who removes a counted show as another puts it off is asked about it" {
  play(() => {
    tour = counted(is_after_show: true)
    (first, second) = two_forms(tour)
    first.click("Remove show 1")
    second.type("Time of show 1", "19:30")
    second.click("Save")
    wait(2s)
    first.click("Save")
    expect first.is_visible("Keep mine")
    first.click("Keep mine")
    wait(1s)
    first.click("Save")
    expect alpha_shows(tour) == ["Show 2 19:00:00"]
    expect line_at(tour, "Alpha") == [
      "Enough to reach town",
      "8 spare",
      "24 pieces for 3 shows before Camooweal, with 32 aboard. The reserve is 8.",
    ]
  })
}

// ## Any two edits

type ShowEdit = rename | bring_forward | put_off_an_hour | put_off_a_week | remove

fn make(tab: BrowserTab, change: ShowEdit, title: Str) {
  match change {
    :rename => tab.type("Name of show 1", title)
    :bring_forward => tab.type("Time of show 1", "18:00")
    :put_off_an_hour => tab.type("Time of show 1", "20:00")
    :put_off_a_week => tab.type("Date of show 1", "2027-03-08")
    :remove => tab.click("Remove show 1")
  }
}

// What the manager who saves last is shown, and then Alpha's shows.
fn outcome(is_after_show: Bool, mine: ShowEdit, theirs: ShowEdit, answer: Str) -> List<Text> {
  var seen = List<Text>()
  play(() => {
    tour = counted(is_after_show)
    (first, second) = two_forms(tour)
    make(first, mine, "Gala")
    make(second, theirs, "Benefit")
    second.click("Save")
    wait(2s)
    first.click("Save")
    seen = first.texts(css("form"))
    if first.is_visible(answer) { first.click(answer) }
    wait(1s)
    if first.is_visible("Save") { first.click("Save") }
    expect first.address() == "/route"
    seen.append(alpha_shows(tour))
  })

  seen
}

test "a count makes no difference to what two managers are asked, or to the route" {
  set_time_limit(3m)
  (mine, theirs) = (each(ShowEdit.all), each(ShowEdit.all))
  answer = each("Keep mine", "Use theirs")
  expect outcome(true, mine, theirs, answer) == outcome(false, mine, theirs, answer)
}
