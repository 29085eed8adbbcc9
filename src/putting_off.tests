// Moving a show, and what becomes of a count that allowed for it. two_managers.tests has two such
// edits at once.
import test_tabs
import server/scenarios { kill, move_clock, start, wait }
import ./helpers/screens { line_at }
import ./helpers/tour { Tour, show }
import ./helpers/tours { alpha_tour, longreach_tour, three_towns, two_towns }
import ./main { play }
import ./records
import ./shopping

with scenarios, test_tabs

// For Longreach's shows and Windorah's one. Bo's own supply is the first on his list.
fn tape_needed(tour: Tour) -> Int? {
  tour.bo.send(Server.shopping.here())?.lines[0].outlook.needed
}

// ## A show that isn't marked

// Bo's count after the school show also allows for opening night, which was in fact rained out.
test "a show that's put off to a later day needs its share, though a count had allowed for it" {
  play(() => {
    tour = longreach_tour()
    wait(27h)
    tour.count("Tape", 5, after: "School show", by: tour.bo)
    (is_put_off, day, hour) = each((true, 3, 19), (false, 1, 18))
    tour.move_show("Opening night", day, hour)
    expect tape_needed(tour) == if is_put_off { 4 } else { 2 }
    for title in ["School show", "Opening night"] { tour.mark(title) }
    expect tour.supply("Tape").aboard == if is_put_off { 3 } else { 5 }
  })
}

test "an unmarked show is back on the list once it's put off, even to later the same day" {
  play(() => {
    tour = two_towns()
    tour.count("Batteries", 4, after: "Matinee")
    tour.move_show("Morning", 0, 10, minute: 30)
    expect tour.aboard_and_to_buy() == (4, 4)
    (hour, minute) = each((18, 0), (10, 31))
    tour.move_show("Morning", 0, hour, minute: minute)
    expect tour.aboard_and_to_buy() == (4, 12)
    tour.mark("Matinee")
    expect tour.aboard_and_to_buy() == (4, 12)
    tour.mark("Morning")
    expect tour.aboard_and_to_buy() == (0, 8)
  })
}

test "a show that's renamed, or moved to a later hour of an earlier day, isn't put off" {
  play(() => {
    tour = two_towns()
    tour.count("Batteries", 4, after: "Matinee")
    tour.move_show("Morning", -1, 18)
    tour.edit_stop("Alpha", it => it.shows[1].title = "Afternoon")
    expect tour.aboard_and_to_buy() == (4, 4)
    for title in ["Morning", "Afternoon"] { tour.mark(title) }
    expect tour.aboard_and_to_buy() == (4, 4)
  })
}

test "moving a show back to its old time doesn't bring back a count's allowance, and can end it" {
  play(() => {
    tour = alpha_tour(10)
    move_clock(11h)
    tour.count("Batteries", 32, after: "Show 1", by: tour.ann)
    expect line_at(tour, "Alpha")[1] == "8 spare"
    (hour, minute, figure) = each((19, 30, "1 pack (24 pieces)"), (18, 0, "8 spare"))
    tour.move_show("Show 1", 1, hour, minute: minute)
    expect line_at(tour, "Alpha")[1] == figure
    tour.move_show("Show 1", 1, 19)
    expect line_at(tour, "Alpha")[1] == "1 pack (24 pieces)"
    tour.mark("Show 1")
    expect tour.aboard() == [24]
  })
}

test "putting off a counted show writes no history, spoils no count, and lasts through a restart" {
  play(() => {
    tour = alpha_tour(10)
    move_clock(11h)
    tour.count("Batteries", 32, after: "Show 1", by: tour.ann)
    history = tour.history("Batteries")
    tab = tour.manager.open_tab("/route/{tour.stop("Alpha").id}")
    tab.type("Time of show 1", "19:30")
    tab.click("Save")
    kill()
    start([])
    expect line_at(tour, "Alpha")[1] == "1 pack (24 pieces)"
    expect tour.history("Batteries") == history
    tour.ann.send(Server.records.count(tour.batteries, 2, 31, :piece))
  })
}

test "an open count asks again if the show that it came after is put off" {
  play(() => {
    tour = three_towns()
    tab = tour.manager.open_tab("/")
    tab.click("Count Batteries")
    tab.type("How many are aboard?", "10")
    tab.click("After Camel show in Boulia, Sun Feb 28, 7:30 PM")
    tour.move_show("Camel show", 0, 21)
    wait(15s)
    expect not tab.is_checked("After Camel show in Boulia, Sun Feb 28, 9:00 PM")
    tab.click("Save the count")
    expect tour.supply("Batteries").version == 0
  })
}

test "a new show needs its share, even with the id of a canceled one that a count had allowed for" {
  play(() => {
    tour = longreach_tour()
    tour.count("Tape", 5, after: "Opening night", by: tour.bo)
    tour.edit_stop("Longreach", it => it.shows = [])
    tour.edit_stop("Longreach", it => it.shows = [show("Encore", 1, 19)])
    expect tape_needed(tour) == 4
    tour.mark("Encore")
    expect tour.supply("Tape").aboard == 3
  })
}

// ## A show that's marked

test "correcting a marked show's date changes no amount, until the show is undone" {
  play(() => {
    tour = two_towns()
    tour.count("Batteries", 4, after: "Matinee")
    for title in ["Morning", "Matinee"] { tour.mark(title) }
    tour.move_show("Morning", 3, 11)
    list = tour.here()
    expect list.details.shows.last() == show("Morning", 3, 11, id: 1) and list.played == [1, 2]
    expect tour.aboard_and_to_buy() == (4, 4)
    tour.undo("Morning")
    expect tour.aboard_and_to_buy() == (4, 12)
  })
}

test "a show that's put off needs its share, even if it had been marked by mistake" {
  play(() => {
    tour = longreach_tour()
    wait(27h)
    tour.count("Tape", 5, after: "School show", by: tour.bo)
    tour.mark("Opening night")
    tour.move_show("Opening night", 3, 19)
    expect tape_needed(tour) == 2
    tour.undo("Opening night")
    expect tape_needed(tour) == 4
  })
}

test "a played show's date can be corrected, if no count has allowed for it" {
  play(() => {
    tour = longreach_tour()
    tour.mark("Opening night")
    opening = show("Opening night", 3, 19, id: tour.show_key("Opening night").show_id)
    tour.edit_stop("Longreach", it => it.shows = [copy opening])
    expect tour.stop("Longreach").details.shows == [opening] and tape_needed(tour) == 2
  })
}
