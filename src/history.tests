// What a supply's history shows.
import calls { Edit }
import test_tabs { css }
import server/scenarios { move_clock }
import ./account
import ./helpers/accounts { signed_in }
import ./helpers/tours { alpha_tour, longreach_tour }
import ./main { play }
import ./records
import ./sample

with scenarios, test_tabs

test "a history has every kind of line, newest first, under each person's present name" {
  play(() => {
    tour = alpha_tour(10)
    tour.buy("Batteries", 24, by: tour.ann)
    tour.take_back("Batteries", by: tour.ann)
    move_clock(11h)
    tour.mark("Show 1")
    tour.undo("Show 1")
    tour.count("Batteries", 3, after: "Show 1", by: tour.ann)
    tour.mark("Show 1")
    _ = tour.ann.send(Server.account.rename(Edit.of("Ann", "Annie")))

    cells = css("td:nth-child(-n + 3), td:nth-child(5)")
    rows = tour.ann.open_tab("/supplies/{tour.batteries}").texts(cells)
    expect rows.chunks(4).map(row => row.join(" | ")) == [
      "Played Show 1 | 0 | 3 | Tour manager",
      "Counted after the show | -7 | 3 | Annie",
      "Show 1 wasn't played after all | +8 | 10 | Tour manager",
      "Played Show 1 | -8 | 2 | Tour manager",
      "Purchase taken back | -24 | 10 | Annie",
      "Bought | +24 | 34 | Annie",
      "Counted | +10 | 10 | Annie",
    ]
  })
}

test "the history says where a purchase was made, and only offers a keeper to take it back" {
  play(() => {
    tour = longreach_tour()
    tour.buy("Tape", 2, by: tour.bo)
    reading = Server.records.history(tour.supply("Tape").id)
    expect tour.bo.send(reading).map(line => line.may_take_back) == [true, false]
    expect tour.ann.send(reading).all(line => not line.may_take_back and line.town == "Longreach")
  })
}

test "a supply's screen shows its latest 500 lines" {
  play(() => {
    tour = longreach_tour()
    for _ in 0..501 { tour.buy("Tape", 1, by: tour.bo) }
    lines = tour.bo.send(Server.records.history(tour.supply("Tape").id))
    expect (lines.size, lines[0].aboard, lines[499].aboard) == (500, 508, 9)
  })
}

test "a history has thousands separators under both Change and Aboard after" {
  play(() => {
    manager = signed_in("manager")
    manager.send(Server.sample.load())
    tab = manager.open_tab("/supplies")
    tab.click("Fog fluid")
    expect tab.texts(css("td"))[..3] == ["Counted", "+1,500", "1,500"]
  })
}
