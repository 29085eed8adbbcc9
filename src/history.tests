// What a supply's history shows.
import test_tabs { css }
import server/scenarios
import ./helpers/accounts { signed_in }
import ./helpers/tours { longreach_tour }
import ./main { play }
import ./records
import ./sample

with scenarios, test_tabs

test "the history says where a purchase was made, and only offers a keeper to take it back" {
  play(() => {
    tour = longreach_tour()
    tour.buy("Tape", 2, by: tour.bo)
    reading = Server.records.history(tour.supply("Tape").id)
    expect tour.bo.send(reading).map(line => line.may_take_back) == [true, false]
    expect tour.ann.send(reading).all(line => not line.may_take_back and line.town == "Longreach")
  })
}

test "a supply's screen shows its latest 500 lines" {
  play(() => {
    tour = longreach_tour()
    for _ in 0..501 { tour.buy("Tape", 1, by: tour.bo) }
    lines = tour.bo.send(Server.records.history(tour.supply("Tape").id))
    expect (lines.size, lines[0].aboard, lines[499].aboard) == (500, 508, 9)
  })
}

test "a history has thousands separators under both Change and Aboard after" {
  play(() => {
    manager = signed_in("manager")
    manager.send(Server.sample.load())
    tab = manager.open_tab("/supplies")
    tab.click("Fog fluid")
    expect tab.texts(css("td"))[..3] == ["Counted", "+1,500", "1,500"]
  })
}
