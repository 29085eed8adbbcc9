import test_tabs { BrowserTab, css }
import server/scenarios
import ./helpers/tours { longreach_tour }
import ./main { play }
import ./stops

with scenarios, test_tabs

fn road(tab: BrowserTab, supply: Int) -> List<Text> {
  tab.texts(css(".road"))[supply * 5..supply * 5 + 5]
}

const dry = "Not sold here"

test "the chart has each stop's amount, and each shortfall where it happens" {
  play(() => {
    tour = longreach_tour()
    tour.count("Makeup", 2)
    tour.mark("Opening night")
    tab = tour.bo.open_tab("/ahead")
    expect tab.texts(css("th.town small")) == ["1 show", "1 show", "3 shows", "1 show", "2 shows"]
    expect road(tab, 0) == ["Buy 28", dry, dry, "Buy 24", dry]
    expect road(tab, 1) == ["Sold here", dry, "Buy 7", dry, "Buy 4"]
    expect road(tab, 2) == [dry, "1 short", "3 short", "Buy 3", dry]

    expect not tab.is_visible("Edit who sells what")
    selling = Server.stops.set_sold(tour.stop("Windorah").id, tour.supply("Tape").id, true)
    expect tour.bo.send(selling) fails e and e.kind is :forbidden
  })
}

test "a manager changes who sells what, and the amounts follow" {
  play(() => {
    tab = longreach_tour().manager.open_tab("/ahead")
    tab.click("Edit who sells what")
    tab.click("Windorah sells Makeup")
    tab.click("Boulia sells Batteries")
    tab.click("Edit who sells what")
    expect road(tab, 0) == ["Buy 52", dry, dry, dry, dry]
    expect road(tab, 2) == [dry, "Buy 2", dry, "Buy 3", dry]
  })
}
