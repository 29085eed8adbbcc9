// Supplies whose pack has the same name as their unit, on `alpha_tour`.
import test_tabs { css }
import server/scenarios
import ../share/units { PackName, Unit }
import ./helpers/screens { figures, total }
import ./helpers/tour { Tour }
import ./helpers/tours { alpha_tour }
import ./main { play }
import ./stops
import ./supply { SupplyDetails }

with scenarios, test_tabs

// They're used at 3 a show, and sold in Alpha and Camooweal. None are aboard.
fn add_wipes(tour: Tour, unit: Unit, pack_name: PackName, pack_size: Int = 6) -> Text {
  id = tour.add_supply(SupplyDetails { name: "Wipes", unit, per_show: 3, pack_size, pack_name })
  for town in ["Alpha", "Camooweal"] {
    tour.manager.send(Server.stops.set_sold(tour.stop(town).id, id, true))
  }

  id
}

test "a pack of six packs is a bundle, on every screen but the supply's form" {
  play(() => {
    tour = alpha_tour(10)
    wipes = add_wipes(tour, :pack, :pack)
    tab = tour.manager.open_tab("/")
    expect figures(tab, "buy") == ["Batteries: 2 packs (48 pieces)", "Wipes: 2 bundles (12 packs)"]
    tab.click("Ahead")
    expect tab.texts(css(".road .sign")) == ["Buy 2 packs", "Buy 2 bundles", "Buy 1 bundle"]

    tab.visit("/supplies/{wipes}")
    expect tab.is_visible("bundles of 6")
    tab.click("Count Wipes")
    tab.type("Full bundles of 6", "1")
    tab.type("Loose packs", "2")
    tab.reload()
    expect tab.value("Full bundles of 6") == "1" and total(tab) == "Total: 8 packs"
    tab.click("Save the count")
    expect tour.supply("Wipes").aboard == 8

    tab.click("Edit")
    expect tab.value("Pack's name") == "pack" and not tab.screen().contains("bundle")
    tab.type("Pack's name", "box")
    tab.click("Save")
    tab.click("To buy")
    expect figures(tab, "buy")[1] == "Wipes: 1 box (6 packs)"
  })
}

test "a pack that has another name, or holds just one, isn't a bundle" {
  play(() => {
    tour = alpha_tour(10)
    (pack_name, pack_size, figure) =
      each((PackName.box, 6, "2 boxes (12 packs)"), (PackName.pack, 1, "12 packs"))
    wipes = add_wipes(tour, :pack, pack_name, pack_size: pack_size)
    expect figures(tour.ann.open_tab("/"), "buy")[1] == "Wipes: {figure}"
    for address in ["/", "/ahead", "/supplies/{wipes}"] {
      expect not tour.ann.open_tab(address).screen().contains("bundle")
    }
  })
}
