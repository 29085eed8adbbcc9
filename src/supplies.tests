import test_tabs { css }
import server/scenarios { anonymous }
import ./account { joined, signed_in }
import ./main { play }

test "a manager adds supplies, and the crew see them" with scenarios, test_tabs {
  play(() => {
    (tab, crew) = (signed_in("manager").open_tab("/"), joined("ann").open_tab("/"))
    expect crew.is_visible("There are no supplies yet.") and not crew.is_visible("Add a supply")
    tab.click("Add a supply")
    tab.type("Name", "Gaffer tape")
    tab.type("Counted in", "roll")
    tab.type("Used at each show", "0")
    tab.click("Add to the list")
    expect tab.is_visible("Enter a whole number from 1 to 100,000.")
    tab.type("Used at each show", "2")
    tab.click("Add to the list")
    crew.reload()
    expect crew.texts(css("tbody td")) == ["Gaffer tape", "2 rolls"]
  })
}

test "two supplies can't share a name, however it's written" with scenarios {
  play(() => {
    manager = signed_in("manager")
    _ = manager.send(Server.supplies.add(SupplyDetails { name: "Tape", per_show: 2 }))
    expect manager.send(Server.supplies.add(SupplyDetails { name: " TAPE ", per_show: 1 })) fails e
      and e.message == "Tape is already on the list."
  })
}

test "crew can't add a supply, and a visitor can't see any" with scenarios {
  play(() => {
    expect joined("ann")
        .send(Server.supplies.add(SupplyDetails { name: "Tape", per_show: 2 })) fails e
      and e.message == "Only a tour manager can change the list of supplies."
    expect anonymous().send(Server.supplies.list()) fails e and e.kind is :signed_out
  })
}
