import test_tabs { css, role }
import server/scenarios { anonymous, move_clock, stored_rows, wait }
import ./helpers/accounts { invited, signed_in }
import ./helpers/tours { alpha_tour, longreach_tour }
import ./main { play }

test "a manager adds supplies, and the crew see them" with scenarios, test_tabs {
  play(() => {
    (tab, crew) =
      (signed_in("manager").open_tab("/supplies"), invited("ann").0.open_tab("/supplies"))
    expect crew.is_visible("There are no supplies yet.") and not crew.is_visible("Add a supply")
    tab.click("Add a supply")
    tab.type("Name", "Gaffer tape")
    tab.type("Counted in", "roll")
    tab.type("Used at each show", "0")
    tab.click("Add to the list")
    expect tab.is_visible("Enter a whole number from 1 to 100,000.")
    tab.type("Used at each show", "2")
    tab.click("Add to the list")
    crew.reload()
    expect crew.texts(css("tbody td"))
      == ["Gaffer tape", "0 rolls", "2 rolls", "Lasts the tour", "Nobody yet", "Never", ""]
  })
}

test "supplies sort by when they were last counted, and one that never was goes last"
    with scenarios, test_tabs {
  play(() => {
    tour = alpha_tour(10)
    uncounted: List<Text> = if each(false, true) { ["Glue"] } else { [] }
    for name in uncounted + ["Gels"] { _ = tour.add_supply(SupplyDetails { name, per_show: 1 }) }
    move_clock(1h)
    tour.count("Gels", 50)
    move_clock(1h)
    tour.count("Batteries", 10, by: tour.ann)

    (tab, names) = (tour.ann.open_tab("/supplies"), css("td:nth-child(1)"))
    expect tab.texts(names) == ["Batteries"] + uncounted + ["Gels"]
    tab.click("Last counted")
    expect tab.texts(names) == ["Gels", "Batteries"] + uncounted
    tab.click("Last counted")
    expect tab.texts(names) == ["Batteries", "Gels"] + uncounted
  })
}

test "two supplies can't share a name, however it's written" with scenarios {
  play(() => {
    manager = signed_in("manager")
    _ = manager.send(Server.supplies.add(SupplyDetails { name: "Tape", per_show: 2 }))
    expect manager.send(Server.supplies.add(SupplyDetails { name: " TAPE ", per_show: 1 })) fails e
      and e.message == "Tape is already on the list."
  })
}

test "crew can't add a supply, and a visitor can't see any" with scenarios {
  play(() => {
    expect invited("ann").0
        .send(Server.supplies.add(SupplyDetails { name: "Tape", per_show: 2 })) fails e
      and e.message == "Only a tour manager can change the list of supplies."
    expect anonymous().send(Server.supplies.list()) fails e and e.kind is :signed_out
  })
}

test "a manager says who looks after a supply, and later removes it" with scenarios, test_tabs {
  play(() => {
    (manager, _, _) = (signed_in("manager"), invited("ann"), invited("bo"))
    id = manager.send(Server.supplies.add(SupplyDetails { name: "Tape", per_show: 2 }))
    tab = manager.open_tab("/supplies/{id}/edit")
    tab.type("Looked after by", "b")
    tab.click(role(:option, "bo"))
    tab.click("Save")
    expect manager.send(Server.supplies.list())[0].keepers == ["bo"]

    tab.visit("/supplies/{id}/edit")
    tab.click("Remove this supply")
    tab.click("Remove")
    expect tab.is_visible("There are no supplies yet.")
  })
}

test "an edit or a removal from a screen that's out of date is refused" with scenarios {
  play(() => {
    (manager, seen) = (signed_in("manager"), SupplyDetails { name: "Tape", per_show: 2 })
    id = manager.send(Server.supplies.add(seen))
    _ = manager.send(Server.supplies.update(id, Edit.of(seen, SupplyDetails {
      ..seen,
      per_show: 3,
    })))

    renaming = Server.supplies.update(id, Edit.of(seen, SupplyDetails { ..seen, name: "Glue" }))
    expect manager.send(renaming) fails e and e.code == "changed_elsewhere"
    expect manager.send(Server.supplies.remove(id, Seen.of(seen))) fails e
      and e.code == "changed_elsewhere"
  })
}

test "someone who has left no longer looks after anything" with scenarios {
  play(() => {
    (manager, (_, ann_id), (_, bo_id)) = (signed_in("manager"), invited("ann"), invited("bo"))
    tape = SupplyDetails { name: "Tape", per_show: 2, keeper_ids: [copy ann_id, bo_id] }
    _ = manager.send(Server.supplies.add(tape))
    manager.send(Server.people.set_disabled(ann_id, true))
    expect manager.send(Server.supplies.list())[0].keepers == ["bo"]

    glue = SupplyDetails { name: "Glue", per_show: 1, keeper_ids: [each(copy ann_id, "nobody")] }
    expect manager.send(Server.supplies.add(glue)) fails e
      and e.message == "Someone you chose is no longer in the troupe."

    manager.send(Server.people.set_disabled(ann_id, false))
    listed = signed_in("ann").send(Server.supplies.list())[0]
    expect listed.keepers == ["bo"] and not listed.may_record
  })
}

test "someone whose invitation is withdrawn no longer looks after anything" with scenarios {
  play(() => {
    manager = signed_in("manager")
    manager.send(Server.people.invite("Cy", "cy@example.com", :crew))
    keeper_ids = manager.send(Server.people.list()).filter(it => it.is_invited).map(it => it.id)
    id = manager.send(Server.supplies.add(SupplyDetails { name: "Tape", per_show: 2, keeper_ids }))
    expect manager.send(Server.supplies.one(id)).keepers == ["Cy"]
    manager.send(Server.people.withdraw(keeper_ids[0]))
    expect manager.send(Server.supplies.one(id)).keepers.is_empty()
  })
}

test "someone who leaves while they're chosen on a form can still be taken off it"
    with scenarios, test_tabs {
  play(() => {
    manager = signed_in("manager")
    manager.send(Server.people.invite("Cy", "cy@example.com", :crew))
    cy_id = copy manager.send(Server.people.list())[1].id
    tab = manager.open_tab("/supplies/new")
    tab.type("Name", "Tape")
    tab.type("Used at each show", "2")
    tab.type("Looked after by", "c")
    tab.click(role(:option, "Cy"))
    manager.send(each(Server.people.set_disabled(cy_id, true), Server.people.withdraw(cy_id)))
    wait(15s)
    tab.click("Add to the list")
    expect tab.is_visible("Someone you chose is no longer in the troupe.")
    tab.click("Remove: Someone who has left")
    tab.click("Add to the list")
    expect manager.send(Server.supplies.list()).map(it => it.keepers.size) == [0]
  })
}

test "a supply can't be renamed to another's name, or given to someone who has left"
    with scenarios {
  play(() => {
    (manager, (_, ann_id)) = (signed_in("manager"), invited("ann"))
    manager.send(Server.people.set_disabled(ann_id, true))
    _ = manager.send(Server.supplies.add(SupplyDetails { name: "Tape", per_show: 2 }))
    glue = SupplyDetails { name: "Glue", per_show: 1 }
    id = manager.send(Server.supplies.add(glue))
    renaming = Edit.of(glue, SupplyDetails { ..glue, name: "tape" })
    expect manager.send(Server.supplies.update(id, renaming)) fails e
      and e.message == "Tape is already on the list."
    handing_over = Edit.of(glue, SupplyDetails { ..glue, keeper_ids: [ann_id] })
    expect manager.send(Server.supplies.update(id, handing_over)) fails e
      and e.message == "Someone you chose is no longer in the troupe."
  })
}

test "removing a supply erases its history, and no other's" with scenarios {
  play(() => {
    tour = longreach_tour()
    expect stored_rows("history").size == 3
    tour.remove_supply("Tape")
    expect stored_rows("history").size == 2 and tour.aboard() == [20, 4]
  })
}

test "once the only supply is removed, its screen and the shopping list say so"
    with scenarios, test_tabs {
  play(() => {
    tour = alpha_tour(10)
    tour.remove_supply("Batteries")
    tab = tour.ann.open_tab("/supplies/{tour.batteries}")
    expect tab.is_visible("That supply is no longer on the list.")
    tab.click("Back to the tour")
    expect tab.is_visible("There are no supplies yet, so there's nothing to buy.")
  })
}
