import test_tabs { css }
import server/scenarios
import ./helpers/accounts { invited, signed_in }
import ./helpers/screens { figures }
import ./main { play }
import ./supplies

with scenarios

test "a manager loads the sample into an empty tour, and crew can't" with test_tabs {
  play(() => {
    expect invited("ann").0.send(Server.sample.load()) fails e and e.kind is :forbidden
    manager = signed_in("manager")
    tab = manager.open_tab("/")
    tab.click("Load a sample tour")
    expect tab.texts(css("h1")) == ["Charleville"]
    expect figures(tab, "buy") == [
      "AA batteries: 2 packs (48 pieces)",
      "Gaffer tape: 2 rolls (100 meters)",
      "Stage makeup: 7 tubs",
    ]
    expect figures(tab, "short") == ["Fog fluid: 1,000 short"]
    expect manager.send(Server.sample.load()) fails e and e.kind is :invalid
  })
}

test "the first purchase in README.md goes as it says" with test_tabs {
  play(() => {
    tab = signed_in("manager").open_tab("/")
    tab.click("Load a sample tour")
    expect tab.is_visible("Buy in Charleville")
    expect tab.texts(css(".lines-buy p"))[..2] == [
      "2 packs (48 pieces)",
      "32 pieces for 2 shows before Quilpie, plus a reserve of 16, with 20 aboard.",
    ]

    tab.click("Bought AA batteries")
    tab.click("Save the purchase")
    expect tab.texts(css(".lines-enough :is(h2, h3, p)"))[..4] == [
      "Enough to reach town",
      "36 spare",
      "AA batteries",
      "32 pieces for 2 shows before Quilpie, with 68 aboard. The reserve is 16.",
    ]

    tab.click("Mark played: Opening night, Tue Mar 2, 7:30 PM")
    expect tab.has_text(css(".lines-enough"), "with 52 aboard")
  })
}

test "the sample keeps a show's share in reserve, and its fog fluid runs out at Birdsville"
    with test_tabs {
  play(() => {
    manager = signed_in("manager")
    manager.send(Server.sample.load())
    expect manager.send(Server.supplies.list()).map(it => it.reserve) == [16, 25, 1, 2, 250]
    tab = manager.open_tab("/")
    expect figures(tab, "enough") == ["Makeup wipes: 3 spare"]
    expect tab.texts(css(".lines-short .runs-out"))
      == ["Runs out at Evening show in Birdsville, Thu Mar 11, 7:30 PM"]
    expect tab.texts(css(".strip a:has(.danger) b")) == ["Birdsville", "Bedourie", "Boulia"]

    tab.click(css(".strip b", text: "Birdsville"))
    expect tab.has_text(css("hgroup"), "3 shows, Mar 9 to Mar 11")
    tab.click(css(".strip b", text: "Mount Isa"))
    expect figures(tab, "buy").has("Fog fluid: 2 bottles (2,000 milliliters)")
    tab.visit("/ahead")
    expect tab.texts(css(".road"))[9] == "Buy 2 rolls"
  })
}
