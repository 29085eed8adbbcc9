import test_tabs { css }
import server/scenarios
import ./account { joined, signed_in }
import ./main { play }
import ./shopping { figures }

with scenarios

test "a manager loads the sample into an empty tour, and crew can't" with test_tabs {
  play(() => {
    expect joined("ann").send(Server.sample.load()) fails e and e.kind is :forbidden
    manager = signed_in("manager")
    tab = manager.open_tab("/")
    tab.click("Load a sample tour")
    expect tab.texts(css("h1")) == ["Charleville"]
    expect figures(tab, "buy")
      == ["AA batteries: 12 pieces", "Gaffer tape: 40 meters", "Stage makeup: 6 tubs"]
    expect figures(tab, "short") == ["Fog fluid: 1,000 short"]
    expect manager.send(Server.sample.load()) fails e and e.kind is :invalid
  })
}
