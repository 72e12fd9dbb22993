import test_tabs { css }
import server/scenarios { anonymous }
import ./account { joined, manager }
import ./main { play }

test "a manager adds a factor to each side, and a specialist reads them" with scenarios, test_tabs {
  play(() => {
    tab = manager().open_tab("/factors")
    expect tab.is_visible("No favorable factors yet.")
    tab.click("Add a favorable factor")
    tab.type("Name", "Used up in production")
    tab.type("When to tick it", "It lasts under a year.")
    tab.click("Add factor")
    tab.click("Add an unfavorable factor")
    tab.type("Name", "Invoice has defects")
    tab.click("Add factor")

    reader = joined("ana").open_tab("/factors")
    expect reader.texts(css(".favorable li strong")) == ["Used up in production"]
    expect reader.texts(css(".unfavorable li strong")) == ["Invoice has defects"]
    expect reader.is_visible("It lasts under a year.")
    expect not reader.is_visible("Add a favorable factor")
  })
}

test "two factors can't share a name, even on different sides" with scenarios, test_tabs {
  play(() => {
    marta = manager()
    _ = marta.send(Server.factors.add(:favorable, Wording { name: "Laudo técnico" }))
    tab = marta.open_tab("/factors")
    tab.click("Add an unfavorable factor")
    tab.type("Name", " LAUDO TÉCNICO")
    tab.click("Add factor")
    expect tab.is_visible("There's already a factor with that name.")
  })
}

test "a specialist can't add a factor, and a visitor can't see any" with scenarios {
  play(() => {
    adding = Server.factors.add(:favorable, Wording { name: "Mine" })
    expect joined("ana").send(adding) fails e
      and e.message == "Only a manager can change the list of factors."
    expect anonymous().send(Server.factors.list()) fails e and e.kind is :signed_out
  })
}
