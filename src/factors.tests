import test_tabs { css }
import server/scenarios { anonymous }
import ../share/description { Description }
import ../share/precedent { Facts }
import ./cases
import ./main { play }
import ./helpers/screens { spreadsheet }
import ./helpers/team { close_as, described, joined, manager, manager_with_factors, report, vote }

test "a manager adds a factor to each side, and a specialist reads them" with scenarios, test_tabs {
  play(() => {
    tab = manager().open_tab("/factors")
    expect tab.is_visible("No favorable factors yet.")
    tab.click("Add a favorable factor")
    tab.type("Name", "Used up in production")
    tab.type("When to tick it", "It lasts under a year.")
    tab.click("Add factor")
    tab.click("Add an unfavorable factor")
    tab.type("Name", "Invoice has defects")
    tab.click("Add factor")

    reader = joined("ana").open_tab("/factors")
    expect reader.texts(css(".favorable li strong")) == ["Used up in production"]
    expect reader.texts(css(".unfavorable li strong")) == ["Invoice has defects"]
    expect reader.is_visible("It lasts under a year.")
    expect not reader.is_visible("Add a favorable factor")
  })
}

test "two factors can't share a name, even on different sides" with scenarios, test_tabs {
  play(() => {
    marta = manager()
    _ = marta.send(Server.factors.add(:favorable, Wording { name: "Laudo técnico" }))
    tab = marta.open_tab("/factors")
    tab.click("Add an unfavorable factor")
    tab.type("Name", " LAUDO TÉCNICO")
    tab.click("Add factor")
    expect tab.is_visible("There's already a factor with that name.")
  })
}

test "a name that was pasted with a no-break space is still the same factor's" with scenarios {
  play(() => {
    marta = manager()
    _ = marta.send(Server.factors.add(:favorable, Wording { name: "Used up" }))
    expect marta.send(Server.factors.add(:favorable, Wording { name: "Used\u{a0}up" })) fails e
      and e.message == "There's already a factor with that name."
  })
}

test "a reworded factor shows what it was once called" with scenarios, test_tabs {
  play(() => {
    marta = manager()
    for name in ["Report", "Ruling"] {
      _ = marta.send(Server.factors.add(:favorable, Wording { name }))
    }

    tab = marta.open_tab("/factors")
    tab.click("Change Report")
    tab.click("Reword")
    tab.type("Name", "Ruling")
    tab.click("Save")
    expect tab.is_visible("There's already a factor with that name.")
    tab.type("Name", "Engineer's report")
    tab.click("Save")
    expect tab.texts(css("li strong")) == ["Engineer's report", "Ruling"]
    expect tab.is_visible("Once called “Report”")
  })
}

test "a retired factor goes last, and comes back unless its name has been taken"
    with scenarios, test_tabs {
  play(() => {
    marta = manager()
    for name in ["Report", "Ruling"] {
      _ = marta.send(Server.factors.add(:favorable, Wording { name }))
    }

    tab = marta.open_tab("/factors")
    tab.click("Change Report")
    tab.click("Retire")
    tab.click("Retire it")
    expect tab.texts(css("li strong")) == ["Ruling", "Report"] and tab.is_visible("Retired")

    other_side = marta.send(Server.factors.add(:unfavorable, Wording { name: "Report" }))
    expect marta.send(Server.factors.set_retired(1, false)) fails e
      and e.message == "There's already a factor with that name."
    marta.send(Server.factors.set_retired(other_side, true))
    marta.send(Server.factors.set_retired(1, false))
    expect marta.send(Server.factors.list()).map(it => it.is_retired) == [false, false, true]
  })
}

test "a retired factor's guidance can be changed once another has its name" with scenarios {
  play(() => {
    (marta, wording) = (manager(), Wording { name: "Report" })
    misplaced = marta.send(Server.factors.add(:unfavorable, wording))
    marta.send(Server.factors.set_retired(misplaced, true))
    _ = marta.send(Server.factors.add(:favorable, wording))
    explained = Wording { ..wording, guidance: "This was put on the wrong side." }
    expect marta.send(Server.factors.reword(misplaced, Edit.of(wording, explained))) == explained
  })
}

test "a rewording is refused just when it takes a new name that's in use" with scenarios {
  (name, is_refused) = each(("Report", false), ("New", false), ("Retired", false), ("Ruling", true))
  stage = each("in use", "retired", "replaced")
  play(() => {
    (marta, was) = (manager(), Wording { name: "Report" })
    for listed in ["Report", "Ruling", "Retired"] {
      _ = marta.send(Server.factors.add(:favorable, Wording { name: listed }))
    }

    marta.send(Server.factors.set_retired(3, true))
    if stage != "in use" { marta.send(Server.factors.set_retired(1, true)) }
    if stage == "replaced" { _ = marta.send(Server.factors.add(:unfavorable, was)) }

    now = Wording { name, guidance: "Tick it if…" }
    reply = marta.post_call(Server.factors.reword(1, Edit.of(was, now)))
    expect reply.status() == if is_refused { 400 } else { 200 }
    expect marta.send(Server.factors.list())[0].wording == if is_refused { was } else { now }
  })
}

test "a specialist can't change the list, and a visitor can't see it" with scenarios {
  play(() => {
    (ana, wording) = (joined("ana"), Wording { name: "Report" })
    id = manager().send(Server.factors.add(:favorable, wording))
    refusal = "Only a manager can change the list of factors."
    expect ana.send(Server.factors.add(:favorable, wording)) fails e and e.message == refusal
    expect ana.send(Server.factors.set_retired(id, true)) fails e and e.message == refusal
    expect ana.send(Server.factors.reword(id, Edit.of(wording, wording))) fails e
      and e.message == refusal
    expect anonymous().send(Server.factors.list()) fails e and e.kind is :signed_out
  })
}

test "a second retired factor of one name is numbered" with scenarios, test_tabs {
  play(() => {
    marta = manager_with_factors()
    marta.send(Server.factors.set_retired(report, true))
    second = marta.send(Server.factors.add(:favorable, Wording { name: "Report" }))
    facts = Facts { favorable: [second] }
    oil = marta.send(Server.cases.open(Description { ..described("Oil", []), facts }))
    marta.send(Server.factors.set_retired(second, true))
    expect marta.open_tab("/cases/{oil}").texts(css(".facts li")) == ["Report (retired 2)"]
  })
}

// All three are retired in the end, unless one is brought back. Each is ticked on one case while
// it has a name of its own, and they take one name, in one spelling or another, in any order.
test "wherever retired factors of one name are named, they're numbered in the order they were added"
    with scenarios, test_tabs {
  set_time_limit(2m)
  order = each([1, 2, 3], [3, 1, 2], [2, 3, 1])
  (back, labels) = each(
    (0, ["Report (retired)", "REPORT (retired 2)", "report (retired 3)"]),
    (1, ["Report", "REPORT (retired)", "report (retired 2)"]),
    (2, ["Report (retired)", "REPORT", "report (retired 2)"]),
  )

  play(() => {
    marta = manager()
    for id, side in [Side.favorable, :favorable, :unfavorable] {
      _ = marta.send(Server.factors.add(side, Wording { name: "Factor {id + 1}" }))
    }

    facts = Facts { favorable: [1, 2], unfavorable: [3] }
    opening = Server.cases.open(Description { ..described("Oil", []), facts })
    for _ in 0..2 { _ = marta.send(opening) }
    vote(marta, 1, :approve)
    close_as(marta, 1, :approve)
    for id in order {
      name = ["Report", "REPORT", "report"][id - 1]
      _ = marta.send(
        Server.factors.reword(id, Edit.of(Wording { name: "Factor {id}" }, Wording { name }))
      )
      marta.send(Server.factors.set_retired(id, true))
    }

    if back > 0 { marta.send(Server.factors.set_retired(back, false)) }

    names = labels.map(it => Text(it))
    tab = marta.open_tab("/cases/2")
    expect tab.texts(css(".facts li")) == names and tab.texts(css(".comparison .factor")) == names
    tab.click("Edit")
    expect tab.texts(css(".ticks input:checked + span")) == names
    tab.click(names[1])
    expect tab.texts(css(".explanation")) == ["It would govern, but this case lacks “{names[1]}”."]

    tab.visit("/factors")
    expect tab.texts(css("li strong")).sorted() == names.sorted()
    for name in names { expect tab.is_visible("Change {name}") }
    tab.visit("/decisions")
    expect spreadsheet(tab)[1][10..12] == ["{names[0]}; {names[1]}", names[2]]

    reticking = Description { ..described("Gloves", []), facts: Facts { unfavorable: [3] } }
    expect marta.send(Server.cases.open(reticking)) fails e
      and e.message.starts_with("“{names[2]}”")
  })
}
