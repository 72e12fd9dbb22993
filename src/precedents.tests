import test_tabs { BrowserTab, css }
import server/scenarios
import ../share/description { Description }
import ../share/factor
import ./cases
import ./factors
import ./main { play }
import ./helpers/screens { spreadsheet }
import ./helpers/team {
  assessed, bad_invoice, decided, described, facts_of, late, manager_with_factors, open_case,
  report, ruling, used_up,
}

// The comparison's rows, each as its cells' text.
fn comparison(tab: BrowserTab) -> List<Text> {
  tab.texts(css(".comparison td")).chunks(4).map(cells => cells.join(" | "))
}

test "a case shows each decision that governs it, closest first, and compares them"
    with scenarios, test_tabs {
  play(() => {
    marta = manager_with_factors()
    _ = decided(marta, "Twin", [used_up, report, bad_invoice], :approve)
    _ = decided(marta, "Weak", [used_up, bad_invoice, late], :approve)
    _ = decided(marta, "Other", [ruling, assessed], :refuse)
    tab = marta.open_tab("/cases/{open_case(marta, "Oil", [used_up, report, bad_invoice])}")

    expect tab.is_visible("2 earlier decisions point to approving")
    expect tab.texts(css(".earlier a")) == ["#1 Twin", "#2 Weak"]
    expect tab.texts(css(".explanation")) == [
      "This case has exactly the same factors.",
      "This case is stronger by 2 factors, and the same in the rest.",
    ]
    expect tab.has_text(css(".governing"), "Approved 1–0 on Mar 1, 2027 · São Paulo")

    tab.click("Compare with #1")
    tab.click("Compare with #2")
    expect comparison(tab) == [
      "Used up | Yes | Yes | The same",
      "Report | No | Yes | Stronger",
      "Bad invoice | Yes | Yes | The same",
      "Late | Yes | No | Stronger",
    ]
  })
}

test "a refusal governs a weaker case, and one that misses by a factor says which"
    with scenarios, test_tabs {
  play(() => {
    marta = manager_with_factors()
    _ = decided(marta, "Refused", [used_up, report, late], :refuse)
    _ = decided(marta, "Approved", [used_up, ruling, assessed, late], :approve)
    tab = marta.open_tab("/cases/{open_case(marta, "Oil", [used_up, assessed, late])}")

    expect tab.is_visible("1 earlier decision points to refusing")
    expect comparison(tab) == [
      "Used up | Yes | Yes | The same",
      "Report | Yes | No | Weaker",
      "Late | Yes | Yes | The same",
      "Assessed | No | Yes | Weaker",
    ]
    expect tab.texts(css(".near .explanation"))
      == ["It would govern, but this case lacks “Ruling”."]
    tab.click("Compare with #2")
    expect comparison(tab).has("Ruling | Yes | No | Weaker, and not bound")
  })
}

test "a decision that's overruled, or has nothing in common, isn't even near" with scenarios {
  play(() => {
    marta = manager_with_factors()
    _ = decided(marta, "Overruled", [used_up, report], :approve)
    _ = decided(marta, "Overruling", [used_up, report], :refuse)
    _ = decided(marta, "Unrelated", [ruling], :approve)
    found = marta.send(Server.precedents.search(facts_of([used_up])))
    expect found.governing.map(it => it.number) == [2] and found.near.is_empty()
  })
}

test "only the three nearest misses are offered, and of equals the newest" with scenarios {
  play(() => {
    marta = manager_with_factors()
    for _ in 0..4 {
      _ = decided(marta, "Near", [used_up, report], :approve)
      scenarios.wait(1s)
    }

    _ = decided(marta, "Less near", [used_up, report, late], :approve)
    found = marta.send(Server.precedents.search(facts_of([used_up])))
    expect found.near.map(it => it.number) == [4, 3, 2]
  })
}

test "the form says what governs a case while its factors are ticked" with scenarios, test_tabs {
  play(() => {
    marta = manager_with_factors()
    _ = decided(marta, "Oil", [used_up], :approve)
    tab = marta.open_tab("/new-case")
    expect tab.count(css(".earlier")) == 0
    tab.click("Used up")
    expect tab.is_visible("1 earlier decision points to approving")
    tab.click("Late")
    expect tab.is_visible("No earlier decision governs this case")
    expect tab.is_visible("It would govern, but this case also has “Late”.")
  })
}

test "a comparison of many factors leaves none out" with scenarios, test_tabs {
  play(() => {
    marta = manager_with_factors()
    var many = List<Int>()
    for i in 0..37 {
      many.push(marta.send(Server.factors.add(:unfavorable, factor.Wording { name: "Risk {i}" })))
    }

    _ = decided(marta, "Risky", many, :approve)
    tab = marta.open_tab("/cases/{open_case(marta, "Oil", [used_up])}")
    expect comparison(tab).size == 38
  })
}

test "a case isn't said to lack a factor that it shows as ticked" with scenarios, test_tabs {
  play(() => {
    marta = manager_with_factors()
    _ = decided(marta, "Oil", [used_up, report], :approve)
    marta.send(Server.factors.set_retired(report, true))
    _ = marta.send(Server.factors.add(:favorable, factor.Wording { name: "Report" }))
    tab = marta.open_tab("/new-case")
    for name in ["Used up", "Report"] { tab.click(name) }
    expect tab.texts(css(".explanation"))
      == ["It would govern, but this case lacks “Report (retired)”."]
  })
}

test "wherever a case's factors are named, just the retired ones say so" with scenarios, test_tabs {
  is_retired = each(false, true)
  play(() => {
    marta = manager_with_factors()
    _ = decided(marta, "Oil", [used_up, report, late], :approve)
    gloves = open_case(marta, "Gloves", [used_up, report, late])
    for id in [report, late] { marta.send(Server.factors.set_retired(id, is_retired)) }
    mark = if is_retired { " (retired)" } else { "" }
    names: List<Text> = ["Used up", "Report{mark}", "Late{mark}"]

    tab = marta.open_tab("/cases/{gloves}")
    expect tab.texts(css(".facts li")) == names
    expect tab.texts(css(".comparison .factor")) == names
    tab.click("Edit")
    expect tab.texts(css(".ticks input:checked + span")) == names
    tab.click(names[1])
    expect tab.texts(css(".explanation")) == ["It would govern, but this case lacks “{names[1]}”."]

    tab.visit("/decisions")
    expect spreadsheet(tab)[1][10..12] == ["Used up; {names[1]}", names[2]]
  })
}

type AnyId = Int where 0 <= it <= 7  // The first and the last aren't on the list.

// A search can then cost no more than a case does, however many ids it's sent.
test "any ticks are searched as a case would have them, or refused as it would be" (
  ticks: List<(Bool, AnyId)>,
) with scenarios {
  set_time_limit(2m)
  var facts = Facts { favorable: [used_up] }
  for (is_misplaced, id) in ticks {
    if (id <= ruling) != is_misplaced {
      facts.favorable.push(id)
    } else {
      facts.unfavorable.push(id)
    }
  }

  play(() => {
    marta = manager_with_factors()
    _ = decided(marta, "Oil", [used_up, late], :approve)
    _ = decided(marta, "Gloves", [report, late, assessed], :refuse)
    opening = marta.post_call(Server.cases.open(Description { ..described("A case", []), facts }))
    if opening.status() == 200 {
      expect marta.send(Server.precedents.search(facts)) == marta.send(Server.cases.one(3)).findings
    } else {
      expect marta.send(Server.precedents.search(facts)) fails e and opening.contains(e.message)
    }
  })
}
