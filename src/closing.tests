import test_tabs { css }
import server/scenarios { TestClient, becomes_true, wait }
import ../share/factor { FactorId }
import ./cases
import ./docket
import ./main { play }
import ./votes
import ./helpers/team {
  assessed, bad_invoice, close_as, decided, joined, late, manager_with_factors, open_case, report,
  review_of, revise, ruling, used_up, vote, whole_reais,
}

fn governing(reader: TestClient, ticked: [FactorId]) -> List<CaseNumber> {
  review_of(reader, open_case(reader, "A question", ticked)).ballot.governing
}

const not_allowed = "The votes don't allow that outcome."

test "a case is closed by a manager, once, and only as its votes say" with scenarios {
  play(() => {
    (marta, ana) = (manager_with_factors(), joined("ana"))
    oil = open_case(ana, "Oil", [used_up])
    expect close_as(marta, oil, :approve) fails e and e.message == not_allowed
    vote(ana, oil, :approve)
    expect close_as(ana, oil, :approve) fails e and e.message == "Only a manager can close a vote."
    expect close_as(marta, oil, :refuse) fails e and e.message == not_allowed
    close_as(marta, oil, :approve)

    too_late = "This case has already been decided."
    expect close_as(marta, oil, :approve) fails e and e.message == too_late
    expect vote(marta, oil, :refuse) fails e and e.message == too_late
    expect ana.send(Server.votes.take_back(oil)) fails e and e.message == too_late
    expect ana.send(Server.docket.open_cases()).is_empty()
  })
}

test "overruling takes two-thirds and a reason, and ends just the contradicted decisions"
    with scenarios {
  play(() => {
    (marta, ana, bruno) = (manager_with_factors(), joined("ana"), joined("bruno"))
    weak = decided(marta, "Weak", [used_up, late], :approve)
    weaker = decided(marta, "Weaker", [used_up, bad_invoice, late], :approve)
    strong = decided(marta, "Strong", [used_up, report, ruling], :approve)
    oil = open_case(ana, "Oil", [used_up, report])
    expect review_of(ana, oil).ballot.governing == [weak, weaker]

    vote(ana, oil, :refuse)
    vote(marta, oil, :approve)
    expect close_as(marta, oil, :refuse, reason: "Why not") fails e and e.message == not_allowed
    vote(bruno, oil, :refuse)
    expect close_as(marta, oil, :approve) fails e and e.message == not_allowed
    expect close_as(marta, oil, :refuse, reason: " ") fails e and e.field == "reason"
    close_as(marta, oil, :refuse, reason: "The STF has ruled.")

    expect governing(ana, [used_up, late]) == [oil]
    expect governing(ana, [used_up, report, ruling]) == [strong]
  })
}

test "a case can't be closed or voted on from a screen that's missing a new decision"
    with scenarios {
  play(() => {
    marta = manager_with_factors()
    oil = open_case(marta, "Oil", [used_up, report])
    vote(marta, oil, :approve)
    behind = review_of(marta, oil)

    // The new decision stops her whether it agrees with her or not.
    _ = decided(marta, "Twin", [used_up, report], each(:approve, :refuse))
    refusal = "Decision #2 now governs this case, and wasn't on your screen."
    expect marta.send(Server.closing.close(Seen.of(behind), :approve, "Because")) fails e
      and e.message.starts_with(refusal)
    expect marta.send(Server.votes.cast(Seen.of(behind.ballot), :refuse, "")) fails e
      and e.message.starts_with(refusal)
    vote(marta, oil, :approve)
    close_as(marta, oil, :approve, reason: "Now I've seen it.")
  })
}

test "a case can't be closed from a screen that reports a decision which doesn't govern it"
    with scenarios {
  play(() => {
    marta = manager_with_factors()
    weak = decided(marta, "Weak", [used_up], :approve)
    overruled = decided(marta, "Overruled", [report], :approve)
    unrelated = decided(marta, "Unrelated", [report], :refuse)
    oil = open_case(marta, "Oil", [used_up, report])
    vote(marta, oil, :approve)

    var padded = review_of(marta, oil)
    expect padded.ballot.governing == [weak]
    padded.ballot.governing.push(each(weak, overruled, unrelated, 99))
    expect marta.send(Server.closing.close(Seen.of(padded), :approve, "")) fails e
      and e.code == "changed_elsewhere"
    close_as(marta, oil, :approve)
  })
}

test "a late vote or a new decision only stops the manager if it matters" with scenarios {
  play(() => {
    (marta, ana) = (manager_with_factors(), joined("ana"))
    oil = open_case(marta, "Oil", [used_up])
    vote(marta, oil, :approve)
    closing_oil = Server.closing.close(Seen.of(review_of(marta, oil)), :approve, "Because")
    vote(ana, oil, :refuse)
    expect marta.send(closing_oil) fails e and e.code == "changed_elsewhere"

    vote(ana, oil, :approve)
    _ = decided(marta, "Unrelated", [ruling], :refuse)
    marta.send(closing_oil)
  })
}

// ## Through the page

test "a manager overrules a decision, and both cases say so" with scenarios, test_tabs {
  play(() => {
    (marta, ana, bruno, _) =
      (manager_with_factors(), joined("ana"), joined("bruno"), joined("caio"))
    _ = decided(marta, "Weak", [used_up, late], :approve)
    _ = decided(marta, "Strong", [used_up, ruling], :approve)
    oil = open_case(ana, "Oil", [used_up, report])
    tab = marta.open_tab("/cases/{oil}")
    expect tab.is_disabled("Close the vote")
    expect not ana.open_tab("/cases/{oil}").is_visible("Close the vote")

    for voter in [ana, bruno] { vote(voter, oil, :refuse) }
    tab.click("Vote to approve")
    tab.click("Close the vote")
    expect tab.texts(css("dialog .earlier a")) == ["#1 Weak"]
    expect tab.has_text(css("dialog"), "Yet to vote: caio")
    expect tab.texts(css("dialog footer button")) == ["Cancel", "Overrule and refuse"]
    tab.click("Overrule and refuse")
    expect tab.is_visible("Say why, for whoever meets this decision later.")
    tab.type("Reason", "The STF has ruled.")
    tab.click("Overrule and refuse")

    expect tab.texts(css(".decision h2, .decision .badge")) == ["Refused", "Overruled precedent"]
    expect tab.is_visible("Closed by Manager on Mar 1, 2027")
      and tab.is_visible("The STF has ruled.")
    expect tab.is_visible("What it overruled") and not tab.is_visible("Vote to approve")
    tab.click("#1 Weak")
    expect tab.has_text(css(".decision"), "Overruled by #3, so it no longer governs other cases.")
    expect tab.texts(css(".followers a")) == ["#2"]
    tab.click("#2")
    expect tab.is_visible("What it followed") and not tab.has_text(css(".decision"), "Overruled")
  })
}

// There are more of them than any summary names, or than the near misses that a case shows.
test "the dialog lists every governing decision, and the record has just those"
    with scenarios, test_tabs {
  outcome = each(Outcome.approve, Outcome.refuse)
  play(() => {
    marta = manager_with_factors()
    _ = decided(marta, "Weakest", [used_up, bad_invoice, assessed, late], :approve)
    for _ in 0..4 {
      _ = decided(marta, "Weak", [used_up, late], :approve)
      wait(1s)
    }

    _ = decided(marta, "Twin", [used_up, report], :approve)
    near = decided(marta, "Near", [used_up, ruling], :approve)
    oil = open_case(marta, "Oil", [used_up, report])
    vote(marta, oil, outcome)
    closest_first: List<Text> = [
      "#6 Twin", "#5 Weak", "#4 Weak", "#3 Weak", "#2 Weak", "#1 Weakest",
    ]

    tab = marta.open_tab("/cases/{oil}")
    tab.click("Close the vote")
    expect tab.texts(css("dialog .earlier a")) == closest_first
    tab.type(css("dialog textarea"), "The STF has ruled.")
    tab.click(if outcome is :approve { "Approve the credit" } else { "Overrule and refuse" })

    expect tab.texts(css(".governing h2"))
      == [if outcome is :approve { "What it followed" } else { "What it overruled" }]
    expect tab.texts(css(".earlier a")) == closest_first
    for earlier in 1..=near {
      file = marta.send(Server.cases.one(earlier))
      expect file.followed_by.has(oil) == (earlier != near and outcome is :approve)
      expect (file.ruling?.overruled_by == oil) == (earlier != near and outcome is :refuse)
    }
  })
}

test "a manager breaks a tie, but a governing decision breaks the next" with scenarios, test_tabs {
  play(() => {
    (marta, ana) = (manager_with_factors(), joined("ana"))
    for title in ["First", "Second"] {
      number = open_case(ana, title, [used_up])
      vote(ana, number, :approve)
      vote(marta, number, :refuse)
    }

    tab = marta.open_tab("/cases/1")
    tab.click("Close the vote")
    expect tab.texts(css("dialog footer button"))
      == ["Cancel", "Approve the credit", "Refuse the credit"]
    expect tab.has_text(css("dialog"), "The vote is tied")
    tab.click("Refuse the credit")
    expect tab.is_visible("Say why, for whoever meets this decision later.")
    tab.type("Reason", "Too risky.")
    tab.click("Refuse the credit")
    expect tab.texts(css(".decision h2, .decision .badge")) == ["Refused", "Manager broke a tie"]

    tab.visit("/cases/2")
    tab.click("Close the vote")
    expect tab.texts(css("dialog footer button")) == ["Cancel", "Refuse the credit"]
    tab.click("Refuse the credit")
    expect tab.texts(css(".decision h2, .decision .badge")) == ["Refused", "Followed precedent"]
  })
}

test "a decision that appears in an open dialog has to be acknowledged" with scenarios, test_tabs {
  play(() => {
    marta = manager_with_factors()
    oil = open_case(marta, "Oil", [used_up, report])
    vote(marta, oil, :approve)
    tab = marta.open_tab("/cases/{oil}")
    tab.click("Close the vote")
    _ = decided(marta, "Weak", [used_up], :approve)
    expect becomes_true(15s, () => tab.texts(css("dialog .earlier a")) == ["#2 Weak"])

    expect tab.is_visible("#2 began to govern the case.")
    expect tab.is_disabled("Approve the credit")
    tab.click("I've read it")
    tab.click("Approve the credit")
    expect tab.is_visible("Followed precedent")
  })
}

test "decisions that join others in an open dialog are listed, and acknowledged each time"
    with scenarios, test_tabs {
  play(() => {
    marta = manager_with_factors()
    _ = decided(marta, "Twin", [used_up, report], :approve)
    oil = open_case(marta, "Oil", [used_up, report])
    vote(marta, oil, :approve)
    tab = marta.open_tab("/cases/{oil}")
    tab.click("Close the vote")

    _ = decided(marta, "Weak", [used_up], :approve)
    _ = decided(marta, "Weaker", [used_up, late], :approve)
    expect becomes_true(15s, () => tab.count(css("dialog .earlier")) == 3)
    expect tab.is_visible("#3 and #4 began to govern the case.")
    tab.click("I've read it")

    _ = decided(marta, "Weakest", [used_up, bad_invoice, late], :approve)
    expect becomes_true(15s, () => tab.is_disabled("Approve the credit"))
    expect tab.is_visible("#5 began to govern the case.")
    expect tab.texts(css("dialog .earlier a")) == ["#1 Twin", "#3 Weak", "#4 Weaker", "#5 Weakest"]
  })
}

test "a late vote can't swap the button under the manager's pointer" with scenarios, test_tabs {
  play(() => {
    (marta, ana) = (manager_with_factors(), joined("ana"))
    oil = open_case(marta, "Oil", [used_up])
    vote(ana, oil, :refuse)
    tab = marta.open_tab("/cases/{oil}")
    tab.click("Close the vote")
    vote(ana, oil, :approve)
    expect becomes_true(15s, () => tab.is_visible("Approve the credit"))
    expect tab.is_disabled("Approve the credit")
    expect tab.is_visible("The result changed.")
  })
}

test "a close that's overtaken by a decision is refused, and the screen catches up"
    with scenarios, test_tabs {
  play(() => {
    marta = manager_with_factors()
    oil = open_case(marta, "Oil", [used_up, report])
    vote(marta, oil, :refuse)
    tab = marta.open_tab("/cases/{oil}")
    tab.click("Close the vote")
    tab.set_network(:late_request(2s))
    tab.click("Refuse the credit")
    _ = decided(marta, "Weak", [used_up], :approve)

    expect becomes_true(15s, () => tab.has_text(css("body"), "Decision #2 now governs this case"))
    expect becomes_true(15s, () => tab.is_visible("#2 began to govern the case."))
    vote(marta, oil, :refuse)
    expect becomes_true(15s, () => tab.is_visible("Overrule and refuse"))
    expect tab.is_disabled("Overrule and refuse")
    expect marta.send(Server.cases.one(oil)).ruling is none
  })
}

test "an edit that brings a decision to an open dialog isn't hidden behind it"
    with scenarios, test_tabs {
  play(() => {
    (marta, ana) = (manager_with_factors(), joined("ana"))
    _ = decided(marta, "Bricks", [ruling], :approve)
    oil = open_case(ana, "Oil", [used_up])
    vote(ana, oil, :approve)
    tab = marta.open_tab("/cases/{oil}")
    tab.click("Close the vote")
    revise(ana, oil, it => {
      it.facts.favorable.push(ruling)
      it.amount = whole_reais(9_000_000)
    })

    vote(ana, oil, :approve)
    expect becomes_true(15s, () => tab.has_text(css("dialog"), "following #1"))
    expect tab.has_text(css("dialog .changed"), "The case was edited")
    expect tab.has_text(css("dialog"), "R$ 9.000.000,00")
  })
}

// The manager's "I've read it" covers everything that has changed, so the dialog has to tell it
// all.
test "an open dialog names each change in any mix of them, and shows an edited case"
    with scenarios, test_tabs {
  set_time_limit(2m)
  edited = each("", "Cutting oil", "Bought in 2026.", "Bahia", "R$ 9.000,00", "Report")
  (gains_decision, loses_decision, turns) =
    (each(false, true), each(false, true), each(false, true))
  play(() => {
    marta = manager_with_factors()
    _ = decided(marta, "Bricks", [ruling], :approve)
    oil = open_case(marta, "Oil", [used_up, ruling])
    vote(marta, oil, :approve)
    tab = marta.open_tab("/cases/{oil}")
    tab.click("Close the vote")

    var expected = List<Text>()
    if edited != "" { expected.push("The case was edited, and is shown above.") }
    revise(marta, oil, it => match edited {
      "Cutting oil" => it.title = "Cutting oil"
      "Bought in 2026." => it.summary = edited
      "Bahia" => it.uf = :ba
      "R$ 9.000,00" => it.amount = whole_reais(9_000)
      "Report" => it.facts.favorable.push(report)
      else => {}
    })

    if gains_decision {
      expected.push("#{decided(marta, "Gloves", [used_up], :approve)} began to govern the case.")
    }

    if loses_decision {
      _ = decided(marta, "More bricks", [ruling], :refuse)
      expected.push("#1 no longer governs the case.")
    }

    vote(marta, oil, if turns { :refuse } else { :approve })
    if turns or (loses_decision and not gains_decision) { expected.push("The result changed.") }

    // Overruling would end #1 if that still stands, and #3 if it's the new approval.
    doubted =
      [(not loses_decision, "#1"), (gains_decision, "#3")].filter(it => it.0).map(it => it.1)
    if turns and not doubted.is_empty() {
      expected.push("{doubted.join(" and ")} would now be put in doubt.")
    }

    wait(15s)
    expect tab.texts(css("dialog .changed li")) == expected
    expect tab.count(css("dialog .edited-case")) == if edited == "" { 0 } else { 1 }
    expect edited == "" or tab.has_text(css("dialog .edited-case"), edited)
  })
}
