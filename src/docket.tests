import test_tabs { css }
import server/scenarios { becomes_true, wait }
import ./main { play }
import ./helpers/team {
  decided, joined, late, manager_with_factors, open_case, report, ruling, used_up, vote,
}

test "a case's screen warns as its votes turn against an earlier decision"
    with scenarios, test_tabs {
  play(() => {
    marta = manager_with_factors()
    others = ["ana", "bruno", "caio", "duda"].map(name => joined(name))
    _ = decided(marta, "Weak", [used_up, late], :approve)
    oil = open_case(marta, "Oil", [used_up, report])
    tab = marta.open_tab("/cases/{oil}")
    expect tab.count(css(".outlook")) == 0 and tab.is_visible("A vote to refuse goes against #1.")

    expect tab.count(css(".bar .mark.to-refuse")) == 1

    tab.click("Vote to approve")
    expect tab.is_visible("Consistent with last time")
    expect tab.is_visible("Closing now would approve the credit, following #1.")

    for i, other in others {
      vote(other, oil, if i == 0 { :approve } else { :refuse })
    }

    upheld =
      "Overruling takes 4 of 5 votes, and has 3. Closing now would approve the credit, as before."
    expect becomes_true(15s, () => tab.is_visible(upheld))
    expect tab.is_visible("The majority contradicts #1")

    expect marta.open_tab("/").is_visible("Majority contradicts it")

    tab.click("Vote to refuse")
    expect tab.is_visible("This result would overrule #1")
    expect tab.is_visible(
      "Overruling takes 4 of 5 votes, and has 4. Closing now would refuse the credit."
    )
  })
}

test "the first screen says which way each case is pointed, and warns of a contradiction"
    with scenarios, test_tabs {
  play(() => {
    marta = manager_with_factors()
    _ = decided(marta, "Yes", [used_up], :approve)
    _ = decided(marta, "No", [late], :refuse)
    vote(marta, open_case(marta, "Follows", [used_up, report]), :approve)
    vote(marta, open_case(marta, "Contradicts", [late]), :approve)
    vote(marta, open_case(marta, "New", [ruling, late]), :refuse)

    tab = marta.open_tab("/")
    expect tab.texts(css(".docket h2")) == ["Follows", "Contradicts", "New"]
    expect tab.texts(css(".pointer .badge")) == [
      "Precedent says approve: #1",
      "Precedent says refuse: #2",
      "Votes would overrule",
      "No precedent",
    ]
  })
}

test "a vote that was cast before a governing decision is marked until it's cast again"
    with scenarios, test_tabs {
  play(() => {
    (marta, ana) = (manager_with_factors(), joined("ana"))
    oil = open_case(ana, "Oil", [used_up, report])
    vote(ana, oil, :refuse)
    _ = decided(marta, "Weak", [used_up], :approve)
    vote(marta, oil, :approve)

    tab = ana.open_tab("/")
    expect tab.texts(css(".own-vote")) == ["New decision since you voted"]
    tab.click("Oil")
    expect tab.texts(css(".votes .missed")) == ["Voted before #2 was decided"]
    office = marta.open_tab("/cases/{oil}")
    office.click("Close the vote")
    expect office.is_visible("ana voted before the latest decision that governs this case.")

    tab.click("Vote to refuse")
    expect tab.count(css(".votes .missed")) == 0
  })
}

test "a long list of governing decisions is cut short in a badge, but not on the case's screen"
    with scenarios, test_tabs {
  play(() => {
    marta = manager_with_factors()
    for _ in 0..6 { _ = decided(marta, "Earlier", [used_up], :approve) }
    _ = open_case(marta, "Oil", [used_up])
    tab = marta.open_tab("/")
    expect tab.is_visible("Precedent says approve: #1, #2, #3, and 3 more")
    tab.click("Oil")
    expect tab.count(css(".governing .earlier")) == 6
  })
}

test "a badge names four governing decisions, but just three of five" with scenarios, test_tabs {
  play(() => {
    marta = manager_with_factors()
    for _ in 0..4 { _ = decided(marta, "Earlier", [used_up], :approve) }
    _ = open_case(marta, "Oil", [used_up, report])
    tab = marta.open_tab("/")
    expect tab.texts(css(".pointer .badge")) == ["Precedent says approve: #1, #2, #3, and #4"]

    _ = decided(marta, "Later", [used_up], :approve)
    wait(5s)
    expect tab.texts(css(".pointer .badge")) == ["Precedent says approve: #1, #2, #3, and 2 more"]
  })
}
