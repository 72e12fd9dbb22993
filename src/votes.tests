import test_tabs { css }
import server/scenarios { anonymous, becomes_true, wait }
import ../share/voting { Tally }
import ./cases
import ./main { play }
import ./people
import ./helpers/team {
  close_as, disable, joined, late, manager, manager_with_factors, open_case, revise, used_up, vote,
}

test "voting again replaces a vote, and taking one back leaves the others" with scenarios {
  play(() => {
    (marta, ana) = (manager_with_factors(), joined("ana"))
    number = open_case(ana, "Oil", [used_up])
    vote(marta, number, :approve)
    for outcome in [Outcome.approve, :approve, :refuse] { vote(ana, number, outcome) }
    expect ana.send(Server.cases.one(number)).tally == Tally { approve: 1, refuse: 1 }
    ana.send(Server.votes.take_back(number))
    ana.send(Server.votes.take_back(number))
    expect ana.send(Server.cases.one(number)).tally == Tally { approve: 1, refuse: 0 }
  })
}

test "a vote still counts once its voter's account is disabled" with scenarios {
  play(() => {
    (marta, ana) = (manager_with_factors(), joined("ana"))
    oil = open_case(marta, "Oil", [used_up])
    vote(ana, oil, :refuse)
    disable(marta, "ana")
    close_as(marta, oil, :refuse)
    file = marta.send(Server.cases.one(oil))
    expect file.ruling?.tally == Tally { refuse: 1 } and file.votes.map(it => it.voter) == ["ana"]
  })
}

test "a visitor can't vote" with scenarios {
  play(() => {
    marta = manager_with_factors()
    ballot = marta.send(Server.cases.one(open_case(marta, "Oil", [used_up]))).review.ballot
    expect anonymous().send(Server.votes.cast(Seen.of(ballot), :approve, "")) fails e
      and e.kind is :signed_out
  })
}

test "the screen shows each vote, the count, and who is still to vote" with scenarios, test_tabs {
  play(() => {
    (marta, ana, bruno, _) =
      (manager_with_factors(), joined("ana"), joined("bruno"), joined("caio"))
    _ = joined("left")
    disable(marta, "left")
    marta.send(Server.people.invite("new", "new@example.com", :specialist))
    number = open_case(ana, "Oil", [used_up])
    vote(marta, number, :refuse)

    tab = ana.open_tab("/cases/{number}")
    tab.type("Why (optional)", "The line stops without it.")
    tab.click("Vote to approve")
    vote(bruno, number, :refuse)
    expect becomes_true(
      15s,
      () => tab.texts(css(".tally p span")) == ["1 to approve", "2 to refuse"],
    )
    expect tab.attribute(css(".bar .refuse"), "style")?.contains("flex-grow: 2") == true
    expect tab.texts(css(".votes strong")) == ["Manager", "ana", "bruno"]
    expect tab.texts(css(".votes .badge")) == ["Refuse", "Approve", "Refuse"]
    expect tab.has_text(css(".votes"), "The line stops without it.")
    expect tab.attribute("Vote to approve", "aria-pressed") == "true"
    expect tab.is_visible("Yet to vote: caio")

    expect tab.is_visible("The majority is to refuse")

    tab.reload()
    expect tab.value("Why (optional)") == "The line stops without it."
    tab.click("Vote to refuse")
    expect tab.has_text(css(".votes"), "The line stops without it.")
    tab.click("Take back my vote")
    expect tab.is_visible("Yet to vote: ana and caio")
  })
}

test "the first screen marks the cases that wait for one's own vote" with scenarios, test_tabs {
  play(() => {
    (marta, ana) = (manager_with_factors(), joined("ana"))
    (oil, freight) = (open_case(ana, "Oil", [used_up]), open_case(ana, "Freight", [used_up]))
    vote(marta, oil, :approve)
    vote(ana, freight, :refuse)
    tab = manager().open_tab("/")
    expect tab.texts(css(".docket .own-vote")) == ["You voted to approve", "Waiting for your vote"]
    expect tab.texts(css(".tally p span"))
      == ["1 to approve", "0 to refuse", "0 to approve", "1 to refuse"]
    expect tab.is_visible("2 open, and 1 waiting for your vote")
    _ = open_case(ana, "Diesel", [used_up])
    expect becomes_true(15s, () => tab.is_visible("3 open, and 2 waiting for your vote"))
  })
}

test "a vote counts once, whatever the network does" with scenarios, test_tabs {
  play(() => {
    marta = manager_with_factors()
    tab = marta.open_tab("/cases/{open_case(marta, "Oil", [used_up])}")
    tab.set_network(each(:lost_request(1), :lost_reply(1), :repeat(5s)))
    tab.click("Vote to refuse")
    wait(45s)
    expect tab.is_visible("Take back my vote")
    expect marta.send(Server.cases.one(1)).tally == Tally { approve: 0, refuse: 1 }
  })
}

test "a vote that's overtaken by new facts is refused, and can be cast once they've been shown"
    with scenarios, test_tabs {
  play(() => {
    (marta, ana) = (manager_with_factors(), joined("ana"))
    oil = open_case(ana, "Oil", [used_up])
    tab = marta.open_tab("/cases/{oil}")
    tab.set_network(:late_request(2s))
    tab.click("Vote to approve")
    revise(ana, oil, it => { it.facts.unfavorable = [late] })
    wait(15s)
    expect ana.send(Server.cases.one(oil)).votes.is_empty()
    expect tab.texts(css(".facts li")) == ["Used up", "Late"]
    expect tab.has_text(css("aside form"), "changed")

    tab.set_network(:ok)
    tab.click("Vote to refuse")
    expect ana.send(Server.cases.one(oil)).tally == Tally { refuse: 1 }
  })
}
