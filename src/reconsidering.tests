// Reconsidering a decided credit.
import tasks
import test_tabs { css }
import server/scenarios { TestClient, anonymous, becomes_true }
import ../share/description { CaseNumber, Description }
import ../share/precedent { Outcome }
import ../share/voting { Tally }
import ./cases
import ./docket
import ./factors
import ./main { play }
import ./helpers/six { six_with_history }
import ./helpers/team {
  close_as, facts_of, late, open_case, reconsider, report, review_of, revise, used_up, vote,
  whole_reais, withdraw_case,
}

fn refusal_to_reconsider(asker: TestClient, number: CaseNumber) -> Text {
  opened = reconsider(asker, number) catch e { return e.message }
  "It opened #{opened}."
}

test "a reconsideration is a copy in the asker's name, with their grounds and no votes"
    with scenarios {
  play(() => {
    six = six_with_history()
    expect anonymous().send(Server.cases.reconsider(1, "Why not")) fails e and e.kind is :signed_out
    expect six.ana.send(Server.cases.reconsider(1, "The STF has ruled.")) == 4

    (earlier, later) = (six.bia.send(Server.cases.one(1)), six.bia.send(Server.cases.one(4)))
    expect later.description == Description { ..earlier.description, summary: "The STF has ruled." }
    expect later.author == "ana" and later.is_open and later.tally == Tally {}
    expect later.review.ballot.governing == [1]
  })
}

test "reversing a standing decision is an overruling, with all that this takes" with scenarios {
  play(() => {
    six = six_with_history()
    vote(six.marta, reconsider(six.ana, 1), :refuse)
    expect six.marta.send(Server.cases.one(4)).wait is not none
    expect close_as(six.marta, 4, :refuse, reason: "Because") fails e and e.kind is :invalid

    six.all_vote(4, :refuse)
    expect close_as(six.marta, 4, :refuse) fails e and e.field == "reason"
    close_as(six.marta, 4, :refuse, reason: "Because")
    expect six.ruling_on(4).basis is :overruling and six.ruling_on(1).overruled_by == 4
  })
}

test "only a credit's latest decision can be reconsidered, and a refusal names what's in the way"
    with scenarios {
  play(() => {
    six = six_with_history()
    expect refusal_to_reconsider(six.ana, 4) == "There's no case #4."
    expect reconsider(six.ana, 2) == 4
    expect refusal_to_reconsider(six.bia, 2) == "#2 is already being reconsidered, in #4."
    expect refusal_to_reconsider(six.bia, 4)
      == "#4 is still open, so it has no decision to reconsider."

    withdraw_case(six.marta, 4)
    expect refusal_to_reconsider(six.bia, 4)
      == "#4 was withdrawn, so it has no decision to reconsider."
    expect reconsider(six.bia, 2) == 5

    six.decide(5, :approve)
    replaced =
      "#2 has been replaced by #5, and only a credit's latest decision can be reconsidered."
    expect refusal_to_reconsider(six.bia, 2) == replaced
    expect reconsider(six.caio, 5) == 6
    expect refusal_to_reconsider(six.bia, 2) == "{replaced} Its latest case is #6."

    // Being replaced hasn't stopped #2 from governing.
    expect review_of(six.ana, 6).ballot.governing == [1, 2, 5]
  })
}

test "a reconsideration keeps a retired factor, and only its wording can change" with scenarios {
  play(() => {
    six = six_with_history()
    six.marta.send(Server.factors.set_retired(report, true))
    vote(six.bia, reconsider(six.ana, 2), :refuse)
    revise(six.marta, 4, it => { it.title = "Safety gloves" })
    for change in ["amount", "state", "more factors", "fewer factors"] {
      expect revise(six.marta, 4, it => match change {
        "amount" => it.amount = whole_reais(20_001)
        "state" => it.uf = :ba
        "more factors" => it.facts.unfavorable = [late]
        else => it.facts.favorable = [used_up]
      }) fails e and e.message == "A reconsideration keeps the state, amount and factors of #2."
    }

    file = six.ana.send(Server.cases.one(4))
    expect file.description.title == "Safety gloves" and file.tally == Tally { refuse: 1 }
    expect file.description.facts == facts_of([used_up, report])
    expect open_case(six.ana, "Boots", [used_up, report]) fails e
      and e.message == "“Report” has been retired. Untick it to go on."
  })
}

test "of two people who ask at once, one opens a case and the other is told of it" with scenarios {
  set_time_limit(2m)
  play(() => {
    six = six_with_history()
    askers = [six.ana, six.bia]
    asking = Server.cases.reconsider(2, "The STF has ruled.")
    replies = simulate(only: [], () => tasks.map_index(2, i => askers[i].post_call(asking)))
    expect replies.count(reply => reply.status() == 200) == 1
    expect replies.count(reply => reply.contains("already being reconsidered, in #4.")) == 1
    expect six.marta.send(Server.docket.open_cases()).map(it => (it.number, it.author[..]))
      == [(4, if replies[0].status() == 200 { "ana" } else { "bia" })]
  })
}

// ## Through the page

test "a specialist reconsiders a decision, and both screens and both lists say so"
    with scenarios, test_tabs {
  outcome = each(Outcome.approve, Outcome.refuse)
  play(() => {
    six = six_with_history()
    tab = six.ana.open_tab("/cases/1")
    tab.click("Reconsider")
    tab.type("Grounds", "The STF has ruled.")
    tab.click("Open the vote")
    expect tab.address() == "/cases/4" and tab.is_visible("The STF has ruled.")
    expect tab.texts(css(".reconsiders")) == ["Reconsiders #1"] and not tab.is_visible("Reconsider")

    tab.click(css(".reconsiders a"))
    expect tab.texts(css(".sequel")) == ["Being reconsidered in #4"]
    expect not tab.is_visible("Reconsider")
    tab.click("Open cases")
    expect tab.texts(css(".pointer .badge")) == ["Reconsiders #1", "Precedent says approve: #1"]

    six.decide(4, outcome)
    tab.visit("/decisions?sort=title")
    expect tab.texts(css(".row-link, .row-link ~ .note"))
      == ["#3 Bricks", "#2 Gloves", "#1 Oil", "Replaced by #4", "#4 Oil", "Reconsiders #1"]
    tab.click("#1 Oil")
    expect tab.texts(css(".sequel")) == ["Replaced by #4"] and not tab.is_visible("Reconsider")
    tab.click(css(".sequel a"))
    expect tab.address() == "/cases/4" and tab.is_visible("Reconsider")
  })
}

test "the dialog refuses blank grounds, and keeps those of someone who asks too late"
    with scenarios, test_tabs {
  play(() => {
    six = six_with_history()
    tab = six.ana.open_tab("/cases/2")
    tab.click("Reconsider")
    tab.type("Grounds", "  ")
    tab.click("Open the vote")
    expect tab.is_visible("Give the grounds, in up to 5,000 characters.")
    expect six.ana.post("/_calls/cases/reconsider", `{"number":2,"grounds":" "}`)
      .contains("grounds")

    tab.type("Grounds", "The report was wrong.")
    expect reconsider(six.bia, 2) == 4
    expect becomes_true(15s, () => tab.count(css(".sequel")) == 1)
    tab.click("Open the vote")
    expect tab.is_visible("#2 is already being reconsidered, in #4.")
    expect tab.value("Grounds") == "The report was wrong."
  })
}

test "a reconsideration's form only offers its wording, and withdrawing it replaces nothing"
    with scenarios, test_tabs {
  play(() => {
    six = six_with_history()
    six.marta.send(Server.factors.set_retired(report, true))
    tab = six.marta.open_tab("/cases/{reconsider(six.ana, 2)}/edit")
    expect tab.count(css("form input, form select, form textarea")) == 2
    tab.type("Title", "Safety gloves")
    tab.click("Save")
    expect tab.texts(css("h1")) == ["Safety gloves"]
    expect tab.texts(css(".facts li")) == ["Used up", "Report (retired)"]

    tab.click("Withdraw")
    tab.click("Withdraw it")
    expect not tab.is_visible("Reconsider")
    tab.click(css(".reconsiders a"))
    expect tab.texts(css(".sequel")) == ["A reconsideration was withdrawn: #4"]
    expect tab.is_visible("Reconsider") and six.ruling_on(2).replaced_by is none
  })
}
