// What an overruling does to the decisions that followed the one that it ends.
import calls { Seen }
import tasks
import test_tabs { BrowserTab, css }
import server/scenarios { becomes_true, kill, move_clock, start }
import ../share/description { CaseNumber }
import ./closing
import ./decisions
import ./main { play }
import ./helpers/screens { credit_totals }
import ./helpers/six { Six, six_with_history }
import ./helpers/team { close_as, late, reconsider, report, review_of, ruling, used_up, vote }

fn Six.in_doubt(self) -> List<CaseNumber> {
  closed = @marta.send(Server.decisions.list())
  closed.filter(it => it.ruling?.is_in_doubt == true).map(it => it.number)
}

test "a decision that rests on two is undermined by whichever overruling comes last"
    with scenarios {
  (first, last) = each((4, 5), (5, 4))
  is_clock_set_back = each(false, true)
  play(() => {
    six = Six()
    for ticked in [[used_up][..], [ruling], [used_up, ruling]] {
      six.decide(six.open("Oil", ticked, 1_000), :approve)
    }

    for factor in [used_up, ruling] { _ = six.open("Doubtful", [factor], 1_000) }
    six.decide(first, :refuse)
    expect six.in_doubt() == [first - 3] and six.ruling_on(3).undermined_by is none

    if is_clock_set_back { move_clock(-10m) }
    six.decide(last, :refuse)
    expect six.in_doubt() == [1, 2, 3] and six.ruling_on(3).undermined_by == last
    expect review_of(six.ana, six.open("Later", [used_up, ruling], 1)).ballot.governing == [3]
  })
}

test "a decision that follows only undermined ones is sound, until it's overruled itself"
    with scenarios {
  play(() => {
    six = six_with_history()
    six.decide(reconsider(six.ana, 1), :refuse)
    expect six.in_doubt() == [2, 3]

    // #6 follows #2, #3 and #5, of which just #5 is sound.
    six.decide(reconsider(six.bia, 2), :approve)
    six.decide(six.open("Tiles", [used_up, report, ruling], 1), :approve)
    expect six.in_doubt() == [3]

    six.decide(reconsider(six.caio, 5), :refuse)
    expect six.in_doubt() == [3, 6]
    expect [1, 2, 3, 4, 5, 6, 7].map(number => six.ruling_on(number).undermined_by)
      == [4, 4, 4, none, 7, 7, none]
  })
}

test "an overruling that races a new follower either stops it, or is refused itself"
    with scenarios {
  set_time_limit(2m)
  play(() => {
    six = six_with_history()
    six.all_vote(reconsider(six.ana, 1), :refuse)
    vote(six.rui, six.open("Freight", [used_up, ruling], 500), :approve)
    managers = [six.marta, six.rui]
    closes = [
      Server.closing.close(Seen.of(review_of(six.marta, 4)), :refuse, "Because"),
      Server.closing.close(Seen.of(review_of(six.rui, 5)), :approve, ""),
    ]

    replies = simulate(only: [], () => tasks.map_index(2, i => managers[i].post_call(closes[i])))
    expect replies.count(reply => reply.status() == 200) == 1
    expect replies.count(reply => reply.contains("changed_elsewhere")) == 1
    expect six.in_doubt() == if replies[0].status() == 200 { [2, 3] } else { [] }
  })
}

// ## Through the page

// Has everyone vote to refuse a case, and opens Marta's dialog for it.
fn Six.begin_to_overrule(self, number: CaseNumber) -> BrowserTab {
  @all_vote(number, :refuse)
  tab = @marta.open_tab("/cases/{number}")
  tab.click("Close the vote")
  tab.type("Reason", "Because")
  tab
}

fn doubt_list(tab: BrowserTab) -> List<Text> {
  tab.texts(css("dialog .doubted :is(p, h3, a, .number)"))
}

test "overruling by a reconsideration lists what followed it, and each credit can be settled again"
    with scenarios, test_tabs {
  play(() => {
    six = six_with_history()
    first = six.begin_to_overrule(reconsider(six.ana, 1))
    expect doubt_list(first) == [
      "Overruling would put 2 credits in doubt, for R$ 23.000,00",
      "#2 Gloves",
      "R$ 20.000,00",
      "#3 Bricks",
      "R$ 3.000,00",
    ]
    first.click("Overrule and refuse")
    expect credit_totals(first) == [
      "R$ 23.000,00, in 2 credits, R$ 23.000,00 in doubt",
      "R$ 100.000,00, in 1 credit, R$ 0,00 in doubt",
    ]
    expect six.ruling_on(1).overruled_by == 4 and six.ruling_on(1).replaced_by == 4

    expect review_of(six.bia, reconsider(six.bia, 2)).ballot.governing == [2]
    six.decide(5, :approve)
    expect six.ruling_on(5).basis is :followed

    second = six.begin_to_overrule(reconsider(six.caio, 5))
    expect review_of(six.caio, 6).ballot.governing == [2, 5]
    expect doubt_list(second) == ["Overruling would put no credit newly in doubt."]
    second.click("Overrule and refuse")
    expect [2, 5].all(number => six.ruling_on(number).overruled_by == 6)

    record = six.ana.send(Server.decisions.list())
    kill()
    start([])
    expect six.ana.send(Server.decisions.list()) == record
    expect credit_totals(second) == [
      "R$ 3.000,00, in 1 credit, R$ 3.000,00 in doubt",
      "R$ 120.000,00, in 2 credits, R$ 0,00 in doubt",
    ]
  })
}

test "overruling by an ordinary case lists the overruled credits too, until they're reconsidered"
    with scenarios, test_tabs {
  play(() => {
    six = six_with_history()
    tab = six.begin_to_overrule(six.open("Boots", [used_up, report], 400))
    expect doubt_list(tab) == [
      "Overruling would put 3 credits in doubt, for R$ 123.000,00",
      "#1 Oil",
      "R$ 100.000,00",
      "#2 Gloves",
      "R$ 20.000,00",
      "#3 Bricks",
      "R$ 3.000,00",
    ]
    tab.click("Overrule and refuse")
    expect [1, 2, 3].map(number => six.ruling_on(number).overruled_by) == [4, 4, none]
    expect six.in_doubt() == [1, 2, 3]

    vote(six.ana, reconsider(six.ana, 1), :refuse)
    expect review_of(six.ana, 5).ballot.governing == [4]
    tab.visit("/cases/5")
    tab.click("Close the vote")
    expect doubt_list(tab).is_empty()
    tab.click("Refuse the credit")
    expect six.ruling_on(5).basis is :followed
    expect credit_totals(tab) == [
      "R$ 23.000,00, in 2 credits, R$ 23.000,00 in doubt",
      "R$ 100.400,00, in 2 credits, R$ 0,00 in doubt",
    ]
    expect six.ruling_on(1).overruled_by == 4 and six.ruling_on(1).replaced_by == 5
    expect six.in_doubt() == [2, 3]
  })
}

test "a credit that joins the list stops the manager until she has read it"
    with scenarios, test_tabs {
  play(() => {
    six = six_with_history()
    tab = six.begin_to_overrule(reconsider(six.ana, 1))
    behind = review_of(six.marta, 4)
    six.all_vote(six.open("Freight", [used_up, ruling], 500), :approve)
    close_as(six.rui, 5, :approve)
    expect review_of(six.marta, 4).ballot == behind.ballot

    expect six.marta.send(Server.closing.close(Seen.of(behind), :refuse, "Because")) fails e
      and e.message.starts_with("What this would put in doubt has changed since you saw it.")
    expect six.ruling_on(1).overruled_by is none

    expect becomes_true(15s, () => tab.is_disabled("Overrule and refuse"))
    expect tab.texts(css("dialog .changed li")) == ["#5 would now be put in doubt."]
    expect doubt_list(tab)[5..] == ["#5 Freight", "R$ 500,00"]
    tab.click("I've read it")
    tab.click("Overrule and refuse")
    expect credit_totals(tab)[0] == "R$ 23.500,00, in 3 credits, R$ 23.500,00 in doubt"
  })
}

test "a credit that's replaced while the dialog is open is named as leaving and as joining"
    with scenarios, test_tabs {
  play(() => {
    six = six_with_history()
    tab = six.begin_to_overrule(reconsider(six.ana, 1))
    expect reconsider(six.bia, 3) == 5 and review_of(six.marta, 4).doubted == [2, 3]
    six.decide(5, :approve)
    expect becomes_true(15s, () => tab.is_disabled("Overrule and refuse"))
    expect tab.texts(css("dialog .changed li"))
      == ["#5 would now be put in doubt.", "#3 would no longer be put in doubt by this."]
  })
}

test "an undermined decision says so on its screen and in every comparison, until it's overruled"
    with scenarios, test_tabs {
  play(() => {
    six = six_with_history()
    tab = six.ana.open_tab("/cases/3")
    expect tab.count(css(".setback")) == 0 and not tab.is_visible("In doubt")
    six.decide(reconsider(six.ana, 1), :refuse)

    tab.visit("/cases/3")
    expect tab.texts(css(".decision .badge")) == ["Followed precedent", "In doubt"]
    expect tab.texts(css(".decision .setback"))
      == ["Undermined by #4, though it still governs other cases."]
    expect tab.texts(css(".earlier a, .earlier .setback"))
      == ["#2 Gloves", "Undermined by #4", "#1 Oil", "Overruled by #4"]

    // It's one factor away from this case, and governs the next.
    tab.visit("/cases/{six.open("Boots", [used_up, report, late], 1)}")
    expect tab.texts(css(".near .setback")) == ["Undermined by #4"]
    tab.visit("/new-case")
    for factor in ["Used up", "Report"] { tab.click(factor) }
    expect tab.texts(css(".governing .setback")) == ["Undermined by #4"]

    six.all_vote(reconsider(six.bia, 2), :refuse)
    office = six.marta.open_tab("/cases/6")
    office.click("Close the vote")
    expect office.texts(css("dialog .earlier a, dialog .setback"))
      == ["#2 Gloves", "Undermined by #4"]
    office.type("Reason", "Because")
    office.click("Overrule and refuse")
    expect office.texts(css(".setback")) == ["Overruled by #6"]

    office.click("#2 Gloves")
    expect office.texts(css(".decision .badge")) == ["Precedent held"]
    expect office.texts(css(".decision .setback"))
      == ["Overruled by #6, so it no longer governs other cases."]
  })
}
