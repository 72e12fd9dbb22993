// What an overruling does to the decisions that followed the one that it ends.
import test_tabs { css }
import server/scenarios { move_clock }
import ../share/description { CaseNumber }
import ./closing { review_of }
import ./decisions
import ./main { play }
import ./six { Six, reconsider, six_with_history }
import ./team { late, report, ruling, used_up }

fn Six.in_doubt(self) -> List<CaseNumber> {
  closed = @marta.send(Server.decisions.list())
  closed.filter(it => it.ruling?.is_in_doubt == true).map(it => it.number)
}

test "a decision that rests on two is undermined by whichever overruling comes last"
    with scenarios {
  (first, last) = each((4, 5), (5, 4))
  is_clock_set_back = each(false, true)
  play(() => {
    six = Six()
    for ticked in [[used_up][..], [ruling], [used_up, ruling]] {
      six.decide(six.open("Oil", ticked, 1_000), :approve)
    }

    for factor in [used_up, ruling] { _ = six.open("Doubtful", [factor], 1_000) }
    six.decide(first, :refuse)
    expect six.in_doubt() == [first - 3] and six.ruling_on(3).undermined_by is none

    if is_clock_set_back { move_clock(-10m) }
    six.decide(last, :refuse)
    expect six.in_doubt() == [1, 2, 3] and six.ruling_on(3).undermined_by == last
    expect review_of(six.ana, six.open("Later", [used_up, ruling], 1)).ballot.governing == [3]
  })
}

test "a decision that follows only undermined ones is sound, until it's overruled itself"
    with scenarios {
  play(() => {
    six = six_with_history()
    six.decide(reconsider(six.ana, 1), :refuse)
    expect six.in_doubt() == [2, 3]

    // #6 follows #2, #3 and #5, of which just #5 is sound.
    six.decide(reconsider(six.bia, 2), :approve)
    six.decide(six.open("Tiles", [used_up, report, ruling], 1), :approve)
    expect six.in_doubt() == [3]

    six.decide(reconsider(six.caio, 5), :refuse)
    expect six.in_doubt() == [3, 6]
    expect [1, 2, 3, 4, 5, 6, 7].map(number => six.ruling_on(number).undermined_by)
      == [4, 4, 4, none, 7, 7, none]
  })
}

// ## Through the page

test "an undermined decision says so on its screen and in every comparison, until it's overruled"
    with scenarios, test_tabs {
  play(() => {
    six = six_with_history()
    tab = six.ana.open_tab("/cases/3")
    expect tab.count(css(".setback")) == 0 and not tab.is_visible("In doubt")
    six.decide(reconsider(six.ana, 1), :refuse)

    tab.visit("/cases/3")
    expect tab.texts(css(".decision .badge")) == ["Followed precedent", "In doubt"]
    expect tab.texts(css(".decision .setback"))
      == ["Undermined by #4, though it still governs other cases."]
    expect tab.texts(css(".earlier a, .earlier .setback"))
      == ["#2 Gloves", "Undermined by #4", "#1 Oil", "Overruled by #4"]

    // It's one factor away from this case, and governs the next.
    tab.visit("/cases/{six.open("Boots", [used_up, report, late], 1)}")
    expect tab.texts(css(".near .setback")) == ["Undermined by #4"]
    tab.visit("/new-case")
    for factor in ["Used up", "Report"] { tab.click(factor) }
    expect tab.texts(css(".governing .setback")) == ["Undermined by #4"]

    six.all_vote(reconsider(six.bia, 2), :refuse)
    office = six.marta.open_tab("/cases/6")
    office.click("Close the vote")
    expect office.texts(css("dialog .earlier a, dialog .setback"))
      == ["#2 Gloves", "Undermined by #4"]
    office.type("Reason", "Because")
    office.click("Overrule and refuse")
    expect office.texts(css(".setback")) == ["Overruled by #6"]

    office.click("#2 Gloves")
    expect office.texts(css(".decision .badge")) == ["Precedent held"]
    expect office.texts(css(".decision .setback"))
      == ["Overruled by #6, so it no longer governs other cases."]
  })
}
