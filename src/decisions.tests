import test_tabs { BrowserTab, css }
import server/scenarios { TestClient, wait }
import ./main { play }
import ./helpers/screens { credit_totals, spreadsheet }
import ./helpers/six { six_after_overruling, six_with_history }
import ./helpers/team {
  close_as, decided, joined, late, manager, manager_with_factors, open_case, reconsider, report,
  revise, ruling, used_up, vote, whole_reais, withdraw_case,
}

// Closes four cases, and leaves one open. They're decided in another order than they were opened.
fn manager_with_history() -> TestClient {
  (marta, ana, bruno) = (manager_with_factors(), joined("ana"), joined("bruno"))
  oil = open_case(ana, "Oil", [used_up, report])
  revise(ana, oil, it => {
    it.amount = whole_reais(9_500)
    it.uf = :mg
  })

  _ = decided(marta, "Gloves", [used_up, late], :approve)
  wait(1s)
  bricks = open_case(ana, "Bricks", [ruling])
  revise(ana, bricks, it => { it.amount = whole_reais(20_000) })
  vote(ana, bricks, :approve)
  close_as(marta, bricks, :approve)
  withdraw_case(ana, open_case(ana, "Freight", [late]))
  _ = open_case(ana, "Diesel", [late])

  wait(1s)
  vote(marta, oil, :approve)
  for voter in [ana, bruno] { vote(voter, oil, :refuse) }
  close_as(marta, oil, :refuse, reason: "=The STF has ruled.")
  marta
}

test "the table has each closed case, latest first, and the totals add up"
    with scenarios, test_tabs {
  play(() => {
    tab = manager_with_history().open_tab("/decisions")
    expect tab.texts(css("tbody td:nth-child(1)"))
      == ["#1 Oil", "#3 Bricks", "#2 Gloves", "#4 Freight"]
    expect tab.texts(css("tbody td:nth-child(2)")) == ["MG", "SP", "SP", "SP"]
    expect tab.texts(css("tbody td:nth-child(3)"))
      == ["9.500,00", "20.000,00", "1.000,00", "1.000,00"]
    expect tab.texts(css(".result .badge")) == ["Refused", "Approved", "Approved", "Withdrawn"]
    expect tab.texts(css(".result small"))
      == ["Overruled precedent, 2–1", "By majority, 1–0", "By majority, 1–0"]
    expect tab.texts(css("tbody td:nth-child(5)")) == ["Stands", "Stands", "Overruled by #1", ""]
    expect tab.texts(css(".stats dd")) == [
      "R$ 21.000,00",
      "in 2 credits",
      "R$ 1.000,00 in doubt",
      "R$ 9.500,00",
      "in 1 credit",
      "R$ 0,00 in doubt",
      "2",
      "and 1 overruled",
    ]
  })
}

test "the table is searched by a factor, and sorted by the amount's value"
    with scenarios, test_tabs {
  play(() => {
    tab = manager_with_history().open_tab("/decisions?sort=-centavos")
    expect tab.texts(css(".row-link"))[..2] == ["#3 Bricks", "#1 Oil"]
    tab.type("Search", "used up")
    wait(1s)
    expect tab.texts(css(".row-link")) == ["#1 Oil", "#2 Gloves"]
  })
}

test "a download has the rows that match, and no cell that would run as a formula"
    with scenarios, test_tabs {
  play(() => {
    tab = manager_with_history().open_tab("/decisions?search=used")
    lines = spreadsheet(tab).map(cells => cells.join(";"))
    expect lines[0].contains("Number;Case;State;Credit (R$);Result;Basis;Votes to approve;")
    expect lines[1..] == [
      "1;Oil;MG;9.500,00;Refused;Overruled precedent;1;2;Stands;2027-03-01;Used up; Report;;'=The STF has ruled.;;;",
      "2;Gloves;SP;1.000,00;Approved;By majority;1;0;Overruled by #1;2027-03-01;Used up;Late;The law has changed.;;;Yes",
    ]
  })
}

test "a download gives each basis its own name, beside the votes that it rests on"
    with scenarios, test_tabs {
  play(() => {
    marta = manager_with_factors()
    team = [copy marta, joined("ana"), joined("bruno"), joined("caio"), joined("duda")]
    for (factor, yes, no, outcome) in [
      (ruling, 3, 2, Outcome.approve),
      (used_up, 1, 1, Outcome.approve),
      (used_up, 2, 2, Outcome.approve),
      (used_up, 2, 3, Outcome.approve),
      (used_up, 1, 2, Outcome.refuse),
    ] {
      number = open_case(marta, "Oil", [factor])
      for i in 0..yes + no {
        vote(team[i], number, if i < yes { :approve } else { :refuse })
      }

      close_as(marta, number, outcome, reason: "Because")
      wait(1s)
    }

    tab = marta.open_tab("/decisions")
    expect spreadsheet(tab)[1..].map(cells => cells[4..9].join(";")) == [
      "Refused;Overruled precedent;1;2;Stands",
      "Approved;Precedent held;2;3;Overruled by #5",
      "Approved;Followed precedent;2;2;Overruled by #5",
      "Approved;Manager broke a tie;1;1;Overruled by #5",
      "Approved;By majority;3;2;Stands",
    ]
  })
}

test "the table says when nothing has been closed" with scenarios, test_tabs {
  play(() => {
    tab = manager().open_tab("/decisions")
    expect tab.is_visible("No case has been closed yet.")
    expect tab.texts(css(".stats dd"))[..2] == ["R$ 0,00", "in 0 credits"]
  })
}

// Each line of the spreadsheet, as its first cell and then those that follow the reason.
fn last_columns(tab: BrowserTab) -> List<Text> {
  spreadsheet(tab).map(cells => "{cells[0]}: {cells[13..].join(";")}").sorted()
}

test "the totals take a credit once, under its latest decision, and the table has every case"
    with scenarios, test_tabs {
  play(() => {
    six = six_with_history()
    tab = six.ana.open_tab("/")
    untouched = credit_totals(tab)
    expect untouched == [
      "R$ 123.000,00, in 3 credits, R$ 0,00 in doubt",
      "R$ 0,00, in 0 credits, R$ 0,00 in doubt",
    ]
    expect reconsider(six.ana, 1) == 4 and credit_totals(tab) == untouched
    withdraw_case(six.ana, 4)
    expect credit_totals(tab) == untouched

    six.decide(reconsider(six.ana, 1), :approve)
    expect credit_totals(tab) == untouched
    six.decide(reconsider(six.ana, 5), :refuse)
    expect credit_totals(tab) == [
      "R$ 23.000,00, in 2 credits, R$ 23.000,00 in doubt",
      "R$ 100.000,00, in 1 credit, R$ 0,00 in doubt",
    ]
    expect tab.count(css(".row-link")) == 6
    expect last_columns(tab) == [
      "1: ;5;",
      "2: ;;Yes",
      "3: ;;Yes",
      "4: 1;;",
      "5: 1;6;",
      "6: 5;;",
      "Number: Reconsiders;Replaced by;In doubt",
    ]
  })
}

test "the table marks a credit that's in doubt on its latest decision, and is filtered to those"
    with scenarios, test_tabs {
  play(() => {
    six = six_with_history()
    six.decide(reconsider(six.ana, 1), :refuse)
    tab = six.ana.open_tab("/")
    whole = credit_totals(tab)
    expect last_columns(tab)[..4] == ["1: ;4;", "2: ;;Yes", "3: ;;Yes", "4: 1;;"]

    tab.click("Filter by Doubt")
    tab.click("In doubt")
    tab.press("escape")
    expect tab.texts(css(".row-link")).sorted() == ["#2 Gloves", "#3 Bricks"]
    expect tab.texts(css("tbody td:nth-child(5) > span > *"))
      == ["Stands", "Undermined by #4", "Stands", "Undermined by #4"]
    expect tab.texts(css("tbody td:nth-child(6)")) == ["In doubt", "In doubt"]
    expect last_columns(tab).size == 3 and whole[0].starts_with(tab.texts(css(".stats dd"))[0])

    // #2 stays undermined, but is no longer its credit's latest decision.
    six.decide(reconsider(six.bia, 2), :approve)
    tab.reload()
    expect tab.texts(css(".row-link")) == ["#3 Bricks"]
    expect credit_totals(tab)[0] == "R$ 23.000,00, in 2 credits, R$ 3.000,00 in doubt"
    expect tab.count(css("tbody .badge.warning")) == 1 and tab.count(css(".note.warning")) == 2
  })
}

test "the table is searched by what became of each case" with scenarios, test_tabs {
  play(() => {
    tab = six_after_overruling().ana.open_tab("/decisions")
    for (words, numbers) in [
      ("undermined", "#2 #3"),
      ("in doubt", "#2 #3"),
      ("overruled by #4", "#1"),
      ("by #4", "#1 #2 #3"),
      ("withdrawn", "#5"),
    ] {
      tab.type("Search", words)
      wait(1s)
      expect tab.texts(css(".row-link")).map(it => Text(it.cut(' ').0)).sorted().join(" ")
        == numbers
    }
  })
}

test "a download leaves a withdrawn case's decision blank, and says that an undermined one stands"
    with scenarios, test_tabs {
  play(() => {
    sheet = spreadsheet(six_after_overruling().ana.open_tab("/decisions"))
    expect sheet[0][8] == "Standing" and sheet[0][11] == "Unfavorable factors"
    rows = sheet[1..].sorted()
    expect rows.map(cells => cells[8]) == ["Overruled by #4", "Stands", "Stands", "Stands", ""]
    expect rows[4] == [
      "5", "Freight", "SP", "500,00", "Withdrawn", "", "", "", "", "", "", "Late", "", "", "", "",
    ]
  })
}
