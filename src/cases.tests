import test_tabs { css }
import server/scenarios { anonymous, becomes_true, kill, start }
import ./account { joined, manager }
import ./main { play }
import ./team { bad_invoice, described, late, manager_with_factors, open_case, report, used_up }
import ./factors

test "a case is saved in its author's name, with each factor once and in order" with scenarios {
  play(() => {
    (marta, ana) = (manager_with_factors(), joined("ana"))
    number = open_case(ana, "Lubricant", [late, report, bad_invoice, used_up, report])
    file = marta.send(Server.cases.one(number))
    expect number == 1 and file.author == "ana"
    expect file.description == described("Lubricant", [used_up, report, bad_invoice, late])
    expect anonymous().send(Server.cases.one(number)) fails e and e.kind is :signed_out
    expect ana.send(Server.cases.one(2)) fails e and e.message == "There's no case #2."
  })
}

test "a case needs factors that are on the list, on their own side and in use" with scenarios {
  play(() => {
    marta = manager_with_factors()
    expect open_case(marta, "None", []) fails e and e.message.starts_with("Tick at least one")
    for facts in [
      Facts { favorable: [late] },
      Facts { unfavorable: [used_up] },
      Facts { favorable: [99] },
    ] {
      expect marta.send(Server.cases.open(Description { ..described("Odd", []), facts })) fails e
        and e.message == "One of those factors isn't on the list."
    }

    marta.send(Server.factors.set_retired(late, true))
    expect open_case(marta, "Old", [report, late]) fails e
      and e.message == "“Late” has been retired. Untick it to go on."
  })
}

test "a case is opened once, even if it's sent again after the server is killed" with scenarios {
  play(() => {
    marta = manager_with_factors()
    same_call = marta.with_header("idempotency-key", "k1")
    expect open_case(same_call, "Lubricant", [used_up]) == 1
    kill()
    start([])
    expect open_case(same_call, "Lubricant", [used_up]) == 1
    expect open_case(marta, "Freight", [report]) == 2
  })
}

// ## Through the page

test "a specialist describes a case, and a colleague finds it" with scenarios, test_tabs {
  play(() => {
    colleague = manager_with_factors().open_tab("/")
    expect colleague.has_text(css("main"), "No case is open.")

    tab = joined("ana").open_tab("/")
    tab.click("New case")
    tab.type("Title", "Cutting oil")
    tab.type("State", "Minas Gerais")
    tab.type("Credit at stake (R$)", "48.300,5")
    tab.type("Background", "Bought in 2026.")
    for factor in ["Ruling", "Late", "Used up"] { tab.click(factor) }
    tab.click("Open the vote")
    expect tab.address() == "/cases/1"

    expect becomes_true(15s, () => colleague.is_visible("Cutting oil"))
    expect colleague.has_text(css(".docket li"), "#1 · Minas Gerais · R$ 48.300,50 · ana")
    colleague.click("Cutting oil")
    expect colleague.is_visible("Bought in 2026.")
    expect colleague.texts(css(".facts.favorable li")) == ["Used up", "Ruling"]
    expect colleague.texts(css(".facts.unfavorable li")) == ["Late"]
  })
}

test "a mistake in a new case is explained, and what was typed stays" with scenarios, test_tabs {
  play(() => {
    marta = manager_with_factors()
    marta.send(Server.factors.set_retired(late, true))
    tab = marta.open_tab("/new-case")
    expect not tab.is_visible("Late")
    tab.type("Title", "Cutting oil")
    tab.type("State", "Bahia")
    tab.type("Credit at stake (R$)", "12.50")
    tab.click("Open the vote")
    expect tab.has_text(css(".field-error"), "an amount in reais, such as 12.500,00")
    tab.type("Credit at stake (R$)", "1.500")
    tab.click("Open the vote")
    expect tab.has_text(css("form"), "Tick at least one factor")
    tab.click("Report")
    tab.click("Open the vote")
    expect tab.has_text(css("hgroup"), "#1 · Bahia · R$ 1.500,00")
  })
}

test "until there are factors, the first screen says to list them" with scenarios, test_tabs {
  play(() => {
    tab = manager().open_tab("/")
    expect not tab.is_visible("New case")
    tab.click("Go to the factors")
    expect tab.address() == "/factors"
  })
}
