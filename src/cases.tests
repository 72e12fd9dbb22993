import test_tabs { css }
import server/scenarios { anonymous, becomes_true, kill, start, wait }
import ./closing
import ./discussion
import ./factors
import ./main { play }
import ./votes
import ./helpers/six { Six, six_after_overruling }
import ./helpers/team {
  bad_invoice, close_as, decided, described, facts_of, joined, late, manager, manager_with_factors,
  open_case, report, review_of, revise, ruling, used_up, vote, whole_reais, withdraw_case,
}

test "a case is saved in its author's name, with each factor once and in order" with scenarios {
  play(() => {
    (marta, ana) = (manager_with_factors(), joined("ana"))
    number = open_case(ana, "Lubricant", [late, report, bad_invoice, used_up, report])
    file = marta.send(Server.cases.one(number))
    expect number == 1 and file.author == "ana"
    expect file.description == described("Lubricant", [used_up, report, bad_invoice, late])
    expect anonymous().send(Server.cases.one(number)) fails e and e.kind is :signed_out
    expect ana.send(Server.cases.one(2)) fails e and e.message == "There's no case #2."
  })
}

test "a case needs factors that are on the list, on their own side and in use" with scenarios {
  play(() => {
    marta = manager_with_factors()
    expect open_case(marta, "None", []) fails e and e.message.starts_with("Tick at least one")
    for facts in [
      Facts { favorable: [late] },
      Facts { unfavorable: [used_up] },
      Facts { favorable: [99] },
    ] {
      expect marta.send(Server.cases.open(Description { ..described("Odd", []), facts })) fails e
        and e.message == "One of those factors isn't on the list."
    }

    marta.send(Server.factors.set_retired(late, true))
    expect open_case(marta, "Old", [report, late]) fails e
      and e.message == "“Late” has been retired. Untick it to go on."
  })
}

test "a case is opened once, even if it's sent again after the server is killed" with scenarios {
  play(() => {
    marta = manager_with_factors()
    same_call = marta.with_header("idempotency-key", "k1")
    expect open_case(same_call, "Lubricant", [used_up]) == 1
    kill()
    start([])
    expect open_case(same_call, "Lubricant", [used_up]) == 1
    expect open_case(marta, "Freight", [report]) == 2
  })
}

test "new wording keeps a case's votes, and new facts clear them and any on their way"
    with scenarios {
  play(() => {
    (marta, ana) = (manager_with_factors(), joined("ana"))
    oil = open_case(ana, "Oil", [used_up, report, late])
    vote(marta, oil, :approve)
    marta.send(Server.factors.set_retired(late, true))
    revise(marta, oil, it => {
      it.title = "Cutting oil"
      it.facts.favorable.reverse()
    })

    expect ana.send(Server.cases.one(oil)).votes.size == 1

    behind = review_of(marta, oil)
    changed = each(0..3)
    revise(marta, oil, it => match changed {
      0 => it.facts.unfavorable = []
      1 => it.uf = :ba
      else => it.amount = whole_reais(9_000_000)
    })

    expect ana.send(Server.cases.one(oil)).votes.is_empty()
    expect marta.send(Server.votes.cast(Seen.of(behind.ballot), :approve, "")) fails e
      and e.code == "changed_elsewhere"

    vote(ana, oil, :approve)
    expect marta.send(Server.closing.close(Seen.of(behind), :approve, "")) fails e
      and e.code == "changed_elsewhere"
  })
}

test "only its author or a manager changes a case, and only while it's open" with scenarios {
  play(() => {
    (marta, ana, bruno) = (manager_with_factors(), joined("ana"), joined("bruno"))
    oil = open_case(ana, "Oil", [used_up])
    not_yours = "Only its author or a manager can edit or withdraw a case."
    expect not bruno.send(Server.cases.one(oil)).may_edit
    expect revise(bruno, oil, it => { it.title = "Mine" }) fails e and e.message == not_yours
    expect withdraw_case(bruno, oil) fails e and e.message == not_yours

    vote(bruno, oil, :approve)
    withdraw_case(marta, oil)
    withdrawn = "This case has been withdrawn."
    expect revise(ana, oil, it => { it.title = "Back" }) fails e and e.message == withdrawn
    expect vote(ana, oil, :approve) fails e and e.message == withdrawn
    expect close_as(marta, oil, :approve) fails e and e.message == withdrawn

    // This would govern the withdrawn case, whose record mustn't change.
    freight = decided(marta, "Freight", [used_up, report], :refuse)
    file = ana.send(Server.cases.one(oil))
    expect file.findings.governing.is_empty() and file.votes[0].missed.is_empty()

    too_late = "This case has already been decided."
    expect revise(marta, freight, it => { it.title = "Other" }) fails e and e.message == too_late
    expect withdraw_case(marta, freight) fails e and e.message == too_late
  })
}

test "an author can't edit or withdraw a case while a colleague has a vote on it" with scenarios {
  play(() => {
    (marta, ana, bia) = (manager_with_factors(), joined("ana"), joined("bia"))
    oil = open_case(ana, "Oil", [used_up])
    vote(ana, oil, :approve)
    revise(ana, oil, it => { it.title = "Cutting oil" })

    seen = ana.send(Server.cases.one(oil)).description
    vote(bia, oil, :refuse)
    for typed in [
      Description { ..seen, amount: whole_reais(999) },
      Description { ..seen, title: "Other" },
    ] {
      expect ana.send(Server.cases.update(oil, Edit.of(seen, typed))) fails e
        and e.kind is :forbidden
    }

    expect ana.send(Server.cases.withdraw(oil, Seen.of(seen))) fails e and e.kind is :forbidden
    file = ana.send(Server.cases.one(oil))
    expect file.is_open and file.description == seen and file.votes.size == 2

    bia.send(Server.votes.take_back(oil))
    revise(ana, oil, it => { it.title = "Lubricant" })
    vote(bia, oil, :refuse)
    revise(marta, oil, it => { it.amount = whole_reais(999) })
    expect ana.send(Server.cases.one(oil)).votes.is_empty()
    expect ana.send(Server.discussion.list(oil)).map(it => it.content)
      == [:edited(0), :edited(0), :edited(2)]
  })
}

test "a case isn't withdrawn from a screen that's missing an edit" with scenarios {
  play(() => {
    (marta, ana) = (manager_with_factors(), joined("ana"))
    oil = open_case(ana, "Oil", [used_up])
    behind = marta.send(Server.cases.one(oil)).description
    revise(ana, oil, it => { it.facts.favorable = [report] })
    expect marta.send(Server.cases.withdraw(oil, Seen.of(behind))) fails e
      and e.code == "changed_elsewhere"
    expect marta.send(Server.cases.one(oil)).is_open
  })
}

// ## Through the page

test "a specialist describes a case, and a colleague finds it" with scenarios, test_tabs {
  play(() => {
    colleague = manager_with_factors().open_tab("/")
    expect colleague.has_text(css("main"), "No case is open.")

    tab = joined("ana").open_tab("/")
    tab.click("New case")
    tab.type("Title", "Cutting oil")
    tab.type("State", "Minas Gerais")
    tab.type("Credit at stake (R$)", "48.300,5")
    tab.type("Background", "Bought in 2026.")
    for factor in ["Ruling", "Late", "Used up"] { tab.click(factor) }
    tab.click("Open the vote")
    expect tab.address() == "/cases/1"

    expect becomes_true(15s, () => colleague.is_visible("Cutting oil"))
    expect colleague.has_text(css(".docket li"), "#1 · Minas Gerais · R$ 48.300,50 · ana")
    colleague.click("Cutting oil")
    expect colleague.is_visible("Bought in 2026.")
    expect colleague.texts(css(".facts.favorable li")) == ["Used up", "Ruling"]
    expect colleague.texts(css(".facts.unfavorable li")) == ["Late"]
  })
}

test "a mistake in a new case is explained, and what was typed stays" with scenarios, test_tabs {
  play(() => {
    marta = manager_with_factors()
    marta.send(Server.factors.set_retired(late, true))
    tab = marta.open_tab("/new-case")
    expect not tab.is_visible("Late")
    tab.type("Title", "Cutting oil")
    tab.type("State", "Bahia")
    tab.type("Credit at stake (R$)", "12.50")
    tab.click("Open the vote")
    expect tab.has_text(css(".field-error"), "an amount in reais, such as 12.500,00")
    tab.type("Credit at stake (R$)", "1.500")
    tab.click("Open the vote")
    expect tab.has_text(css("form"), "Tick at least one factor")
    tab.click("Report")
    tab.click("Open the vote")
    expect tab.has_text(css("hgroup"), "#1 · Bahia · R$ 1.500,00")
  })
}

test "a title can have 120 characters and no more, however many bytes they take"
    with scenarios, test_tabs {
  play(() => {
    tab = Six().ana.open_tab("/new-case")
    tab.type("Title", "é".repeat(121))
    tab.type("State", "Bahia")
    tab.type("Credit at stake (R$)", "1.500")
    tab.click("Used up")
    tab.click("Open the vote")
    expect tab.address() == "/new-case"
    expect tab.texts(css(".field-error")) == ["Give the case a title of up to 120 characters."]

    tab.type("Title", "é".repeat(120))
    tab.click("Open the vote")
    expect tab.address() == "/cases/1" and tab.texts(css("h1")) == ["é".repeat(120)]
  })
}

test "a screen that's missing or forbidden says so, and offers a way on" with scenarios, test_tabs {
  play(() => {
    tab = six_after_overruling().ana.open_tab("/cases/99")
    expect tab.texts(css("main :is(h1, a)")) == ["There's no case #99.", "Go to the open cases"]
    tab.visit("/people")
    expect tab.texts(css("main :is(h1, a)"))
      == ["You don't have permission to do that.", "Go to the open cases"]

    tab.visit("/cases/1/edit")
    expect tab.is_visible("A case can only be edited while it's open, by its author or a manager.")
    expect tab.is_visible("Back to the case") and tab.count(css("form")) == 0
  })
}

test "until there are factors, the first screen says to list them" with scenarios, test_tabs {
  play(() => {
    tab = manager().open_tab("/")
    expect not tab.is_visible("New case")
    tab.click("Go to the factors")
    expect tab.address() == "/factors"
  })
}

test "an author is warned that new facts clear the votes, and can withdraw a case"
    with scenarios, test_tabs {
  play(() => {
    (_, ana) = (manager_with_factors(), joined("ana"))
    oil = open_case(ana, "Oil", [used_up, report])
    vote(ana, oil, :approve)
    tab = ana.open_tab("/cases/{oil}")
    tab.click("Edit")
    expect tab.value("Credit at stake (R$)") == "1.000,00" and tab.is_checked("Report")

    warning = "The facts are different now, so saving clears 1 vote."
    tab.click("Used up")
    expect tab.is_visible(warning)
    tab.click("Used up")
    expect not tab.is_visible(warning)
    tab.click("Late")
    tab.click("Save")
    expect tab.texts(css(".facts li")) == ["Used up", "Report", "Late"]
    expect tab.texts(css(".tally p span")) == ["0 to approve", "0 to refuse"]

    tab.click("Withdraw")
    tab.click("Withdraw it")
    expect tab.has_text(css("main"), "This case was withdrawn without a decision")
    expect not tab.is_visible("Edit") and not tab.is_visible("Vote to approve")
    tab.click("Open cases")
    expect tab.count(css(".docket li")) == 0
  })
}

test "an edit doesn't overwrite the manager's until the author says so" with scenarios, test_tabs {
  play(() => {
    (marta, ana) = (manager_with_factors(), joined("ana"))
    oil = open_case(ana, "Oil", [used_up])
    tab = ana.open_tab("/cases/{oil}/edit")
    tab.type("Title", "Cutting oil")
    revise(marta, oil, it => { it.title = "Lubricant" })
    tab.click("Save")
    expect tab.has_text(css("form"), "This changed to “Lubricant” while you were editing")
    expect marta.send(Server.cases.one(oil)).description.title == "Lubricant"
  })
}

test "when two edits of the ticks clash, the form says what the case now has"
    with scenarios, test_tabs {
  play(() => {
    (marta, ana) = (manager_with_factors(), joined("ana"))
    oil = open_case(ana, "Oil", [used_up])
    tab = ana.open_tab("/cases/{oil}/edit")
    tab.click("Report")
    revise(marta, oil, it => it.facts.favorable.push(ruling))
    tab.click("Save")
    expect tab.is_visible("Use theirs")
      and tab.is_visible("The case now has “Used up” and “Ruling”.")
  })
}

// Theirs may be on either side, leave a side empty, or be what the case had when the form opened.
test "whatever the clash, the form names just the factors that choosing theirs would leave"
    with scenarios, test_tabs {
  set_time_limit(2m)
  (mine, theirs) = each(
    ("Report", facts_of([ruling, late])),
    ("Report", facts_of([late])),
    ("Assessed", facts_of([used_up])),
    ("Assessed", facts_of([used_up, bad_invoice])),
  )

  (is_as_it_began, is_screen_behind) = (each(false, true), each(false, true))
  play(() => {
    (marta, ana) = (manager_with_factors(), joined("ana"))
    meanwhile = facts_of([used_up, late])
    facts = if is_as_it_began { theirs } else { meanwhile }
    oil = ana.send(Server.cases.open(Description { ..described("Oil", []), facts }))
    tab = ana.open_tab("/cases/{oil}/edit")
    revise(marta, oil, it => { it.facts = meanwhile })
    wait(5s)
    tab.click(mine)
    expect not tab.screen().contains("The case now has")

    if is_screen_behind {
      tab.set_network(:late_request(2s))
      tab.click("Save")
    }

    revise(marta, oil, it => { it.facts = theirs })
    wait(5s)
    if not is_screen_behind { tab.click("Save") }
    told = tab.texts(css(".saved-ticks"))
    tab.click("Use theirs")
    ticked = tab.texts(css(".ticks input:checked + span"))
    expect ticked.size == theirs.favorable.size + theirs.unfavorable.size
    expect told == ["The case now has {ticked.map(name => "“{name}”").join(" and ")}."]
  })
}

test "a retired factor that's unticked by mistake can be ticked again" with scenarios, test_tabs {
  play(() => {
    marta = manager_with_factors()
    oil = open_case(marta, "Oil", [used_up, late])
    vote(marta, oil, :approve)
    marta.send(Server.factors.set_retired(late, true))
    tab = marta.open_tab("/cases/{oil}/edit")
    tab.type("Title", "Cutting oil")
    for _ in 0..2 { tab.click("Late (retired)") }
    tab.click("Save")
    file = marta.send(Server.cases.one(oil))
    expect file.description == described("Cutting oil", [used_up, late]) and file.votes.size == 1
  })
}

test "whatever is clicked, an edit offers just the factors that the server would accept"
    with scenarios, test_tabs {
  (id, name) = each((report, "Report"), (late, "Late"))
  (is_retired, has_it) = (each(false, true), each(false, true))
  play(() => {
    marta = manager_with_factors()
    ticked: List<FactorId> = if has_it { [used_up, id] } else { [used_up] }
    oil = open_case(marta, "Oil", ticked)
    marta.send(Server.factors.set_retired(id, is_retired))
    label = "{name}{if is_retired { " (retired)" } else { "" }}"

    tab = marta.open_tab("/cases/{oil}/edit")
    is_offered = tab.is_visible(label)
    if is_offered {
      for _ in 0..2 {
        tab.click(label)
        expect tab.is_visible(label)
      }
    }

    change = Edit.of(described("Oil", ticked), described("Cutting oil", [used_up, id]))
    expect is_offered == (marta.post_call(Server.cases.update(oil, change)).status() == 200)
  })
}

const locked = "A colleague has voted, so only a manager can edit or withdraw this case."

test "only its author is told that a vote has locked a case, and only while that vote is there"
    with scenarios, test_tabs {
  play(() => {
    (marta, ana, bia) = (manager_with_factors(), joined("ana"), joined("bia"))
    oil = open_case(ana, "Oil", [used_up])
    vote(bia, oil, :refuse)
    notice = "{locked} To have it changed, ask in a comment."
    for other in [marta, bia] { expect not other.open_tab("/cases/{oil}").is_visible(notice) }

    tab = ana.open_tab("/cases/{oil}/edit")
    expect tab.is_visible(notice) and not tab.is_visible("Save")
    tab.click("Back to the case")
    expect tab.is_visible(notice) and not tab.is_visible("Edit") and not tab.is_visible("Withdraw")
    bia.send(Server.votes.take_back(oil))
    expect becomes_true(15s, () => tab.is_visible("Edit") and not tab.is_visible(notice))
  })
}

test "an edit that was begun before a vote is refused, and what was typed stays"
    with scenarios, test_tabs {
  play(() => {
    (marta, ana) = (manager_with_factors(), joined("ana"))
    oil = open_case(ana, "Oil", [used_up])
    tab = ana.open_tab("/cases/{oil}/edit")
    tab.type("Credit at stake (R$)", "999")
    vote(marta, oil, :refuse)
    wait(15s)
    expect not tab.has_text(css("form"), "saving clears")
    tab.click("Save")
    expect tab.has_text(css(".form-error"), locked) and tab.value("Credit at stake (R$)") == "999"
    file = ana.send(Server.cases.one(oil))
    expect file.description == described("Oil", [used_up]) and file.votes.size == 1
  })
}

test "a vote ends a withdrawal that its author has yet to confirm" with scenarios, test_tabs {
  play(() => {
    (marta, ana) = (manager_with_factors(), joined("ana"))
    oil = open_case(ana, "Oil", [used_up])
    tab = ana.open_tab("/cases/{oil}")
    tab.click("Withdraw")
    vote(marta, oil, :refuse)
    wait(15s)
    expect not tab.is_visible("Withdraw it")
    expect tab.has_text(css("main"), locked) and ana.send(Server.cases.one(oil)).is_open
  })
}
