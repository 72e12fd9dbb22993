import calls { Edit, Seen }
import test_tabs { css, open_tab }
import server/scenarios { anonymous, becomes_true, checkpoint, kill, start, wait }
import ./account
import ./cases
import ./closing
import ./discussion
import ./main { play }
import ./people
import ./reset
import ./votes
import ./helpers/team {
  disable, id_of, joined, mailed_code, manager, manager_with_factors, open_case, review_of,
  signed_in, used_up, vote,
}

test "a manager invites another, demotes them, and disables them" with scenarios, test_tabs {
  play(() => {
    (office, since) = (manager().open_tab("/account"), checkpoint())
    office.click("People")
    office.type("Their name", "ann")
    office.type("Their email", "ann@example.com")
    office.type("Their role", "manager")
    office.click("Invite")
    anonymous().send(Server.reset.set_password(mailed_code("ann", since), "a-password"))

    ann = signed_in("ann")
    expect ann.send(Server.people.list()).size == 2
    office.click("Make ann@example.com a specialist")
    expect ann.send(Server.people.list()) fails e and e.kind is :forbidden
    office.click("Disable ann@example.com")
    expect ann.send(Server.people.list()) fails e and e.kind is :signed_out
  })
}

test "a specialist can't invite anyone, give a role or disable an account" with scenarios {
  play(() => {
    (marta, ann, _) = (manager(), joined("ann"), joined("bo"))
    (ann_id, bo_id) = (id_of(marta, "ann"), id_of(marta, "bo"))
    inviting = Server.people.invite("cy", "cy@example.com", :specialist)
    expect ann.send(inviting) fails e and e.kind is :forbidden
    expect ann.send(Server.people.set_role(ann_id, :manager)) fails e and e.kind is :forbidden
    expect ann.send(Server.people.set_disabled(bo_id, true)) fails e and e.kind is :forbidden
  })
}

test "a manager can disable another, even the first, but not themselves" with scenarios {
  play(() => {
    (ann, first) = (joined("ann", :manager), manager())
    disable(ann, "marta")
    expect first.send(Server.people.list()) fails e and e.kind is :signed_out
    ann_id = id_of(ann, "ann")
    expect ann.send(Server.people.set_disabled(ann_id, true)) fails e and e.kind is :forbidden
  })
}

test "someone who has left can't use the ids of their own case, or of a colleague" with scenarios {
  play(() => {
    (marta, rui, _) = (manager_with_factors(), joined("rui", :manager), joined("ana"))
    (rui_id, ana_id) = (id_of(marta, "rui"), id_of(marta, "ana"))
    oil = open_case(rui, "Oil", [used_up])
    vote(rui, oil, :approve)
    (file, review) = (marta.send(Server.cases.one(oil)), review_of(rui, oil))
    disable(marta, "rui")

    replies = [
      rui.post_call(Server.cases.one(oil)),
      rui.post_call(Server.cases.update(oil, Edit.of(file.description, file.description))),
      rui.post_call(Server.cases.withdraw(oil, Seen.of(file.description))),
      rui.post_call(Server.discussion.list(oil)),
      rui.post_call(Server.discussion.comment(oil, "Goodbye")),
      rui.post_call(Server.votes.cast(Seen.of(review.ballot), :refuse, "")),
      rui.post_call(Server.votes.take_back(oil)),
      rui.post_call(Server.closing.close(Seen.of(review), :approve, "")),
      rui.post_call(Server.people.set_role(ana_id, :manager)),
      rui.post_call(Server.people.set_disabled(rui_id, false)),
    ]

    for reply in replies { expect reply.status() == 401 }
    expect marta.send(Server.cases.one(oil)) == file
  })
}

test "a tab that someone left open shows nothing that's written after they've left"
    with scenarios, test_tabs {
  play(() => {
    (marta, ana) = (manager_with_factors(), joined("ana"))
    oil = open_case(ana, "Oil", [used_up])
    tab = ana.open_tab("/cases/{oil}")
    marta.send(Server.discussion.comment(oil, "While she's here"))
    expect becomes_true(15s, () => tab.is_visible("While she's here"))

    disable(marta, "ana")
    marta.send(Server.discussion.comment(oil, "Now she's gone"))
    wait(90s)
    expect not tab.is_visible("Now she's gone")
    tab.reload()
    expect tab.is_visible("Sign in") and not tab.is_visible("Oil")
  })
}

test "someone who has left can't get back in by their password or by a link" with scenarios {
  play(() => {
    _ = joined("ana")
    before_leaving = checkpoint()
    anonymous().send(Server.reset.send_link("ana@example.com"))
    code = mailed_code("ana", before_leaving)
    disable(manager(), "ana")

    expect anonymous().send(Server.reset.set_password(code, "another-password")) fails _
    for password in ["a-password", "another-password"] {
      expect anonymous().send(Server.account.sign_in("ana@example.com", password)) fails _
    }

    wait(2h)
    since = checkpoint()
    anonymous().send(Server.reset.send_link("ana@example.com"))
    wait(90s)
    expect since.outgoing_calls("MAIL ana@example.com").is_empty()
  })
}

test "a manager who has been demoted can't close a vote that they had on their screen"
    with scenarios {
  play(() => {
    (marta, rui) = (manager_with_factors(), joined("rui", :manager))
    oil = open_case(marta, "Oil", [used_up])
    vote(rui, oil, :approve)
    closing_oil = Server.closing.close(Seen.of(review_of(rui, oil)), :approve, "")
    marta.send(Server.people.set_role(id_of(marta, "rui"), :specialist))
    expect rui.send(closing_oil) fails e and e.message == "Only a manager can close a vote."
  })
}

test "a member's name and account can't be taken away by inviting or withdrawing them"
    with scenarios {
  play(() => {
    (marta, ana) = (manager(), joined("ana"))
    ana_id = id_of(marta, "ana")
    expect marta.send(Server.people.invite("Other", "ana@example.com", :manager)) fails _
    expect marta.send(Server.people.withdraw(ana_id)) fails _
    me = ana.send(Server.account.me())
    expect me.name == "ana" and not me.is_manager
  })
}

test "nobody is invited under a colleague's name, but one can be invited again under their own"
    with scenarios, test_tabs {
  play(() => {
    (marta, _) = (manager(), joined("ana"))
    (tab, since) = (marta.open_tab("/people"), checkpoint())
    tab.type("Their name", "Ana")
    tab.type("Their email", "bo@example.com")
    tab.click("Invite")
    wait(30s)
    expect marta.send(Server.people.list()).map(it => it.name) == ["Manager", "ana"]
    expect since.outgoing_calls("MAIL bo@example.com").is_empty()
    expect tab.texts(css(".field-error")) == ["A colleague already goes by that name."]

    for _ in 0..2 {
      marta.send(Server.people.invite("Bo", "bo@example.com", :specialist))
    }
  })
}

test "each manager whom the settings add has a name of their own" with scenarios {
  play(() => {
    for name in ["rui", "vera"] {
      kill()
      start(["ADMIN_EMAIL={name}@example.com"])
    }

    expect signed_in("vera").send(Server.people.list()).map(it => it.name)
      == ["Manager", "Manager 2", "Manager 3"]
  })
}
