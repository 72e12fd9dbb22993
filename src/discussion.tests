import test_tabs { css }
import server/scenarios { anonymous, wait }
import ./main { play }
import ./helpers/team {
  joined, late, manager_with_factors, open_case, revise, used_up, vote, withdraw_case,
}

test "a discussion has its own case's comments, edits and withdrawal, in order"
    with scenarios, test_tabs {
  play(() => {
    (marta, ana) = (manager_with_factors(), joined("ana"))
    (oil, freight) = (open_case(ana, "Oil", [used_up]), open_case(ana, "Freight", [used_up]))
    marta.send(Server.discussion.comment(oil, "Is there a report?"))
    marta.send(Server.discussion.comment(freight, "This is about freight."))
    vote(ana, oil, :refuse)
    revise(ana, oil, _ => {})
    revise(ana, oil, it => { it.title = "Cutting oil" })
    vote(marta, oil, :refuse)
    revise(marta, oil, it => { it.facts.unfavorable = [late] })
    withdraw_case(marta, oil)

    tab = ana.open_tab("/cases/{oil}")
    tab.type("Add a comment", "I'll ask engineering.")
    tab.set_network(:lost_reply(1))
    tab.click("Comment")
    wait(45s)
    expect tab.texts(css(".remarks strong")) == ["Manager", "ana", "Manager", "Manager", "ana"]
    expect tab.texts(css(".remarks p")) == [
      "Is there a report?",
      "Edited the case.",
      "Changed the facts, which cleared 2 votes.",
      "Withdrew the case.",
      "I'll ask engineering.",
    ]
    expect tab.value("Add a comment") == ""
  })
}

test "a comment needs a case, and a visitor can't read one" with scenarios {
  play(() => {
    marta = manager_with_factors()
    expect marta.send(Server.discussion.comment(1, "Hello")) fails e and e.kind is :not_found
    oil = open_case(marta, "Oil", [used_up])
    expect anonymous().send(Server.discussion.list(oil)) fails e and e.kind is :signed_out
  })
}
