// What happens when several people act at once, or the server fails in the middle of a change.
import calls { Edit, Seen }
import tasks
import server/scenarios { kill, start }
import ./account { joined }
import ./cases
import ./closing { decided, review_of }
import ./decisions
import ./discussion
import ./main { play }
import ./people { invited }
import ./team { described, manager_with_factors, open_case, report, used_up }
import ./votes { vote }

with scenarios

test "of two managers who close contradicting cases at once, the second is stopped" {
  play(() => {
    managers = [manager_with_factors(), invited("rui", :manager).0]
    (weak, strong) = (
      open_case(managers[0], "Weak", [used_up]),
      open_case(managers[1], "Strong", [used_up, report]),
    )
    vote(managers[0], weak, :approve)
    vote(managers[1], strong, :refuse)
    closes = [
      Server.closing.close(Seen.of(review_of(managers[0], weak)), :approve, "Mine"),
      Server.closing.close(Seen.of(review_of(managers[1], strong)), :refuse, "Mine"),
    ]

    replies = simulate(only: [], () => tasks.map_index(2, i => managers[i].post_call(closes[i])))
    expect replies.count(reply => reply.status() == 200) == 1
    expect replies.count(reply => reply.contains("now governs this case")) == 1
    expect managers[0].send(Server.decisions.list()).size == 1
  })
}

test "each vote that races a close is either counted in the decision or refused" {
  play(() => {
    marta = manager_with_factors()
    voters = ["ana", "bruno", "caio"].map(name => joined(name))
    oil = open_case(marta, "Oil", [used_up])
    vote(marta, oil, :approve)
    review = review_of(marta, oil)

    replies = simulate(only: [], () => tasks.map_index(4, i => {
      if i == 1 {
        return marta.post_call(Server.closing.close(Seen.of(review), :approve, ""))
      }

      voters[max(0, i - 1)].post_call(Server.votes.cast(Seen.of(review.ballot), :approve, ""))
    }))

    // The close's own reply stands in for Marta's vote in this count.
    accepted = replies.count(reply => reply.status() == 200)
    expect replies.count(reply => reply.contains("already been decided")) == 4 - accepted
    file = marta.send(Server.cases.one(oil))
    expect file.ruling?.tally.approve == accepted and file.votes.size == accepted
  })
}

test "no vote that races an edit of the facts is left on the new ones" {
  play(() => {
    (marta, ana) = (manager_with_factors(), joined("ana"))
    oil = open_case(ana, "Oil", [used_up])
    ballot = review_of(marta, oil).ballot
    editing = Server.cases.update(oil, Edit.of(ballot.description, described("Oil", [report])))

    replies = simulate(only: [], () => tasks.map_index(2, i => {
      if i == 0 { return marta.post_call(editing) }
      ana.post_call(Server.votes.cast(Seen.of(ballot), :approve, ""))
    }))

    // The vote was either cleared, which the discussion notes, or refused.
    is_cleared = replies[1].status() == 200
    expect is_cleared or replies[1].contains("changed_elsewhere")
    expect marta.send(Server.discussion.list(oil)).map(it => it.content)
      == [:edited(if is_cleared { 1 } else { 0 })]
    expect marta.send(Server.cases.one(oil)).votes.is_empty()
  })
}

test "of a colleague's vote and an author's edit or withdrawal that race, just one is saved" {
  withdraws = each(false, true)
  play(() => {
    (marta, ana) = (manager_with_factors(), joined("ana"))
    oil = open_case(ana, "Oil", [used_up])
    ballot = review_of(marta, oil).ballot
    editing = Server.cases.update(oil, Edit.of(ballot.description, described("Oil", [report])))
    withdrawing = Server.cases.withdraw(oil, Seen.of(ballot.description))

    replies = simulate(only: [], () => tasks.map_index(2, i => {
      if i == 1 {
        return marta.post_call(Server.votes.cast(Seen.of(ballot), :approve, ""))
      }

      if withdraws { ana.post_call(withdrawing) } else { ana.post_call(editing) }
    }))

    (file, has_voted) = (marta.send(Server.cases.one(oil)), replies[1].status() == 200)
    expect replies[0].status() == if has_voted { 403 } else { 200 }
    expect file.votes.size == if has_voted { 1 } else { 0 }
    expect (file.is_open and file.description == ballot.description) == has_voted
  })
}

test "an overruling is saved whole and once, even if the server crashes or its disk fails" {
  play(() => {
    marta = manager_with_factors()
    _ = decided(marta, "Weak", [used_up], :approve)
    oil = open_case(marta, "Oil", [used_up, report])
    vote(marta, oil, :refuse)
    overruling = Server.closing.close(Seen.of(review_of(marta, oil)), :refuse, "The STF has ruled.")
    same_call = marta.with_header("idempotency-key", "overruling")

    _ = simulate(() => same_call.post_call(overruling))
    closed = marta.send(Server.decisions.list())
    expect (closed[0].ruling?.overruled_by == oil) == (closed.size == 2)

    same_call.send(overruling)
    kill()
    start([])
    expect marta.send(Server.decisions.list()).map(it => it.ruling?.overruled_by) == [oil, none]
  })
}
