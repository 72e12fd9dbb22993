// What happens when several people act at once, or the server fails in the middle of a change.
import calls { Edit, Seen }
import tasks
import server/scenarios { kill, start }
import ./cases
import ./closing
import ./decisions
import ./discussion
import ./main { play }
import ./routine { Obstacle }
import ./votes
import ./helpers/six { six_with_routine_cases }
import ./helpers/team {
  all_ticks, decided, described, joined, manager_with_factors, open_case, reconsider, report,
  review_of, routine_numbers, used_up, vote,
}

with scenarios

test "of two managers who close contradicting cases at once, the second is stopped" {
  play(() => {
    managers = [manager_with_factors(), joined("rui", :manager)]
    (weak, strong) = (
      open_case(managers[0], "Weak", [used_up]),
      open_case(managers[1], "Strong", [used_up, report]),
    )
    vote(managers[0], weak, :approve)
    vote(managers[1], strong, :refuse)
    closes = [
      Server.closing.close(Seen.of(review_of(managers[0], weak)), :approve, "Mine"),
      Server.closing.close(Seen.of(review_of(managers[1], strong)), :refuse, "Mine"),
    ]

    replies = simulate(only: [], () => tasks.map_index(2, i => managers[i].post_call(closes[i])))
    expect replies.count(reply => reply.status() == 200) == 1
    expect replies.count(reply => reply.contains("now governs this case")) == 1
    expect managers[0].send(Server.decisions.list()).size == 1
  })
}

test "each vote that races a close is either counted in the decision or refused" {
  play(() => {
    marta = manager_with_factors()
    voters = ["ana", "bruno", "caio"].map(name => joined(name))
    oil = open_case(marta, "Oil", [used_up])
    vote(marta, oil, :approve)
    review = review_of(marta, oil)

    replies = simulate(only: [], () => tasks.map_index(4, i => {
      if i == 1 {
        return marta.post_call(Server.closing.close(Seen.of(review), :approve, ""))
      }

      voters[max(0, i - 1)].post_call(Server.votes.cast(Seen.of(review.ballot), :approve, ""))
    }))

    // The close's own reply stands in for Marta's vote in this count.
    accepted = replies.count(reply => reply.status() == 200)
    expect replies.count(reply => reply.contains("already been decided")) == 4 - accepted
    file = marta.send(Server.cases.one(oil))
    expect file.ruling?.tally.approve == accepted and file.votes.size == accepted
  })
}

test "no vote that races an edit of the facts is left on the new ones" {
  play(() => {
    (marta, ana) = (manager_with_factors(), joined("ana"))
    oil = open_case(ana, "Oil", [used_up])
    ballot = review_of(marta, oil).ballot
    editing = Server.cases.update(oil, Edit.of(ballot.description, described("Oil", [report])))

    replies = simulate(only: [], () => tasks.map_index(2, i => {
      if i == 0 { return marta.post_call(editing) }
      ana.post_call(Server.votes.cast(Seen.of(ballot), :approve, ""))
    }))

    // The vote was either cleared, which the discussion notes, or refused.
    is_cleared = replies[1].status() == 200
    expect is_cleared or replies[1].contains("changed_elsewhere")
    expect marta.send(Server.discussion.list(oil)).map(it => it.content)
      == [:edited(if is_cleared { 1 } else { 0 })]
    expect marta.send(Server.cases.one(oil)).votes.is_empty()
  })
}

test "of a colleague's vote and an author's edit or withdrawal that race, just one is saved" {
  withdraws = each(false, true)
  play(() => {
    (marta, ana) = (manager_with_factors(), joined("ana"))
    oil = open_case(ana, "Oil", [used_up])
    ballot = review_of(marta, oil).ballot
    editing = Server.cases.update(oil, Edit.of(ballot.description, described("Oil", [report])))
    withdrawing = Server.cases.withdraw(oil, Seen.of(ballot.description))

    replies = simulate(only: [], () => tasks.map_index(2, i => {
      if i == 1 {
        return marta.post_call(Server.votes.cast(Seen.of(ballot), :approve, ""))
      }

      if withdraws { ana.post_call(withdrawing) } else { ana.post_call(editing) }
    }))

    (file, has_voted) = (marta.send(Server.cases.one(oil)), replies[1].status() == 200)
    expect replies[0].status() == if has_voted { 403 } else { 200 }
    expect file.votes.size == if has_voted { 1 } else { 0 }
    expect (file.is_open and file.description == ballot.description) == has_voted
  })
}

test "an overruling is saved whole and once, even if the server crashes or its disk fails" {
  play(() => {
    marta = manager_with_factors()
    _ = decided(marta, "Weak", [used_up], :approve)
    oil = open_case(marta, "Oil", [used_up, report])
    vote(marta, oil, :refuse)
    overruling = Server.closing.close(Seen.of(review_of(marta, oil)), :refuse, "The STF has ruled.")
    same_call = marta.with_header("idempotency-key", "overruling")

    _ = simulate(() => same_call.post_call(overruling))
    closed = marta.send(Server.decisions.list())
    expect (closed[0].ruling?.overruled_by == oil) == (closed.size == 2)

    same_call.send(overruling)
    kill()
    start([])
    expect marta.send(Server.decisions.list()).map(it => it.ruling?.overruled_by) == [oil, none]
  })
}

test "of two managers who close the routine cases at once, one decides each, and the other is told" {
  set_time_limit(2m)
  play(() => {
    six = six_with_routine_cases()
    (managers, names) = ([six.marta, six.rui], ["Manager", "rui"])
    closing_all = Server.routine.close(all_ticks(six.marta), "")

    told = simulate(only: [], () => tasks.map_index(2, i => managers[i].send(closing_all)))
    for at, number in [3, 4, 5] {
      first = if told[0][at].obstacle is none { 0 } else { 1 }
      expect told[first][at].obstacle is none and six.ruling_on(number).closed_by == names[first]
      expect told[1 - first][at].obstacle == Obstacle.already_closed(names[first])
    }
  })
}

test "a vote against a routine case either stops just that one being closed, or comes too late" {
  set_time_limit(2m)
  play(() => {
    six = six_with_routine_cases()
    closing_all = Server.routine.close(all_ticks(six.marta), "")
    objecting = Server.votes.cast(Seen.of(review_of(six.duda, 3).ballot), :refuse, "")

    replies = simulate(only: [], () => tasks.map_index(2, i => {
      if i == 0 { six.marta.post_call(closing_all) } else { six.duda.post_call(objecting) }
    }))

    (file, has_objected) = (six.ana.send(Server.cases.one(3)), replies[1].status() == 200)
    expect replies[0].contains("not_routine") == has_objected and file.is_open == has_objected
    expect file.tally.refuse == if has_objected { 1 } else { 0 }
    expect [4, 5].all(number => six.ruling_on(number).basis is :followed)
  })
}

test "an overruling that races the routine cases either stops them, or is refused itself" {
  set_time_limit(2m)
  play(() => {
    six = six_with_routine_cases()
    six.all_vote(reconsider(six.ana, 1), :refuse)
    closing_all = Server.routine.close(all_ticks(six.marta), "")
    overruling = Server.closing.close(Seen.of(review_of(six.rui, 6)), :refuse, "Because")

    replies = simulate(only: [], () => tasks.map_index(2, i => {
      if i == 0 { six.marta.post_call(closing_all) } else { six.rui.post_call(overruling) }
    }))

    // The overruling has no unfavorable factor, so it begins to govern #5 too.
    closed = six.ana.send(Server.decisions.list())
    expect closed.map(it => it.number)
      == if replies[1].status() == 200 { [1, 2, 6][..] } else { [1, 2, 3, 4, 5][..] }
    expect closed.all(it => it.ruling?.is_in_doubt == false)
  })
}

test "the routine cases are closed all together and once, even if the server crashes" {
  set_time_limit(2m)
  play(() => {
    six = six_with_routine_cases()
    closing_all = Server.routine.close(all_ticks(six.marta), "January")
    same_call = six.marta.with_header("idempotency-key", "january")

    _ = simulate(() => same_call.post_call(closing_all))
    expect routine_numbers(six.marta).size is 0 | 3

    expect same_call.send(closing_all).map(it => it.obstacle) == [none, none, none]
    kill()
    start([])
    expect six.marta.send(Server.decisions.list()).size == 5
  })
}
