// What rules.stet asks of factors, cases and votes. In a row's change, `was` is none if the row is
// new, and `now` is none if it has been removed.
part of state

fn factors_keep_sides(before: State, after: State) -> Bool {
  after.factors.all_changes(before.factors, (_, was, now) => was is none or was?.side == now?.side)
}

fn cases_keep_authors(before: State, after: State, tx: Tx) -> Bool {
  after.cases.all_changes(before.cases, (_, was, now) => {
    now?.author_id == (was?.author_id else tx.user_id)
  })
}

fn facts_are_listed(before: State, after: State) -> Bool {
  after.cases.all_new_values(
    before.cases,
    case => case.description.facts,
    facts => after.lists_all(facts),
  )
}

fn votes_are_own(before: State, after: State, tx: Tx) -> Bool {
  after.cases.all_changes(before.cases, (_, was, now) => {
    leaves_others_votes(was?.votes else Map(), now?.votes else Map(), tx.user_id)
  })
}

fn leaves_others_votes(was: Map<Text, Vote>, now: Map<Text, Vote>, user_id: Str) -> Bool {
  now.all((voter_id, vote) => voter_id == user_id or was.get(voter_id) == vote)
    and was.all((voter_id, _) => voter_id == user_id or now.has(voter_id))
}
