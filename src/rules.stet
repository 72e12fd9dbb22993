// The rules that every change has to follow, whichever mutation made it. Each is guarded as the
// server runs, and its `proved require` has `stet prove` show that no mutation can break it.
part of state

pub State is saved_state.Stored {
  keeps_members = true
  keeps_jobs = true
  staff_role = Role.manager.rank()  // The lowest rank for an export that takes `Staff`.

  fn rules(before: State, after: State, edit tx: Tx) {
    // A new table won't compile until it's listed here.
    State { names, factors, cases, decisions: _ } = after

    only_own_name = names.all_changes(before.names, (member_id, _, _) => member_id == tx.user_id)
    tx.guard_rule(
      "only a manager can set someone else's name",
      only_own_name or is_manager(tx.role),
    )

    by_manager = factors.all_changes(before.factors, (_, _, _) => is_manager(tx.role))
    kept_by_manager = tx.keeps_rule("only a manager keeps the list of factors", by_manager)
    proved require kept_by_manager

    same_sides = factors.all_changes(before.factors, (_, was, now) => {
      was is none or was?.side == now?.side
    })

    kept_sides = tx.keeps_rule("a factor never changes sides, and is never deleted", same_sides)
    proved require kept_sides

    same_authors = cases.all_changes(before.cases, (_, was, now) => {
      now?.author_id == (was?.author_id else tx.user_id)
    })

    kept_authors = tx.keeps_rule("a case stays in the name of whoever opened it", same_authors)
    proved require kept_authors

    are_listed = cases.all_new_values(
      before.cases,
      case => case.description.facts,
      facts => after.lists_all(facts),
    )
    kept_listed =
      tx.keeps_rule("a case's factors are on the list, each on its own side", are_listed)
    proved require kept_listed

    own_votes = cases.all_changes(before.cases, (_, was, now) => {
      leaves_others_votes(was?.votes else Map(), now?.votes else Map(), tx.user_id)
    })

    kept_own_votes = tx.keeps_rule("nobody casts or changes another's vote", own_votes)
    proved require kept_own_votes
  }
}

fn leaves_others_votes(was: Map<Text, Vote>, now: Map<Text, Vote>, user_id: Str) -> Bool {
  now.all((voter_id, vote) => voter_id == user_id or was.get(voter_id) == vote)
    and was.all((voter_id, _) => voter_id == user_id or now.has(voter_id))
}
