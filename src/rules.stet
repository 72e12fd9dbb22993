// The rules that every change has to follow, whichever mutation made it. Each is guarded as the
// server runs, and where it has a `proved require`, that has `stet prove` show that no mutation can
// break it. The longer ones are spelled out in case_rules.stet and decision_rules.stet.
part of state

pub State is saved_state.Stored {
  keeps_members = true
  keeps_jobs = true
  staff_role = Role.manager.rank()  // The lowest rank for an export that takes `Staff`.

  fn rules(before: State, after: State, edit tx: Tx) {
    // A new table won't compile until it's listed here.
    State { names, factors, cases, decisions: _, remarks, inviters } = after

    own_name = names.all_changes(before.names, (member_id, _, _) => member_id == tx.user_id)
    kept_names =
      tx.keeps_rule("only a manager can set someone else's name", own_name or is_manager(tx.role))
    proved require kept_names

    are_free = names.all_changes(before.names, (member_id, was, now) => {
      name = now else return true
      was == name or after.is_free_name(member_id, name)
    })

    kept_apart = tx.keeps_rule("nobody is given a colleague's name", are_free)
    proved require kept_apart

    in_own_name = inviters.all_new_values(
      before.inviters,
      sender_id => sender_id,
      sender_id => sender_id == tx.user_id,
    )
    kept_senders = tx.keeps_rule("an invitation belongs to whoever sent it last", in_own_name)
    proved require kept_senders

    // A proof can't follow changes to the accounts, so these two are only guarded.
    are_backed = inviters.all().values().all(sender_id => is_active_manager(tx.members, sender_id))
    tx.guard_rule("an unused invitation's sender is an active manager", are_backed)

    are_noted = inviters.all_changes(before.inviters, (invitee_id, _, now) => {
      now is not none or tx.members.get(invitee_id)?.invited != true
    })

    tx.guard_rule("an invitation's sender isn't forgotten while it can be used", are_noted)

    by_manager = factors.all_changes(before.factors, (_, _, _) => is_manager(tx.role))
    kept_by_manager = tx.keeps_rule("only a manager keeps the list of factors", by_manager)
    proved require kept_by_manager

    kept_sides = tx.keeps_rule(
      "a factor never changes sides, and is never deleted",
      factors_keep_sides(before, after),
    )
    proved require kept_sides

    kept_authors = tx.keeps_rule(
      "a case stays in the name of whoever opened it",
      cases_keep_authors(before, after, tx),
    )
    proved require kept_authors

    kept_listed = tx.keeps_rule(
      "a case's factors are on the list, each on its own side",
      facts_are_listed(before, after),
    )
    proved require kept_listed

    kept_ticked = tx.keeps_rule("a case has at least one factor", cases_have_factors(before, after))
    proved require kept_ticked

    kept_amounts =
      tx.keeps_rule("a case isn't newly given 0,00", new_amounts_are_positive(before, after))
    proved require kept_amounts

    kept_retired = tx.keeps_rule(
      "a retired factor isn't newly ticked",
      retired_factors_stay_unticked(before, after),
    )
    proved require kept_retired

    kept_edits = tx.keeps_rule(
      "only its author or a manager edits or withdraws a case",
      cases_are_changed_by_authors(before, after, tx),
    )
    proved require kept_edits

    kept_fresh_votes = tx.keeps_rule(
      "a vote only counts for the facts that it was cast on",
      new_facts_clear_votes(before, after),
    )
    proved require kept_fresh_votes

    kept_own_votes =
      tx.keeps_rule("nobody casts or changes another's vote", votes_are_own(before, after, tx))
    proved require kept_own_votes

    kept_voted_on = tx.keeps_rule(
      "a specialist leaves a colleague's vote and its case as they are",
      specialists_respect_votes(before, after, tx),
    )
    proved require kept_voted_on

    kept_copies = tx.keeps_rule(
      "a reconsideration has the state, amount and factors of a decision",
      reconsiderations_keep_facts(before, after),
    )
    proved require kept_copies

    kept_chains = tx.keeps_rule(
      "a decision has at most one reconsideration that wasn't withdrawn",
      credits_never_fork(before, after),
    )
    proved require kept_chains

    only_open = cases.all_old_rows(before.cases, case => case.status is :open)
    kept_closed = tx.keeps_rule("a case that's closed never changes", only_open)
    proved require kept_closed

    only_added = remarks.all_changes(before.remarks, (_, was, now) => {
      was is none and now?.author_id == tx.user_id
    })

    kept_remarks = tx.keeps_rule("a remark is in its writer's name, and never changes", only_added)
    proved require kept_remarks

    kept_decided =
      tx.keeps_rule("a decided case has a decision", decided_cases_have_decisions(before, after))
    proved require kept_decided

    kept_signed = tx.keeps_rule(
      "only a manager closes a vote, in their own name",
      decisions_are_signed(before, after, tx),
    )
    proved require kept_signed

    kept_faithful = tx.keeps_rule(
      "a decision has its case's facts and votes",
      decisions_match_cases(before, after),
    )
    proved require kept_faithful

    kept_shown = tx.keeps_rule(
      "the manager was shown every governing decision",
      governing_were_shown(before, after),
    )
    proved require kept_shown

    kept_cited = tx.keeps_rule(
      "a decision cites only those that governed it, once each",
      only_governing_are_cited(before, after),
    )
    proved require kept_cited

    kept_two_thirds = tx.keeps_rule(
      "overruling takes two-thirds and a reason",
      overruling_has_two_thirds(before, after),
    )
    proved require kept_two_thirds

    kept_quorum = tx.keeps_rule(
      "overruling takes more than half of the team",
      overruling_has_quorum(before, after, tx),
    )
    proved require kept_quorum

    kept_informed = tx.keeps_rule(
      "the two-thirds stands without the votes that predate a governing decision",
      overruling_needs_no_early_votes(before, after),
    )
    proved require kept_informed

    kept_majority = tx.keeps_rule(
      "only an earlier decision outweighs a majority",
      majorities_decide(before, after),
    )
    proved require kept_majority

    kept_prevailing = tx.keeps_rule(
      "no case is decided against two-thirds of its votes",
      two_thirds_prevail(before, after),
    )
    proved require kept_prevailing

    kept_standing = tx.keeps_rule("a new decision stands", new_decisions_stand(before, after))
    proved require kept_standing

    kept_decisions = tx.keeps_rule(
      "a decision only changes by being overruled",
      decisions_are_final(before, after),
    )
    proved require kept_decisions

    kept_bases = tx.keeps_rule(
      "a decision's basis is true of its votes and of what governed it",
      bases_are_true(before, after),
    )
    proved require kept_bases

    kept_ties =
      tx.keeps_rule("breaking a tie takes a reason", broken_ties_have_reasons(before, after))
    proved require kept_ties

    kept_doubts = tx.keeps_rule(
      "an overruling only puts in doubt the credits that the manager was shown",
      doubted_were_listed(before, after),
    )
    proved require kept_doubts

    // The invariant below looks at the decisions that change. This says that it holds of them all.
    if not tx.skips_proof {
      proved require if before.is_consistent() { after.is_consistent() }
      proved require if before.is_consistent() { record_is_true(before, after) }
    }
  }

  // A release also tests this on the rows that it starts with.
  fn invariants(before: State, after: State, edit checks: saved_state.Checks) {
    kept_agreement = checks.keeps_rule(
      "no two standing decisions contradict each other",
      decisions_agree(before, after),
    )
    proved require kept_agreement

    // So whatever rows were saved, a server that starts on them is consistent.
    proved require if before.is_consistent() and checks.have_passed() { after.is_consistent() }
  }
}
