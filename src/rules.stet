// The rules that every change has to follow, whichever mutation made it. Each is guarded as the
// server runs, and where it has a `proved require`, that has `stet prove` show that no mutation can
// break it. They're spelled out in people_rules.stet, case_rules.stet and decision_rules.stet.
part of state

pub State is saved_state.Stored {
  keeps_members = true
  keeps_jobs = true
  staff_role = Role.manager.rank()  // The lowest rank for an export that takes `Staff`.

  fn rules(before: State, after: State, edit tx: Tx) {
    // A new table won't compile until it's listed here.
    State { names: _, factors: _, cases: _, decisions: _, remarks: _, inviters: _ } = after

    rules_on_names(before, after, edit tx)
    rules_on_invitations(before, after, edit tx)
    rules_on_factors(before, after, edit tx)
    rules_on_cases(before, after, edit tx)
    rules_on_votes(before, after, edit tx)
    rules_on_reconsiderations(before, after, edit tx)
    rules_on_remarks(before, after, edit tx)
    rules_on_decisions(before, after, edit tx)
    rules_on_overrulings(before, after, edit tx)
    rules_on_outcomes(before, after, edit tx)

    // The invariant below looks at the decisions that change. This says that it holds of them all.
    if not tx.skips_proof {
      proved require if before.is_consistent() { after.is_consistent() }
      proved require if before.is_consistent() { record_is_true(before, after) }
    }
  }

  // A release also tests this on the rows that it starts with.
  fn invariants(before: State, after: State, edit checks: saved_state.Checks) {
    kept_agreement = checks.keeps_rule(
      "no two standing decisions contradict each other",
      decisions_agree(before, after),
    )
    proved require kept_agreement

    // So whatever rows were saved, a server that starts on them is consistent.
    proved require if before.is_consistent() and checks.have_passed() { after.is_consistent() }
  }
}

fn rules_on_names(before: State, after: State, edit tx: Tx) {
  only_managers_rename_others = tx.keeps_rule(
    "only a manager can set someone else's name",
    names_are_set_by_owners_or_managers(before, after, tx),
  )
  proved require only_managers_rename_others

  no_name_is_taken =
    tx.keeps_rule("nobody is given a colleague's name", new_names_are_free(before, after))
  proved require no_name_is_taken
}

fn rules_on_invitations(before: State, after: State, edit tx: Tx) {
  last_sender_is_saved = tx.keeps_rule(
    "an invitation belongs to whoever sent it last",
    invitations_are_signed(before, after, tx),
  )
  proved require last_sender_is_saved

  // A proof can't follow changes to the accounts, so these two are only guarded.
  tx.guard_rule(
    "an unused invitation's sender is an active manager",
    inviters_are_active_managers(after, tx),
  )

  tx.guard_rule(
    "an invitation's sender isn't forgotten while it can be used",
    inviters_are_remembered(before, after, tx),
  )
}

fn rules_on_factors(before: State, after: State, edit tx: Tx) {
  only_managers_edit = tx.keeps_rule(
    "only a manager keeps the list of factors",
    factors_are_changed_by_managers(before, after, tx),
  )
  proved require only_managers_edit

  sides_are_fixed = tx.keeps_rule(
    "a factor never changes sides, and is never deleted",
    factors_keep_sides(before, after),
  )
  proved require sides_are_fixed
}

fn rules_on_cases(before: State, after: State, edit tx: Tx) {
  author_is_fixed = tx.keeps_rule(
    "a case stays in the name of whoever opened it",
    cases_keep_authors(before, after, tx),
  )
  proved require author_is_fixed

  ticks_are_listed = tx.keeps_rule(
    "a case's factors are on the list, each on its own side",
    facts_are_listed(before, after),
  )
  proved require ticks_are_listed

  something_is_ticked =
    tx.keeps_rule("a case has at least one factor", cases_have_factors(before, after))
  proved require something_is_ticked

  no_new_zero_amount =
    tx.keeps_rule("a case isn't newly given 0,00", new_amounts_are_positive(before, after))
  proved require no_new_zero_amount

  no_new_retired_tick = tx.keeps_rule(
    "a retired factor isn't newly ticked",
    retired_factors_stay_unticked(before, after),
  )
  proved require no_new_retired_tick

  editor_is_allowed = tx.keeps_rule(
    "only its author or a manager edits or withdraws a case",
    cases_are_changed_by_authors(before, after, tx),
  )
  proved require editor_is_allowed

  only_open_cases_change =
    tx.keeps_rule("a case that's closed never changes", closed_cases_are_final(before, after))
  proved require only_open_cases_change
}

fn rules_on_votes(before: State, after: State, edit tx: Tx) {
  no_vote_outlives_its_facts = tx.keeps_rule(
    "a vote only counts for the facts that it was cast on",
    new_facts_clear_votes(before, after),
  )
  proved require no_vote_outlives_its_facts

  no_vote_is_forged =
    tx.keeps_rule("nobody casts or changes another's vote", votes_are_own(before, after, tx))
  proved require no_vote_is_forged

  a_vote_locks_its_case = tx.keeps_rule(
    "a specialist leaves a colleague's vote and its case as they are",
    specialists_respect_votes(before, after, tx),
  )
  proved require a_vote_locks_its_case
}

fn rules_on_reconsiderations(before: State, after: State, edit tx: Tx) {
  facts_are_copied = tx.keeps_rule(
    "a reconsideration has the state, amount and factors of a decision",
    reconsiderations_keep_facts(before, after),
  )
  proved require facts_are_copied

  one_at_a_time = tx.keeps_rule(
    "a decision has at most one reconsideration that wasn't withdrawn",
    credits_never_fork(before, after),
  )
  proved require one_at_a_time
}

fn rules_on_remarks(before: State, after: State, edit tx: Tx) {
  signed_and_final = tx.keeps_rule(
    "a remark is in its writer's name, and never changes",
    remarks_are_only_added(before, after, tx),
  )
  proved require signed_and_final
}

fn rules_on_decisions(before: State, after: State, edit tx: Tx) {
  decision_is_saved =
    tx.keeps_rule("a decided case has a decision", decided_cases_have_decisions(before, after))
  proved require decision_is_saved

  closer_is_a_manager = tx.keeps_rule(
    "only a manager closes a vote, in their own name",
    decisions_are_signed(before, after, tx),
  )
  proved require closer_is_a_manager

  facts_and_votes_match =
    tx.keeps_rule("a decision has its case's facts and votes", decisions_match_cases(before, after))
  proved require facts_and_votes_match

  cites_all_that_governed = tx.keeps_rule(
    "the manager was shown every governing decision",
    governing_were_shown(before, after),
  )
  proved require cites_all_that_governed

  cites_nothing_else = tx.keeps_rule(
    "a decision cites only those that governed it, once each",
    only_governing_are_cited(before, after),
  )
  proved require cites_nothing_else

  begins_standing = tx.keeps_rule("a new decision stands", new_decisions_stand(before, after))
  proved require begins_standing

  is_never_edited =
    tx.keeps_rule("a decision only changes by being overruled", decisions_are_final(before, after))
  proved require is_never_edited
}

fn rules_on_overrulings(before: State, after: State, edit tx: Tx) {
  has_two_thirds = tx.keeps_rule(
    "overruling takes two-thirds and a reason",
    overruling_has_two_thirds(before, after),
  )
  proved require has_two_thirds

  has_quorum = tx.keeps_rule(
    "overruling takes more than half of the team",
    overruling_has_quorum(before, after, tx),
  )
  proved require has_quorum

  needs_no_early_votes = tx.keeps_rule(
    "the two-thirds stands without the votes that predate a governing decision",
    overruling_needs_no_early_votes(before, after),
  )
  proved require needs_no_early_votes

  doubts_nothing_unseen = tx.keeps_rule(
    "an overruling only puts in doubt the credits that the manager was shown",
    doubted_were_listed(before, after),
  )
  proved require doubts_nothing_unseen
}

fn rules_on_outcomes(before: State, after: State, edit tx: Tx) {
  majority_wins_if_ungoverned =
    tx.keeps_rule("only an earlier decision outweighs a majority", majorities_decide(before, after))
  proved require majority_wins_if_ungoverned

  two_thirds_never_lose = tx.keeps_rule(
    "no case is decided against two-thirds of its votes",
    two_thirds_prevail(before, after),
  )
  proved require two_thirds_never_lose

  basis_is_true = tx.keeps_rule(
    "a decision's basis is true of its votes and of what governed it",
    bases_are_true(before, after),
  )
  proved require basis_is_true

  tie_has_a_reason =
    tx.keeps_rule("breaking a tie takes a reason", broken_ties_have_reasons(before, after))
  proved require tie_has_a_reason
}
