// What rules.stet asks of factors, cases, votes, reconsiderations and remarks. In a row's change,
// `was` is none if the row is new, and `now` is none if it has been removed.
part of state

// ## Factors

fn factors_are_changed_by_managers(before: State, after: State, tx: Tx) -> Bool {
  after.factors.all_changes(before.factors, (_, _, _) => is_manager(tx.role))
}

fn factors_keep_sides(before: State, after: State) -> Bool {
  after.factors.all_changes(before.factors, (_, was, now) => was is none or was?.side == now?.side)
}

// ## Cases

fn cases_keep_authors(before: State, after: State, tx: Tx) -> Bool {
  after.cases.all_changes(before.cases, (_, was, now) => {
    now?.author_id == (was?.author_id else tx.user_id)
  })
}

fn facts_are_listed(before: State, after: State) -> Bool {
  after.cases.all_new_values(
    before.cases,
    case => case.description.facts,
    facts => after.lists_all(facts),
  )
}

// A decision on no factors would govern every case that has nothing against its outcome.
fn cases_have_factors(before: State, after: State) -> Bool {
  after.cases.all_new_values(
    before.cases,
    case => case.description.facts,
    facts => facts.favorable.size + facts.unfavorable.size > 0,
  )
}

// An earlier release saved some cases for 0,00. They keep that, and a reconsideration copies it.
fn new_amounts_are_positive(before: State, after: State) -> Bool {
  after.cases.all_changes(before.cases, (_, was, now) => {
    amount = now?.description.amount else return true
    amount.centavos > 0 or before.source_of(was, now)?.description.amount == amount
  })
}

// What a changed case began from, which for a new reconsideration is the case before it.
fn State.source_of(self, was: Case?, now: Case?) -> Case? {
  if was is none and now?.reconsiders is some(earlier) { @cases.get(earlier) } else { was }
}

fn retired_factors_stay_unticked(before: State, after: State) -> Bool {
  after.cases.all_changes(before.cases, (_, was, now) => {
    source = before.source_of(was, now)
    (had, has) = (source?.description.facts else Facts {}, now?.description.facts else Facts {})
    has.favorable.all(id => had.favorable.has(id) or after.is_in_use(id))
      and has.unfavorable.all(id => had.unfavorable.has(id) or after.is_in_use(id))
  })
}

fn State.is_in_use(self, id: FactorId) -> Bool { @factors.get(id)?.is_retired == false }

fn cases_are_changed_by_authors(before: State, after: State, tx: Tx) -> Bool {
  after.cases.all_changes(before.cases, (_, was, now) => {
    is_untouched = was?.description == now?.description and now?.status != :withdrawn
    was is none or is_untouched or was?.author_id == tx.user_id or is_manager(tx.role)
  })
}

fn closed_cases_are_final(before: State, after: State) -> Bool {
  after.cases.all_old_rows(before.cases, case => case.status is :open)
}

// ## Votes

fn specialists_respect_votes(before: State, after: State, tx: Tx) -> Bool {
  is_manager(tx.role) or after.cases.all_changes(before.cases, (_, was, now) => {
    earlier = was else return true
    earlier.votes.all((voter_id, vote) => {
      voter_id == tx.user_id
        or (now is some(later)
          and later.votes.get(voter_id) == vote
          and later.description == earlier.description
          and later.status == earlier.status)
    })
  })
}

fn votes_are_own(before: State, after: State, tx: Tx) -> Bool {
  after.cases.all_changes(before.cases, (_, was, now) => {
    asks_something_else(was, now)
      or leaves_others_votes(was?.votes else Map(), now?.votes else Map(), tx.user_id)
  })
}

fn new_facts_clear_votes(before: State, after: State) -> Bool {
  after.cases.all_changes(before.cases, (_, was, now) => {
    not asks_something_else(was, now) or now?.votes.size == 0
  })
}

fn asks_something_else(was: Case?, now: Case?) -> Bool {
  (some(earlier), some(later)) = (was?.description, now?.description) else return false
  earlier.facts != later.facts or earlier.uf != later.uf or earlier.amount != later.amount
}

fn leaves_others_votes(was: Map<Text, Vote>, now: Map<Text, Vote>, user_id: Str) -> Bool {
  now.all((voter_id, vote) => voter_id == user_id or was.get(voter_id) == vote)
    and was.all((voter_id, _) => voter_id == user_id or now.has(voter_id))
}

// ## Reconsiderations

fn reconsiderations_keep_facts(before: State, after: State) -> Bool {
  after.cases.all_changes(before.cases, (_, was, now) => {
    if was is some(case) {
      return now?.reconsiders == case.reconsiders
        and (case.reconsiders is none or not asks_something_else(was, now))
    }

    earlier = now?.reconsiders else return true
    before.decisions.has(earlier)
      and before.cases.has(earlier)
      and not asks_something_else(before.cases.get(earlier), now)
  })
}

// A closed case never changes, so one that was withdrawn can't come back to be a second.
fn credits_never_fork(before: State, after: State) -> Bool {
  after.cases.all_changes(before.cases, (number, was, now) => {
    earlier = now?.reconsiders else return true
    was is not none or after.reconsiderations(earlier).all(other => {
      other == number or after.cases.get(other)?.status == :withdrawn
    })
  })
}

// ## Remarks

fn remarks_are_only_added(before: State, after: State, tx: Tx) -> Bool {
  after.remarks.all_changes(before.remarks, (_, was, now) => {
    was is none and now?.author_id == tx.user_id
  })
}
