// Finding the earlier decisions that bear on a case.
import server/backend { User }
import ../share/description { CaseNumber, Uf }
import ../share/precedent { Facts, Precedent }
import ../share/voting { Tally }
import ./state { Decision, Footings, State }

pub data EarlierDecision {
  key number: CaseNumber,
  title: Text,
  uf: Uf,
  closed_at: Moment,
  tally: Tally,
  reason: Text,
  precedent: Precedent,
  overruled_by: CaseNumber?,
  undermined_by: CaseNumber?,
}

// Whether a comparison with this would be one with the decision that's on record.
pub spec fn EarlierDecision.is_on_record(self, db: State) -> Bool {
  db.saved_decision(@number) is some(saved) and saved.precedent == @precedent
}

// `governing` has every decision that governs these facts. `near` has a few that would, but for one
// factor. Both begin with the one that's most like the case.
pub data Findings { facts: Facts, governing: List<EarlierDecision>, near: List<EarlierDecision> }

const max_near = 3

// A form asks this while its factors are being ticked. Each factor is compared with every decision,
// so they're limited to those on the list, once each.
export query search(user: User, db: State, facts: Facts) -> Findings {
  ticked = facts.in_order()
  db.check_listed(ticked)
  findings(db, user, db.all_footings(user), ticked)
}

pub fn findings(db: State, user: User, footings: Footings, facts: Facts) -> Findings {
  claim if succeeds { result.facts == facts }
  claim if succeeds {
    is_permutation(result.governing.map(it => it.number), db.saved_governing(facts))
  }

  claim if succeeds {
    every earlier in result.governing { earlier.is_on_record(db) }
  }

  var near = List<CaseNumber>()
  for number, decision in db.all_decisions(user) {
    if is_near(decision, facts) { near.push(number) }
  }

  var nearest = in_full(db, user, footings, near, facts)
  nearest.truncate(max_near)
  Findings {
    facts,
    governing: in_full(db, user, footings, db.decisions_governing(user, facts), facts),
    near: nearest,
  }
}

// What governed a case when it was closed, whatever has been decided since.
pub fn as_shown(db: State, user: User, footings: Footings, decision: Decision) -> Findings {
  facts = decision.precedent.facts
  Findings { facts, governing: in_full(db, user, footings, decision.shown, facts), near: [] }
}

fn is_near(decision: Decision, facts: Facts) -> Bool {
  decision.overruled_by is none
    and decision.precedent.count_lines(facts, :distinguishes) == 1
    and decision.precedent.count_lines(facts, :same) > 0
}

// Of two that are equally close, the one that was closed later comes first. The time only tells
// that for an earlier release's, which have no place, since those of one go share theirs.
pub fn closest_first(
  db: State,
  user: User,
  numbers: [CaseNumber],
  facts: Facts,
) -> List<CaseNumber> {
  claim if succeeds { is_permutation(result, numbers) }

  ranked = numbers.map(number => {
    made = db.decision(user, number) else panic("a decision is never deleted")
    (made.precedent.count_lines(facts, :reinforces), -made.place, -made.closed_at.ms(), number)
  })

  prove ranked.map(it => it.3) == numbers
  ranked.sorted().map(it => it.3)
}

fn in_full(
  db: State,
  user: User,
  footings: Footings,
  numbers: [CaseNumber],
  facts: Facts,
) -> List<EarlierDecision> {
  claim if succeeds { is_permutation(result.map(it => it.number), numbers) }
  claim if succeeds {
    every earlier in result { earlier.is_on_record(db) }
  }

  in_order = closest_first(db, user, numbers, facts)
  found = in_order.map(number => earlier_decision(db, user, footings, number))
  prove found.map(it => it.number) == in_order
  found
}

pub fn earlier_decision(
  db: State,
  user: User,
  footings: Footings,
  number: CaseNumber,
) -> EarlierDecision {
  Decision { precedent, tally, reason, closed_at, overruled_by, .. } =
    db.decision(user, number) else panic("a decision is never deleted")
  about = db.case(user, number).description
  EarlierDecision {
    number,
    title: about.title,
    uf: about.uf,
    closed_at,
    tally,
    reason,
    precedent,
    overruled_by,
    undermined_by: db.underminer_of(user, footings, number),
  }
}
