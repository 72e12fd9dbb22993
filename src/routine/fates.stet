// What became of the ticked cases, for a page that has lost its verdicts.
part of routine

pub type Fate = open | withdrawn | decided(outcome: Outcome, by: Text)

pub data CaseFate { key number: CaseNumber, title: Text, fate: Fate }

export query fates(user: User, db: State, numbers: List<CaseNumber>) -> List<CaseFate> {
  claim if succeeds { result.map(it => it.number) == numbers }
  claim if succeeds {
    every told in result { told.is_on_record(db) }
  }

  numbers.map(number => {
    case = db.case(user, number)
    fate: Fate = match db.decision(user, number) {
      some(made) => :decided(made.precedent.outcome, account.name_of(db, made.closed_by))
      none => if case.status is :open { :open } else { :withdrawn }
    }

    CaseFate { number, title: case.description.title, fate }
  })
}

// ## For the claims above

spec fn CaseFate.is_on_record(self, db: State) -> Bool {
  match @fate {
    :decided(outcome, _) => db.saved_decision(@number)?.precedent.outcome == outcome
    :open => db.saved_decision(@number) is none and db.saved_case(@number)?.status == :open
    :withdrawn => db.saved_decision(@number) is none and db.saved_case(@number)?.status != :open
  }
}
