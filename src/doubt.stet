// Which decisions are undermined. That's worked out from what each one cites, so it goes for those
// that an earlier release saved too.
//
// A *foundation* is a decision that only its own overruling can undermine, because it followed
// nothing that was sound. Any other is sound for just as long as a foundation that it cites stands.
// Nothing further back matters, since whatever governs a decision also governs all that follow it
// (precedent.governing_is_inherited). So a decision cites every standing foundation beneath those
// that it follows, and can't be overruled without them.
part of state

// Both lists go by a case's number.
pub type Footings { citations: List<List<CaseNumber>>, is_dependent: List<Bool> }

// What a decision rests on: the foundations that it followed, or else just itself.
fn Footings.of(self, number: CaseNumber) -> List<CaseNumber> {
  if @is_dependent.get(number) == true and @citations.get(number) is some(followed) {
    followed.filter(it => @is_dependent.get(it) != true)
  } else {
    [number]
  }
}

fn State.footings(self) -> Footings {
  citations = @citations()
  Footings { is_dependent: dependents(citations), citations }
}

// What each case followed, by its number.
fn State.citations(self) -> List<List<CaseNumber>> {
  List.filled_by(@cases.size() + 1, number => followed_in(@decisions.get(number)))
}

fn followed_in(decision: Decision?) -> List<CaseNumber> {
  if decision is some(made) and made.basis is :followed | :upheld { made.shown } else { [] }
}

// Says of each decision whether it followed a foundation, and so isn't one. Cases aren't decided in
// the order of their numbers, and the clock can be set back, so this goes over them all until
// nothing changes. That takes a few rounds, since a decision only cites earlier ones.
fn dependents(citations: [List<CaseNumber>]) -> List<Bool> {
  claim result == citations.map(followed => followed.any(it => result.get(it) != true))

  var found = List<Bool>()
  loop {
    next = citations.map(followed => followed.any(it => found.get(it) != true))
    if next == found { return found }
    found = next
  }
}

fn State.overruler(self, number: CaseNumber) -> CaseNumber? { @decisions.get(number)?.overruled_by }

fn State.is_undermined(self, footings: Footings, number: CaseNumber) -> Bool {
  footings.of(number).all(foundation => @overruler(foundation) is not none)
}

// The overruling that ended the last of what this decision rested on.
fn State.underminer(self, footings: Footings, number: CaseNumber) -> CaseNumber? {
  if not @is_undermined(footings, number) { return none }

  footings.of(number).filter_map(foundation => @overruler(foundation)).max_by(later => {
    overruling = @decisions.get(later) else panic("a decision is never deleted")
    (overruling.place, overruling.closed_at.ms(), later)
  })
}

// Whether this is the latest decision of a credit that's in doubt.
fn State.is_in_doubt(self, footings: Footings, number: CaseNumber) -> Bool {
  @is_undermined(footings, number) and @replacement(number) is none
}

// The credits that would newly be in doubt if this case overruled the `ended` decisions. Its own
// wouldn't be, since it would then have a new and sound decision.
fn State.newly_in_doubt(self, case: Case, ended: [CaseNumber]) -> List<CaseNumber> {
  claim every number: CaseNumber {
    result.has(number)
      == (@decisions.row(number) is not none
        and @footings().of(number).all(it => ended.has(it) or @overruler(it) is not none)
        and not @is_undermined(@footings(), number)
        and not @is_replaced(number)
        and case.reconsiders != number)
  }

  footings = @footings()
  @decisions.all().keys().filter(number => {
    footings.of(number).all(it => ended.has(it) or @overruler(it) is not none)
      and not @is_undermined(footings, number)
      and @replacement(number) is none
      and case.reconsiders != number
  })
}

// An overruling follows nothing, so every decision rests on just what it did before.
proof fn overruling_doubts_only_those_listed(
  before: State,
  after: State,
  number: CaseNumber,
  case: Case,
  shown: [CaseNumber],
  ended: [CaseNumber],
) {
  require before.cases.row(number)?.reconsiders == case.reconsiders
  require after.cases.size() == before.cases.size()
  require every other: CaseNumber {
    after.cases.row(other)?.reconsiders == before.cases.row(other)?.reconsiders
  }

  require before.decisions.row(number) is none
  require after.decisions.row(number) is some(made)
    and made.basis is :overruling
    and made.overruled_by is none
  require every other: CaseNumber {
    other == number
      or identical(
        after.decisions.row(other),
        marked_if(ended.has(other), before.decisions.row(other), number),
      )
  }

  require every other in ended { shown.has(other) }
  claim doubts_only(before, after, before.newly_in_doubt(case, shown))

  prove every other: CaseNumber {
    identical(followed_in(after.decisions.row(other)), followed_in(before.decisions.row(other)))
  }

  prove identical(after.citations(), before.citations())
  prove identical(after.footings(), before.footings())
  prove before.footings().of(number) == [number]
  prove every other: CaseNumber {
    if before.is_replaced(other) or case.reconsiders == other { after.is_replaced(other) }
  }

  prove every other: CaseNumber {
    if after.overruler(other) is not none {
      shown.has(other) or before.overruler(other) is not none
    }
  }
}
