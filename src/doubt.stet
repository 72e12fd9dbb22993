// Which decisions are undermined. That's worked out from what each one cites, so it goes for those
// that an earlier release saved too.
//
// A *foundation* is a decision that only its own overruling can undermine, because it followed
// nothing that was sound. Any other is sound for just as long as a foundation that it cites stands.
// Nothing further back matters, since whatever governs a decision also governs all that follow it
// (precedent.governing_is_inherited). So a decision cites every standing foundation beneath those
// that it follows, and can't be overruled without them.
part of state

// What a decision rests on: the foundations that it followed, or else just itself.
pub type Footings { by_number: List<List<CaseNumber>> }

fn State.footings(self) -> Footings { footings_from(@citations()) }

// What each case followed, by its number.
fn State.citations(self) -> List<List<CaseNumber>> {
  List.filled_by(@cases.size() + 1, number => followed_in(@decisions.get(number)))
}

fn followed_in(decision: Decision?) -> List<CaseNumber> {
  if decision is some(made) and made.basis is :followed | :upheld { made.shown } else { [] }
}

fn footings_from(citations: [List<CaseNumber>]) -> Footings {
  is_foundation = foundations(citations)
  by_number = List.filled_by(citations.size, number => {
    if is_foundation[number] { [number] } else { citations[number].filter(it => is_foundation[it]) }
  })

  Footings { by_number }
}

// Cases aren't decided in the order of their numbers, and the clock can be set back. So this goes
// over them all until nothing changes, which takes a few rounds.
fn foundations(citations: [List<CaseNumber>]) -> List<Bool> {
  claim result.size == citations.size
  claim every number in 0..citations.size {
    result[number] == not citations[number].any(it => result[it])
  }

  var found = List.filled(citations.size, true)
  for _ in 0..=citations.size {
    next = citations.map(followed => not followed.any(it => found[it]))
    if next == found { return found }
    found = next
  }

  panic("a decision only cites earlier ones")
}

fn State.overruler(self, number: CaseNumber) -> CaseNumber? { @decisions.get(number)?.overruled_by }

fn State.is_undermined(self, footings: Footings, number: CaseNumber) -> Bool {
  footings.by_number[number].all(foundation => @overruler(foundation) is not none)
}

// The overruling that ended the last of what this decision rested on.
fn State.underminer(self, footings: Footings, number: CaseNumber) -> CaseNumber? {
  if not @is_undermined(footings, number) { return none }

  footings.by_number[number].filter_map(foundation => @overruler(foundation)).max_by(later => {
    overruling = @decisions.get(later) else panic("a decision is never deleted")
    (overruling.place, overruling.closed_at.ms(), later)
  })
}

// Whether this is the latest decision of a credit that's in doubt.
fn State.is_in_doubt(self, footings: Footings, number: CaseNumber) -> Bool {
  @is_undermined(footings, number) and @replacement(number) is none
}

// The credits that would newly be in doubt if this case overruled the `ended` decisions. Its own
// wouldn't be, since it would then have a new and sound decision.
fn State.would_doubt(self, case: Case, ended: [CaseNumber]) -> List<CaseNumber> {
  footings = @footings()
  @decisions.all().keys().filter(number => {
    footings.by_number[number].all(it => ended.has(it) or @overruler(it) is not none)
      and not @is_undermined(footings, number)
      and @replacement(number) is none
      and case.reconsiders != number
  })
}
