// A case and its reconsiderations are one credit. Each names the decision before it, so apart from
// those that were withdrawn, they make a chain that only grows at its end.
part of state

// Those that were withdrawn are included.
fn State.reconsiderations(self, number: CaseNumber) -> List<CaseNumber> {
  // The rules and the code both call this, so only this claim would notice a mistake in it.
  claim every later: CaseNumber {
    result.has(later) == (@cases.row(later)?.reconsiders == number)
  }

  @cases.all_with_key(it => it.reconsiders, number).keys()
}

// The next case in the chain, which is either open or decided.
fn State.successor(self, number: CaseNumber) -> CaseNumber? {
  @reconsiderations(number).first_where(later => @cases.get(later)?.status != :withdrawn)
}

fn State.replacement(self, number: CaseNumber) -> CaseNumber? {
  claim (result is not none) == @is_replaced(number)

  @reconsiderations(number).first_where(later => @decisions.has(later))
}

pub spec fn State.is_replaced(self, number: CaseNumber) -> Bool {
  any later: CaseNumber {
    @cases.row(later)?.reconsiders == number and @decisions.row(later) is not none
  }
}

// A refusal names the case that's in the way.
fn State.check_is_latest(self, number: CaseNumber) {
  next = @successor(number) else return
  if not @decisions.has(next) {
    fail calls.invalid("#{number} is already being reconsidered, in #{next}.")
  }

  var latest = next
  while @successor(latest) is some(later) { latest = later }
  sequel: Text = if latest == next { "" } else { " Its latest case is #{latest}." }
  fail calls.invalid(
    "#{number} has been replaced by #{next}, and only a credit's latest decision can be reconsidered.{sequel}"
  )
}
