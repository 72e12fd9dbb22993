// Who may see and do what. State's tables are private, so queries and mutations get their rows from
// these functions, and don't test the caller themselves.
//
// Everyone on the team may read everything. Each function that gives a query rows takes a User,
// which the server makes only for someone who is signed in, so no query can show them to a visitor.
// One that passes on a private method's answer has that method's name within its own, as
// `decisions_governing` and `saved_governing` have `governing`.
part of state

pub fn is_manager(role: Int) -> Bool {
  // The rules and the code both call this, so only this claim would notice a mistake in it.
  claim result == (roles.with_rank(role) == :manager)

  role >= Role.manager.rank()
}

// The ids of everyone who has joined and isn't disabled, including the managers.
pub fn team_in(accounts: members.Members) -> List<Text> {
  // The rules and the code both call this, so only this claim would notice a mistake in it.
  claim every id: Text {
    result.has(id) == any member in accounts.list().items {
      member.id == id and not member.invited and not member.disabled
    }
  }

  accounts.list().items.filter(member => not (member.invited or member.disabled)).map(it => it.id)
}

fn is_active_manager(accounts: members.Members, id: Str) -> Bool {
  accounts.get(id) is some(member) and is_manager(member.role) and not member.disabled
}

// The ids of those whose unused invitation was last sent by this manager.
pub fn State.invited_by(self, _staff: Staff, sender_id: Str) -> List<Text> {
  @inviters.all().keys().filter(invitee_id => @inviters.get(invitee_id) == sender_id)
}

// ## Factors

pub fn State.factor_list(self, _user: User) -> Map<FactorId, Factor> { @factors.all().to_map() }

pub fn check_may_keep_factors(tx: Tx) {
  if not is_manager(tx.role) {
    fail calls.forbidden("Only a manager can change the list of factors.")
  }
}

pub fn State.factor_to_change(self, tx: Tx, id: FactorId) -> Factor {
  check_may_keep_factors(tx)
  @factors.get(id) else fail calls.not_found("There's no such factor.")
}

// ## Cases

pub fn State.case(self, _user: User, number: CaseNumber) -> Case { @find_case(number) }

pub fn State.case_if_any(self, _user: User, number: CaseNumber) -> Case? { @cases.get(number) }

fn State.find_case(self, number: CaseNumber) -> Case {
  @cases.get(number) else fail calls.not_found("There's no case #{number}.")
}

pub fn State.open_cases(self, _user: User) -> Map<CaseNumber, Case> {
  @cases.all_by(it => it.open).to_map()
}

pub fn State.closed_cases(self, _user: User) -> Map<CaseNumber, Case> {
  var closed = @cases.all().to_map()
  closed.retain((_, case) => case.status != :open)
  closed
}

fn State.find_open_case(self, number: CaseNumber) -> Case {
  case = @find_case(number)
  match case.status {
    :open => case
    :decided => fail calls.invalid("This case has already been decided.")
    :withdrawn => fail calls.invalid("This case has been withdrawn.")
  }
}

pub fn Case.is_in_hands_of(self, user_id: Str, role: Int) -> Bool {
  is_manager(role) or (@author_id == user_id and @votes.all((voter_id, _) => voter_id == user_id))
}

// Whether it's their own case, and only a colleague's vote keeps them from changing it.
pub fn Case.is_locked_for(self, user_id: Str, role: Int) -> Bool {
  @author_id == user_id and not @is_in_hands_of(user_id, role)
}

pub fn State.case_to_change(self, tx: Tx, number: CaseNumber) -> Case {
  case = @find_open_case(number)
  if case.is_locked_for(tx.user_id, tx.role) {
    fail calls.forbidden("A colleague has voted, so only a manager can edit or withdraw this case.")
  }

  if not case.is_in_hands_of(tx.user_id, tx.role) {
    fail calls.forbidden("Only its author or a manager can edit or withdraw a case.")
  }

  case
}

// Everyone on the team has a vote.
pub fn State.case_to_vote_on(self, _user: User, number: CaseNumber) -> Case {
  @find_open_case(number)
}

// Anyone on the team may reconsider a credit's latest decision.
pub fn State.case_to_reconsider(self, _user: User, number: CaseNumber) -> Case {
  case = @find_case(number)
  if not @decisions.has(number) {
    how = if case.status is :open { "is still open" } else { "was withdrawn" }
    fail calls.invalid("#{number} {how}, so it has no decision to reconsider.")
  }

  @check_is_latest(number)
  case
}

pub fn check_may_close(tx: Tx) {
  if not is_manager(tx.role) { fail calls.forbidden("Only a manager can close a vote.") }
}

pub fn State.case_to_close(self, tx: Tx, number: CaseNumber) -> Case {
  check_may_close(tx)
  @find_open_case(number)
}

pub fn State.position_of(
  self,
  _user: User,
  footings: Footings,
  case: Case,
  team: [Text],
) -> Position {
  proved require identical(footings, @footings())

  @position(footings, case, team)
}

pub fn State.remarks_on(self, _user: User, number: CaseNumber) -> Map<(CaseNumber, Text), Remark> {
  @remarks.all().under(number).to_map()
}

pub fn State.edits_to(self, _user: User, number: CaseNumber) -> Int { @edits(number) }

fn State.edits(self, number: CaseNumber) -> Int {
  @remarks.all().under(number).values().count(remark => remark.content is :edited(_))
}

// ## Decisions

pub fn State.decision(self, _user: User, number: CaseNumber) -> Decision? { @decisions.get(number) }

pub fn State.reconsiderations_of(self, _user: User, number: CaseNumber) -> List<CaseNumber> {
  @reconsiderations(number)
}

pub fn State.replacement_of(self, _user: User, number: CaseNumber) -> CaseNumber? {
  @replacement(number)
}

pub fn State.all_decisions(self, _user: User) -> Map<CaseNumber, Decision> {
  @decisions.all().to_map()
}

pub fn State.decisions_governing(self, _user: User, facts: Facts) -> List<CaseNumber> {
  @governing(facts)
}

// ## Doubt

// This reads every decision, so a query asks once, and passes it on.
pub fn State.all_footings(self, _user: User) -> Footings { @footings() }

pub fn State.underminer_of(
  self,
  _user: User,
  footings: Footings,
  number: CaseNumber,
) -> CaseNumber? {
  @underminer(footings, number)
}

pub fn State.credit_is_in_doubt(self, _user: User, footings: Footings, number: CaseNumber) -> Bool {
  @is_in_doubt(footings, number)
}

pub fn State.credits_newly_in_doubt(
  self,
  _user: User,
  case: Case,
  ended: [CaseNumber],
) -> List<CaseNumber> {
  @newly_in_doubt(case, ended)
}

// ## For other modules' claims, which never run

pub spec fn State.saved_factor(self, id: FactorId) -> Factor? { @factors.row(id) }

pub spec fn State.saved_case(self, number: CaseNumber) -> Case? { @cases.row(number) }

pub spec fn State.saved_decision(self, number: CaseNumber) -> Decision? { @decisions.row(number) }

pub spec fn State.saved_governing(self, facts: Facts) -> [CaseNumber] { @governing(facts) }

pub spec fn State.saved_pointed_to(self, facts: Facts) -> [Outcome] { @pointed_to(facts) }

pub spec fn State.saved_edits(self, number: CaseNumber) -> Int { @edits(number) }

pub spec fn State.saved_footings(self) -> Footings { @footings() }

pub spec fn State.saved_newly_in_doubt(self, case: Case, ended: [CaseNumber]) -> [CaseNumber] {
  @newly_in_doubt(case, ended)
}
