// What the server saves. Rows are held in memory, and each change is synced to a log on disk before
// the reply is sent. access.stet says who may see and do what, and rules.stet has the rules that
// every change has to follow.
part access
part case_law
part case_rules
part credits
part decision_rules
part doubt
part people_rules
part position
part routine_law
part rules

import calls
import server/backend { Staff, User }
import server/members
import server/saved_state { Tx }
import server/store
import ../share/description { CaseNumber, Description }
import ../share/factor { FactorId, Side, Wording }
import ../share/precedent { Facts, Outcome, Precedent }
import ../share/voting { Basis, Closing, Tally, Turnout }
import ./names { name_key }
import ./roles { Role }

pub type UserName = Text
  where not it.is_blank() and it.char_count() <= 100, "Enter a name of up to 100 characters."

// A retired factor can't be ticked any more, and still counts in the cases that have it. Decisions
// show a factor's current name, so its earlier ones are kept for anyone who checks them later.
pub data Factor {
  side: Side,
  wording: Wording,
  is_retired: Bool = false,
  earlier_names: List<Text> = [],
}

pub type Reason = Text where it.char_count() <= 2_000, "Keep the reason to 2,000 characters."

// `shown` has the governing decisions that were on the voter's screen.
pub data Vote { outcome: Outcome, reason: Reason = "", shown: List<CaseNumber> = [] }

// Those of these decisions that the voter couldn't have known of.
pub fn Vote.missed(self, governing: [CaseNumber]) -> List<CaseNumber> {
  governing.filter(number => not @shown.has(number))
}

// Whether it's to overrule, and missed one of the decisions that it would end. `pointed_to` has
// their outcome.
pub fn Vote.is_set_aside(self, governing: [CaseNumber], pointed_to: [Outcome]) -> Bool {
  pointed_to.has(@outcome.opposite()) and governing.any(number => not @shown.has(number))
}

pub type Status = open | decided | withdrawn

pub data Case {
  author_id: Text,
  opened_at: Moment,
  description: Description,
  status: Status = :open,
  votes: Map<Text, Vote> = Map(),  // by the voter's id, so nobody has two
  reconsiders: CaseNumber? = none,
}

pub fn Case.tally(self) -> Tally {
  // The rules and the code both call this, so only these claims would notice a mistake in it.
  claim result.approve == @votes.values().count(vote => vote.outcome == :approve)
  claim result.approve + result.refuse == @votes.size

  refusals = @votes.values().count(vote => vote.outcome == :refuse)
  Tally { approve: @votes.size - refusals, refuse: refusals }
}

pub fn Case.turnout(self, governing: [CaseNumber], pointed_to: [Outcome], team: [Text]) -> Turnout {
  Turnout {
    set_aside: @votes.values().count(vote => vote.is_set_aside(governing, pointed_to)),
    voters: team.count(
      id => @votes.get(id) is some(vote) and not vote.is_set_aside(governing, pointed_to)
    ),
    team: team.size,
  }
}

pub data CaseIndexes { open: store.Index<CaseNumber>, reconsiders: store.Index<CaseNumber> }

pub CaseIndexes is store.Indexes<CaseNumber, Case> {
  fn add_keys(edit self, number: CaseNumber, case: Case) {
    if case.status is :open { @open.add(number) }
    if case.reconsiders is some(earlier) { @reconsiders.add(earlier) }
  }
}

// `shown` has the governing decisions that were on the manager's screen, and `doubted` the credits
// that it said would be put in doubt. `place` counts from 1 in the order of closing. A decision
// that was made before those last two were saved has their defaults.
pub data Decision {
  precedent: Precedent,
  tally: Tally,
  basis: Basis,
  reason: Reason,
  shown: List<CaseNumber>,
  closed_by: Text,
  closed_at: Moment,
  overruled_by: CaseNumber? = none,
  place: Int = 0,
  doubted: List<CaseNumber> = [],
}

pub type Comment = Text
  where not it.is_blank() and it.char_count() <= 5_000, "Write a comment of up to 5,000 characters."

pub type Content = said(Comment) | edited(votes_cleared: Size) | withdrew

pub data Remark { author_id: Text, at: Moment, content: Content }

// Only the names are public. The rest is the company's tax position, so other modules have to ask
// access.stet for it.
pub type State {
  pub names: store.Table<Text, UserName> = store.Table(),  // by user id
  factors: store.Table<FactorId, Factor> = store.Table(),
  cases: store.Table<CaseNumber, Case, store.InMemory, CaseIndexes> = store.Table(),
  decisions: store.Table<CaseNumber, Decision> = store.Table(),      // by its case's number
  remarks: store.Table<(CaseNumber, Text), Remark> = store.Table(),  // by case, and then in order

  // The id of whoever last sent each unused invitation, by the invitee's. One that was sent before
  // senders were saved has no row.
  inviters: store.Table<Text, Text> = store.Table(),
}

pub State is store.Tables

pub const database = saved_state.Database<State>.new()

// Users sign in with an email address that they've shown is theirs. Their session is in a cookie.
pub const store_options: saved_state.Options = saved_state.Options {
  members: members.Options {
    token_transport: :cookie,
    names: :confirmed_emails,
    top_role: Role.manager.rank(),  // so that one who leaves can be removed by another
  },
}

// Whether each of these factors is on the list, on the side that it's ticked on.
pub fn State.lists_all(self, facts: Facts) -> Bool {
  // The rules and the code both call this, so only this claim would notice a mistake in it.
  claim result == every side: Side {
    every id in facts.on(side) { @factors.row(id) is some(listed) and listed.side == side }
  }

  facts.favorable.all(id => @factors.get(id)?.side == :favorable)
    and facts.unfavorable.all(id => @factors.get(id)?.side == :unfavorable)
}

pub fn State.check_listed(self, facts: Facts) {
  if not @lists_all(facts) {
    fail calls.invalid("One of those factors isn't on the list.")
  }
}

// Whether nobody but this member goes by the name.
pub fn State.is_free_name(self, member_id: Str, name: Str) -> Bool {
  // The rules and the code both call this, so only this claim would notice a mistake in it.
  claim result == every other: Text {
    if other != member_id and @names.row(other) is some(taken) { name_key(taken) != name_key(name) }
  }

  wanted = name_key(name)
  @names.all().to_map().all((id, taken) => id == member_id or name_key(taken) != wanted)
}

// ## Changing rows

// Votes, comments and decisions are shown by name, so nobody may have a colleague's.
pub fn State.set_name(edit self, member_id: Str, name: UserName) {
  if not @is_free_name(member_id, name) {
    fail calls.invalid("A colleague already goes by that name.", field: "name")
  }

  @names.put(member_id, name)
}

pub fn State.note_invitation(edit self, tx: Tx, invitee_id: Str) {
  @inviters.put(invitee_id, tx.user_id)
}

pub fn State.forget_invitation(edit self, invitee_id: Str) { @inviters.remove(invitee_id) }

// Factors are numbered from 1, and none is ever removed.
pub fn State.add_factor(edit self, take factor: Factor) -> FactorId {
  id = @factors.size() + 1
  @factors.insert(id, factor)
  id
}

pub fn State.put_factor(edit self, id: FactorId, take factor: Factor) { @factors.put(id, factor) }

// Cases are numbered from 1 too.
pub fn State.add_case(edit self, take case: Case) -> CaseNumber {
  proved require case.votes.is_empty()

  number = @cases.size() + 1
  @cases.insert(number, case)
  number
}

pub fn State.put_case(edit self, number: CaseNumber, take case: Case) {
  // This may remove votes, and only `put_vote` adds or changes one.
  proved require every voter_id, vote in case.votes {
    @cases.row(number)?.votes.get(voter_id) == vote
  }

  @cases.put(number, case)
}

// A rule can't see what was on the voter's screen, so main.stet lets only `votes.cast` call this.
pub fn State.put_vote(edit self, tx: Tx, number: CaseNumber, take vote: Vote) {
  var case = @find_open_case(number)
  case.votes[tx.user_id] = vote
  @cases.put(number, case)
}

pub fn State.add_remark(edit self, edit tx: Tx, number: CaseNumber, take content: Content) {
  @remarks.insert((number, tx.new_id()), Remark { author_id: tx.user_id, at: tx.now, content })
}
