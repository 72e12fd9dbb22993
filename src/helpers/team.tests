// The people in a scene, their factors, and the calls that they make from a screen that's up to
// date.
//
// `Server.FILE.NAME(…)` makes the call that the page would. A client's `send` sends it and returns
// the result, or fails as it would on the page. `post_call` returns the whole reply.
import calls { Edit, Seen }
import server/scenarios {
  Checkpoint, TestClient, anonymous, as_user, becomes_true, checkpoint, last_as_reply,
}
import ../../share/description { CaseNumber, Description }
import ../../share/factor { FactorId, Side, Wording }
import ../../share/precedent { Facts, Outcome }
import ../../share/reais { Reais }
import ../account
import ../cases
import ../closing { Review }
import ../factors
import ../people
import ../reset
import ../roles { Role }
import ../routine { Tick }
import ../votes { Reason }

// ## People

// The settings in `play` add Marta as the first manager.
pub fn manager() -> TestClient { signed_in("marta") }

pub fn signed_in(name: Str) -> TestClient {
  signing_in = Server.account.sign_in("{name}@example.com", "a-password")
  as_user(name).with_login(anonymous().post_call(signing_in))
}

// Returns the code in their link.
pub fn invite(sender: TestClient, name: Str, role: Role) -> Text {
  since = checkpoint()
  sender.send(Server.people.invite(name, "{name}@example.com", role))
  mailed_code(name, since)
}

// Returns someone who has accepted an invitation from Marta.
pub fn joined(name: Str, role: Role = :specialist) -> TestClient {
  anonymous().send(Server.reset.set_password(invite(manager(), name, role), "a-password"))
  signed_in(name)
}

pub fn id_of(staff: TestClient, name: Str) -> Text {
  everyone = staff.send(Server.people.list())
  copy (everyone.first_where(it => it.email == "{name}@example.com") else panic("not listed")).id
}

pub fn disable(staff: TestClient, name: Str) {
  staff.send(Server.people.set_disabled(id_of(staff, name), true))
}

// Returns the code in the newest mail to them, which starts with a link that ends in it.
pub fn mailed_code(name: Str, since: Checkpoint) -> Text {
  to_them: Text = "MAIL {name.lower_ascii()}@example.com"
  expect becomes_true(20s, () => not since.outgoing_calls(to_them).is_empty())
  line = copy last_as_reply(since.outgoing_calls(to_them)).body.lines()[0]
  Text(line.cut('#').1 else line)
}

// ## Factors

// The first three factors are favorable, and the rest are unfavorable.
pub const used_up = 1
pub const report = 2
pub const ruling = 3
pub const bad_invoice = 4
pub const assessed = 5
pub const late = 6

// Returns Marta, the manager, once she has listed those factors.
pub fn manager_with_factors() -> TestClient {
  marta = manager()
  for i, name in ["Used up", "Report", "Ruling", "Bad invoice", "Assessed", "Late"] {
    side: Side = if i < 3 { :favorable } else { :unfavorable }
    _ = marta.send(Server.factors.add(side, Wording { name }))
  }

  marta
}

pub fn facts_of(ticked: [FactorId]) -> Facts {
  Facts {
    favorable: ticked.filter(id => id <= ruling),
    unfavorable: ticked.filter(id => id > ruling),
  }
}

// ## Cases

pub fn whole_reais(count: Int) -> Reais { Reais.read("{count}") else panic("that's an amount") }

pub fn described(title: Str, ticked: [FactorId]) -> Description {
  Description { title, uf: :sp, amount: whole_reais(1_000), facts: facts_of(ticked) }
}

pub fn open_case(author: TestClient, title: Str, ticked: [FactorId]) -> CaseNumber {
  author.send(Server.cases.open(described(title, ticked)))
}

pub fn revise(editor: TestClient, number: CaseNumber, change: fn(edit Description)) {
  saved = editor.send(Server.cases.one(number)).description
  var typed = copy saved
  change(edit typed)
  _ = editor.send(Server.cases.update(number, Edit.of(saved, typed)))
}

pub fn withdraw_case(editor: TestClient, number: CaseNumber) {
  editor.send(
    Server.cases.withdraw(number, Seen.of(editor.send(Server.cases.one(number)).description))
  )
}

pub fn reconsider(asker: TestClient, number: CaseNumber) -> CaseNumber {
  asker.send(Server.cases.reconsider(number, "The law has changed."))
}

// ## Votes and decisions

pub fn review_of(reader: TestClient, number: CaseNumber) -> Review {
  reader.send(Server.cases.one(number)).review
}

pub fn vote(voter: TestClient, number: CaseNumber, outcome: Outcome) {
  ballot = voter.send(Server.cases.one(number)).review.ballot
  voter.send(Server.votes.cast(Seen.of(ballot), outcome, ""))
}

pub fn close_as(marta: TestClient, number: CaseNumber, outcome: Outcome, reason: Reason = "") {
  marta.send(Server.closing.close(Seen.of(review_of(marta, number)), outcome, reason))
}

// Has the manager open a case and decide it by her own vote, as a precedent for a scene.
pub fn decided(marta: TestClient, title: Str, ticked: [FactorId], outcome: Outcome) -> CaseNumber {
  number = open_case(marta, title, ticked)
  vote(marta, number, outcome)
  close_as(marta, number, outcome, reason: "The law has changed.")
  number
}

// The governing decisions on a case's screen, in its order. Once it's decided, it cites these.
pub fn listed_on(reader: TestClient, number: CaseNumber) -> List<CaseNumber> {
  reader.send(Server.cases.one(number)).findings.governing.map(it => it.number)
}

pub fn routine_numbers(reader: TestClient) -> List<CaseNumber> {
  reader.send(Server.routine.list()).cases.map(it => it.proposal.number)
}

// Ticks every routine case, from a screen that doesn't say that any would follow another.
pub fn all_ticks(reader: TestClient) -> List<Tick> {
  reader.send(Server.routine.list()).cases.map(it => Tick { proposal: it.proposal })
}
