// The list of open cases, which is the first screen.
import server/backend { Request, User }
import ../share/description { CaseNumber, Uf }
import ../share/precedent { Outcome }
import ../share/reais { Reais }
import ../share/voting { Basis, Tally }
import ./account
import ./state { Case, database, Footings, State }

// `basis` is the one on which it would be decided now, and is none if it has no vote or is waiting.
pub data OpenCase {
  key number: CaseNumber,
  title: Text,
  uf: Uf,
  amount: Reais,
  author: Text,
  opened_at: Moment,
  reconsiders: CaseNumber?,
  tally: Tally,
  my_vote: Outcome?,
  is_my_vote_behind: Bool,
  governing: List<CaseNumber>,
  pointed_to: Outcome?,
  basis: Basis?,
  is_waiting: Bool,
  may_close_as_routine: Bool,
}

// The case that has waited longest comes first.
export query open_cases(user: User, request: Request) -> List<OpenCase> {
  team = state.team_in(database.members())
  database.read(request, db => {
    footings = db.all_footings(user)
    db.open_cases(user).map((number, case) => summarize(db, user, footings, team, number, case))
  })
}

fn summarize(
  db: State,
  user: User,
  footings: Footings,
  team: [Text],
  number: CaseNumber,
  case: Case,
) -> OpenCase {
  proved require identical(footings, db.saved_footings())

  about = case.description
  position = db.position_of(user, footings, case, team)
  my_vote = case.votes.get(user.id)
  OpenCase {
    number,
    title: about.title,
    uf: about.uf,
    amount: about.amount,
    author: account.name_of(db, case.author_id),
    opened_at: case.opened_at,
    reconsiders: case.reconsiders,
    tally: case.tally(),
    my_vote: my_vote?.outcome,
    is_my_vote_behind: my_vote is some(vote) and not vote.missed(position.governing).is_empty(),
    governing: position.governing,
    pointed_to: position.pointed_to.first(),
    basis: position.closings.first()?.basis,
    is_waiting: position.is_waiting,
    may_close_as_routine: state.is_manager(user.role) and position.routine_outcome is not none,
  }
}
