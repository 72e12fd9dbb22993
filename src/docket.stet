// The list of open cases, which is the first screen.
import server/backend { User }
import ../share/description { CaseNumber, Uf }
import ../share/precedent { Outcome }
import ../share/reais { Reais }
import ../share/voting { Tally }
import ./account
import ./state { State }

pub data OpenCase {
  key number: CaseNumber,
  title: Text,
  uf: Uf,
  amount: Reais,
  author: Text,
  opened_at: Moment,
  tally: Tally,
  my_vote: Outcome?,
}

// The case that has waited longest comes first.
export query open_cases(user: User, db: State) -> List<OpenCase> {
  db.open_cases(user).map((number, case) => OpenCase {
    number,
    title: case.description.title,
    uf: case.description.uf,
    amount: case.description.amount,
    author: account.name_of(db, case.author_id),
    opened_at: case.opened_at,
    tally: case.tally(),
    my_vote: case.votes.get(user.id)?.outcome,
  })
}
