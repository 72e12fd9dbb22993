// The list of open cases, which is the first screen.
import server/backend { User }
import ../share/description { CaseNumber, Uf }
import ../share/reais { Reais }
import ./account
import ./state { State }

pub data OpenCase {
  key number: CaseNumber,
  title: Text,
  uf: Uf,
  amount: Reais,
  author: Text,
  opened_at: Moment,
}

// The case that has waited longest comes first.
export query open_cases(user: User, db: State) -> List<OpenCase> {
  db.open_cases(user).map((number, case) => OpenCase {
    number,
    title: case.description.title,
    uf: case.description.uf,
    amount: case.description.amount,
    author: account.name_of(db, case.author_id),
    opened_at: case.opened_at,
  })
}
