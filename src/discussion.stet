// A case's discussion, which also notes each edit and withdrawal.
import server/backend { Tx, User }
import ../share/description { CaseNumber }
import ./account
import ./state { State }

pub type Comment = state.Comment
pub type Content = state.Content

pub data ShownRemark { key id: Text, author: Text, at: Moment, content: Content }

// The oldest comes first.
export query list(user: User, db: State, number: CaseNumber) -> List<ShownRemark> {
  db.remarks_on(user, number).map((key, remark) => ShownRemark {
    id: key.1,
    author: account.name_of(db, remark.author_id),
    at: remark.at,
    content: remark.content,
  })
}

// A closed case takes comments too, since how the state responded is worth knowing next time.
export mutation comment(
  user: User,
  edit db: State,
  edit tx: Tx,
  number: CaseNumber,
  text: Comment,
) {
  _ = db.case(user, number)
  db.add_remark(edit tx, number, :said(text))
}
