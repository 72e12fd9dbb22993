// The manager's list of factors.
import calls
import unicode
import server/backend { Tx, User }
import ../share/factor { FactorId, Side, Wording }
import ./state { Factor, State }

pub data ListedFactor { key id: FactorId, side: Side, wording: Wording }

export query list(user: User, db: State) -> List<ListedFactor> {
  db.factor_list(user).map((id, saved) => {
    ListedFactor { id, side: saved.side, wording: saved.wording }
  })
}

export mutation add(
  user: User,
  edit db: State,
  edit tx: Tx,
  side: Side,
  wording: Wording,
) -> FactorId {
  state.check_may_keep_factors(tx)
  check_name_is_free(db, user, wording.name)
  db.add_factor(Factor { side, wording })
}

// With two factors of one name, like cases could be ticked differently, and never be compared.
fn check_name_is_free(db: State, user: User, name: Str) {
  wanted = unicode.name_key(name)
  if db.factor_list(user).any((_, other) => unicode.name_key(other.wording.name) == wanted) {
    fail calls.invalid("There's already a factor with that name.", field: "name")
  }
}
