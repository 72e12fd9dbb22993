// The manager's list of factors.
import calls { Edit }
import server/backend { Tx, User }
import ../share/factor { FactorId, Side, Wording }
import ./names { name_key }
import ./state { Factor, State }

// `label` tells a factor from any other of its name, as in "Report (retired 2)". `short_label` is
// for where it's already plain that a factor is retired, and is just the name unless another
// retired one has it too.
pub data ListedFactor {
  key id: FactorId,
  side: Side,
  wording: Wording,
  label: Text,
  short_label: Text,
  is_retired: Bool,
  earlier_names: List<Text>,
}

export query list(user: User, db: State) -> List<ListedFactor> { listed(db, user) }

pub fn listed(db: State, user: User) -> List<ListedFactor> {
  all = db.factor_list(user)

  // Factors are numbered as they're added, so each name's are in that order.
  var retired = Map<Text, List<FactorId>>()
  for id, saved in all {
    if saved.is_retired {
      retired.get_or_insert(name_key(saved.wording.name), []).push(id)
    }
  }

  all.map((id, saved) => {
    Factor { side, wording, is_retired, earlier_names } = saved
    namesakes = retired.get(name_key(wording.name)) else []
    label: Text = match namesakes.find(id) {
      none => wording.name
      some(0) => "{wording.name} (retired)"
      some(place) => "{wording.name} (retired {place + 1})"
    }

    short_label: Text = if namesakes.size > 1 { label } else { wording.name }
    ListedFactor { id, side, wording, label, short_label, is_retired, earlier_names }
  })
}

export mutation add(
  user: User,
  edit db: State,
  edit tx: Tx,
  side: Side,
  wording: Wording,
) -> FactorId {
  state.check_may_keep_factors(tx)
  check_name_is_free(db, user, wording.name)
  db.add_factor(Factor { side, wording })
}

export mutation reword(
  user: User,
  edit db: State,
  edit tx: Tx,
  id: FactorId,
  change: Edit<Wording>,
) -> Wording {
  var saved = db.factor_to_change(tx, id)
  wording = change.over(saved.wording)
  if wording.name != saved.wording.name {
    check_name_is_free(db, user, wording.name, except: id)
    saved.earlier_names.push(saved.wording.name)
  }

  saved.wording = wording
  db.put_factor(id, saved)
  wording
}

export mutation set_retired(
  user: User,
  edit db: State,
  edit tx: Tx,
  id: FactorId,
  is_retired: Bool,
) {
  saved = db.factor_to_change(tx, id)
  if not is_retired { check_name_is_free(db, user, saved.wording.name, except: id) }
  db.put_factor(id, Factor { ..saved, is_retired })
}

// With two factors of one name, like cases could be ticked differently, and never be compared. A
// retired factor's name is free, so that one that was put on the wrong side can be replaced.
fn check_name_is_free(db: State, user: User, name: Str, except: FactorId? = none) {
  wanted = name_key(name)
  for id, other in db.factor_list(user) {
    if id != except and not other.is_retired and name_key(other.wording.name) == wanted {
      fail calls.invalid("There's already a factor with that name.", field: "name")
    }
  }
}
