// Names that are drawn alike count as the same, wherever one can be chosen.
import calls { Edit }
import server/scenarios
import ../share/factor { Wording }
import ./account
import ./factors
import ./main { play }
import ./people
import ./helpers/team { joined, manager }

table Gap  | typed: Str {
  space    | " "
  spaces   | "  "
  no_break | "\u{a0}"
  tab      | "\t"
  line     | " \n"
}

table Unseen  | typed: Str {
  nothing     | ""
  zero_width  | "\u{200b}"
  soft_hyphen | "\u{ad}"
  direction   | "\u{200e}"
  joiner      | "\u{2060}"
}

// Any of these is drawn as "Ana Maria", but for its case.
data Spelling { gap: Gap, unseen: [Unseen; 4], is_padded: Bool, is_upper: Bool }

fn Spelling.typed(self) -> Text {
  [a, b, c, d] = @unseen.map(it => Text(it.typed)) else panic("there are four")
  pad = if @is_padded { @gap.typed } else { "" }
  name = "{a}{pad}A{b}na{@gap.typed}{c}{pad}Maria{pad}{d}"
  if @is_upper { name.upper_ascii() } else { name }
}

// The scene below is too slow to try many spellings.
test "every spelling of a name has its key" (spelling: Spelling) {
  expect name_key(spelling.typed()) == "ana maria"
}

test "no person or factor can be given a name that looks like another's" (spelling: Spelling)
    with scenarios {
  set_time_limit(2m)
  play(() => {
    (marta, bo, name) = (manager(), joined("bo"), spelling.typed())
    marta.send(Server.people.invite("Ana Maria", "ana@example.com", :specialist))
    taken = "A colleague already goes by that name."
    expect bo.send(Server.account.rename(Edit.of("bo", name))) fails e and e.message == taken
    expect marta.send(Server.people.invite(name, "cy@example.com", :specialist)) fails e
      and e.message == taken

    (twin, other) = (Wording { name }, Wording { name: "Report" })
    retired = marta.send(Server.factors.add(:favorable, twin))
    marta.send(Server.factors.set_retired(retired, true))
    _ = marta.send(Server.factors.add(:favorable, Wording { name: "Ana Maria" }))
    report = marta.send(Server.factors.add(:favorable, other))
    listed = "There's already a factor with that name."
    expect marta.send(Server.factors.add(:unfavorable, twin)) fails e and e.message == listed
    expect marta.send(Server.factors.reword(report, Edit.of(other, twin))) fails e
      and e.message == listed
    expect marta.send(Server.factors.set_retired(retired, false)) fails e and e.message == listed
  })
}

test "names that a reader can tell apart are different" with scenarios {
  play(() => {
    marta = manager()
    for i, name in ["Ana Maria", "Anamaria", "Ana María", "Ana-Maria", "Ana Maria 2"] {
      expect marta.send(Server.people.invite(name, "ana{i}@example.com", :specialist)) succeeds
      expect marta.send(Server.factors.add(:favorable, Wording { name })) == i + 1
    }
  })
}
