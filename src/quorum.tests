// An overruling needs more than half of the team, and votes that were cast knowing what they'd end.
import server/scenarios { TestClient }
import ../share/description { CaseNumber }
import ../share/precedent { Outcome }
import ./account { joined }
import ./cases
import ./closing { close_as }
import ./main { play }
import ./people { invited }
import ./team { manager_with_factors, open_case, used_up }
import ./votes { vote }

// Marta and Rui are the managers.
data Six {
  marta: TestClient,
  rui: TestClient,
  ana: TestClient,
  bia: TestClient,
  caio: TestClient,
  duda: TestClient,
}

// They have opened #1 and #2, which have the same factors.
fn six_with_twin_cases() -> Six {
  six = Six {
    marta: manager_with_factors(),
    rui: invited("rui", :manager).0,
    ana: joined("ana"),
    bia: joined("bia"),
    caio: joined("caio"),
    duda: joined("duda"),
  }

  for title in ["First", "Second"] { _ = open_case(six.ana, title, [used_up]) }
  six
}

fn Six.approve_first(self) {
  for voter in [@marta, @rui, @ana, @bia, @caio, @duda] { vote(voter, 1, :approve) }
  close_as(@marta, 1, :approve)
}

fn vote_on_second(voters: [TestClient], outcome: Outcome) {
  for voter in voters { vote(voter, 2, outcome) }
}

fn Six.overruler_of_first(self) -> CaseNumber? {
  @marta.send(Server.cases.one(1)).ruling?.overruled_by
}

fn Six.expect_second_to_wait(self) {
  for outcome in Outcome.all {
    expect close_as(@marta, 2, outcome, reason: "Because") fails e and e.kind is :invalid
  }

  expect @overruler_of_first() is none
}

// Gives the basis and the score, as in "By majority, 1–0".
fn Six.close(self, number: CaseNumber, outcome: Outcome) -> Text {
  close_as(@marta, number, outcome, reason: "Because")
  ruling = @marta.send(Server.cases.one(number)).ruling else panic("it has been decided")
  "{ruling.basis.label}, {ruling.tally.score(outcome)}"
}

test "a manager can't overrule the team alone, or with just half of it" with scenarios {
  play(() => {
    six = six_with_twin_cases()
    six.approve_first()
    vote_on_second([six.marta], :refuse)
    six.expect_second_to_wait()
    vote_on_second([six.rui, six.ana], :refuse)
    six.expect_second_to_wait()

    vote_on_second([six.bia], :approve)
    expect six.close(2, :refuse) == "Overruled precedent, 3–1" and six.overruler_of_first() == 2
  })
}

test "votes that were cast before a decision can't overrule it, but are recorded" with scenarios {
  play(() => {
    six = six_with_twin_cases()
    vote_on_second([six.ana, six.bia, six.caio, six.duda], :refuse)
    six.approve_first()
    six.expect_second_to_wait()
    vote_on_second([six.ana, six.bia, six.caio], :refuse)
    six.expect_second_to_wait()

    vote_on_second([six.marta], :approve)
    expect six.close(2, :refuse) == "Overruled precedent, 4–1" and six.overruler_of_first() == 2
  })
}

test "the two-thirds has to stand without the early votes" with scenarios {
  play(() => {
    six = six_with_twin_cases()
    vote_on_second([six.ana, six.bia], :refuse)
    six.approve_first()
    vote_on_second([six.caio, six.duda], :refuse)
    vote_on_second([six.marta, six.rui], :approve)
    six.expect_second_to_wait()
    vote_on_second([six.ana], :refuse)
    six.expect_second_to_wait()

    vote_on_second([six.bia], :refuse)
    expect six.close(2, :refuse) == "Overruled precedent, 4–2"
  })
}
