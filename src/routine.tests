import server/scenarios { TestClient }
import ./closing { close_as }
import ./main { play }
import ./people { id_of }
import ./six { Six, reconsider }
import ./team { assessed, late, report, ruling, used_up }
import ./votes { vote }

with scenarios

// #1 is approved and #2 refused. #3 and #4, which has four votes, follow #1, and #5 follows #2.
pub fn six_at_months_end() -> Six {
  six = Six()
  six.decide(six.open("Oil", [used_up], 100_000), :approve)
  six.decide(six.open("Freight", [late], 50_000), :refuse)
  six.all_vote(six.open("Gloves", [used_up, report], 20_000), :approve)
  bricks = six.open("Bricks", [used_up, ruling], 3_000)
  for voter in [six.ana, six.bia, six.caio, six.duda] { vote(voter, bricks, :approve) }
  six.all_vote(six.open("Diesel", [late, assessed], 500), :refuse)
  six
}

pub fn routine_numbers(reader: TestClient) -> List<CaseNumber> {
  reader.send(Server.routine.list()).cases.map(it => it.proposal.number)
}

test "each routine case is listed with its outcome, its votes and what it follows" {
  play(() => {
    agenda = six_at_months_end().marta.send(Server.routine.list())
    proposals = agenda.cases.map(it => it.proposal)
    expect proposals.map(it => "#{it.number} {it.title} {it.amount} {it.precedent.outcome.name}")
      == ["#3 Gloves 20.000,00 approve", "#4 Bricks 3.000,00 approve", "#5 Diesel 500,00 refuse"]
    expect proposals.map(it => it.governing) == [[1], [1], [2]]
    expect agenda.cases.map(it => it.tally)
      == [Tally { approve: 6 }, Tally { approve: 4 }, Tally { refuse: 6 }]
    expect agenda.decisions.map(it => it.title) == ["Oil", "Freight"]
  })
}

test "a case is routine only if it's governed, most of the team has voted, and nobody objects" {
  play(() => {
    six = six_at_months_end()
    vote(six.bia, 3, :refuse)
    six.caio.send(Server.votes.take_back(4))
    six.all_vote(six.open("Tiles", [report], 1), :approve)
    expect routine_numbers(six.marta) == [5]

    // Bia's vote still counts against #3, and doesn't count toward the half on #4.
    six.marta.send(Server.people.set_disabled(id_of(six.marta, "bia"), true))
    expect routine_numbers(six.marta) == [5]

    vote(six.caio, 4, :approve)
    expect routine_numbers(six.marta) == [4, 5]
  })
}

test "a case isn't routine if it has no vote, or if every vote is to overrule" {
  play(() => {
    six = six_at_months_end()
    _ = six.open("Tiles", [used_up], 1)
    six.all_vote(3, :refuse)
    six.all_vote(5, :approve)
    expect routine_numbers(six.marta) == [4]
  })
}

test "a case that only an undermined decision governs isn't routine, but can be closed by itself" {
  play(() => {
    six = Six()
    six.decide(six.open("Oil", [used_up], 1_000), :approve)
    six.decide(six.open("Gloves", [used_up, report], 1_000), :approve)
    six.decide(reconsider(six.ana, 1), :refuse)
    six.all_vote(reconsider(six.ana, 2), :approve)
    six.all_vote(six.open("Bricks", [used_up, report, ruling], 1_000), :approve)
    expect routine_numbers(six.marta).is_empty()

    // #4 is then sound, and one sound decision is enough for #5.
    close_as(six.marta, 4, :approve)
    agenda = six.marta.send(Server.routine.list())
    expect agenda.cases.map(it => (it.proposal.number, it.proposal.governing)) == [(5, [2, 4])]
    expect agenda.decisions.map(it => it.undermined_by) == [3, none]
  })
}
