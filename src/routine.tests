import server/scenarios { TestClient, kill, start }
import ./cases
import ./main { play }
import ./votes
import ./helpers/six { Six, six_with_routine_cases }
import ./helpers/team {
  all_ticks, assessed, bad_invoice, close_as, disable, joined, late, listed_on, reconsider, report,
  revise, routine_numbers, ruling, used_up, vote, withdraw_case,
}

with scenarios

test "each routine case is listed with its outcome, its votes and what it follows" {
  play(() => {
    agenda = six_with_routine_cases().marta.send(Server.routine.list())
    proposals = agenda.cases.map(it => it.proposal)
    expect proposals.map(it => "#{it.number} {it.title} {it.amount} {it.precedent.outcome.name}")
      == ["#3 Gloves 20.000,00 approve", "#4 Bricks 3.000,00 approve", "#5 Diesel 500,00 refuse"]
    expect proposals.map(it => it.governing) == [[1], [1], [2]]
    expect agenda.cases.map(it => it.tally)
      == [Tally { approve: 6 }, Tally { approve: 4 }, Tally { refuse: 6 }]
    expect agenda.decisions.map(it => it.title) == ["Oil", "Freight"]
  })
}

test "a case is routine only if it's governed, most of the team has voted, and nobody objects" {
  play(() => {
    six = six_with_routine_cases()
    vote(six.bia, 3, :refuse)
    six.caio.send(Server.votes.take_back(4))
    six.all_vote(six.open("Tiles", [report], 1), :approve)
    expect routine_numbers(six.marta) == [5]

    // Bia's vote still counts against #3, and doesn't count toward the half on #4.
    disable(six.marta, "bia")
    expect routine_numbers(six.marta) == [5]

    vote(six.caio, 4, :approve)
    expect routine_numbers(six.marta) == [4, 5]
  })
}

test "a case isn't routine if it has no vote, or if every vote is to overrule" {
  play(() => {
    six = six_with_routine_cases()
    _ = six.open("Tiles", [used_up], 1)
    six.all_vote(3, :refuse)
    six.all_vote(5, :approve)
    expect routine_numbers(six.marta) == [4]
  })
}

test "a case that only an undermined decision governs isn't routine, but can be closed by itself" {
  play(() => {
    six = Six()
    six.decide(six.open("Oil", [used_up], 1_000), :approve)
    six.decide(six.open("Gloves", [used_up, report], 1_000), :approve)
    six.decide(reconsider(six.ana, 1), :refuse)
    six.all_vote(reconsider(six.ana, 2), :approve)
    six.all_vote(six.open("Bricks", [used_up, report, ruling], 1_000), :approve)
    expect routine_numbers(six.marta).is_empty()

    // #4 is then sound, and one sound decision is enough for #5.
    close_as(six.marta, 4, :approve)
    agenda = six.marta.send(Server.routine.list())
    expect agenda.cases.map(it => (it.proposal.number, it.proposal.governing)) == [(5, [2, 4])]
    expect agenda.decisions.map(it => it.undermined_by) == [3, none]
  })
}

// ## Closing them

fn obstacles(marta: TestClient, ticks: [Tick]) -> List<Obstacle?> {
  verdicts = marta.send(Server.routine.close(ticks, ""))
  expect verdicts.map(it => it.number) == ticks.map(it => it.proposal.number)
  verdicts.map(it => it.obstacle)
}

test "only a manager closes them, and each is then an ordinary decision, even after a restart" {
  play(() => {
    six = six_with_routine_cases()
    ticks = all_ticks(six.marta)
    for sent in [ticks, []] {
      expect six.ana.send(Server.routine.close(sent, "")) fails e
        and e.message == "Only a manager can close a vote."
    }

    expect routine_numbers(six.marta) == [3, 4, 5]
    expect six.rui.send(Server.routine.close(ticks, "January")).all(it => it.obstacle is none)
    kill()
    start([])
    rulings = [3, 4, 5].map(number => six.ruling_on(number))
    expect rulings.all(
      it => it.basis is :followed and it.closed_by == "rui" and it.reason == "January"
    )
    expect rulings.map(it => it.outcome) == [:approve, :approve, :refuse]
    expect rulings.map(it => it.tally)
      == [Tally { approve: 6 }, Tally { approve: 4 }, Tally { refuse: 6 }]
    expect six.ana.send(Server.cases.one(1)).followed_by == [3, 4]
    expect routine_numbers(six.marta).is_empty()
  })
}

test "a case that's no longer routine or was withdrawn is left as it is, and the rest are closed" {
  play(() => {
    six = six_with_routine_cases()
    ticks = all_ticks(six.marta)
    vote(six.duda, 3, :refuse)
    withdraw_case(six.rui, 5)
    expect obstacles(six.marta, ticks) == [:not_routine, none, :withdrawn]
    expect [3, 4, 5].map(it => six.ana.send(Server.cases.one(it)).ruling?.basis)
      == [none, :followed, none]

    close_as(six.marta, 3, :approve)
    expect six.ruling_on(3).tally == Tally { approve: 5, refuse: 1 }
  })
}

test "a case that was edited or has become routine isn't closed, even if the edit was undone" {
  change = each("title", "background", "undone")
  play(() => {
    six = six_with_routine_cases()
    ticks = all_ticks(six.marta)
    revise(six.rui, 3, it => {
      if change == "background" { it.summary = "Nitrile" } else { it.title = "Mittens" }
    })

    if change == "undone" {
      revise(six.rui, 3, it => { it.title = "Gloves" })
    }

    six.all_vote(six.open("Tiles", [late, bad_invoice], 1), :refuse)
    expect obstacles(six.marta, ticks) == [:edited, none, none]
    expect routine_numbers(six.marta) == [3, 6]
  })
}

test "a vote that leaves a case routine is counted, and a new colleague can stop one" {
  play(() => {
    six = six_with_routine_cases()
    ticks = all_ticks(six.marta)
    six.ana.send(Server.votes.take_back(3))
    for name in ["eva", "fabio"] { _ = joined(name) }
    expect obstacles(six.marta, ticks) == [none, :not_routine, none]
    expect six.ruling_on(3).tally == Tally { approve: 5 }
  })
}

test "a case isn't closed if a decision has begun or ceased to govern it" {
  play(() => {
    six = six_with_routine_cases()
    six.decide(six.open("Tiles", [report, assessed], 1), :refuse)
    ticks = all_ticks(six.marta)
    six.decide(reconsider(six.ana, 6), :approve)
    expect obstacles(six.marta, ticks) == [:began_to_govern(7), none, :ceased_to_govern(6)]
    expect routine_numbers(six.marta) == [3, 5]
  })
}

test "a case follows another of the same go only if the screen said that it would" {
  is_shown = each(false, true)
  play(() => {
    six = six_with_routine_cases()
    six.all_vote(six.open("Mittens", [used_up, report], 1), :approve)
    var ticks = all_ticks(six.marta)
    if is_shown { ticks[3].alongside = [3] }
    expect obstacles(six.marta, ticks)
      == [none, none, none, if is_shown { none } else { :began_to_govern(3) }]
    expect (six.ana.send(Server.cases.one(6)).ruling is not none) == is_shown
    expect listed_on(six.ana, 3).sorted() == [1] and listed_on(six.ana, 6).sorted() == [1, 3]
  })
}

test "a case doesn't cite one that it was to follow, if that wasn't closed" {
  play(() => {
    six = six_with_routine_cases()
    six.all_vote(six.open("Mittens", [used_up, report], 1), :approve)
    var ticks = all_ticks(six.marta)
    ticks[3].alongside = [3]
    vote(six.duda, 3, :refuse)
    expect obstacles(six.marta, ticks) == [:not_routine, none, none, none]
    expect listed_on(six.ana, 6).sorted() == [1]
  })
}

test "a tick that's made up or repeated closes nothing, and stops nothing else" {
  play(() => {
    six = six_with_routine_cases()
    real = all_ticks(six.marta)
    var (unknown, decided, opposite, cheaper) = (real[0], real[0], real[0], real[0])
    unknown.proposal.number = 99
    decided.proposal.number = 1
    opposite.proposal.precedent.outcome = :refuse
    cheaper.proposal.amount = real[2].proposal.amount
    by_marta = Obstacle.already_closed("Manager")
    expect obstacles(six.marta, [unknown, decided, opposite, cheaper, real[1], real[1]])
      == [:missing, by_marta, :changed, :changed, none, by_marta]
    expect routine_numbers(six.marta) == [3, 5]
  })
}
