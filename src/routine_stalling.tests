// A routine case that's closed sets aside the votes to overrule on each open case that it governs.
import random
import test_tabs { BrowserTab, css }
import server/scenarios { wait }
import ../share/precedent { Outcome }
import ./cases
import ./docket
import ./main { play }
import ./helpers/screens {
  close_ticked_button, followed_heading, open_routine_dialog, routine_result, routine_row,
}
import ./helpers/six { Six, six_all_agreed }
import ./helpers/team {
  assessed, bad_invoice, late, reconsider, report, routine_numbers, ruling, used_up, vote,
  withdraw_case,
}

with scenarios, test_tabs

fn warning_about(stalled: Str) -> Text {
  "Closing this would stall an overruling. The votes to overrule on {stalled} would have to be cast again."
}

fn warnings(tab: BrowserTab, place: Int) -> List<Text> {
  tab.texts(css(".routine > li:nth-child({place}) .stalls"))
}

// #6 reconsiders #1, and this many of the six vote to overrule. #7 is routine, with the same factors.
fn six_reconsidering(refusals: Int) -> Six {
  six = six_all_agreed()
  again = reconsider(six.ana, 1)
  for i, voter in six.everyone() {
    vote(voter, again, if i < refusals { :refuse } else { :approve })
  }

  six.all_vote(six.open("Paint", [used_up], 1), :approve)
  six
}

test "a case that would stall an overruling says so and starts unticked, but can be ticked" {
  ticks_it = each(false, true)
  play(() => {
    six = six_reconsidering(6)
    tab = open_routine_dialog(six.marta, 4)
    expect [1, 2, 3, 4].map(place => warnings(tab, place)) == [[], [], [], [warning_about("#6")]]
    expect ["#3 Gloves", "#4 Bricks", "#5 Diesel"].all(label => tab.is_checked(label))
    expect not tab.is_checked("#7 Paint") and not routine_row(tab, 4).contains("Newly routine")

    if ticks_it { tab.click("#7 Paint") }
    tab.click(close_ticked_button)
    file = six.ana.send(Server.cases.one(6))
    if ticks_it {
      expect tab.is_visible("Closed 4 of 4 cases") and file.wait?.turnout.set_aside == 6
    } else {
      expect tab.is_visible("Closed 3 of 3 cases") and file.tally.refuse == 6
      expect file.review.closings.map(it => it.basis) == [:overruling]
    }
  })
}

test "a warning that arises while the dialog is open leaves the tick" {
  play(() => {
    six = six_reconsidering(3)
    tab = open_routine_dialog(six.marta, 4)
    expect tab.is_checked("#7 Paint") and warnings(tab, 4).is_empty()

    vote(six.bia, 6, :refuse)
    wait(5s)
    expect tab.is_checked("#7 Paint") and warnings(tab, 4) == [warning_about("#6")]
    tab.click(close_ticked_button)
    expect tab.is_visible("Closed 4 of 4 cases")
  })
}

test "a warning that goes while the dialog is open leaves the case unticked" {
  play(() => {
    six = six_reconsidering(6)
    tab = open_routine_dialog(six.marta, 4)
    expect not tab.is_checked("#7 Paint") and warnings(tab, 4) == [warning_about("#6")]

    withdraw_case(six.rui, 6)
    wait(5s)
    expect not tab.is_checked("#7 Paint") and warnings(tab, 4).is_empty()
    expect not tab.is_visible("Newly routine")
    tab.click(close_ticked_button)
    expect routine_result(tab)
      == ["Closed 3 of 3 cases", followed_heading, "#3 Gloves", "#4 Bricks", "#5 Diesel"]
  })
}

// This doesn't work out what governs what. It closes every routine case, and sees whose votes were
// set aside.
test "the dialog warns of just the overrulings that closing turns out to stall" {
  set_time_limit(2m)
  seed = each(0..6)
  play(() => {
    six = six_all_agreed()
    voters = six.everyone()
    var rng = random.new(seed)
    for _ in 0..24 {
      // #1 governs those that have Used up, and #2 those that have Late.
      is_favorable = rng.below(2) == 0
      factors = if is_favorable { [used_up, report, ruling] } else { [late, assessed, bad_invoice] }
      ticked = factors.filter(id => id == factors[0] or rng.below(2) == 0)
      number = six.open("Tiles", ticked, 1)
      along: Outcome = if is_favorable { :approve } else { :refuse }
      (cast, against) = if rng.below(3) == 0 { (6, 0) } else { (rng.below(7), rng.below(7)) }
      for i in 0..cast {
        vote(voters[i], number, if i < against { along.opposite() } else { along })
      }
    }

    routine = routine_numbers(six.marta)
    tab = open_routine_dialog(six.marta, routine.size)
    labels = tab.texts(css(".routine label"))
    warned = List.filled_by(routine.size, i => warnings(tab, i + 1))
    for i, label in labels {
      expect tab.is_checked(label) == warned[i].is_empty()
      if not warned[i].is_empty() { tab.click(label) }
    }

    tab.click(close_ticked_button)
    expect routine_numbers(six.marta).is_empty()
    overrulings = six.ana.send(Server.docket.open_cases()).filter(case => {
      against = case.tally.votes_to(case.pointed_to?.opposite() else return false)
      against > 0 and against >= 2 * (case.tally.total() - against)
    })

    files = overrulings.map(case => six.ana.send(Server.cases.one(case.number)))
    for i, number in routine {
      stalled = files.filter(file => file.votes.any(it => it.missed.has(number)))
      named = listed(stalled.map(it => "#{it.number}"))
      expect warned[i] == if stalled.is_empty() { [] } else { [warning_about(named)] }
    }

    // A history would show less if no case were warned of.
    expect warned.any(it => not it.is_empty())
  })
}

fn listed(names: [Text]) -> Text {
  if names.size <= 2 { return names.join(" and ") }
  "{names[..names.size - 1].join(", ")}, and {names[names.size - 1]}"
}
