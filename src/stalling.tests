// A routine case that's closed sets aside the votes to overrule on each open case that it governs.
import test_tabs { BrowserTab, css }
import server/scenarios { wait }
import ./cases
import ./main { play }
import ./months_end { confirm, open_dialog, row, six_all_agreed }
import ./six { Six, reconsider }
import ./team { used_up }
import ./votes { vote }

with scenarios, test_tabs

fn warning_about(stalled: Str) -> Text {
  "Closing this would stall an overruling. The votes to overrule on {stalled} would have to be cast again."
}

fn warnings(tab: BrowserTab, place: Int) -> List<Text> {
  tab.texts(css(".routine > li:nth-child({place}) .stalls"))
}

// #6 reconsiders #1, and this many of the six vote to overrule. #7 is routine, with the same factors.
fn six_reconsidering(refusals: Int) -> Six {
  six = six_all_agreed()
  again = reconsider(six.ana, 1)
  for i, voter in [six.marta, six.rui, six.ana, six.bia, six.caio, six.duda] {
    vote(voter, again, if i < refusals { :refuse } else { :approve })
  }

  six.all_vote(six.open("Paint", [used_up], 1), :approve)
  six
}

test "a case that would stall an overruling says so and starts unticked, but can be ticked" {
  ticks_it = each(false, true)
  play(() => {
    six = six_reconsidering(6)
    tab = open_dialog(six.marta, 4)
    expect [1, 2, 3, 4].map(place => warnings(tab, place)) == [[], [], [], [warning_about("#6")]]
    expect ["#3 Gloves", "#4 Bricks", "#5 Diesel"].all(label => tab.is_checked(label))
    expect not tab.is_checked("#7 Paint") and not row(tab, 4).contains("Newly routine")

    if ticks_it { tab.click("#7 Paint") }
    tab.click(confirm)
    file = six.ana.send(Server.cases.one(6))
    if ticks_it {
      expect tab.is_visible("Closed 4 of 4 cases") and file.wait?.turnout.set_aside == 6
    } else {
      expect tab.is_visible("Closed 3 of 3 cases") and file.tally.refuse == 6
      expect file.review.closings.map(it => it.basis) == [:overruling]
    }
  })
}

test "a warning that arises while the dialog is open leaves the tick" {
  play(() => {
    six = six_reconsidering(3)
    tab = open_dialog(six.marta, 4)
    expect tab.is_checked("#7 Paint") and warnings(tab, 4).is_empty()

    vote(six.bia, 6, :refuse)
    wait(5s)
    expect tab.is_checked("#7 Paint") and warnings(tab, 4) == [warning_about("#6")]
    tab.click(confirm)
    expect tab.is_visible("Closed 4 of 4 cases")
  })
}
