// The dialog in which a manager closes the routine cases.
import test_tabs { BrowserTab, css }
import server/scenarios { TestClient, wait }
import ./cases
import ./main { play }
import ./routine
import ./helpers/screens {
  close_ticked_button, credit_totals, followed_heading, open_routine_dialog, routine_result,
  routine_row,
}
import ./helpers/six { Six, six_all_agreed, six_with_routine_cases }
import ./helpers/team {
  all_ticks, bad_invoice, close_as, decided, late, listed_on, manager_with_factors, open_case,
  reconsider, report, revise, routine_numbers, ruling, used_up, vote, withdraw_case,
}

with scenarios, test_tabs

fn has_button(tab: BrowserTab) -> Bool { tab.screen().contains("Close routine cases") }

fn ticked_totals(tab: BrowserTab) -> List<Text> { tab.texts(css(".totals strong")) }

test "a manager sees the routine cases all ticked, and closes them with one reason" {
  play(() => {
    six = six_with_routine_cases()
    expect not has_button(six.ana.open_tab("/"))

    tab = open_routine_dialog(six.marta, 3)
    expect [1, 2, 3].map(place => routine_row(tab, place)) == [
      "#3 Gloves | R$ 20.000,00 | Approve 6–0 | Follows | #1",
      "#4 Bricks | R$ 3.000,00 | Approve 4–0 | Follows | #1",
      "#5 Diesel | R$ 500,00 | Refuse 6–0 | Follows | #2",
    ]
    expect ["#3 Gloves", "#4 Bricks", "#5 Diesel"].all(label => tab.is_checked(label))
    expect ticked_totals(tab) == ["R$ 23.000,00 to approve", "R$ 500,00 to refuse"]

    tab.type("Reason (optional)", "January")
    tab.click(close_ticked_button)
    expect routine_result(tab)
      == ["Closed 3 of 3 cases", followed_heading, "#3 Gloves", "#4 Bricks", "#5 Diesel"]
    tab.click("Done")
    expect not has_button(tab) and tab.count(css("dialog[open]")) == 0
    expect [3, 4, 5].all(number => six.ruling_on(number).reason == "January")
    expect credit_totals(tab) == [
      "R$ 123.000,00, in 3 credits, R$ 0,00 in doubt",
      "R$ 50.500,00, in 2 credits, R$ 0,00 in doubt",
    ]
  })
}

test "only the ticked cases are totalled and closed, and it takes at least one" {
  play(() => {
    six = six_with_routine_cases()
    tab = open_routine_dialog(six.marta, 3)
    for label in ["#3 Gloves", "#4 Bricks", "#5 Diesel"] { tab.click(label) }
    expect tab.is_disabled(close_ticked_button)
    expect ticked_totals(tab) == ["R$ 0,00 to approve", "R$ 0,00 to refuse"]

    for label in ["#5 Diesel", "#3 Gloves"] { tab.click(label) }
    expect ticked_totals(tab) == ["R$ 20.000,00 to approve", "R$ 500,00 to refuse"]
    tab.click(close_ticked_button)
    expect routine_result(tab)
      == ["Closed 2 of 2 cases", followed_heading, "#3 Gloves", "#5 Diesel"]
    tab.click("Done")
    expect tab.is_visible("Close routine cases (1)") and six.ruling_on(3).reason == ""
    bricks = six.ana.send(Server.cases.one(4))
    expect bricks.is_open and bricks.votes.size == 4
  })
}

test "a decision's number opens its comparison with the case, and closes it again" {
  play(() => {
    tab = open_routine_dialog(six_with_routine_cases().marta, 3)
    expect tab.count(css("dialog table")) == 0
    tab.click("Compare #5 with #2")
    expect tab.is_visible("#2 Freight")
    expect tab.is_visible("This case is weaker by 1 factor, and the same in the rest.")
    expect tab.texts(css("dialog .factor")) == ["Late", "Assessed"]
    tab.click("Compare #5 with #2")
    expect tab.count(css("dialog table")) == 0
  })
}

test "a case is shown to follow the ticked ones before it that will govern it, and cites just those" {
  play(() => {
    six = six_with_routine_cases()
    six.all_vote(six.open("Mittens", [used_up, report], 1), :approve)
    six.all_vote(six.open("Tiles", [used_up, report, ruling], 1), :approve)
    six.all_vote(six.open("Paint", [used_up], 1), :approve)
    tab = open_routine_dialog(six.marta, 6)
    follows = "R$ 1,00 | Approve 6–0 | Follows | #1"
    also = "Also follows, from this list"
    expect routine_row(tab, 1) == "#3 Gloves | R$ 20.000,00 | Approve 6–0 | Follows | #1"
    expect routine_row(tab, 4) == "#6 Mittens | {follows} | {also} | #3"
    expect routine_row(tab, 5) == "#7 Tiles | {follows} | {also} | #6 | #4 | #3"
    expect routine_row(tab, 6) == "#8 Paint | {follows}"

    tab.click("#4 Bricks")
    expect routine_row(tab, 5) == "#7 Tiles | {follows} | {also} | #6 | #3"
    tab.click("Compare #7 with #6")
    expect tab.texts(css("dialog .factor")) == ["Used up", "Report", "Ruling"]
    expect tab.is_visible("This case is stronger by 1 factor, and the same in the rest.")

    tab.click(close_ticked_button)
    expect tab.is_visible("Closed 5 of 5 cases") and routine_numbers(six.marta) == [4]
    expect [3, 6, 7, 8].map(number => listed_on(six.ana, number).sorted())
      == [[1], [1, 3], [1, 3, 6], [1]]
  })
}

test "there's no button for a case that only an undermined decision governs" {
  play(() => {
    six = Six()
    six.decide(six.open("Oil", [used_up], 1_000), :approve)
    six.decide(six.open("Gloves", [used_up, report], 1_000), :approve)
    six.decide(reconsider(six.ana, 1), :refuse)
    six.all_vote(reconsider(six.ana, 2), :approve)
    expect not has_button(six.marta.open_tab("/"))
  })
}

test "a routine reconsideration says what it reconsiders, and takes its credit out of doubt" {
  play(() => {
    six = Six()
    six.decide(six.open("Oil", [used_up], 100_000), :approve)
    six.decide(six.open("Gloves", [used_up], 400), :refuse)
    again = reconsider(six.ana, 1)
    for voter in [six.ana, six.bia, six.caio, six.duda] { vote(voter, again, :refuse) }

    tab = open_routine_dialog(six.marta, 1)
    expect routine_row(tab, 1)
      == "#3 Oil | R$ 100.000,00 | Refuse 4–0 | Reconsiders #1 | Follows | #2"
    tab.click(close_ticked_button)
    expect six.ruling_on(1).replaced_by == 3
    expect credit_totals(tab) == [
      "R$ 0,00, in 0 credits, R$ 0,00 in doubt",
      "R$ 100.400,00, in 2 credits, R$ 0,00 in doubt",
    ]
  })
}

// ## While the dialog is open

// Lets the dialog catch up, and returns what it says has lost its tick.
fn unticked(tab: BrowserTab) -> List<Text> {
  wait(5s)
  tab.texts(css("dialog .changed li"))
}

test "a case that stops being routine or is withdrawn is named, however late the dialog hears" {
  has_heard = each(true, false)
  play(() => {
    six = six_with_routine_cases()
    tab = open_routine_dialog(six.marta, 3)
    if not has_heard { tab.set_network(:offline) }
    vote(six.duda, 3, :refuse)
    withdraw_case(six.rui, 5)
    if has_heard {
      expect unticked(tab) == ["#3: It's no longer routine.", "#5: It was withdrawn."]
      expect ticked_totals(tab) == ["R$ 3.000,00 to approve", "R$ 0,00 to refuse"]
    } else {
      expect ticked_totals(tab) == ["R$ 23.000,00 to approve", "R$ 500,00 to refuse"]
    }

    tab.click(close_ticked_button)
    tab.set_network(:ok)
    wait(10s)
    expect routine_result(tab) == [
      "Closed 1 of 3 cases",
      "Not closed",
      "#3 Gloves",
      "It's no longer routine.",
      "#5 Diesel",
      "It was withdrawn.",
      followed_heading,
      "#4 Bricks",
    ]
  })
}

test "a case that's edited or becomes routine is only closed if the manager then ticks it" {
  ticks_them = each(false, true)
  play(() => {
    six = six_with_routine_cases()
    tab = open_routine_dialog(six.marta, 3)
    revise(six.rui, 3, it => { it.title = "Mittens" })
    six.all_vote(six.open("Tiles", [late, bad_invoice], 1), :refuse)
    expect unticked(tab) == ["#3: It was edited after it was ticked."]
    expect routine_row(tab, 4) == "#6 Tiles | R$ 1,00 | Refuse 6–0 | Newly routine | Follows | #2"
    for label in ["#3 Mittens", "#6 Tiles"] {
      expect not tab.is_checked(label)
      if ticks_them { tab.click(label) }
    }

    tab.click(close_ticked_button)
    if ticks_them {
      expect tab.is_visible("Closed 4 of 4 cases") and routine_numbers(six.marta).is_empty()
    } else {
      expect tab.is_visible("Closed 2 of 3 cases") and routine_numbers(six.marta) == [3, 6]
      expect tab.is_visible("It was edited after it was ticked.")
    }
  })
}

test "a case that's routine again has to be ticked again, but a vote that agrees keeps its tick" {
  play(() => {
    six = six_with_routine_cases()
    tab = open_routine_dialog(six.marta, 3)
    vote(six.duda, 3, :refuse)
    vote(six.rui, 4, :approve)
    expect unticked(tab) == ["#3: It's no longer routine."]
    vote(six.duda, 3, :approve)
    expect unticked(tab) == ["#3: It changed after it was ticked."]
    expect not tab.is_checked("#3 Gloves") and routine_row(tab, 2).contains("Approve 5–0")
    tab.click(close_ticked_button)
    expect tab.is_visible("Closed 2 of 3 cases") and routine_numbers(six.marta) == [3]
  })
}

test "a case that a new decision governs loses its tick, and can be compared and ticked again" {
  play(() => {
    six = six_with_routine_cases()
    tab = open_routine_dialog(six.marta, 3)
    six.decide(six.open("Paint", [report], 1), :approve)
    expect unticked(tab) == ["#3: Decision #6 began to govern it after it was ticked."]
    tab.click("Compare #3 with #6")
    expect tab.is_visible("#6 Paint")
    tab.click("#3 Gloves")
    expect unticked(tab).is_empty()
    tab.click(close_ticked_button)
    expect tab.is_visible("Closed 3 of 3 cases") and listed_on(six.ana, 3).sorted() == [1, 6]
  })
}

test "if another manager closes them all first, the dialog stays and says so" {
  play(() => {
    six = six_with_routine_cases()
    tab = open_routine_dialog(six.marta, 3)
    _ = six.rui.send(Server.routine.close(all_ticks(six.rui), ""))
    expect unticked(tab) == [3, 4, 5].map(number => "#{number}: It was already closed, by rui.")
    expect tab.is_disabled(close_ticked_button) and tab.is_visible("No case is routine now.")
  })
}

test "a dialog that's opened again starts over, with every routine case ticked" {
  play(() => {
    six = six_with_routine_cases()
    tab = open_routine_dialog(six.marta, 3)
    tab.click("#4 Bricks")
    tab.click("Cancel")
    six.all_vote(six.open("Tiles", [late, bad_invoice], 1), :refuse)
    close_as(six.rui, 3, :approve)
    six.all_vote(six.open("Paint", [used_up], 1), :approve)
    wait(5s)
    tab.click("Close routine cases (4)")
    expect unticked(tab).is_empty()
    expect ticked_totals(tab) == ["R$ 3.001,00 to approve", "R$ 501,00 to refuse"]
  })
}

test "the manager is told what was closed even if the first reply is lost" {
  play(() => {
    tab = open_routine_dialog(six_with_routine_cases().marta, 3)
    tab.set_network(:lost_reply(1))
    tab.click(close_ticked_button)
    wait(10s)
    expect routine_result(tab)
      == ["Closed 3 of 3 cases", followed_heading, "#3 Gloves", "#4 Bricks", "#5 Diesel"]
  })
}

// ## Only the button confirms

test "Enter on a tick closes nothing, and Enter on the button closes the ticked cases" {
  play(() => {
    six = six_all_agreed()
    tab = open_routine_dialog(six.marta, 3)
    tab.press_in("#3 Gloves", "enter")
    wait(5s)
    expect routine_numbers(six.marta) == [3, 4, 5]
    expect ["#3 Gloves", "#4 Bricks", "#5 Diesel"].all(label => tab.is_checked(label))

    tab.press_in(close_ticked_button, "enter")
    expect routine_result(tab)
      == ["Closed 3 of 3 cases", followed_heading, "#3 Gloves", "#4 Bricks", "#5 Diesel"]
  })
}

// Tab finds the controls, so this tries any that are added later too.
test "a key confirms on the button, and on no other control in the dialog" {
  set_time_limit(2m)
  key = each("enter", "space", "shift+enter", "ctrl+enter")
  play(() => {
    six = six_all_agreed()
    six.all_vote(six.open("Mittens", [used_up, report], 1), :approve)
    tab = open_routine_dialog(six.marta, 4)
    for tabs in 0..50 {
      tab.click("Compare #5 with #2")
      tab.focus("#3 Gloves")
      for _ in 0..tabs { tab.press("tab") }
      if tab.is_focused(close_ticked_button) { break }

      tab.press(key)
      wait(1s)
      expect routine_numbers(six.marta) == [3, 4, 5, 6]
      tab.visit("/")
      tab.click("Close routine cases (4)")
    }

    expect tab.is_focused(close_ticked_button)
    tab.press(if key == "space" { key } else { "enter" })
    expect tab.is_visible("Closed 4 of 4 cases")
  })
}

test "the ticks can't be changed while a confirmation is on its way" {
  play(() => {
    tab = open_routine_dialog(six_all_agreed().marta, 3)
    expect tab.count(css(".routine[inert]")) == 0
    tab.set_network(:offline)
    tab.click(close_ticked_button)
    expect tab.count(css(".routine[inert]")) == 1
  })
}

// ## The closest decisions

// Marta is the whole team. She has approved #1, and voted to approve this many more like it.
fn marta_with_routine(count: Int) -> TestClient {
  marta = manager_with_factors()
  _ = decided(marta, "Oil", [used_up], :approve)
  for _ in 0..count { vote(marta, open_case(marta, "Oil", [used_up]), :approve) }
  marta
}

test "a case's screen lists the decisions of one go newest first" {
  play(() => {
    tab = open_routine_dialog(marta_with_routine(12), 12)
    tab.click(close_ticked_button)
    tab.click("Done")
    tab.visit("/cases/13")
    expect tab.texts(css(".governing .earlier a"))
      == [12, 11, 10, 9, 8, 7, 6, 5, 4, 3, 2, 1].map(number => "#{number} Oil")
  })
}

test "a case names its five closest decisions, and its five closest from the same list" {
  play(() => {
    marta = marta_with_routine(0)
    for ticked in [[used_up, report][..], [report], [report], [report], [report], [report]] {
      _ = decided(marta, "Gloves", ticked, :approve)
    }

    for ticked in [[used_up, report][..], [report], [report], [report], [report], [report]] {
      vote(marta, open_case(marta, "Bricks", ticked), :approve)
    }

    vote(marta, open_case(marta, "Tiles", [used_up, report]), :approve)
    tab = open_routine_dialog(marta, 7)
    expect routine_row(tab, 7)
      == "#14 Tiles | R$ 1.000,00 | Approve 1–0 | Follows | #2 | #7 | #6 | #5 | #4 | 2 more | "
        + "Also follows, from this list | #8 | #13 | #12 | #11 | #10 | 1 more"

    tab.click(close_ticked_button)
    expect tab.is_visible("Closed 7 of 7 cases") and listed_on(marta, 14).size == 13
  })
}

test "however many a case follows, it names up to five, counts the rest, and can open each" {
  set_time_limit(2m)
  count = each(1, 5, 6, 12)
  play(() => {
    marta = marta_with_routine(0)
    for _ in 1..count { _ = decided(marta, "Oil", [used_up], :approve) }
    for _ in 0..=count { vote(marta, open_case(marta, "Oil", [used_up]), :approve) }

    // The last case follows `count` decisions, and as many from the list.
    (tab, last) = (open_routine_dialog(marta, count + 1), 2 * count + 1)
    for (group, newest) in [(".follows:not(.alongside)", count), (".alongside", 2 * count)] {
      buttons = css(".routine > li:last-child {group} button")
      followed = List.filled_by(count, i => newest - i)
      named = followed[..min(5, count)].map(number => "#{number}")
      if count > 5 {
        expect tab.texts(buttons) == named + ["{count - 5} more"]
        tab.click(css(".routine > li:last-child {group} button", text: "{count - 5} more"))
      }

      expect tab.texts(buttons).filter(it => it.starts_with("#")) == followed.map(it => "#{it}")
      for number in followed {
        tab.click("Compare #{last} with #{number}")
        expect tab.texts(css(".opened :is(a, strong)")) == ["#{number} Oil"]
      }
    }
  })
}
