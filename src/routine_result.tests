// What a manager is told of her confirmation of routine cases, through Back, a reload and a bad
// network.
import test_tabs { BrowserTab, css }
import server/scenarios { TestClient, wait }
import ./cases
import ./main { play }
import ./people
import ./helpers/screens {
  close_ticked_button, followed_heading, open_routine_dialog, routine_result,
}
import ./helpers/six { six_all_agreed }
import ./helpers/team { close_as, disable, id_of, routine_numbers, vote, withdraw_case }

with scenarios, test_tabs

// She comes from Factors, so that Back leads there.
fn dialog_after_factors(manager: TestClient) -> BrowserTab {
  tab = manager.open_tab("/factors")
  tab.click("Open cases")
  tab.click("Close routine cases (3)")
  tab
}

test "after Back, the result is shown on the screen that she went to" {
  play(() => {
    six = six_all_agreed()
    tab = dialog_after_factors(six.marta)
    tab.set_network(:offline)
    vote(six.duda, 3, :refuse)
    tab.click(close_ticked_button)
    wait(5s)
    tab.back()
    wait(2s)
    tab.set_network(:ok)
    wait(10s)
    expect tab.texts(css("h1")) == ["Factors"]
    expect routine_result(tab) == [
      "Closed 2 of 3 cases",
      "Not closed",
      "#3 Gloves",
      "It's no longer routine.",
      followed_heading,
      "#4 Bricks",
      "#5 Diesel",
    ]
  })
}

test "after a reload, each ticked case is named as closed or still open, until that's dismissed" {
  play(() => {
    six = six_all_agreed()
    tab = dialog_after_factors(six.marta)
    tab.set_network(:late_request(3s))
    tab.click(close_ticked_button)
    vote(six.duda, 3, :refuse)
    tab.reload()
    expect tab.is_visible("0 of 3 cases closed") and tab.has_text(css("dialog"), "may yet close")
    wait(5s)
    expect tab.is_visible("2 of 3 cases closed")

    // By then the page has taken back its own warning, that the change may have been lost.
    wait(10s)
    expect routine_result(tab) == [
      "2 of 3 cases closed",
      "This is how each case that you ticked stands now.",
      "Still open",
      "#3 Gloves",
      "Closed",
      "#4 Bricks",
      "Approved, and closed by Manager.",
      "#5 Diesel",
      "Refused, and closed by Manager.",
    ]

    tab.click("Done")
    tab.reload()
    wait(15s)
    expect tab.count(css("dialog[open]")) == 0
  })
}

test "after a reload, a case that a colleague withdrew or decided isn't taken for one of hers" {
  play(() => {
    six = six_all_agreed()
    tab = dialog_after_factors(six.marta)
    withdraw_case(six.rui, 3)
    six.all_vote(5, :approve)
    close_as(six.rui, 5, :approve, reason: "Because")
    wait(5s)
    tab.click("#4 Bricks")  // That overruling governs it too, so it has lost its tick.
    tab.click(close_ticked_button)
    tab.reload()
    expect routine_result(tab)[2..] == [
      "Withdrawn",
      "#3 Gloves",
      "Closed",
      "#4 Bricks",
      "Approved, and closed by Manager.",
      "#5 Diesel",
      "Approved, and closed by rui.",
    ]
  })
}

test "a confirmation that fails names every case as not closed, and can be sent again" {
  play(() => {
    six = six_all_agreed()
    tab = dialog_after_factors(six.marta)
    tab.click("#4 Bricks")
    tab.type("Reason (optional)", "January")
    tab.set_network(:offline)
    tab.click(close_ticked_button)
    wait(1m)
    expect tab.is_visible("Closed 0 of 2 cases")
    expect told(tab) == [("#3 Gloves", false), ("#5 Diesel", false)]
    expect tab.texts(css(".verdicts p")).all(it => it.contains("server can't be reached"))

    tab.set_network(:ok)
    wait(10s)
    tab.click("Done")
    wait(1s)
    tab.click(close_ticked_button)
    expect tab.is_visible("Closed 2 of 2 cases") and six.ruling_on(5).reason == "January"
  })
}

test "when a confirmation fails, a case that had lost its tick keeps its own reason" {
  play(() => {
    six = six_all_agreed()
    tab = open_routine_dialog(six.marta, 3)
    vote(six.duda, 3, :refuse)
    wait(5s)
    expect tab.is_visible("#3: It's no longer routine.")
    tab.set_network(:offline)
    tab.click(close_ticked_button)
    wait(1m)
    unreached = "The server can't be reached. Please try again."
    expect tab.is_visible("Closed 0 of 3 cases")
    expect tab.texts(css(".verdicts :is(span, p)"))
      == ["#3 Gloves", "It's no longer routine.", "#4 Bricks", unreached, "#5 Diesel", unreached]
  })
}

test "a manager who is demoted while his confirmation is on its way is told why nothing was closed" {
  play(() => {
    six = six_all_agreed()
    tab = open_routine_dialog(six.rui, 3)
    tab.set_network(:late_request(3s))
    tab.click(close_ticked_button)
    six.marta.send(Server.people.set_role(id_of(six.marta, "rui"), :specialist))
    wait(15s)
    refusal = "Only a manager can close a vote."
    expect tab.is_visible("Closed 0 of 3 cases")
    expect tab.texts(css(".verdicts :is(span, p)"))
      == ["#3 Gloves", refusal, "#4 Bricks", refusal, "#5 Diesel", refusal]
    expect routine_numbers(six.marta) == [3, 4, 5]
  })
}

test "keys that were meant for another screen don't dismiss the result, and Escape does" {
  play(() => {
    tab = dialog_after_factors(six_all_agreed().marta)
    tab.click(close_ticked_button)
    for key in ["space", "enter"] { tab.press(key) }
    expect tab.is_visible("Closed 3 of 3 cases")
    tab.press("escape")
    expect tab.count(css("dialog[open]")) == 0
  })
}

test "the result is shown even if the browser won't store anything" {
  play(() => {
    six = six_all_agreed()
    tab = dialog_after_factors(six.marta)
    tab.set_storage_full(true)
    tab.click(close_ticked_button)
    expect told(tab) == in_truth(six.ana)
    tab.click("Done")
    expect tab.count(css("dialog[open]")) == 0
  })
}

test "the result is hidden once her session has ended" {
  play(() => {
    six = six_all_agreed()
    tab = dialog_after_factors(six.rui)
    tab.click(close_ticked_button)
    expect told(tab) == in_truth(six.ana)
    disable(six.marta, "rui")
    wait(10s)
    expect tab.is_visible("Sign in") and told(tab).is_empty()
  })
}

// Each case that the result names, and whether it's under a heading that says it's closed.
fn told(tab: BrowserTab) -> List<(Text, Bool)> {
  var named = List<(Text, Bool)>(), is_closed = false
  for line in tab.texts(css("dialog :is(h3, .verdicts span)")) {
    if line.starts_with("#") {
      named.push((line, is_closed))
    } else {
      is_closed = line.starts_with("Closed")
    }
  }

  named.sorted()
}

fn in_truth(reader: TestClient) -> List<(Text, Bool)> {
  files = [3, 4, 5].map(number => reader.send(Server.cases.one(number)))
  files.map(it => ("#{it.number} {it.description.title}", it.ruling is not none))
}

type Trouble = no_trouble | short_outage | long_outage | late_request | late_reply | lost_replies
type Exit = stay | back | reload | back_and_reload | no_such_address

test "whatever the network does and wherever she goes, she's told the truth of each ticked case" {
  set_time_limit(2m)
  (trouble, exit) = (each(Trouble.all), each(Exit.all))
  play(() => {
    six = six_all_agreed()
    tab = dialog_after_factors(six.marta)
    match trouble {
      :no_trouble => {}
      :short_outage | :long_outage => tab.set_network(:offline)
      :late_request => tab.set_network(:late_request(8s))
      :late_reply => tab.set_network(:late_reply(8s))
      :lost_replies => tab.set_network(:lost_reply(100))
    }

    vote(six.duda, 3, :refuse)
    wait(2s)
    tab.click(close_ticked_button)
    if exit is :back | :back_and_reload { tab.back() }
    if exit is :reload | :back_and_reload { tab.reload() }
    if exit is :no_such_address { tab.visit("/nowhere") }
    wait(if trouble is :short_outage { 7s } else { 1m })
    tab.set_network(:ok)
    wait(1m)
    expect told(tab) == in_truth(six.ana)

    // Only she ends it.
    tab.visit("/decisions")
    expect told(tab) == in_truth(six.ana)
    tab.click("Done")
    tab.reload()
    expect told(tab).is_empty()
  })
}
