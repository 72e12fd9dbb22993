// What a manager is told if she leaves while her confirmation of routine cases is on its way.
import test_tabs { BrowserTab, css }
import server/scenarios { TestClient, wait }
import ./main { play }
import ./months_end { as_followed, confirm, result, six_all_agreed }
import ./votes { vote }
import ./cases

with scenarios, test_tabs

// She comes from Factors, so that Back leads there.
fn dialog_after_factors(marta: TestClient) -> BrowserTab {
  tab = marta.open_tab("/factors")
  tab.click("Open cases")
  tab.click("Close routine cases (3)")
  tab
}

test "after Back, the result is shown on the screen that she went to" {
  play(() => {
    six = six_all_agreed()
    tab = dialog_after_factors(six.marta)
    tab.set_network(:offline)
    vote(six.duda, 3, :refuse)
    tab.click(confirm)
    wait(5s)
    tab.back()
    wait(2s)
    tab.set_network(:ok)
    wait(10s)
    expect tab.texts(css("h1")) == ["Factors"]
    expect result(tab) == [
      "Closed 2 of 3 cases",
      "Not closed",
      "#3 Gloves",
      "It's no longer routine.",
      as_followed,
      "#4 Bricks",
      "#5 Diesel",
    ]
  })
}

test "after a reload, each ticked case is named as closed or still open, until that's dismissed" {
  play(() => {
    six = six_all_agreed()
    tab = dialog_after_factors(six.marta)
    tab.set_network(:late_request(3s))
    tab.click(confirm)
    vote(six.duda, 3, :refuse)
    tab.reload()
    wait(5s)
    expect result(tab) == [
      "2 of 3 cases closed",
      "This is how each case that you ticked stands now.",
      "Still open",
      "#3 Gloves",
      "Closed",
      "#4 Bricks",
      "Approved, and closed by Manager.",
      "#5 Diesel",
      "Refused, and closed by Manager.",
    ]

    tab.click("Done")
    tab.reload()
    wait(15s)
    expect tab.count(css("dialog[open]")) == 0
  })
}

// Each case that the result names, and whether it's under a heading that says it's closed.
fn told(tab: BrowserTab) -> List<(Text, Bool)> {
  var named = List<(Text, Bool)>(), is_closed = false
  for line in tab.texts(css("dialog :is(h3, .verdicts span)")) {
    if line.starts_with("#") {
      named.push((line, is_closed))
    } else {
      is_closed = line.starts_with("Closed")
    }
  }

  named.sorted()
}

fn in_truth(reader: TestClient) -> List<(Text, Bool)> {
  files = [3, 4, 5].map(number => reader.send(Server.cases.one(number)))
  files.map(it => ("#{it.number} {it.description.title}", it.ruling is not none))
}

type Trouble = no_trouble | short_outage | long_outage | late_request | late_reply | lost_replies
type Exit = stay | back | reload | back_and_reload | no_such_address

test "whatever the network does and wherever she goes, she's told the truth of each ticked case" {
  set_time_limit(2m)
  (trouble, exit) = (each(Trouble.all), each(Exit.all))
  play(() => {
    six = six_all_agreed()
    tab = dialog_after_factors(six.marta)
    match trouble {
      :no_trouble => {}
      :short_outage | :long_outage => tab.set_network(:offline)
      :late_request => tab.set_network(:late_request(8s))
      :late_reply => tab.set_network(:late_reply(8s))
      :lost_replies => tab.set_network(:lost_reply(100))
    }

    vote(six.duda, 3, :refuse)
    wait(2s)
    tab.click(confirm)
    if exit is :back | :back_and_reload { tab.back() }
    if exit is :reload | :back_and_reload { tab.reload() }
    if exit is :no_such_address { tab.visit("/nowhere") }
    wait(if trouble is :short_outage { 7s } else { 1m })
    tab.set_network(:ok)
    wait(1m)
    expect told(tab) == in_truth(six.ana)

    // Only she ends it.
    tab.visit("/decisions")
    expect told(tab) == in_truth(six.ana)
    tab.click("Done")
    tab.reload()
    expect told(tab).is_empty()
  })
}
