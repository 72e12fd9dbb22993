// What a manager is told if she leaves while her confirmation of routine cases is on its way.
import test_tabs { BrowserTab, css }
import server/scenarios { TestClient, wait }
import ./main { play }
import ./months_end { as_followed, confirm, result, six_all_agreed }
import ./votes { vote }

with scenarios, test_tabs

// She comes from Factors, so that Back leads there.
fn dialog_after_factors(marta: TestClient) -> BrowserTab {
  tab = marta.open_tab("/factors")
  tab.click("Open cases")
  tab.click("Close routine cases (3)")
  tab
}

test "after Back, the result is shown on the screen that she went to" {
  play(() => {
    six = six_all_agreed()
    tab = dialog_after_factors(six.marta)
    tab.set_network(:offline)
    vote(six.duda, 3, :refuse)
    tab.click(confirm)
    wait(5s)
    tab.back()
    wait(2s)
    tab.set_network(:ok)
    wait(10s)
    expect tab.texts(css("h1")) == ["Factors"]
    expect result(tab) == [
      "Closed 2 of 3 cases",
      "Not closed",
      "#3 Gloves",
      "It's no longer routine.",
      as_followed,
      "#4 Bricks",
      "#5 Diesel",
    ]
  })
}

test "after a reload, each ticked case is named as closed or still open, until that's dismissed" {
  play(() => {
    six = six_all_agreed()
    tab = dialog_after_factors(six.marta)
    tab.set_network(:late_request(3s))
    tab.click(confirm)
    vote(six.duda, 3, :refuse)
    tab.reload()
    wait(5s)
    expect result(tab) == [
      "2 of 3 cases closed",
      "This is how each case that you ticked stands now.",
      "Still open",
      "#3 Gloves",
      "Closed",
      "#4 Bricks",
      "Approved, and closed by Manager.",
      "#5 Diesel",
      "Refused, and closed by Manager.",
    ]

    tab.click("Done")
    tab.reload()
    wait(15s)
    expect tab.count(css("dialog[open]")) == 0
  })
}
