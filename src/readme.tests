// Follows the example in README.md, step by step.
import test_tabs { BrowserTab, css, open_tab }
import server/scenarios
import ./main { play }
import ./helpers/screens { sign_in_by_form }

fn add_factor(tab: BrowserTab, button: Str, name: Str) {
  tab.click(button)
  tab.type("Name", name)
  tab.click("Add factor")
}

fn describe_case(tab: BrowserTab, title: Str, state: Str, credit: Str, ticked: [Str]) {
  tab.click("Open cases")
  tab.click("New case")
  tab.type("Title", title)
  tab.type("State", state)
  tab.type("Credit at stake (R$)", credit)
  for factor in ticked { tab.click(factor) }
}

test "a newcomer makes a first decision, and is warned as she votes against it"
    with scenarios, test_tabs {
  overrules = each(false, true)
  play(() => {
    (tab, used_up, defects) = (open_tab("/"), "Used up in production", "Invoice has defects")
    sign_in_by_form(tab, "marta", "a-password")
    tab.click("Factors")
    add_factor(tab, "Add a favorable factor", used_up)
    add_factor(tab, "Add an unfavorable factor", defects)
    describe_case(tab, "Cutting oil", "São Paulo", "12.500,00", [used_up, defects])
    for button in ["Open the vote", "Vote to approve", "Close the vote", "Approve the credit"] {
      tab.click(button)
    }

    expect tab.texts(css(".decision h2, .decision .badge")) == ["Approved", "By majority"]

    describe_case(tab, "Welding gas", "Bahia", "8.000,00", [used_up])
    expect tab.is_visible("1 earlier decision points to approving")
    for button in ["Open the vote", "Vote to refuse"] { tab.click(button) }
    expect tab.texts(css(".outlook :is(strong, p)")) == [
      "This result would overrule #1",
      "Overruling takes 1 of 1 vote, and has 1. Closing now would refuse the credit.",
    ]
    expect tab.texts(css(".comparison .factor")) == [used_up, defects]

    if overrules {
      tab.click("Close the vote")
      tab.type(css("dialog textarea"), "The law has changed.")
      tab.click("Overrule and refuse")
      expect tab.texts(css(".decision h2, .decision .badge")) == ["Refused", "Overruled precedent"]
    } else {
      tab.click("Vote to approve")
      expect tab.texts(css(".outlook strong")) == ["Consistent with last time"]
    }
  })
}
