// Names stay within their space. These measure the page, so they run in Chromium.
import calls { Edit }
import test_tabs { BrowserTab, css }
import server/scenarios { becomes_true, wait }
import ../share/factor { Wording }
import ./account
import ./discussion
import ./factors
import ./main { play }
import ./people
import ./helpers/six { Six }
import ./helpers/team { decided, joined, manager_with_factors, open_case, report, used_up, vote }

test "an author's long name doesn't run under a button or leave the window"
    with scenarios, test_tabs {
  width = each(1280, 390)
  play(() => {
    (marta, ana) = (manager_with_factors(), joined("ana"))
    _ = ana.send(Server.account.rename(Edit.of("ana", "W".repeat(100))))
    tab = marta.open_tab("/cases/{open_case(ana, "Oil", [used_up])}")
    tab.resize(width, 800)
    expect not tab.overflows_horizontally(css("html, hgroup"))
    expect not tab.bounding_box(css("hgroup")).overlaps(tab.bounding_box("Close the vote"))
  })
}

// The routine dialog's form has no box, and shares `.routine-body`.
const boxes = [
  "html",
  "header",
  "hgroup",
  "main",
  "dialog",
  "form:not(.routine-body > *)",
  ".routine-body",
  "li",
  "label",
  "p",
  "h1",
  "h2",
  ".card",
  ".alert",
  ".row",
  "td",
]

// Names the kinds of box that hold something wider than themselves.
fn overflowing(tab: BrowserTab) -> List<Text> {
  boxes
    .filter(box => tab.count(css(box)) > 0 and tab.overflows_horizontally(css(box)))
    .map(box => Text(box))
}

test "the longest names of people and factors stay in their boxes on every screen"
    with scenarios, test_tabs {
  set_time_limit(3m)
  width = each(1280, 800, 390)
  play(() => {
    (marta, ana, bia) = (manager_with_factors(), joined("ana"), joined("bia"))
    for i, person in [marta, ana, bia] {
      was = person.send(Server.account.me()).name
      _ = person.send(Server.account.rename(Edit.of(was, "{"W".repeat(99)}{i}")))
    }

    marta.send(Server.people.invite("W".repeat(100), "{"w".repeat(60)}@example.com", :manager))
    for (id, name) in [(used_up, "Used up"), (report, "Report")] {
      long = [
        Wording { name },
        Wording { name: "{"M".repeat(119)}{id}" },
        Wording { name: "{"W".repeat(119)}{id}" },
      ]
      for i in 0..2 {
        _ = marta.send(Server.factors.reword(id, Edit.of(long[i], long[i + 1])))
      }
    }

    // #1 waits for Ana to vote again, #2 and #3 are decided, and #4 can be closed.
    vote(ana, open_case(ana, "Oil", [used_up]), :refuse)
    _ = decided(marta, "Gloves", [used_up], :approve)
    _ = decided(marta, "Bricks", [used_up, report], :approve)
    vote(ana, open_case(ana, "Freight", [used_up]), :approve)
    _ = decided(marta, "Diesel", [used_up], :approve)
    ana.send(Server.discussion.comment(1, "Hello"))

    tab = marta.open_tab("/")
    tab.resize(width, 800)
    var found = List<Text>()
    for (address, clicks) in [
      ("/", ""),
      ("/cases/1", ""),
      ("/cases/2", ""),
      ("/cases/4", "Close the vote"),
      ("/cases/1/edit", ""),
      ("/new-case", ""),
      ("/decisions", ""),
      ("/factors", "Change {"W".repeat(119)}1;Retire"),
      ("/people", ""),
      ("/account", ""),
    ] {
      tab.visit(address)
      for label in clicks.split(';') {
        if label != "" { tab.click(label) }
      }

      found.append(overflowing(tab).map(box => "{address} {box}"))
    }

    expect found.join(", ") == ""
  })
}

test "the longest title and amount stay within the list of credits that would be put in doubt"
    with scenarios, test_tabs {
  set_time_limit(2m)
  width = each(1280, 390)
  play(() => {
    six = Six()
    six.decide(six.open("W".repeat(120), [used_up], 90_000_000_000_000), :approve)
    six.all_vote(six.open("Oil", [used_up], 1), :refuse)
    tab = six.marta.open_tab("/cases/2")
    tab.resize(width, 800)
    tab.click("Close the vote")

    // An open comparison reaches into the dialog's padding, whatever is in it.
    tab.click(css("dialog .earlier-heading button"))
    expect tab.count(css(".doubted li")) == 1 and overflowing(tab).is_empty()
  })
}

test "the longest title and amount stay within the dialog for routine cases, and its result"
    with scenarios, test_tabs {
  set_time_limit(2m)
  width = each(1280, 390)
  play(() => {
    six = Six()
    six.decide(six.open("Oil", [used_up], 1), :approve)
    for _ in 0..3 {
      six.all_vote(six.open("W".repeat(120), [used_up], 90_000_000_000_000), :approve)
    }

    tab = six.marta.open_tab("/")
    tab.resize(width, 800)
    expect overflowing(tab).is_empty()

    tab.click("Close routine cases (3)")
    vote(six.ana, 4, :refuse)
    expect becomes_true(10s, () => tab.is_visible("#4: It's no longer routine."))
    expect tab.count(css(".routine > li")) == 2 and overflowing(tab).is_empty()

    wait(1s)
    tab.click("Close the ticked cases")
    expect tab.is_visible("Closed 2 of 3 cases") and overflowing(tab).is_empty()
    tab.reload()
    expect tab.is_visible("2 of 3 cases closed") and overflowing(tab).is_empty()
  })
}
