// An overruling needs more than half of the team, and votes that were cast knowing what they'd end.
import calls { Seen }
import random
import tasks
import test_tabs { BrowserTab, css }
import server/scenarios { TestClient, anonymous, wait }
import ../share/description { CaseNumber }
import ../share/precedent { Outcome }
import ../share/voting { Basis }
import ./cases
import ./closing
import ./docket
import ./main { play }
import ./reset
import ./votes
import ./helpers/six { Six }
import ./helpers/team {
  close_as, decided, disable, invite, open_case, report, review_of, used_up, vote,
}

// They have opened #1 and #2, which have the same factors.
fn six_with_twin_cases() -> Six {
  six = Six()
  for title in ["First", "Second"] { _ = open_case(six.ana, title, [used_up]) }
  six
}

fn Six.approve_first(self) {
  @all_vote(1, :approve)
  close_as(@marta, 1, :approve)
}

fn vote_on_second(voters: [TestClient], outcome: Outcome) {
  for voter in voters { vote(voter, 2, outcome) }
}

fn Six.expect_second_to_wait(self) {
  for outcome in Outcome.all {
    expect close_as(@marta, 2, outcome, reason: "Because") fails e and e.kind is :invalid
  }

  expect @ruling_on(1).overruled_by is none
}

// Gives the basis and the score, as in "By majority, 1–0".
fn Six.close(self, number: CaseNumber, outcome: Outcome) -> Text {
  close_as(@marta, number, outcome, reason: "Because")
  ruling = @ruling_on(number)
  "{ruling.basis.label}, {ruling.tally.score(outcome)}"
}

test "a manager can't overrule the team alone, or with just half of it" with scenarios {
  play(() => {
    six = six_with_twin_cases()
    six.approve_first()
    vote_on_second([six.marta], :refuse)
    six.expect_second_to_wait()
    vote_on_second([six.rui, six.ana], :refuse)
    six.expect_second_to_wait()

    vote_on_second([six.bia], :approve)
    expect six.close(2, :refuse) == "Overruled precedent, 3–1"
      and six.ruling_on(1).overruled_by == 2
  })
}

test "votes that were cast before a decision can't overrule it, but are recorded" with scenarios {
  play(() => {
    six = six_with_twin_cases()
    vote_on_second([six.ana, six.bia, six.caio, six.duda], :refuse)
    six.approve_first()
    six.expect_second_to_wait()
    vote_on_second([six.ana, six.bia, six.caio], :refuse)
    six.expect_second_to_wait()

    vote_on_second([six.marta], :approve)
    expect six.close(2, :refuse) == "Overruled precedent, 4–1"
      and six.ruling_on(1).overruled_by == 2
  })
}

test "the two-thirds has to stand without the early votes" with scenarios {
  play(() => {
    six = six_with_twin_cases()
    vote_on_second([six.ana, six.bia], :refuse)
    six.approve_first()
    vote_on_second([six.caio, six.duda], :refuse)
    vote_on_second([six.marta, six.rui], :approve)
    six.expect_second_to_wait()
    vote_on_second([six.ana], :refuse)
    six.expect_second_to_wait()

    vote_on_second([six.bia], :refuse)
    expect six.close(2, :refuse) == "Overruled precedent, 4–2"
  })
}

test "no other way of closing needs a quorum, or minds when its votes were cast" with scenarios {
  (is_contested, is_early) = (each(false, true), each(false, true))
  play(() => {
    six = six_with_twin_cases()
    if not is_early { six.approve_first() }
    vote_on_second([six.ana], :approve)
    if is_contested {
      vote_on_second([six.bia], :approve)
      vote_on_second([six.caio, six.duda, six.rui], :refuse)
    }

    if is_early { six.approve_first() }
    expect six.close(2, :approve)
      == if is_contested { "Precedent held, 2–3" } else { "Followed precedent, 1–0" }

    ungoverned = open_case(six.ana, "Third", [report])
    vote(six.ana, ungoverned, :refuse)
    expect six.close(ungoverned, :refuse) == "By majority, 1–0"
  })
}

test "of an overruling and the loss of its quorum that race, just one is saved" with scenarios {
  set_time_limit(2m)
  play(() => {
    six = six_with_twin_cases()
    six.approve_first()
    vote_on_second([six.marta, six.rui, six.ana, six.bia], :refuse)
    overruling = Server.closing.close(Seen.of(review_of(six.marta, 2)), :refuse, "Because")

    replies = simulate(only: [], () => tasks.map_index(2, i => {
      if i == 0 {
        six.marta.post_call(overruling)
      } else {
        six.bia.post_call(Server.votes.take_back(2))
      }
    }))

    expect replies.count(reply => reply.status() == 200) == 1
    expect (six.ruling_on(1).overruled_by == 2) == (replies[0].status() == 200)
  })
}

// What someone does about a case while two decisions that govern it are made, one after the other.
type Timing = never_votes | before_both | between | after_both
data Voter { timing: Timing, overrules: Bool, is_disabled: Bool }

// This is written from NOTES.md, and gives the basis, or none if the case can't be closed.
fn model_basis(voters: [Voter]) -> Basis? {
  cast = voters.filter(it => it.timing != :never_votes)
  against = cast.count(it => it.overrules)
  if cast.is_empty() { return none }
  if 3 * against < 2 * cast.size {
    return if 2 * against > cast.size { :upheld } else { :followed }
  }

  remaining = cast.filter(it => it.timing == :after_both or not it.overrules)
  has_two_thirds = 3 * remaining.count(it => it.overrules) >= 2 * remaining.size
  has_most = 2 * remaining.count(it => not it.is_disabled) > voters.count(it => not it.is_disabled)
  if has_two_thirds and has_most { :overruling } else { none }
}

test "whoever votes, whenever, and whoever leaves, a case closes or waits as a plain model says"
    with scenarios {
  set_time_limit(2m)
  (earlier, seed) = (each(Outcome.approve, Outcome.refuse), each(0..30))

  // Most are for overruling and vote late, or few cases would come near the limits.
  var rng = random.new(seed)
  voters = List.filled_by(6, i => Voter {
    timing: Timing.all[min(rng.below(7), 3)],
    overrules: rng.below(5) > 0,
    is_disabled: i > 0 and rng.below(5) == 0,
  })

  play(() => {
    six = six_with_twin_cases()
    clients = six.everyone()
    for timing in [Timing.before_both, :between, :after_both] {
      if timing != :before_both { _ = decided(six.marta, "Twin", [used_up], earlier) }
      for i, voter in voters {
        outcome = if voter.overrules { earlier.opposite() } else { earlier }
        if voter.timing == timing { vote(clients[i], 2, outcome) }
      }
    }

    for i, name in ["marta", "rui", "ana", "bia", "caio", "duda"] {
      if voters[i].is_disabled { disable(six.marta, name) }
    }

    basis = model_basis(voters)
    review = review_of(six.marta, 2)
    expect review.closings.map(it => some(it.basis)) == if basis is none { [] } else { [basis] }
    listed = six.marta.send(Server.docket.open_cases())[1]
    expect listed.basis == basis
      and listed.is_waiting == (basis is none and listed.tally.total() > 0)
    for outcome in Outcome.all {
      _ = six.marta.post_call(Server.closing.close(Seen.of(review), outcome, "Because"))
    }

    expect six.marta.send(Server.cases.one(2)).ruling?.basis == basis
  })
}

// ## Through the page

// Why the case is waiting, once the tab has caught up.
fn reasons_to_wait(tab: BrowserTab) -> List<Text> {
  wait(3s)
  expect tab.texts(css("main .with-aside .outlook strong"))
    == ["Waiting: these votes can't overrule #1 yet"]
  expect tab.is_disabled("Close the vote")
  lines = tab.texts(css("main .with-aside .outlook p"))
  expect lines[0] == "The case can't be closed either way."
  lines[1..]
}

test "a waiting case says why, who hasn't voted, and who should vote again"
    with scenarios, test_tabs {
  play(() => {
    six = six_with_twin_cases()
    vote_on_second([six.ana, six.bia, six.caio, six.duda], :refuse)
    six.approve_first()
    tab = six.marta.open_tab("/")
    expect tab.texts(css(".pointer .badge"))
      == ["Precedent says approve: #1", "Waiting: can't overrule yet"]
    tab.click("Second")
    expect reasons_to_wait(tab) == [
      "4 votes to refuse are set aside, for being cast before the latest decision that governs the case.",
      "Overruling takes votes from 4 of the team of 6, and has 0.",
      "ana, bia, caio, and duda should vote again.",
      "Manager and rui haven't voted.",
    ]

    six.ana.open_tab("/cases/2").click("Vote to refuse")
    vote_on_second([six.bia, six.caio], :refuse)
    expect reasons_to_wait(tab)[1..3]
      == ["Overruling takes votes from 4 of the team of 6, and has 3.", "duda should vote again."]

    tab.click("Vote to approve")
    expect tab.texts(css(".outlook strong")) == ["This result would overrule #1"]
    tab.click("Open cases")
    expect tab.texts(css(".pointer .badge"))
      == ["Precedent says approve: #1", "Votes would overrule"]
  })
}

test "only someone whose vote is set aside, and who can vote, is asked to vote again"
    with scenarios, test_tabs {
  play(() => {
    six = six_with_twin_cases()
    vote_on_second([six.ana, six.bia], :refuse)
    vote_on_second([six.rui], :approve)
    six.approve_first()
    vote_on_second([six.caio, six.duda], :refuse)
    vote_on_second([six.marta], :approve)
    disable(six.marta, "bia")
    expect reasons_to_wait(six.marta.open_tab("/cases/2")) == [
      "2 votes to refuse are set aside, for being cast before the latest decision that governs the case.",
      "Overruling takes 3 of 4 remaining votes, and has 2.",
      "ana should vote again.",
    ]
  })
}

test "a case that waits with nobody left to vote says that a manager can withdraw it"
    with scenarios, test_tabs {
  play(() => {
    six = six_with_twin_cases()
    vote_on_second([six.duda], :refuse)
    six.approve_first()
    disable(six.marta, "duda")
    vote_on_second([six.ana, six.bia, six.caio], :refuse)
    vote_on_second([six.marta, six.rui], :approve)
    six.expect_second_to_wait()
    expect reasons_to_wait(six.marta.open_tab("/cases/2")) == [
      "1 vote to refuse is set aside, for being cast before the latest decision that governs the case.",
      "Overruling takes 4 of 5 remaining votes, and has 3.",
      "Nobody is left to vote or vote again. A manager can withdraw the case, so that it can be opened afresh.",
    ]
  })
}

test "the team is whoever has joined and isn't disabled when the vote is closed"
    with scenarios, test_tabs {
  is_screen_behind = each(false, true)
  play(() => {
    six = six_with_twin_cases()
    six.approve_first()
    vote_on_second([six.ana, six.bia, six.duda], :refuse)
    disable(six.marta, "duda")
    accepting = Server.reset.set_password(invite(six.marta, "eva", :specialist), "a-password")
    six.expect_second_to_wait()
    tab = six.marta.open_tab("/cases/2")
    expect reasons_to_wait(tab) == [
      "Overruling takes votes from 3 of the team of 5, and has 2.",
      "A disabled person's vote doesn't count toward that.",
      "Manager, rui, and caio haven't voted.",
    ]

    tab.click("Vote to approve")
    tab.click("Close the vote")
    tab.type("Reason", "The STF has ruled.")
    expect tab.texts(css("dialog footer button")) == ["Cancel", "Overrule and refuse"]
    if is_screen_behind {
      tab.set_network(:late_request(5s))
      tab.click("Overrule and refuse")
    }

    anonymous().send(accepting)
    wait(15s)
    expect tab.has_text(css("dialog"), "has changed since you saw it") == is_screen_behind
    expect tab.has_text(css("dialog"), "Overruling takes votes from 4 of the team of 6, and has 3.")
    expect tab.texts(css("dialog footer button")) == ["I've read it", "Cancel"]
    six.expect_second_to_wait()
  })
}
