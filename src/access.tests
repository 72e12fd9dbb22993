import server/access_test { Customer }
import server/scenarios { anonymous }
import server/two_worlds
import ../share/factor { Wording }
import ../share/precedent { Facts }
import ./discussion
import ./factors
import ./main { play }
import ./people
import ./precedents
import ./reset
import ./helpers/team {
  close_as, decided, disable, invite, joined, manager, manager_with_factors, open_case, reconsider,
  revise, used_up, withdraw_case,
}

// This fails if a user can see or change what's another's, or use what's only for managers. It
// finds each export by itself. What the whole team shares is listed here.
test "each route keeps users apart" with scenarios {
  set_time_limit(5m)
  access_test.run(play, set_up_users, [
    :shared("/_calls/reset/*"),
    :shared("/_calls/factors/*"),
    :shared("/_calls/cases/*"),
    :shared("/_calls/decisions/*"),
    :shared("/_calls/discussion/*"),
    :shared("/_calls/docket/*"),
    :shared("/_calls/precedents/*"),
    :shared("/_calls/routine/fates"),
    :shared("/_calls/routine/list"),
    :shared("/_calls/routine/why_unticked"),
    :shared("/_calls/votes/*"),
    :shared("/_calls/people/team"),
  ])
}

// The test above lets a `:shared` route send anything. This one plays a scene twice, changing only
// a secret, and fails if any route then sends an outsider something different.
test "only a manager can tell what a member's email address is" with scenarios {
  set_time_limit(5m)
  two_worlds.run(play, worlds => {
    (marta, bo) = (manager_with_factors(), joined("bo"))
    _ = worlds.secretly_either(
      owner: marta,
      outsiders: [bo, anonymous()],
      () => marta.post_call(Server.people.invite("Ann", "ann@example.com", :specialist)),
      () => marta.post_call(Server.people.invite("Ann", "amy@example.com", :specialist)),
    )

    // The test can't make up an amount in reais, so Bo makes the calls that take one here.
    oil = open_case(bo, "Oil", [used_up])
    revise(bo, oil, it => { it.title = "Cutting oil" })
    expect close_as(bo, oil, :approve) fails e and e.kind is :forbidden
    withdraw_case(bo, oil)

    // Nor can it make a decision to reconsider.
    _ = reconsider(bo, decided(marta, "Gloves", [used_up], :approve))
  })
}

test "a visitor can't tell that anything has been decided" with scenarios {
  set_time_limit(5m)
  two_worlds.run(play, worlds => {
    (marta, visitor) = (manager_with_factors(), anonymous())
    code = invite(marta, "ann", :specialist)
    _ = worlds.secretly(owner: marta, outsiders: [copy visitor], () => {
      oil = decided(marta, "Oil", [used_up], :approve)
      marta.post_call(Server.discussion.comment(oil, "The state has assessed us."))
    })

    // The test can't make up a link's code. Using one doesn't sign the visitor in.
    expect visitor.send(Server.reset.set_password("a-guess", "a-password")) fails _
    visitor.send(Server.reset.set_password(code, "a-password"))
  })
}

const members_only = "/_calls/* except /_calls/account/sign_in /_calls/reset/* /_calls/sign_out"

// This is called for each of two users, on one server. If the test can't make an export work, it
// prints a line to add here, and a release waits for that.
fn set_up_users(name: Str) -> Customer {
  (user, signed_out, marta) = (joined(name), joined("old-{name}"), manager())
  expect signed_out.post("/_calls/sign_out", "").status() == 204

  // A search is refused unless its factors are on the list, and the test can't make one up.
  risk = marta.send(Server.factors.add(:unfavorable, Wording { name: "Risk for {name}" }))
  _ = user.send(Server.precedents.search(Facts { unfavorable: [risk] }))

  // `leavers` wouldn't try the routes that are `:shared`, which is nearly all of them. So this
  // manager has already left, and is `refused`. people.tests follows someone as they leave.
  leaver = joined("left-{name}", :manager)
  disable(marta, "left-{name}")
  Customer {
    people: [user],
    staff: [copy marta],  // She may see every user's data.
    staff_only: [
      "/_calls/closing/*",
      "/_calls/routine/close",
      "/_calls/people/* except /_calls/people/team",
    ],
    refused: [(signed_out, members_only), (leaver, members_only)],
  }
}
