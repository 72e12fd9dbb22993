// An invitation lasts only while whoever sent it last is an active manager.
import tasks
import server/scenarios { TestClient, anonymous, checkpoint, kill, start, wait }
import ./account
import ./main { play }
import ./people
import ./reset
import ./roles { Role }
import ./helpers/team { id_of, invite, joined, manager, signed_in }

fn joins_by(code: Str) -> Bool {
  anonymous().post_call(Server.reset.set_password(code, "a-password")).status() == 200
}

// The wait is longer than the least time between two mails.
fn is_mailed_on_request(name: Str) -> Bool {
  wait(11m)
  since = checkpoint()
  anonymous().send(Server.reset.send_link("{name}@example.com"))
  wait(30s)
  not since.outgoing_calls("MAIL {name}@example.com").is_empty()
}

type Dismissal = disabling | demotion

fn set_dismissed(marta: TestClient, id: Str, how: Dismissal, is_dismissed: Bool) {
  match how {
    :disabling => marta.send(Server.people.set_disabled(id, is_dismissed))
    :demotion =>
      marta.send(Server.people.set_role(id, if is_dismissed { :specialist } else { :manager }))
  }
}

test "dismissing a manager ends their unused invitations for good, and no others" with scenarios {
  how = each(Dismissal.disabling, Dismissal.demotion)
  play(() => {
    (marta, rui) = (manager(), joined("rui", :manager))
    rui_id = id_of(marta, "rui")
    eva_code = invite(rui, "eva", :manager)
    _ = invite(rui, "fabio", :manager)
    expect joins_by(invite(rui, "gil", :manager))
    fabio_code = invite(marta, "fabio", :manager)
    set_dismissed(marta, rui_id, how, true)

    expect signed_in("gil").send(Server.account.me()).name == "gil"
    expect joins_by(fabio_code)
    expect not joins_by(eva_code) and not is_mailed_on_request("eva")
    set_dismissed(marta, rui_id, how, false)
    expect not joins_by(eva_code) and not is_mailed_on_request("eva")
    expect joins_by(invite(marta, "eva", :manager))
  })
}

test "an invitation that races its sender's dismissal, or its use, doesn't outlast them"
    with scenarios {
  set_time_limit(2m)
  how = each(Dismissal.disabling, Dismissal.demotion)
  play(() => {
    (marta, rui) = (manager(), joined("rui", :manager))
    rui_id = id_of(marta, "rui")
    eva_code = invite(rui, "eva", :manager)
    kill()
    start([])

    are_done = simulate(only: [], () => tasks.map_index(3, i => match i {
      0 => joins_by(eva_code)
      1 => rui.post_call(Server.people.invite("gil", "gil@example.com", :manager)).status() == 200
      else => {
        set_dismissed(marta, rui_id, how, true)
        true
      }
    }))

    others = marta.send(Server.people.list())[2..].map(it => (it.name, it.is_invited))
    expect others == if are_done[0] { [("eva", false)] } else { [] }
  })
}

type Sender = marta | rui
type Guest = eva | fabio

// Only Rui is ever dismissed. He may be restored when he hasn't been, which changes nothing.
type Step =
  | invites(Sender, Guest, Role)
  | accepts(Guest)
  | is_deleted(Guest)
  | dismiss_rui(Dismissal)
  | restore_rui(Dismissal)

// `sender` is none once the invitation has ended.
data Link { code: Text, sender: Sender? }

test "in any history, a link works just if its last sender has been an active manager ever since" (
  steps: [Step; 8],
) with scenarios {
  set_time_limit(2m)
  play(() => {
    (marta, rui) = (manager(), joined("rui", :manager))
    rui_id = id_of(marta, "rui")
    var links = Map<Guest, Link>(), dismissals = Set<Dismissal>()
    for guest in Guest.all {
      links[guest] = Link { code: invite(rui, guest.name, :manager), sender: :rui }
    }

    var members = Set<Guest>()
    for step in steps + Guest.all.map(guest => Step.accepts(guest)) {
      match step {
        :invites(sender, guest, role) => {
          if members.has(guest) or (sender is :rui and not dismissals.is_empty()) { continue }
          links[guest] = Link { code: invite(signed_in(sender.name), guest.name, role), sender }
        }
        :accepts(guest) => {
          if members.has(guest) { continue }
          expect joins_by(links[guest].code) == (links[guest].sender is not none)
          if links[guest].sender is none {
            expect not is_mailed_on_request(guest.name)
          } else {
            members.add(guest)
          }
        }
        :is_deleted(guest) => {
          if members.has(guest) or links[guest].sender is none { continue }
          marta.send(Server.people.withdraw(id_of(marta, guest.name)))
          links[guest].sender = none
        }
        :dismiss_rui(how) => {
          set_dismissed(marta, rui_id, how, true)
          dismissals.add(how)
          for guest in Guest.all {
            if links[guest].sender == :rui { links[guest].sender = none }
          }
        }
        :restore_rui(how) => {
          set_dismissed(marta, rui_id, how, false)
          _ = dismissals.swap_remove(how)
        }
      }
    }

    for guest in members {
      expect signed_in(guest.name).send(Server.account.me()).name == guest.name
    }
  })
}
