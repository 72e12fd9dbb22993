// An invitation lasts only while whoever sent it last is an active manager.
import server/scenarios { TestClient, anonymous, checkpoint, wait }
import ./account { mailed_code, manager, signed_in }
import ./main { play }
import ./people { invited }
import ./reset
import ./roles { Role }

// Returns the code in their link.
fn invite(sender: TestClient, name: Str, role: Role = :manager) -> Text {
  since = checkpoint()
  sender.send(Server.people.invite(name, "{name}@example.com", role))
  mailed_code(name, since)
}

fn joins_by(code: Str) -> Bool {
  anonymous().post_call(Server.reset.set_password(code, "a-password")).status() == 200
}

// The wait is longer than the least time between two mails.
fn is_mailed_on_request(name: Str) -> Bool {
  wait(11m)
  since = checkpoint()
  anonymous().send(Server.reset.send_link("{name}@example.com"))
  wait(30s)
  not since.outgoing_calls("MAIL {name}@example.com").is_empty()
}

type Dismissal = disabling | demotion

fn set_dismissed(marta: TestClient, id: Str, how: Dismissal, is_dismissed: Bool) {
  match how {
    :disabling => marta.send(Server.people.set_disabled(id, is_dismissed))
    :demotion =>
      marta.send(Server.people.set_role(id, if is_dismissed { :specialist } else { :manager }))
  }
}

test "dismissing a manager ends their unused invitations for good, and no others" with scenarios {
  how = each(Dismissal.disabling, Dismissal.demotion)
  play(() => {
    (marta, (rui, rui_id)) = (manager(), invited("rui", :manager))
    eva_code = invite(rui, "eva")
    _ = invite(rui, "fabio")
    expect joins_by(invite(rui, "gil"))
    fabio_code = invite(marta, "fabio")
    set_dismissed(marta, rui_id, how, true)

    expect signed_in("gil").send(Server.account.me()).name == "gil"
    expect joins_by(fabio_code)
    expect not joins_by(eva_code) and not is_mailed_on_request("eva")
    set_dismissed(marta, rui_id, how, false)
    expect not joins_by(eva_code) and not is_mailed_on_request("eva")
    expect joins_by(invite(marta, "eva"))
  })
}
