import test_tabs { open_tab }
import server/scenarios { anonymous, checkpoint, wait }
import ./account
import ./main { play }
import ./people
import ./helpers/screens { sign_in_by_form }
import ./helpers/team { invite, joined, mailed_code, manager }

test "a mailed link replaces a forgotten password, and works once" with scenarios, test_tabs {
  play(() => {
    (old_session, tab, since) = (joined("ann"), open_tab("/"), checkpoint())
    tab.click("Forgot your password?")
    tab.type("Email", "ann@example.com")
    tab.click("Send a link")
    code = mailed_code("ann", since)

    tab.visit("/reset#{code}")
    tab.type("Password", "another-password")
    tab.click("Set password")
    tab.click("Sign in with it")
    sign_in_by_form(tab, "ann", "another-password")
    expect tab.is_visible("Sign out")
    expect old_session.send(Server.account.me()) fails e and e.kind is :signed_out
    expect anonymous().send(Server.reset.set_password(code, "a-third-password")) fails _
  })
}

fn can_sign_in(name: Str, password: Str) -> Bool {
  anonymous().post_call(Server.account.sign_in("{name}@example.com", password)).status() == 200
}

test "a link only sets its own person's password, and only with its whole code" with scenarios {
  play(() => {
    _ = (joined("ann"), joined("bo"))
    since = checkpoint()
    anonymous().send(Server.reset.send_link("ann@example.com"))
    code = mailed_code("ann", since)
    for guess in ["", code[..code.size - 1]] {
      expect anonymous().send(Server.reset.set_password(guess, "another-password")) fails _
    }

    anonymous().send(Server.reset.set_password(code, "another-password"))
    expect can_sign_in("ann", "another-password") and not can_sign_in("ann", "a-password")
    expect can_sign_in("bo", "a-password") and not can_sign_in("bo", "another-password")
  })
}

test "a link lasts as long as its mail says" with scenarios {
  (is_invitation, is_late) = (each(true, false), each(true, false))
  play(() => {
    if not is_invitation { _ = joined("ann") }
    since = checkpoint()
    if is_invitation {
      manager().send(Server.people.invite("ann", "ann@example.com", :specialist))
    } else {
      anonymous().send(Server.reset.send_link("ann@example.com"))
    }

    code = mailed_code("ann", since)
    limit = if is_invitation { 168h } else { 1h }
    wait(if is_late { limit + 2m } else { limit - 2m })
    _ = anonymous().post_call(Server.reset.set_password(code, "another-password"))
    expect can_sign_in("ann", "another-password") == not is_late
  })
}

test "nobody gets an account without an invitation, or by one that was withdrawn" with scenarios {
  play(() => {
    (marta, since) = (manager(), checkpoint())
    anonymous().send(Server.reset.send_link("stranger@example.com"))
    code = invite(marta, "ann", :specialist)
    for person in marta.send(Server.people.list()) {
      if person.is_invited { marta.send(Server.people.withdraw(person.id)) }
    }

    expect anonymous().send(Server.reset.set_password(code, "a-password")) fails _
    expect since.outgoing_calls("MAIL stranger@example.com").is_empty()
    expect marta.send(Server.people.list()).map(it => it.email) == ["marta@example.com"]
  })
}
