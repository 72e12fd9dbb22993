// Scenes get their users from `manager`, `joined` and `signed_in`, and from people.tests.
import test_tabs { BrowserTab, open_tab }
import server/scenarios {
  Checkpoint, Reply, TestClient, anonymous, as_user, becomes_true, checkpoint, last_as_reply,
}
import ./main { play }
import ./people { invited }

// `Server.FILE.NAME(…)` makes the call that the page would. A client's `send` sends it and returns
// the result, or fails as it would on the page. `post_call` returns the whole reply.
pub fn joined(name: Str) -> TestClient { invited(name).0 }

// The settings in `play` add Marta as the first manager.
pub fn manager() -> TestClient { signed_in("marta") }

// Returns the code in the newest mail to them, which starts with a link that ends in it.
pub fn mailed_code(name: Str, since: Checkpoint) -> Text {
  to_them: Text = "MAIL {name.lower_ascii()}@example.com"
  expect becomes_true(20s, () => not since.outgoing_calls(to_them).is_empty())
  line = copy last_as_reply(since.outgoing_calls(to_them)).body.lines()[0]
  Text(line.cut('#').1 else line)
}

pub fn signed_in(name: Str) -> TestClient {
  signing_in = Server.account.sign_in("{name}@example.com", "a-password")
  as_user(name).with_login(anonymous().post_call(signing_in))
}

pub fn sign_in_by_form(tab: BrowserTab, name: Str, password: Str) {
  tab.type("Email", "{name}@example.com")
  tab.type("Password", password)
  tab.click("Sign in")
}

test "signing in takes the right password, which its owner can change" with scenarios, test_tabs {
  play(() => {
    (_, tab) = (joined("ann"), open_tab("/"))
    sign_in_by_form(tab, "ann", "a-wrong-one")
    expect tab.is_visible("Those details don't match an account.")
    sign_in_by_form(tab, "ann", "a-password")
    tab.visit("/account")
    tab.type("Current password", "a-password")
    tab.type("New password", "another-password")
    tab.click("Change password")
    expect tab.is_visible("Your password has been changed.")
  })
}

test "the first manager puts her own name in place of the default" with scenarios, test_tabs {
  play(() => {
    tab = manager().open_tab("/account")
    expect tab.value("Your name") == "Manager"
    _ = joined("ana")
    tab.type("Your name", "Ana")
    tab.click("Change name")
    expect tab.is_visible("A colleague already goes by that name.")
    tab.type("Your name", "Marta Reis")
    tab.click("Change name")
    expect manager().send(Server.account.me()).name == "Marta Reis"
  })
}

test "nobody can take a colleague's name" with scenarios {
  play(() => {
    ana = joined("ana")
    expect ana.send(Server.account.rename(Edit.of("ana", "manager "))) fails e
      and e.message == "A colleague already goes by that name."
    expect ana.send(Server.account.rename(Edit.of("ana", "Ana"))) == "Ana"
  })
}

test "a second space doesn't make a colleague's name another one" with scenarios {
  play(() => {
    (ana, bo) = (joined("ana"), joined("bo"))
    _ = ana.send(Server.account.rename(Edit.of("ana", "Ana Silva")))
    expect bo.send(Server.account.rename(Edit.of("bo", "Ana  Silva"))) fails e
      and e.message == "A colleague already goes by that name."
  })
}
