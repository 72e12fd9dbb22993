import test_tabs { open_tab }
import server/scenarios
import ./main { play }
import ./helpers/screens { sign_in_by_form }
import ./helpers/team { joined, manager }

test "signing in takes the right password, which its owner can change" with scenarios, test_tabs {
  play(() => {
    (_, tab) = (joined("ann"), open_tab("/"))
    sign_in_by_form(tab, "ann", "a-wrong-one")
    expect tab.is_visible("Those details don't match an account.")
    sign_in_by_form(tab, "ann", "a-password")
    tab.visit("/account")
    tab.type("Current password", "a-password")
    tab.type("New password", "another-password")
    tab.click("Change password")
    expect tab.is_visible("Your password has been changed.")
  })
}

test "the first manager puts her own name in place of the default" with scenarios, test_tabs {
  play(() => {
    tab = manager().open_tab("/account")
    expect tab.value("Your name") == "Manager"
    _ = joined("ana")
    tab.type("Your name", "Ana")
    tab.click("Change name")
    expect tab.is_visible("A colleague already goes by that name.")
    tab.type("Your name", "Marta Reis")
    tab.click("Change name")
    expect manager().send(Server.account.me()).name == "Marta Reis"
  })
}

test "nobody can take a colleague's name" with scenarios {
  play(() => {
    ana = joined("ana")
    expect ana.send(Server.account.rename(Edit.of("ana", "manager "))) fails e
      and e.message == "A colleague already goes by that name."
    expect ana.send(Server.account.rename(Edit.of("ana", "Ana"))) == "Ana"
  })
}

test "a second space doesn't make a colleague's name another one" with scenarios {
  play(() => {
    (ana, bo) = (joined("ana"), joined("bo"))
    _ = ana.send(Server.account.rename(Edit.of("ana", "Ana Silva")))
    expect bo.send(Server.account.rename(Edit.of("bo", "Ana  Silva"))) fails e
      and e.message == "A colleague already goes by that name."
  })
}
