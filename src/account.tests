import test_tabs { open_tab }
import server/scenarios { anonymous }
import ./helpers/accounts { invited, signed_in }
import ./helpers/screens { sign_in_by_form, sign_out }
import ./main { play }

test "signing in takes the right password, which its owner can change" with scenarios, test_tabs {
  play(() => {
    (_, tab) = (invited("ann"), open_tab("/"))
    sign_in_by_form(tab, "ann", "a-wrong-one")
    expect tab.is_visible("Those details don't match an account.")
    sign_in_by_form(tab, "ann", "a-password")
    tab.visit("/account")
    tab.type("Current password", "a-password")
    tab.type("New password", "another-password")
    tab.click("Change password")
    expect tab.is_visible("Your password has been changed.")
  })
}

test "nobody joins by themselves, with a code or without" with scenarios {
  play(() => {
    for code in [none, some(Text("")), some(Text("k7qm-2x9d-ht4b"))] {
      expect anonymous()
          .send(Server.account.join("bo", "bo@example.com", "a-password", code)) fails e
        and (e.kind is :forbidden and e.message == "You need an invitation to join.")
    }

    // This is written out, since `Server.account.join` would follow a renamed parameter.
    fields = `{"name": "bo", "email": "bo@example.com", "password": "a-password"}`
    expect anonymous().post("/_calls/account/join", fields).contains("You need an invitation")
    expect anonymous().send(Server.account.sign_in("bo@example.com", "a-password")) fails _
  })
}

test "signing out clears every tab" with scenarios, test_tabs {
  play(() => {
    (_, tab) = (invited("ann"), open_tab("/account"))
    sign_in_by_form(tab, "ann", "a-password")
    other = open_tab("/account")
    sign_out(other)
    expect tab.is_visible("Sign in") and not tab.is_visible("Change password")
  })
}

test "the first admin can give their real name" with scenarios, test_tabs {
  play(() => {
    tab = signed_in("admin").open_tab("/account")
    tab.type("The name that colleagues see", "Mia Okafor")
    tab.click("Save name")
    expect tab.has_text("Account menu", "Mia Okafor")
  })
}
