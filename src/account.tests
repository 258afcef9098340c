import test_tabs { open_tab }
import server/scenarios { checkpoint, wait }
import ./helpers/actor { joined, visitor }
import ./helpers/pages { sign_in_by_form }
import ./main { play }

test "signing in takes the right password, which its owner can change" with scenarios, test_tabs {
  play(() => {
    (ann, tab) = (joined("ann"), open_tab("/"))
    sign_in_by_form(tab, ann, "a-wrong-one")
    expect tab.is_visible("Those details don't match an account.")
    sign_in_by_form(tab, ann)
    tab.visit("/account")
    tab.type("Current password", "a-password")
    tab.type("New password", "another-password")
    tab.click("Change password")
    expect tab.is_visible("Your password has been changed.")
  })
}

test "a call to join is refused, and adds no account and sends no mail" with scenarios {
  play(() => {
    since = checkpoint()
    code: Text? = each(none, some(""), some("1234"))
    joining = Server.account.join("Bo", "bo@example.com", "a-password", code)
    expect visitor().send(joining) fails e
      and e.kind is :forbidden
      and e.message == "You need an invitation to join."
    wait(1m)
    expect since.outgoing_calls("MAIL").is_empty()
    expect visitor().send(Server.account.sign_in("bo@example.com", "a-password")) fails _
  })
}
