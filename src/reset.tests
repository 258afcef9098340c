import test_tabs { open_tab }
import server/scenarios { anonymous, checkpoint, count_writes_containing, wait }
import ./account
import ./helpers/actor { joined, mailed_code, signed_in }
import ./helpers/pages { sign_in_by_form }
import ./main { play }
import ./people

test "a mailed link replaces a forgotten password, and works once" with scenarios, test_tabs {
  play(() => {
    (old_session, tab, since) = (joined("ann"), open_tab("/"), checkpoint())
    tab.click("Forgot your password?")
    tab.type("Email", "ann@example.com")
    tab.click("Send a link")
    code = mailed_code("ann", since)

    tab.visit("/reset#{code}")
    tab.type("Password", "another-password")
    tab.click("Set password")
    tab.click("Sign in with it")
    sign_in_by_form(tab, "ann", "another-password")
    expect tab.is_visible("Sign out")
    expect old_session.send(Server.account.my_name()) fails e and e.kind is :signed_out
    expect anonymous().send(Server.reset.set_password(code, "a-third-password")) fails _
  })
}

// The app sends these links itself, and whoever gets one can choose that person's password.
test "a link reaches only its own mailbox, and is never logged or saved" with scenarios {
  play(() => {
    _ = joined("ann")
    (admin, since) = (signed_in("admin"), checkpoint())
    admin.send(Server.people.invite("Cy", "cy@example.com", :writer))
    anonymous().send(Server.reset.send_link("ann@example.com"))
    for (name, subject) in [("cy", "You're invited"), ("ann", "Reset your password")] {
      code = mailed_code(name, since)
      wait(1m)
      expect since.outgoing_calls("MAIL {name}@example.com").map(it => it.header("subject"))
        == [subject]
      expect since.places_reached(code) == [:mail("{name}@example.com")]
      expect count_writes_containing(code) == 0
    }
  })
}
