import test_tabs { open_tab }
import server/scenarios { checkpoint, count_writes_containing, wait }
import ./account
import ./helpers/actor { joined, the_admin, visitor }
import ./helpers/pages { sign_in_by_form }
import ./main { play }

test "a mailed link replaces a forgotten password, and works once" with scenarios, test_tabs {
  play(() => {
    (ann, tab, since) = (joined("ann"), open_tab("/"), checkpoint())
    tab.click("Forgot your password?")
    tab.type("Email", "ann@example.com")
    tab.click("Send a link")
    code = ann.mailed_code(since)

    tab.visit("/reset#{code}")
    tab.type("Password", "another-password")
    tab.click("Set password")
    tab.click("Sign in with it")
    sign_in_by_form(tab, ann, "another-password")
    expect tab.is_visible("Sign out")
    expect ann.send(Server.account.my_name()) fails e and e.kind is :signed_out
    expect visitor().choose_password(code, "a-third-password") fails _
  })
}

// The app sends these links itself, and whoever gets one can choose that person's password.
test "a link reaches only its own mailbox, and is never logged or saved" with scenarios {
  play(() => {
    (ann, admin, since) = (joined("ann"), the_admin(), checkpoint())
    cy = admin.invite("Cy")
    ann.ask_for_link()
    for (person, subject) in [(cy, "You're invited"), (ann, "Reset your password")] {
      code = person.mailed_code(since)
      wait(1m)
      expect person.subjects(since) == [subject]
      expect since.places_reached(code) == [:mail(person.email())]
      expect count_writes_containing(code) == 0
    }
  })
}
