import test_tabs
import server/scenarios { checkpoint, wait }
import ./account
import ./helpers/actor { joined, the_admin, visitor }
import ./helpers/pages { status_on }
import ./helpers/studio { companion }
import ./main { play, play_without }
import ./people

with scenarios

const expired = "This link has been used or has expired."

test "an invitation and a reset link differ only in their subject and their time limit" {
  play(() => {
    (lena, since) = (joined("Lena", :lead), checkpoint())
    cy = lena.invite("Cy")
    lena.ask_for_link()
    for (person, subject, limit) in [
      (cy, "You're invited", "a week of being invited"),
      (lena, "Reset your password", "an hour"),
    ] {
      code = person.mailed_code(since)
      expect person.subjects(since) == [subject]
      expect person.mail(since)[0].header("from") == "app@example.com"
      expect person.mail(since)[0].body.lines() == [
        "https://app.example/reset#{code}",
        "",
        "To choose a password, open that link within {limit}. If you didn't expect this email, ignore it.",
      ]
    }
  })
}

test "an invitation's link lasts a week" with test_tabs {
  play(() => {
    (lena, since) = (joined("Lena", :lead), checkpoint())
    (cy, ewa) = (lena.invite("Cy"), lena.invite("Ewa"))
    wait(167h)
    cy.choose_password(cy.mailed_code(since))
    expect cy.signed_in().send(Server.account.my_name()) == "Cy"
    wait(2h)
    expect ewa.choose_password(ewa.mailed_code(since)) fails e and e.message == expired
    expect status_on(lena.open_tab("/people"), ewa) == "writer, invited"
  })
}

test "a reset link lasts an hour" {
  play(() => {
    (ania, adam, since) = (joined("Ania"), joined("Adam"), checkpoint())
    for person in [ania, adam] { person.ask_for_link() }
    wait(59m)
    visitor().choose_password(ania.mailed_code(since))
    wait(2m)
    expect visitor().choose_password(adam.mailed_code(since)) fails e and e.message == expired
  })
}

test "a second invitation ends the first one's link, and a withdrawal ends the second's" {
  play(() => {
    (lena, since) = (joined("Lena", :lead), checkpoint())
    cy = lena.invite("Cy")
    first = cy.mailed_code(since)
    wait(20m)
    later = checkpoint()
    second = lena.invite("Cy").mailed_code(later)
    expect cy.choose_password(first) fails e and e.message == expired
    lena.send(Server.people.withdraw(cy.user_id))
    expect cy.choose_password(second) fails e and e.message == expired
  })
}

test "with no sender, the log says so, and only what needs a link is refused" {
  play_without(["MAIL_FROM"], () => {
    expect scenarios.server_log().any(line => line.contains("set MAIL_FROM"))
    admin = the_admin().post(companion())
    expect admin.room().stage is :choosing
    refusal = "This site can't send email yet."
    expect admin.invite("Cy") fails e and e.message == refusal
    expect admin.send(Server.people.list()).map(it => it.name) == ["Admin"]
    expect admin.ask_for_link() fails e and e.message == refusal
  })
}
