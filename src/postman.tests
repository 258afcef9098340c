import smtp
import test_tabs
import server/scenarios { checkpoint, kill, set_peer, start, wait }
import ../share/proposal { Question }
import ./account
import ./helpers/actor { the_admin }
import ./helpers/pages { status_on }
import ./helpers/studio { Studio, sides_taken, vote_open }
import ./letters { Letter }
import ./main { play }

with scenarios

test "a dispute's writers and lead are told that it's withdrawn, and nobody else is" {
  play(() => {
    Studio { lena, ania, adam, bartek, basia } = sides_taken()
    _ = lena.newcomer("Ewa")
    since = checkpoint()
    lena.withdraw()
    wait(1h)
    for person in [lena, ania, adam, bartek, basia] {
      expect person.subjects(since) == ["Withdrawn: Does Jagna survive the siege?"]
    }

    expect since.outgoing_calls("MAIL").size == 5
    expect ania.mail(since)[0].body.lines() == [
      "This dispute has been withdrawn:",
      "Does Jagna survive the siege?",
      "",
      "https://app.example/disputes/{lena.dispute_id}",
      "",
      "You can turn these emails off on your account page.",
    ]
  })
}

test "a tie is announced only once it's broken, and not to someone who is disabled" {
  play(() => {
    Studio { lena, ania, adam, .. } = vote_open()
    the_admin().disable(adam)
    since = checkpoint()
    lena.close_vote()
    wait(1m)
    expect since.outgoing_calls("MAIL").is_empty()
    lena.break_tie(:a)
    wait(1m)
    expect ania.subjects(since) == ["Settled: Does Jagna survive the siege?"]
    expect adam.mail(since).is_empty()
  })
}

test "mail starts on, and is turned off and on again on the account page" with test_tabs {
  play(() => {
    Studio { lena, ania, adam, .. } = sides_taken()
    (tab, presses) = (ania.open_tab("/account"), each(1, 2))
    expect tab.is_checked("Email me about disputes")
    for _ in 0..presses { tab.click("Email me about disputes") }
    tab.reload()
    expect tab.is_checked("Email me about disputes") == (presses == 2)

    since = checkpoint()
    lena.withdraw()
    wait(1m)
    expect (ania.mail(since).size, adam.mail(since).size) == (presses - 1, 1)
  })
}

test "mail that can't be sent is tried for three days, even after a restart" {
  play(() => {
    Studio { lena, ania, adam, .. } = sides_taken()
    set_peer("smtp", each(:down, :status(550)))
    lena.withdraw()
    expect ania.room().stage is :withdrawn
    wait(1h)
    adam.send(Server.account.set_wants_mail(false))
    kill()
    start([])

    outage = each(71h, 73h)
    wait(outage - 1h)
    since = checkpoint()
    set_peer("smtp", :ok, optional: true)
    wait(2h)
    expect ania.mail(since).size == if outage < 72h { 1 } else { 0 }
    expect adam.mail(since).is_empty()
  })
}

test "after a refusal, a dispute's mail is tried again, and an invitation is given up"
    with test_tabs {
  play(() => {
    Studio { lena, ania, .. } = sides_taken()
    wait(1h)
    set_peer("smtp", :status(550))
    lena.withdraw()
    cy = lena.invite("Cy")
    wait(1h)
    since = checkpoint()
    set_peer("smtp", :ok)
    wait(2h)
    expect ania.subjects(since) == ["Withdrawn: Does Jagna survive the siege?"]
    expect cy.mail(since).is_empty()
    expect status_on(lena.open_tab("/people"), cy) == "writer, invited, invitation not delivered"
  })
}

fn can_be_mailed(question: Str) -> Bool {
  letter = Letter { address: "", heading: :settled, dispute_id: "d", question }
  address = smtp.Address.parse("ania@example.com") else panic("that's an address")
  mailbox = smtp.Mailbox { name: "", address }
  text = letter.text("https://app.example")
  smtp.Mail { sender: mailbox, to: [mailbox], subject: letter.subject(), text }.validate() succeeds
}

test "any question can be mailed" (question: Question) {
  expect can_be_mailed(question)
  expect can_be_mailed("Żyje?\r\nBcc: spy@example.com\u{0}\u{7f}\u{85}\u{2028}")
  expect can_be_mailed("🐉".repeat(200))
}
