import test_tabs { css }
import server/scenarios { PeerResponse, checkpoint, kill, set_peer, start, stored_rows, wait }
import ./account
import ./helpers/actor { Actor, joined, the_admin }
import ./helpers/pages { status_on }
import ./main { play }
import ./people

with scenarios, test_tabs

const mark = "invitation not delivered"

// The names of those whom People marks, as this person sees it now.
fn marked_for(lead: Actor) -> List<Text> {
  tab = lead.signed_in().open_tab("/people")
  lines = tab.texts(css(".list small")).filter(it => it.contains(mark))
  tab.close()
  lines.map(it => Text(it.cut('@').0))
}

test "a refused invitation is marked within a minute, until that person is invited again" {
  play(() => {
    lena = joined("lena", :lead)
    tab = lena.open_tab("/people")
    set_peer("smtp", :status(550))
    cy = lena.invite("cy")
    wait(1s)
    set_peer("smtp", :ok)
    ewa = lena.invite("ewa")
    wait(59s)
    expect status_on(tab, cy) == "writer, invited, {mark}"
    expect status_on(tab, ewa) == "writer, invited"
    expect marked_for(the_admin()) == ["cy"]

    kill()
    start([])
    expect marked_for(lena) == ["cy"] and marked_for(the_admin()) == ["cy"]
    since = checkpoint()
    _ = lena.invite("cy")
    expect marked_for(lena).is_empty()
    cy.choose_password(cy.mailed_code(since))
    wait(1m)
    expect cy.signed_in().send(Server.account.my_name()) == "cy" and marked_for(lena).is_empty()
  })
}

test "an invitation that waits an hour for the relay is never marked" {
  play(() => {
    lena = joined("lena", :lead)
    set_peer("smtp", :down)
    cy = lena.invite("cy")
    since = checkpoint()
    for minutes in 0..180 by 10 {
      if minutes == 60 { set_peer("smtp", :ok) }
      expect marked_for(lena).is_empty()
      wait(10m)
    }

    expect cy.mail(since).size == 1
  })
}

test "an invitation that waits four days for the relay is marked" {
  play(() => {
    lena = joined("lena", :lead)
    set_peer("smtp", :down)
    _ = lena.invite("cy")
    wait(4 * 24h)
    expect marked_for(lena) == ["cy"]
  })
}

test "the mark goes when its invitee joins or is withdrawn" {
  play(() => {
    lena = joined("lena", :lead)
    set_peer("smtp", :status(550))
    (cy, ewa) = (lena.invite("cy"), lena.invite("ewa"))
    wait(1m)
    set_peer("smtp", :ok)
    lena.send(Server.people.withdraw(ewa.user_id))
    since = checkpoint()
    cy.ask_for_link()
    code = cy.mailed_code(since)
    wait(1m)
    expect marked_for(lena) == ["cy"]
    cy.choose_password(code)
    wait(1m)
    expect marked_for(lena).is_empty() and stored_rows("unsent_invitations").is_empty()
  })
}

test "a refused link marks an invitee, whose first it has ended, but not someone who has joined" {
  play(() => {
    (lena, since) = (joined("lena", :lead), checkpoint())
    cy = lena.invite("cy")
    first_code = cy.mailed_code(since)
    wait(20m)
    set_peer("smtp", :status(550))
    for person in [lena, cy] { person.ask_for_link() }
    wait(1m)
    expect cy.choose_password(first_code) fails _
    expect marked_for(lena) == ["cy"]
  })
}

test "a slow relay's taking one invitation doesn't pass for its taking the next" {
  play(() => {
    (lena, admin) = (joined("lena", :lead), the_admin())
    set_peer("smtp", :slow(20s))
    cy = lena.invite("cy")
    wait(1s)
    set_peer("smtp", :status(451))
    _ = admin.invite("cy")
    wait(1m)
    admin.disable(cy)
    wait(2h)
    expect marked_for(lena) == ["cy"]
  })
}

// What can happen between Cy's invitation and his joining.
type Event =
  | invite_again
  | relay(Relay)
  | disable
  | enable
  | ask_for_link
  | pass(Span)
  | stop_server_for(Span)

type Events = List<Event> where it.size <= 8

table Relay | response: PeerResponse {
  working   | :ok
  down      | :down
  refusing  | :status(550)
  deferring | :status(451)
}

// The app tries for three days, a link lasts a week, and the queue keeps a failure for 30 days.
table Span | length: Duration {
  second   | 1s
  hour     | 1h
  two_days | 48h
  week     | 8 * 24h
  month    | 32 * 24h
}

test "an invitee is marked just when their latest invitation will never reach them" (
  relay: Relay,
  events: Events,
) {
  set_time_limit(2m)
  play(() => {
    admin = the_admin()
    set_peer("smtp", relay.response, optional: true)
    var since = checkpoint(), has_asked_for_link = false
    cy = admin.invite("cy")
    wait(1s)
    for event in events {
      match event {
        :invite_again => {
          before = checkpoint()
          if the_admin().invite("cy") succeeds { (since, has_asked_for_link) = (before, false) }
        }
        :relay(next) => set_peer("smtp", next.response, optional: true)
        :disable => the_admin().disable(cy)
        :enable => the_admin().enable(cy)
        :ask_for_link => {
          cy.ask_for_link()
          has_asked_for_link = true
        }
        :pass(span) => wait(span.length)
        :stop_server_for(span) => {
          kill()
          wait(span.length)
          start([])
        }
      }

      wait(1s)
    }

    // Any mail that's still being tried then goes.
    set_peer("smtp", :ok, optional: true)
    wait(2h)
    is_marked = marked_for(the_admin()) == ["cy"]
    has_mail = not cy.mail(since).is_empty()

    // A link that he asks for is a second mail, and either of the two may have been lost.
    expect is_marked != has_mail or (has_asked_for_link and is_marked)
  })
}
