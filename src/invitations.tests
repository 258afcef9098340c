import test_tabs { css }
import server/scenarios {
  PeerResponse, TestClient, anonymous, checkpoint, kill, set_peer, start, stored_rows, wait,
}
import ./account
import ./helpers/actor { id_of, invited, mailed_code, signed_in }
import ./helpers/pages { status_on }
import ./main { play }
import ./people
import ./reset

with scenarios, test_tabs

const mark = "invitation not delivered"

fn invite(lead: TestClient, name: Str) {
  lead.send(Server.people.invite(name, "{name}@example.com", :writer))
}

// The names of those whom People marks, as this person sees it now.
fn marked_for(name: Str) -> List<Text> {
  tab = signed_in(name).open_tab("/people", browser: name)
  lines = tab.texts(css(".list small")).filter(it => it.contains(mark))
  tab.close()
  lines.map(it => Text(it.cut('@').0))
}

test "a refused invitation is marked within a minute, until that person is invited again" {
  play(() => {
    (lena, _) = invited("lena", :lead)
    tab = lena.open_tab("/people")
    set_peer("smtp", :status(550))
    invite(lena, "cy")
    wait(1s)
    set_peer("smtp", :ok)
    invite(lena, "ewa")
    wait(59s)
    expect status_on(tab, "cy") == "writer, invited, {mark}"
    expect status_on(tab, "ewa") == "writer, invited"
    expect marked_for("admin") == ["cy"]

    kill()
    start([])
    expect marked_for("lena") == ["cy"] and marked_for("admin") == ["cy"]
    since = checkpoint()
    invite(lena, "cy")
    expect marked_for("lena").is_empty()
    anonymous().send(Server.reset.set_password(mailed_code("cy", since), "a-password"))
    wait(1m)
    expect signed_in("cy").send(Server.account.my_name()) == "cy" and marked_for("lena").is_empty()
  })
}

test "an invitation that waits an hour for the relay is never marked" {
  play(() => {
    (lena, _) = invited("lena", :lead)
    set_peer("smtp", :down)
    invite(lena, "cy")
    since = checkpoint()
    for minutes in 0..180 by 10 {
      if minutes == 60 { set_peer("smtp", :ok) }
      expect marked_for("lena").is_empty()
      wait(10m)
    }

    expect since.outgoing_calls("MAIL cy@example.com").size == 1
  })
}

test "an invitation that waits four days for the relay is marked" {
  play(() => {
    (lena, _) = invited("lena", :lead)
    set_peer("smtp", :down)
    invite(lena, "cy")
    wait(4 * 24h)
    expect marked_for("lena") == ["cy"]
  })
}

test "the mark goes when its invitee joins or is withdrawn" {
  play(() => {
    (lena, _) = invited("lena", :lead)
    set_peer("smtp", :status(550))
    for name in ["cy", "ewa"] { invite(lena, name) }
    wait(1m)
    set_peer("smtp", :ok)
    lena.send(Server.people.withdraw(id_of(lena, "ewa")))
    since = checkpoint()
    anonymous().send(Server.reset.send_link("cy@example.com"))
    code = mailed_code("cy", since)
    wait(1m)
    expect marked_for("lena") == ["cy"]
    anonymous().send(Server.reset.set_password(code, "a-password"))
    wait(1m)
    expect marked_for("lena").is_empty() and stored_rows("unsent_invitations").is_empty()
  })
}

test "a refused link marks an invitee, whose first it has ended, but not someone who has joined" {
  play(() => {
    (lena, since) = (invited("lena", :lead).0, checkpoint())
    invite(lena, "cy")
    first_code = mailed_code("cy", since)
    wait(20m)
    set_peer("smtp", :status(550))
    for name in ["lena", "cy"] {
      anonymous().send(Server.reset.send_link("{name}@example.com"))
    }

    wait(1m)
    expect anonymous().send(Server.reset.set_password(first_code, "a-password")) fails _
    expect marked_for("lena") == ["cy"]
  })
}

test "a slow relay's taking one invitation doesn't pass for its taking the next" {
  play(() => {
    (lena, admin) = (invited("lena", :lead).0, signed_in("admin"))
    set_peer("smtp", :slow(20s))
    invite(lena, "cy")
    wait(1s)
    set_peer("smtp", :status(451))
    invite(admin, "cy")
    wait(1m)
    admin.send(Server.people.set_disabled(id_of(admin, "cy"), true))
    wait(2h)
    expect marked_for("lena") == ["cy"]
  })
}

// What can happen between Cy's invitation and his joining.
type Event =
  | invite_again
  | relay(Relay)
  | disable
  | enable
  | ask_for_link
  | pass(Span)
  | stop_server_for(Span)

type Events = List<Event> where it.size <= 8

table Relay | response: PeerResponse {
  working   | :ok
  down      | :down
  refusing  | :status(550)
  deferring | :status(451)
}

// The app tries for three days, a link lasts a week, and the queue keeps a failure for 30 days.
table Span | length: Duration {
  second   | 1s
  hour     | 1h
  two_days | 48h
  week     | 8 * 24h
  month    | 32 * 24h
}

test "an invitee is marked just when their latest invitation will never reach them" (
  relay: Relay,
  events: Events,
) {
  set_time_limit(2m)
  play(() => {
    admin = signed_in("admin")
    set_peer("smtp", relay.response, optional: true)
    var since = checkpoint(), has_asked_for_link = false
    invite(admin, "cy")
    id = id_of(admin, "cy")
    wait(1s)
    for event in events {
      match event {
        :invite_again => {
          before = checkpoint()
          inviting = Server.people.invite("cy", "cy@example.com", :writer)
          if signed_in("admin").send(inviting) succeeds {
            (since, has_asked_for_link) = (before, false)
          }
        }
        :relay(next) => set_peer("smtp", next.response, optional: true)
        :disable => signed_in("admin").send(Server.people.set_disabled(id, true))
        :enable => signed_in("admin").send(Server.people.set_disabled(id, false))
        :ask_for_link => {
          anonymous().send(Server.reset.send_link("cy@example.com"))
          has_asked_for_link = true
        }
        :pass(span) => wait(span.length)
        :stop_server_for(span) => {
          kill()
          wait(span.length)
          start([])
        }
      }

      wait(1s)
    }

    // Any mail that's still being tried then goes.
    set_peer("smtp", :ok, optional: true)
    wait(2h)
    is_marked = marked_for("admin") == ["cy"]
    has_mail = not since.outgoing_calls("MAIL cy@example.com").is_empty()

    // A link that he asks for is a second mail, and either of the two may have been lost.
    expect is_marked != has_mail or (has_asked_for_link and is_marked)
  })
}
