import test_tabs { css }
import server/scenarios { TestClient, anonymous, checkpoint, kill, set_peer, start, wait }
import ./account { signed_in }
import ./main { play }
import ./people { id_of, invited, status_on }
import ./reset

with scenarios, test_tabs

const mark = "invitation not delivered"

fn invite(lead: TestClient, name: Str) {
  lead.send(Server.people.invite(name, "{name}@example.com", :writer))
}

// The names of those whom People marks, as this person sees it now.
fn marked_for(name: Str) -> List<Text> {
  tab = signed_in(name).open_tab("/people", browser: name)
  lines = tab.texts(css(".list small")).filter(it => it.contains(mark))
  tab.close()
  lines.map(it => Text(it.cut('@').0))
}

test "a refused invitation is marked within a minute, until that person is invited again" {
  play(() => {
    (lena, _) = invited("lena", :lead)
    tab = lena.open_tab("/people")
    set_peer("smtp", :status(550))
    invite(lena, "cy")
    wait(1s)
    set_peer("smtp", :ok)
    invite(lena, "ewa")
    wait(59s)
    expect status_on(tab, "cy") == "writer, invited, {mark}"
    expect status_on(tab, "ewa") == "writer, invited"
    expect marked_for("admin") == ["cy"]

    kill()
    start([])
    expect marked_for("lena") == ["cy"] and marked_for("admin") == ["cy"]
    since = checkpoint()
    invite(lena, "cy")
    expect marked_for("lena").is_empty()
    anonymous().send(Server.reset.set_password(account.mailed_code("cy", since), "a-password"))
    wait(1m)
    expect signed_in("cy").send(Server.account.my_name()) == "cy" and marked_for("lena").is_empty()
  })
}

test "an invitation that waits an hour for the relay is never marked" {
  play(() => {
    (lena, _) = invited("lena", :lead)
    set_peer("smtp", :down)
    invite(lena, "cy")
    since = checkpoint()
    for minutes in 0..180 by 10 {
      if minutes == 60 { set_peer("smtp", :ok) }
      expect marked_for("lena").is_empty()
      wait(10m)
    }

    expect since.outgoing_calls("MAIL cy@example.com").size == 1
  })
}

test "an invitation that waits four days for the relay is marked" {
  play(() => {
    (lena, _) = invited("lena", :lead)
    set_peer("smtp", :down)
    invite(lena, "cy")
    wait(4 * 24h)
    expect marked_for("lena") == ["cy"]
  })
}
