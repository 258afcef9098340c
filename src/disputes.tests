import test_tabs { css }
import server/scenarios { kill, start, wait }
import ../share/proposal { PlotOption }
import ./helpers/actor { joined, visitor }
import ./helpers/studio { companion }
import ./main { play }

with scenarios

test "a lead posts a dispute, and writers see the newest first" with test_tabs {
  play(() => {
    lena = joined("lena", :lead)
    writer = joined("ania").open_tab("/")
    expect writer.is_visible("No open disputes") and not writer.is_visible("Post a dispute")
    _ = lena.post(companion())

    tab = lena.open_tab("/")
    tab.click("Post a dispute")
    tab.type("Question", "Who burned the mill?")
    tab.type("Option A", "The miller")
    tab.type("Option B", "the MILLER")
    tab.click("Post")
    expect tab.is_visible("Give the two options different names.")
    tab.type("Option B", "Żmij")
    tab.click("Post")

    wait(15s)
    expect writer.texts(css(".dispute-card h3"))
      == ["Who burned the mill?", "Does Jagna survive the siege?"]
    expect writer.texts(css(".option-name")) == ["The miller", "Żmij", "She dies", "She lives"]
  })
}

test "a writer can't post a dispute, and a visitor sees none" {
  play(() => {
    expect joined("ania").post(companion()) fails e and e.kind is :forbidden
    expect visitor().send(Server.disputes.list()) fails e and e.kind is :signed_out
  })
}

test "a dispute is posted once, even if it's sent again after the server is killed" {
  play(() => {
    lena = joined("lena", :lead)
    same_call = lena.client.with_header("idempotency-key", "k1")
    id = same_call.send(Server.disputes.post(companion()))
    kill()
    start([])
    expect same_call.send(Server.disputes.post(companion())) == id
    expect lena.send(Server.disputes.list()).size == 1
  })
}

test "the longest proposal can be posted and edited, in characters of any width" {
  play(() => {
    lena = joined("lena", :lead)
    pitch = "🐺".repeat(4_000)
    longest = Proposal {
      question: "ż".repeat(200),
      background: pitch,
      a: PlotOption { name: "ł".repeat(80), pitch },
      b: PlotOption { name: "ę".repeat(80), pitch },
    }

    id = lena.post(longest).dispute_id
    edited = Proposal { ..longest, question: "ź".repeat(200) }
    expect lena.send(Server.disputes.update(id, Edit.of(longest, edited))) == edited
  })
}
