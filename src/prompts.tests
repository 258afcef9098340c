import server/scenarios { checkpoint, kill, set_peer, start, wait }
import ../share/schedule { Schedule }
import ./account
import ./helpers/actor { the_admin, visitor }
import ./helpers/calendar { first_week, march, wait_until }
import ./helpers/studio { Studio, companion, posted, sides_taken, under_review, vote_open }
import ./main { play }

with scenarios

test "a prompt is mailed once, after ten minutes, unless it has gone by then" {
  play(() => {
    Studio { ania, adam, bartek, .. } = under_review()
    wait_until(march(1, "12:00"))
    since = checkpoint()
    for writer in [ania, adam] { bartek.send_back(writer, "Too thin.") }
    wait_until(march(1, "12:05"))
    ania.write("A second wording.")
    wait_until(march(1, "12:10"))
    expect adam.mail(since).is_empty()
    wait_until(march(1, "12:15"))
    expect adam.mailed_prompts(since) == ["Reword your summary · Review 2 summaries"]
    wait(168h)
    expect (ania.mail(since).size, adam.mail(since).size) == (0, 1)
    for secret in ["Too thin", "wording."] { expect since.places_reached(secret) == [] }
  })
}

test "a mail has the question, the prompts, the next deadline and a link" {
  play(() => {
    ania = posted(first_week()).newcomer("Ania")
    since = checkpoint()
    wait(15m)
    expect ania.subjects(since) == ["Your turn: Does Jagna survive the siege?"]
    expect ania.mail(since)[0].body.lines() == [
      "This dispute is waiting for you:",
      "Does Jagna survive the siege?",
      "",
      "- Take a side",
      "",
      "Deadline for taking sides: Wed 3 Mar 2027, 17:00 Polish time",
      "",
      "https://app.example/disputes/{ania.dispute_id}",
      "",
      "You can turn these emails off on your account page.",
    ]
  })
}

test "nothing goes to someone who is disabled, hasn't joined or has turned mail off" {
  play(() => {
    Studio { lena, ania, adam, bartek, .. } = sides_taken()
    the_admin().disable(ania)
    adam.send(Server.account.set_wants_mail(false))
    ewa = lena.invite("Ewa")
    wait(1h)
    since = checkpoint()
    _ = lena.post(companion())
    wait(1h)
    for person in [ania, adam, ewa, lena] { expect person.mail(since).is_empty() }

    expect bartek.mailed_prompts(since) == ["Take a side"]
    adam.ask_for_link()
    visitor().choose_password(adam.mailed_code(since), "another-password")
  })
}

test "prompts that appear together share a mail, and a later one has its own" {
  play(() => {
    Studio { lena, ania, adam, bartek, .. } = sides_taken()
    ania.write("Their case.")
    wait(each(0s, 1m))
    lena.open_review()
    since = checkpoint()
    wait(1h)
    expect bartek.mailed_prompts(since) == ["State their case · Review 1 summary"]

    // Bartek has a second summary to review, and Adam his first.
    later = checkpoint()
    adam.write("Their case.")
    bartek.write("Their case.")
    wait(1h)
    expect (bartek.mailed_prompts(later), adam.mailed_prompts(later)) == ([], ["Review 1 summary"])
  })
}

test "a prompt isn't mailed early along with an older one" {
  play(() => {
    Studio { ania, adam, bartek, .. } = under_review()
    since = checkpoint()
    wait(5m)
    for writer in [ania, adam] { bartek.send_back(writer, "Too thin.") }
    wait(599s)
    expect (ania.mail(since).size, adam.mail(since).size) == (1, 1)
    ania.write("A second wording.")
    wait(5m)
    expect (ania.mail(since).size, adam.mail(since).size) == (1, 2)
  })
}

test "a prompt that goes and comes straight back is a new one" {
  play(() => {
    Studio { ania, bartek, .. } = under_review()
    wait(1h)
    bartek.send_back(ania, "Too thin.")
    wait(each(9m, 1h))
    ania.write("A second wording.")
    bartek.send_back(ania, "Still thin.")
    since = checkpoint()
    wait(599s)
    expect ania.mail(since).is_empty()
    wait(1h)
    expect ania.mail(since).size == 1
  })
}

test "a restart neither loses a prompt's mail nor repeats it" {
  play(() => {
    ania = posted().newcomer("Ania")
    since = checkpoint()
    for downtime in [each(1m, 1h), 1m] {
      kill()
      wait(downtime)
      start([])
      wait(14m)
      expect ania.mail(since).size == 1
    }
  })
}

test "a prompt appears for someone who is enabled again, or is a lead again" {
  play(() => {
    Studio { lena, ania, .. } = vote_open()
    admin = the_admin()
    lena.close_vote()
    admin.set_role(lena, :writer)
    admin.disable(ania)
    _ = admin.post(companion())
    wait(1h)

    since = checkpoint()
    admin.set_role(lena, :lead)
    admin.enable(ania)
    wait(15m)
    expect lena.mailed_prompts(since) == ["Break the tie"]
    expect ania.mailed_prompts(since) == ["Take a side"]
  })
}

test "a mail that had to wait goes only if its prompt still stands" {
  play(() => {
    Studio { lena, ania, adam, .. } = vote_open()
    lena.schedule(Schedule { voting: march(1, "20:00") })
    set_peer("smtp", :down)
    wait(1h)
    ania.vote(:a)
    kill()
    is_closed = each(false, true)
    wait(if is_closed { 12h } else { 1h })
    set_peer("smtp", :ok)
    since = checkpoint()
    start([])
    wait(15m)
    expect ania.subjects(since).all(it => it.starts_with("Settled"))
    expect adam.subjects(since)
      == ["{if is_closed { "Settled" } else { "Your turn" }}: Does Jagna survive the siege?"]
  })
}
