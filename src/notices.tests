import server/scenarios { Checkpoint, checkpoint, kill, set_peer, start, wait }
import ../share/schedule { Schedule }
import ./helpers/actor { Actor }
import ./helpers/calendar { first_week, march, wait_past, wait_until }
import ./helpers/studio { Studio, posted, sides_taken, three_ballots }
import ./main { play }

with scenarios

fn reminders(person: Actor, since: Checkpoint) -> Int {
  person.subjects(since).count(it => it == "Reminder: Does Jagna survive the siege?")
}

test "everyone with a prompt is reminded once, 24 hours before each deadline" {
  play(() => {
    Studio { lena, ania, adam, .. } = sides_taken()
    (ewa, since) = (lena.newcomer("Ewa"), checkpoint())
    ania.write("Their case.")
    lena.schedule(first_week())
    wait_until(march(2, "16:59"))
    expect [lena, ania, adam, ewa].map(it => reminders(it, since)) == [0, 0, 0, 0]
    wait_past(march(2, "17:00"))
    expect [lena, ania, adam, ewa].map(it => reminders(it, since)) == [0, 0, 1, 1]
    expect ewa.mail(since).last()?.contains("taking sides: Wed 3 Mar 2027, 17:00") == true

    // Saving the deadlines again doesn't bring another.
    lena.schedule(Schedule { ..first_week(), voting: march(9, "17:00") })
    wait_past(march(9, "17:00"))
    expect [lena, ania, adam, ewa].map(it => reminders(it, since)) == [0, 0, 3, 1]
  })
}

test "a reminder follows its deadline, and one that's set less than 24 hours away has none" {
  play(() => {
    lena = posted(Schedule { sides: march(3, "17:00") })
    (ania, since) = (lena.newcomer("Ania"), checkpoint())
    (sides, expected) = each(
      (some(march(2, "10:00")), 0),
      (some(march(2, "10:01")), 1),
      (some(march(6, "17:00")), 1),
      (none, 0),
    )

    lena.schedule(Schedule { sides })
    wait_until(march(5, "16:59"))
    if sides == march(6, "17:00") { expect reminders(ania, since) == 0 }
    wait_until(march(9, "17:00"))
    expect reminders(ania, since) == expected
  })
}

test "a reminder that had to wait goes only to someone who still has a prompt" {
  play(() => {
    (_, ania, adam, bartek) = three_ballots()
    ania.vote(:a)
    wait_until(march(7, "16:00"))
    set_peer("smtp", :down)
    wait_until(march(7, "18:00"))
    adam.vote(:a)
    wait_until(march(7, "19:00"))
    since = checkpoint()
    set_peer("smtp", :ok)
    wait_until(march(8, "16:59"))
    expect reminders(bartek, since) == 1 and since.outgoing_calls("MAIL").size == 1
  })
}

test "a reminder that had to wait doesn't go once its deadline has been moved, or has come" {
  play(() => {
    lena = posted(Schedule { sides: march(3, "17:00") })
    ania = lena.newcomer("Ania")
    wait_until(march(2, "16:00"))
    set_peer("smtp", :down)
    wait_until(march(2, "18:00"))
    if each(true, false) {
      lena.schedule(Schedule { sides: march(9, "17:00") })
    } else {
      wait_past(march(3, "17:00"))
    }

    since = checkpoint()
    set_peer("smtp", :ok, optional: true)
    wait(1h)
    expect ania.room().to_do == [:take_side] and reminders(ania, since) == 0
  })
}

test "after a stop, a reminder goes to those who have prompts at the stage that's been reached" {
  play(() => {
    Studio { lena, ania, bartek, .. } = sides_taken()
    ewa = lena.newcomer("Ewa")
    for writer in [ania, bartek] { writer.write("Their case.") }
    lena.schedule(first_week())
    wait(1h)
    kill()
    wait_until(march(4, "20:00"))
    since = checkpoint()
    start([])
    wait(1h)
    expect (reminders(ania, since), reminders(ewa, since)) == (1, 0)
  })
}
