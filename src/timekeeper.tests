import tasks
import test_tabs
import server/scenarios { checkpoint, kill, move_clock, start, wait }
import ../share/schedule { Schedule }
import ./helpers/actor { joined, the_admin }
import ./helpers/calendar {
  closing_on_the_8th, first_week, instant, march, server_time, wait_past, wait_until,
}
import ./helpers/studio {
  Studio, companion, posted, sides_taken, three_ballots, under_review, unreviewed_since, vote_open,
}
import ./leading
import ./main { play }
import ./people
import ./takeover

with scenarios

test "a dispute runs to its deadlines with no press from its lead" {
  play(() => {
    lena = posted(first_week())
    (ania, adam) = (lena.recruit("Ania", :a), lena.recruit("Adam", :a))
    (bartek, basia, ewa) =
      (lena.recruit("Bartek", :b), lena.newcomer("Basia"), lena.newcomer("Ewa"))
    wait_until(march(3, "16:59"))
    basia.take_side(:b)
    too_late = ewa.taking_side(:a)
    wait_until(march(3, "17:00"))
    expect ewa.send(too_late) fails _
    wait(1s)
    expect (lena.room().stage, lena.room().writers.size) == (:reviewing, 4)

    for (writer, reviewer) in [(ania, bartek), (adam, bartek), (bartek, ania), (basia, ania)] {
      writer.write("Their case.")
      reviewer.accept(writer)
    }

    wait_until(march(5, "16:59"))
    expect ania.vote(:a) fails _
    wait_past(march(5, "17:00"))
    for writer in [ania, adam, bartek] { writer.vote(:a) }
    basia.vote(:b)
    wait_until(march(8, "16:59"))
    since = checkpoint()
    wait_past(march(8, "17:00"))
    for person in [ania, adam, bartek, basia, lena] {
      expect person.subjects(since) == ["Settled: Does Jagna survive the siege?"]
    }

    expect since.outgoing_calls("MAIL").size == 5
    for option in ["She dies", "She lives"] { expect since.places_reached(option) == [] }
    outcome = ewa.outcome()
    expect (outcome.winner(), outcome.tally.votes(:a), outcome.tally.votes(:b)) == (some(:a), 3, 1)
    expect (outcome.tally.changed_minds(), outcome.closed_at) == (1, instant(march(8, "17:00")))
  })
}

test "a side whose only writer is disabled holds the dispute, until the lead sets a new deadline" {
  play(() => {
    lena = posted(first_week())
    (ania, ewa) = (lena.recruit("Ania", :a), lena.newcomer("Ewa"))
    the_admin().disable(lena.recruit("Bartek", :b))
    wait_past(march(3, "17:00"))
    since = checkpoint()
    wait(15m)
    expect lena.room().to_do == [:end_hold]
    expect lena.mailed_prompts(since) == ["It's held, so move it on or set a new deadline"]
    expect since.places_reached("She lives") == []
    hold = Hold { deadline: :sides, reasons: [:no_writer(:b)] }
    expect (ania.room().hold, ania.room().schedule) == (some(hold), Schedule {})

    ewa.take_side(:b)
    lena.schedule(Schedule {})
    expect (ania.room().stage, ania.room().hold) == (:choosing, some(hold))
    lena.schedule(Schedule { sides: march(3, "19:15") })
    expect (ania.room().stage, ania.room().hold) == (:choosing, none)
    wait_past(march(3, "19:15"))
    expect ania.room().stage is :reviewing
  })
}

test "a side can't win by never reviewing" {
  play(() => {
    Studio { lena, ania, bartek, .. } =
      unreviewed_since(instant(each(march(6, "17:00"), march(7, "16:59"))))
    expect ania.room().hold == Hold { deadline: :voting, reasons: [:owes_reviews(:b)] }
    expect (lena.room().stage, lena.room().outcome) == (:voting, none)
    bartek.accept(ania)
    ania.vote(:a)
    expect ania.room().hold is not none
    lena.close_vote()
    expect lena.outcome().tally.counted() == 3 and lena.room().hold is none
  })
}

test "a summary from the last 24 hours doesn't hold up the close" {
  play(() => {
    lena = unreviewed_since(instant(each(march(7, "18:00"), march(7, "17:01")))).lena
    expect lena.outcome().tally.counted() == 2 and lena.room().stage is :settled
  })
}

test "a hold gives every reason" {
  play(() => {
    lena = under_review().lena
    lena.schedule(closing_on_the_8th())
    lena.open_vote()
    empty = lena.post(companion(), first_week())

    wait_past(march(8, "17:00"))
    expect lena.room().hold?.reasons == [:no_ballot, :owes_reviews(:a), :owes_reviews(:b)]
    expect empty.room().hold?.reasons == [:no_writer(:a), :no_writer(:b)]
  })
}

test "a returned summary isn't owed a review, and a ballot that's been given up doesn't count" {
  play(() => {
    Studio { lena, ania, bartek, .. } = vote_open()
    lena.schedule(closing_on_the_8th())
    ania.vote(:a)
    ania.write("Other words.")
    bartek.send_back(ania, "Too thin.")
    wait_past(march(8, "17:00"))
    expect lena.room().hold?.reasons == [:no_ballot]
  })
}

test "a vote that arrives after its deadline isn't counted, even if the server was down" {
  play(() => {
    (lena, ania, adam, bartek) = three_ballots()
    ania.vote(:a)
    bartek.vote(:b)
    late = adam.voting(:a)
    wait_until(march(8, "16:50"))
    kill()
    wait_until(march(8, "18:00"))
    start([])
    expect adam.send(late) fails e and e.message == "The vote has closed."
    outcome = lena.outcome()
    expect (outcome.tally.votes(:a), outcome.tally.votes(:b)) == (1, 1)
    expect outcome.closed_at == instant(march(8, "17:00"))
    expect (lena.room().stage, lena.room().to_do) == (:tied, [:break_tie])
  })
}

test "deadlines that came while the server was down are taken in order" {
  play(() => {
    lena = sides_taken().lena
    lena.schedule(first_week())
    kill()
    wait_until(march(9, "09:00"))
    start([])
    wait(1s)
    expect (lena.room().stage, lena.room().hold?.reasons) == (:voting, some([:no_ballot]))
  })
}

// After `move_clock`, the timekeeper takes a second or two to notice.
test "nothing gets in between a deadline and what it does" {
  play(() => {
    lena = posted(first_week())
    (ania, bartek, ewa) =
      (lena.recruit("Ania", :a), lena.recruit("Bartek", :b), lena.newcomer("Ewa"))
    admin = the_admin()
    late = [
      ewa.new_call(ewa.taking_side(:a)),
      bartek.new_call(bartek.leaving()),
      ania.new_call(ania.writing("Their case.")),
      lena.new_call(lena.scheduling(Schedule {})),
      lena.new_call(Server.leading.withdraw(lena.dispute_id)),
      admin.new_call(Server.people.set_disabled(bartek.user_id, true)),
    ]

    move_clock(instant(march(3, "17:00")) - server_time())
    expect late.map(call => call.send().status()) == List.filled(late.size, 503)
    wait(3s)
    expect (lena.room().stage, lena.room().writers.size) == (:reviewing, 2)
  })
}

test "a press that's put off by a deadline goes through if the dispute is held" with test_tabs {
  play(() => {
    lena = posted(first_week())
    tab = lena.newcomer("Ewa").open()
    move_clock(instant(march(3, "17:00")) - server_time())
    tab.click("Side with “She lives”")
    wait(10s)
    expect lena.room().hold?.reasons == [:no_writer(:a), :no_writer(:b)]
    expect lena.room().writers.map(it => it.name) == ["Ewa"]
  })
}

test "a deadline outlasts an early move, its lead's leaving and a takeover" {
  play(() => {
    Studio { lena, ania, adam, bartek, basia } = under_review()
    lena.schedule(Schedule { ..first_week(), sides: none })
    wait_until(march(4, "17:00"))
    lena.open_vote()
    the_admin().disable(lena)
    if each(false, true) {
      joined("Marek", :lead).send(Server.takeover.take_over(lena.dispute_id))
    }

    for (writer, reviewer) in [(ania, bartek), (adam, bartek), (bartek, ania), (basia, ania)] {
      reviewer.accept(writer)
      writer.vote(:b)
    }

    wait_until(march(8, "16:59"))
    expect (ania.room().stage, ania.room().hold) == (:voting, none)
    wait_past(march(8, "17:00"))
    expect ania.outcome().tally.votes(:b) == 4
  })
}

test "a dispute that hasn't reached a deadline's stage is held, and a takeover doesn't end that" {
  play(() => {
    Studio { lena, ania, .. } = under_review()
    lena.schedule(closing_on_the_8th())
    wait_past(march(8, "17:00"))
    the_admin().disable(lena)
    marek = lena.newcomer("Marek", :lead)
    marek.send(Server.takeover.take_over(lena.dispute_id))
    expect ania.room().hold == Hold { deadline: :voting, reasons: [:stage_not_reached] }
    expect ania.room().stage is :reviewing
    if each(true, false) { marek.open_vote() } else { marek.withdraw() }
    expect ania.room().hold is none
  })
}

test "a dispute that's withdrawn during the vote is never counted or reminded of" {
  play(() => {
    Studio { lena, ania, .. } = vote_open()
    lena.schedule(closing_on_the_8th())
    ania.vote(:a)
    lena.withdraw()
    wait(1m)
    since = checkpoint()
    wait_past(march(8, "17:00"))
    expect since.outgoing_calls("MAIL").is_empty()
    expect (ania.room().stage, ania.room().outcome, ania.room().hold) == (:withdrawn, none, none)
  })
}

test "votes that race their deadline are either counted or refused" {
  play(() => {
    Studio { lena, ania, adam, bartek, basia } = vote_open()
    lena.schedule(Schedule { voting: march(1, "12:00") })
    basia.vote(:b)
    votes = [ania, adam, bartek].map(it => it.new_call(it.voting(:a)))
    deadline = instant(march(1, "12:00"))
    wait(deadline - 10s - server_time())
    wait(deadline - 100ms - server_time())
    simulate(only: [], () => {
      statuses = tasks.map_index(3, i => {
        wait(100ms * i - 1ms * (i % 2))
        votes[i].send().status()
      })

      wait(1s)
      tally = lena.outcome().tally
      expect (tally.votes(:a), tally.votes(:b)) == (statuses.count(it => it == 200), 1)
      expect statuses[2] is 403 | 503
    })
  })
}

test "a deadline closes the vote and everyone is told, even if the server crashes meanwhile" {
  play(() => {
    Studio { lena, ania, .. } = vote_open()
    lena.schedule(Schedule { voting: march(1, "12:00") })
    ania.vote(:b)
    wait(instant(march(1, "12:00")) - 1s - server_time())
    since = checkpoint()
    simulate(() => wait(3s))
    wait(1h)
    outcome = lena.outcome()
    expect (outcome.winner(), outcome.closed_at) == (some(:b), instant(march(1, "12:00")))
    for person in [lena, ania] {
      expect Set.of(person.subjects(since))
        == Set.of([Text("Settled: Does Jagna survive the siege?")])
    }
  })
}
