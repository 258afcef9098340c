// Closing a vote, and what it comes to.
import tasks
import test_tabs { css }
import server/scenarios { kill, start, wait }
import ./helpers/studio { Studio, posted, under_review, vote_open }
import ./main { play }

with scenarios

test "the lead closes the vote, and everyone sees who won and how many changed their minds"
    with test_tabs {
  play(() => {
    Studio { lena, ania, adam, bartek, .. } = vote_open()
    ania.vote(:b)
    adam.vote(:a)
    bartek.vote(:b)
    tab = lena.open()
    expect tab.is_visible("Ballots cast: 3 of 4 earned.")
    tab.click("Close the vote")
    expect tab.has_text(css("dialog"), "3 ballots will count. This leaves out Basia.")
    tab.click("Close and count")

    kill()
    start([])
    onlooker = lena.newcomer("Ewa").open()
    expect onlooker.texts(css(".decision .option-name")) == ["She lives"]
    expect onlooker.is_visible("Won the vote, 2 to 1.")
    expect onlooker.texts(css(".stats dd")) == ["1", "3 of 4"]
    expect onlooker.texts(css(".started strong")) == ["2", "2"]
    expect onlooker.texts(css(".voted strong")) == ["1", "1", "2"]
    expect onlooker.texts(css(".moved")) == ["1 writer moved from “She dies” to “She lives”."]
    expect onlooker.attribute(css("path.switched"), "d")
      == "M0 37 C50 37 50 186 100 186 V223 C50 223 50 74 0 74 Z"
    expect onlooker.texts(css(".roster .badge")) == ["Voted", "Voted", "Voted", "Didn't vote"]
    onlooker.click("Summaries")
    expect onlooker.count(css(".summary-text")) == 4
    expect lena.break_tie(:a) fails e and e.message == "This dispute has been settled."
  })
}

test "a ballot whose summary was reworded counts only if the new wording is accepted"
    with test_tabs {
  play(() => {
    Studio { lena, ania, adam, basia, .. } = vote_open()
    for writer in [ania, adam] {
      writer.vote(:b)
      writer.write("Second thoughts.")
    }

    basia.accept(adam)
    lena.close_vote()
    tab = ania.open()
    expect tab.is_visible("Won the vote, 1 to 0.")
      and tab.texts(css(".stats dd")) == ["1", "1 of 4"]
    expect tab.texts(css(".roster .badge"))[..2] == ["Voted", "Not counted"]
  })
}

test "the drawing tells the sides apart when they began uneven" with test_tabs {
  play(() => {
    lena = posted()
    (ania, _, bartek) =
      (lena.recruit("Ania", :a), lena.recruit("Adam", :a), lena.recruit("Bartek", :b))
    bartek.write("The siege has to cost something.")
    lena.open_review()
    ania.accept(bartek)
    lena.open_vote()
    bartek.vote(:a)
    lena.close_vote()

    tab = ania.open()
    expect tab.texts(css(".started strong")) == ["2", "1"]
    expect tab.texts(css(".voted strong")) == ["1", "2", "0"]
    expect tab.texts(css(".moved")) == ["1 writer moved from “She lives” to “She dies”."]
  })
}

test "a tie goes to the lead, once" with test_tabs {
  play(() => {
    Studio { lena, ania, bartek, .. } = vote_open()
    ania.vote(:b)
    bartek.vote(:a)
    expect lena.break_tie(:a) fails e and e.message == "There's no tie to break."
    lena.close_vote()
    writer = ania.open()
    expect writer.is_visible("The vote was 1 to 1, so Lena decides.")
      and not writer.is_visible("Settle it")
    expect ania.break_tie(:a) fails e and e.kind is :forbidden

    tab = lena.open()
    tab.click(css("input[value=b]"))
    tab.type("Tell the room why (optional)", "Act 3 needs her.")
    tab.click("Settle it")
    expect tab.texts(css(".decision .option-name")) == ["She lives"]
    expect tab.is_visible("Chosen by Lena, after a tie of 1 to 1.")
      and tab.is_visible("Act 3 needs her.")
    expect tab.texts(css(".stats dd")) == ["2", "2 of 4"]
    expect lena.break_tie(:a) fails e and e.message == "This dispute has been settled."
  })
}

test "a vote with no ballots is a tie, and nothing can be added to it once it has closed" {
  play(() => {
    Studio { lena, ania, adam, bartek, .. } = under_review()
    bartek.accept(ania)
    expect lena.close_vote() fails e and e.message == "The vote hasn't opened yet."
    lena.open_vote()
    lena.close_vote()
    expect lena.room().stage is :tied and lena.outcome().tally.counted() == 0

    closed = "The vote has closed."
    expect ania.vote(:a) fails e and e.message == closed
    expect ania.write("Too late.") fails e and e.message == closed
    expect bartek.accept(adam) fails e and e.message == closed
    expect lena.withdraw() fails e and e.message == closed
  })
}

test "a vote doesn't close if someone has earned a ballot since the lead looked" {
  play(() => {
    Studio { lena, ania, bartek, .. } = under_review()
    lena.open_vote()
    closing = lena.closing()
    bartek.accept(ania)
    expect lena.send(closing) fails e and e.message.contains("The turnout has just changed")
  })
}

test "a change of vote that races the close is either counted or refused" {
  play(() => {
    Studio { lena, ania, adam, .. } = vote_open()
    for writer in [ania, adam] { writer.vote(:a) }
    (closing, switching) = (lena.closing(), ania.voting(:b))
    simulate(only: [], () => {
      replies = tasks.map_index(3, i => match i {
        0 => lena.post_call(closing)
        1 => ania.post_call(switching)
        else => adam.post_call(switching)
      })

      expect replies[0].status() == 200
      switched = replies[1..].count(reply => reply.status() == 200)
      tally = lena.outcome().tally
      expect (tally.votes(:a), tally.votes(:b)) == (2 - switched, switched)
    })
  })
}

test "a vote is counted once, even if the server crashes or its disk fails" {
  play(() => {
    Studio { lena, ania, .. } = vote_open()
    (same_call, voting) = (ania.client.with_header("idempotency-key", "k1"), ania.voting(:b))
    _ = simulate(() => same_call.post_call(voting))
    same_call.send(voting)
    lena.close_vote()
    tally = lena.outcome().tally
    expect (tally.votes(:a), tally.votes(:b), tally.changed_minds()) == (0, 1, 1)
  })
}

test "an open screen goes to the result, or leaves the ballot if the vote is withdrawn"
    with test_tabs {
  play(() => {
    Studio { lena, ania, .. } = vote_open()
    ania.vote(:a)
    tab = ania.open()
    if each(true, false) {
      tab.click("Summaries")
      lena.close_vote()
      wait(15s)
      expect tab.is_visible("Won the vote, 1 to 0.")
    } else {
      lena.withdraw()
      wait(15s)
      expect tab.count(css(".ballot")) == 0 and ania.room().outcome is none
    }
  })
}

test "a vote doesn't close if the lead was told that someone else would be left out"
    with test_tabs {
  play(() => {
    Studio { lena, ania, adam, bartek, .. } = vote_open()
    ania.vote(:a)
    bartek.vote(:b)
    bartek.write("Second thoughts.")
    tab = lena.open()
    tab.click("Close the vote")
    expect tab.has_text(css("dialog"), "1 ballot will count. This leaves out Adam, Bartek, Basia.")

    // The totals stay as they were, but the one ballot is now Bartek's.
    ania.write("Second thoughts.")
    adam.accept(bartek)
    wait(15s)
    tab.click("Close and count")
    expect lena.room().stage is :voting
    expect tab.has_text(css("body"), "The turnout has just changed")
  })
}
