import test_tabs { css }
import server/scenarios { wait }
import server/two_worlds
import ../share/outcome { Camp }
import ../share/proposal { Side }
import ./helpers/actor { clients_of, the_admin, visitor }
import ./helpers/studio { Studio, companion, posted, sides_taken, under_review, vote_open }
import ./main { play }

with scenarios

test "the lead opens the vote, and a writer votes and changes their vote" with test_tabs {
  play(() => {
    Studio { lena, ania, bartek, .. } = under_review()
    bartek.accept(ania)
    expect ania.vote(:a) fails e and e.message == "The vote hasn't opened yet."
    lena.open().click("Open the vote")

    tab = ania.open()
    tab.click("Vote for “She dies”")
    tab.click("Vote for “She lives”")
    expect tab.texts(css("[aria-pressed=true] .option-name")) == ["She lives"]
    expect tab.is_visible("You voted for “She lives”. You can change that until the vote closes.")
    expect tab.texts(css(".choice.side-a small")) == ["You started here"]
    expect bartek.open().texts(css(".roster .badge"))
      == ["Awaiting review", "Voted", "Awaiting review", "Awaiting review"]
  })
}

test "the vote opens only once, and only after the sides lock" {
  play(() => {
    lena = sides_taken().lena
    expect lena.open_vote() fails e and e.message == "The sides have to be locked first."
    lena.open_review()
    lena.open_vote()
    expect lena.open_vote() fails e and e.message == "The vote is already open."
  })
}

test "nobody votes without a ballot, which can still be earned during the vote" with test_tabs {
  play(() => {
    Studio { lena, ania, bartek, .. } = under_review()
    lena.open_vote()
    for person in [ania, lena.newcomer("Ewa"), lena] {
      expect person.vote(:a) fails e and e.kind is :forbidden
      tab = person.open()
      tab.click("The vote")
      expect tab.is_disabled("Vote for “She dies”")
    }

    bartek.accept(ania)
    ania.vote(:a)
  })
}

test "a writer who rewords after voting is told that their vote is on hold" with test_tabs {
  play(() => {
    Studio { ania, basia, .. } = vote_open()
    ania.vote(:b)
    ania.write("Second thoughts.")
    expect ania.vote(:a) fails e and e.message.contains("accepted your current summary")
    tab = ania.open()
    tab.click("The vote")
    expect tab.has_text(css(".ballot"), "won't count until your new wording is accepted")
    expect tab.texts(css(".roster .badge"))[1] == "Vote on hold"

    basia.accept(ania)
    wait(15s)
    expect tab.texts(css(".roster .badge"))[1] == "Voted"
  })
}

test "nobody can tell how a writer has voted, not even the lead or an admin" {
  set_time_limit(10m)
  two_worlds.run(play, worlds => {
    Studio { lena, ania, bartek, .. } = vote_open()
    (for_a, for_b) = (ania.voting(:a), ania.voting(:b))
    outsiders = [lena, bartek, the_admin(), visitor()]
    _ = worlds.secretly_either(
      owner: ania.client,
      outsiders: clients_of(outsiders),
      () => ania.post_call(for_a),
      () => ania.post_call(for_b),
    )

    for outsider in outsiders {
      outsider.try_edits(lena.dispute_id)
      outsider.try_history(ania)
    }
  })
}

test "nobody can tell whether a vote was changed, or how often" {
  set_time_limit(10m)
  two_worlds.run(play, worlds => {
    Studio { lena, ania, bartek, .. } = vote_open()
    outsiders = [lena, bartek, the_admin()]
    _ = worlds.secretly_either(
      owner: ania.client,
      outsiders: clients_of(outsiders),
      () => ania.post_call(ania.voting(:a)),
      () => {
        for side in [Side.a, Side.b] { ania.vote(side) }
        ania.post_call(ania.voting(:a))
      },
    )

    // An id has a counter in it, which the changes mustn't have moved.
    _ = lena.post(companion())
    for outsider in outsiders {
      outsider.try_edits(lena.dispute_id)
      outsider.try_history(ania)
    }
  })
}

test "a result doesn't tell which of two allies changed their mind" {
  set_time_limit(10m)
  two_worlds.run(play, worlds => {
    // This is the smallest room that will do, since two_worlds can't hold a full one's replies.
    lena = posted()
    (ania, adam, bartek) =
      (lena.recruit("Ania", :a), lena.recruit("Adam", :a), lena.recruit("Bartek", :b))
    lena.open_review()
    lena.open_vote()
    for writer in [ania, adam] {
      writer.write("Guilt")
      bartek.accept(writer)
    }

    outsiders = [lena, bartek, the_admin()]
    (for_a, for_b) = (ania.voting(:a), ania.voting(:b))
    _ = worlds.secretly_either(
      owner: ania.client,
      outsiders: clients_of(outsiders),
      () => {
        adam.vote(:b)
        ania.post_call(for_a)
      },
      () => {
        adam.vote(:a)
        ania.post_call(for_b)
      },
    )

    lena.close_vote()
    for outsider in outsiders {
      outsider.try_edits(lena.dispute_id)
      outsider.try_history(ania)
    }
  })
}

// This is where the secrecy stops. If a result ever says less, the page and README.md can too.
test "a side of any size that votes as one is given away, as the ballot warns" with test_tabs {
  play(() => {
    lena = posted()
    (camp, bartek) =
      (List.filled_by(6, i => lena.recruit("Ania{i}", :a)), lena.recruit("Bartek", :b))
    lena.open_review()
    lena.open_vote()
    for writer in camp {
      writer.write("A summary.")
      bartek.accept(writer)
      writer.vote(:b)
    }

    expect camp[0].open().has_text(css(".ballot"), "if your side all votes one way, that gives")
    lena.close_vote()
    expect bartek.room().writers.count(it => it.side is :a and it.has_voted) == 6
    expect bartek.outcome().tally.a == Camp { stayed: 0, switched: 6, uncounted: 0 }
  })
}
