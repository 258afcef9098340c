import test_tabs { css }
import server/scenarios { wait }
import server/two_worlds
import ./helpers/actor { Actor, clients_of, the_admin, visitor }
import ./helpers/studio { Studio, sides_taken }
import ./main { play }
import ./reviews { Reading }
import ./room

with scenarios

test "a writer drafts a summary, and their opponents read it once sides lock" with test_tabs {
  play(() => {
    Studio { lena, ania, adam, bartek, .. } = sides_taken()
    _ = bartek.send(Server.stances.argue(lena.dispute_id, :b, Edit.of("", "She wants to die.")))
    tab = ania.open()
    tab.click("Summaries")
    expect tab.texts(css(".my-summary details p"))
      == ["She's pulled from the rubble.", "She wants to die."]
    expect tab.texts(css(".my-summary .option-name")) == ["She lives"]
    tab.type("Their case, in your words", "Living is the harder story.")
    tab.click("Save draft")
    expect tab.texts(css(".summary-text")) == ["Living is the harder story."]
    expect bartek.wordings_of(ania).is_empty()

    lena.open_review()
    opponent = bartek.open()
    expect opponent.texts(css(".summaries h2")) == ["How its opponents put “She lives”"]
    expect opponent.texts(css(".summary-text")) == ["Living is the harder story."]
    expect lena.open().texts(css(".summary-text")) == ["Living is the harder story."]
    expect adam.open().count(css(".summary-text")) == 0
  })
}

test "only the wordings since the lock are kept, and the page shows what changed" with test_tabs {
  play(() => {
    Studio { lena, ania, bartek, .. } = sides_taken()
    ania.write("A private first try.")
    ania.write("They like her.")
    lena.open_review()
    ania.write("They need her.")
    ania.write("  They need her.\n")
    expect bartek.wordings_of(ania).map(it => it.text) == ["They like her.", "They need her."]

    tab = bartek.open()
    tab.click("What changed over 2 wordings")
    expect tab.texts(css("del")) == ["like"] and tab.texts(css("ins")) == ["need"]
  })
}

test "a summary needs words and a side, and goes when its writer changes sides" {
  play(() => {
    Studio { lena, ania, adam, .. } = sides_taken()
    expect ania.write(" \n ") fails e and e.message == "Write your summary first."
    for outsider in [lena.newcomer("Ewa"), lena] {
      writing = Server.summaries.write(lena.dispute_id, :a, Seen.of(false), Edit.of("", "Hm."))
      expect outsider.send(writing) fails e and e.kind is :forbidden
    }

    begun_on_side_a = ania.writing("Living is harder.")
    ania.write("Living is harder.")
    ania.take_side(:b)
    expect ania.wordings_of(ania).is_empty()
    expect ania.send(begun_on_side_a) fails e and e.message.contains("You've changed sides")

    adam.write("Living is harder.")
    adam.leave()
    adam.take_side(:b)
    expect adam.wordings_of(adam).is_empty()
  })
}

test "a rewording is saved once, whatever the network does" with test_tabs {
  play(() => {
    Studio { lena, ania, .. } = sides_taken()
    ania.write("They like her.")
    lena.open_review()
    tab = ania.open()
    tab.click("Reword")
    tab.type("Their case, in your words", "They need her.")
    tab.set_network(each(:lost_request(1), :lost_reply(1), :repeat(5s)))
    tab.click("Send for review")
    wait(45s)
    expect ania.wordings_of(ania).size == 2 and tab.is_visible("Reword")
  })
}

// Ania writes one of two summaries, after Lena has locked the sides or not, and then Lena withdraws
// the dispute or doesn't. Nobody who may not read the summary can tell which it was.
fn keeps_summary_secret(is_locked: Bool, is_withdrawn: Bool) {
  two_worlds.run(play, worlds => {
    Studio { lena, ania, adam, bartek, .. } = sides_taken()
    var outsiders: List<Actor> = [adam, lena.newcomer("Ewa"), the_admin(), visitor()]
    if is_locked { lena.open_review() }
    if is_withdrawn or not is_locked { outsiders.extend([bartek, lena]) }
    (first, second) = (ania.writing("They like her."), ania.writing("They need her."))
    _ = worlds.secretly_either(
      owner: ania.client,
      outsiders: clients_of(outsiders),
      () => ania.post_call(first),
      () => ania.post_call(second),
    )

    if is_withdrawn { lena.withdraw() }
    guess = Seen.of(Reading { number: 1, text: "They like her." })
    for outsider in outsiders {
      outsider.try_edits(lena.dispute_id)
      outsider.try_history(ania)
      _ = outsider.post_call(Server.reviews.accept(lena.dispute_id, ania.user_id, guess))
      _ = outsider.post_call(Server.reviews.send_back(lena.dispute_id, ania.user_id, guess, "No."))
    }
  })
}

test "nobody else can tell what a draft says, not even the lead or an admin" {
  set_time_limit(10m)
  keeps_summary_secret(is_locked: false, is_withdrawn: false)
}

test "an ally, an onlooker or an admin can't tell what's under review" {
  set_time_limit(10m)
  keeps_summary_secret(is_locked: true, is_withdrawn: false)
}

test "nobody else can tell what a summary in a withdrawn dispute says" {
  set_time_limit(10m)
  keeps_summary_secret(is_locked: each(false, true), is_withdrawn: true)
}

test "a writer who never stops rewording can't swell the dispute for everyone else" {
  play(() => {
    Studio { lena, ania, .. } = sides_taken()
    lena.open_review()
    for i in 0..150 {
      _ = ania.post_call(ania.writing("{i} {"word ".repeat(790)}"))
    }

    // The dispute's own reply has one wording, and the history stops growing at the limit.
    expect lena.post_call(Server.room.show(lena.dispute_id)).body.size < 7_000
    history = lena.wordings_of(ania)
    expect history.size == 50 and history.sum(it => it.text.size) < 250_000
  })
}

test "the longest summary, returned at every wording, still earns a ballot that counts"
    with test_tabs {
  set_time_limit(5m)
  play(() => {
    Studio { lena, ania, bartek, basia, .. } = sides_taken()
    for i in 0..60 { ania.write("Draft {i}.") }
    lena.open_review()
    for number in 2..=50 {
      expect ania.room().to_do.has(:reword_summary) == (number > 2)
      ania.write("{number.zero_pad(4)}{"ż".repeat(3_996)}")
      for opponent in [bartek, basia] { opponent.send_back(ania, "ż".repeat(2_000)) }
    }

    limit = "A summary can have only 50 wordings, so this one has to stand."
    expect ania.write("One more.") fails e and e.message == limit
    tab = ania.open()
    expect tab.is_visible(limit) and not tab.is_visible("Reword")
    expect not ania.room().to_do.has(:reword_summary)

    bartek.accept(ania)
    lena.open_vote()
    ania.vote(:b)
    lena.close_vote()
    expect lena.outcome().winner() == :b
  })
}
