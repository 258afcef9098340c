import tasks
import test_tabs { css }
import server/scenarios { wait }
import ./helpers/studio { Studio, sides_taken, under_review }
import ./main { play }

with scenarios

const reworded = "This summary has been reworded since you read it. Read the new wording first."

test "a summary is returned, reworded and accepted, which earns a ballot" with test_tabs {
  play(() => {
    Studio { ania, bartek, .. } = under_review()
    (writer, opponent) = (ania.open(), bartek.open())
    opponent.click("Return with a note: Ania's summary")
    opponent.type("What does Ania miss or get wrong?", " ")
    opponent.click("Return it")
    expect opponent.is_visible("Say what's missing, in up to 2,000 characters.")
    opponent.type("What does Ania miss or get wrong?", "It's about her guilt.")
    opponent.click("Return it")
    expect not opponent.is_visible("Return with a note: Ania's summary")

    wait(15s)
    expect writer.texts(css(".my-summary .note *"))
      == ["Returned by Bartek", "It's about her guilt."]
    writer.click("Reword")
    writer.type("Their case, in your words", "She has to live with it.")
    writer.click("Send for review")
    expect writer.texts(css(".my-summary .badge")) == ["Awaiting review"]

    opponent.reload()
    opponent.click("Accept as fair: Ania's summary")
    wait(15s)
    expect writer.texts(css(".my-summary .accepted")) == ["Accepted as fair by Bartek"]
    expect writer.texts(css(".my-summary .badge")) == ["Ballot earned"]
  })
}

test "everyone sees who has earned a ballot" with test_tabs {
  play(() => {
    Studio { lena, ania, adam, bartek, .. } = sides_taken()
    for writer in [ania, adam, bartek] { writer.write("A summary.") }
    ewa = lena.newcomer("Ewa")
    lena.open_review()
    bartek.accept(ania)
    ania.send_back(bartek, "Too thin.")

    tab = ewa.open()
    expect tab.texts(css(".roster .earned")) == ["1 of 4 earned"]
    expect tab.attribute(css("progress"), "max") == "4"
    expect tab.attribute(css("progress"), "value") == "1"
    expect tab.texts(css(".roster .name")) == ["Adam", "Ania", "Bartek", "Basia"]
    expect tab.texts(css(".roster .badge"))
      == ["Awaiting review", "Ballot earned", "Returned", "No summary"]
  })
}

test "only an opponent reviews, and only once sides are locked" with test_tabs {
  play(() => {
    Studio { lena, ania, adam, bartek, .. } = sides_taken()
    ania.write("A summary.")
    expect bartek.accept(ania) fails e
      and e.message == "Reviews start when the lead locks the sides."

    lena.open_review()
    for other in [ania, adam, lena.newcomer("Ewa"), lena] {
      expect other.accept(ania) fails e and e.kind is :forbidden
      expect other.send_back(ania, "No.") fails e and e.kind is :forbidden
      expect not other.open().is_visible("Accept as fair: Ania's summary")
    }

    expect lena.sees(ania).standing is :waiting
  })
}

test "a review of outdated wording is refused, even if the words have come back" {
  play(() => {
    Studio { ania, bartek, .. } = under_review()
    accepting = bartek.accepting(ania)
    returning = Server.reviews.send_back(ania.dispute_id, ania.user_id, ania.reading(), "No.")
    for text in ["They're sentimental.", "Ania's first wording."] {
      ania.write(text)
      expect bartek.send(accepting) fails e and e.message == reworded
      expect bartek.send(returning) fails e and e.message == reworded
    }

    expect bartek.sees(ania).standing is :waiting
  })
}

test "Accept is stopped once if the wording has changed on the screen" with test_tabs {
  play(() => {
    Studio { ania, bartek, .. } = under_review()
    tab = bartek.open()
    ania.write("They're sentimental.")
    wait(15s)
    tab.click("Accept as fair: Ania's summary")
    expect tab.has_text(css("body"), "has changed since")
    expect bartek.sees(ania).standing is :waiting
    tab.click("Accept as fair: Ania's summary")
    expect bartek.sees(ania).standing is :earned
  })
}

test "only rewording takes an acceptance away, and never by surprise" {
  play(() => {
    Studio { ania, bartek, basia, .. } = under_review()
    begun_before_acceptance = ania.writing("Second thoughts.")
    bartek.send_back(ania, "Too thin.")
    expect bartek.send_back(ania, "Really.") fails e
      and e.message == "You've already returned this wording."
    basia.accept(ania)
    expect basia.send_back(ania, "Wait.") fails e
      and e.message == "This summary has already been accepted."
    expect ania.send(begun_before_acceptance) fails e
      and e.message.contains("has just been accepted")
    ania.write("Ania's first wording. ")
    expect ania.sees(ania).standing is :earned

    ania.write("Second thoughts.")
    expect ania.sees(ania).standing is :waiting
  })
}

test "of a rewording and two acceptances at the same time, exactly one goes through" {
  play(() => {
    Studio { ania, bartek, basia, .. } = under_review()
    (rewording, accepting) = (ania.writing("They're sentimental."), bartek.accepting(ania))
    simulate(only: [], () => {
      replies = tasks.map_index(3, i => match i {
        0 => ania.post_call(rewording)
        1 => bartek.post_call(accepting)
        else => basia.post_call(accepting)
      })

      expect replies.count(reply => reply.status() == 200) == 1
      expect (ania.sees(ania).standing is :earned) == (replies[0].status() != 200)
    })
  })
}

test "Accept is stopped once if the wording changed during a look at the cases" with test_tabs {
  play(() => {
    Studio { ania, bartek, .. } = under_review()
    tab = bartek.open()
    tab.click("The two cases")
    ania.write("They're sentimental.")
    wait(15s)
    tab.click("Summaries")
    tab.click("Accept as fair: Ania's summary")
    expect bartek.sees(ania).standing is :waiting
    tab.click("Accept as fair: Ania's summary")
    expect bartek.sees(ania).standing is :earned
  })
}
