import test_tabs { BrowserTab, css }
import server/scenarios { wait }
import ../share/proposal { PlotOption, Proposal, Side }
import ./helpers/studio { Studio, companion, sides_taken, vote_open }
import ./main { play }

with scenarios

test "the canon lists what's over, with its decision and figures, and can be searched"
    with test_tabs {
  play(() => {
    Studio { lena, ania, adam, bartek, basia } = vote_open()
    tab = ania.open_tab("/canon")
    expect tab.is_visible("Nothing is settled yet")

    for writer in [ania, bartek, basia] { writer.vote(:b) }
    adam.vote(:a)
    lena.close_vote()
    wait(1m)
    lena.post(proposal_of("Who burned the młyn?", "Jan", "Ola")).withdraw()
    _ = lena.post(Proposal { ..companion(), question: "Still open?" })

    tab.reload()
    expect tab.texts(css(".row-link")) == ["Who burned the młyn?", "Does Jagna survive the siege?"]
    expect tab.is_visible("Withdrawn")
    tab.type(css("input[type=search]"), "lives")
    wait(1s)
    expect tab.texts(css("tbody td")) == [
      "Does Jagna survive the siege?",
      "She lives over She dies",
      "3 to 1",
      "1",
      "Lena",
      "Mar 1, 2027",
    ]

    tab.click("Disputes")
    expect tab.texts(css(".dispute-card h3")) == ["Still open?"]
  })
}

test "a tie joins the canon once the lead has decided it" with test_tabs {
  play(() => {
    Studio { lena, ania, .. } = vote_open()
    lena.close_vote()
    expect ania.send(Server.canon.list()).is_empty()
    lena.break_tie(:a)
    tab = ania.open_tab("/canon")
    expect tab.is_visible("She dies") and tab.is_visible("0 to 0, lead's call")
  })
}

test "the first screen has the three votes that closed last" with test_tabs {
  play(() => {
    Studio { lena, ania, bartek, .. } = vote_open()
    for number in 1..=3 {
      lead = lena.post(Proposal { ..companion(), question: "Q{number}" })
      ania.in_dispute_of(lead).take_side(:a)
      bartek.in_dispute_of(lead).take_side(:b)
      lead.open_review()
      lead.open_vote()
      lead.close_vote()
      lead.break_tie(:a)
    }

    ania.vote(:b)
    lena.close_vote()
    tab = ania.open_tab("/")
    expect tab.texts(css(".settled a")) == ["Does Jagna survive the siege?", "Q3", "Q2"]
    expect tab.texts(css(".settled strong")) == ["She lives", "She dies", "She dies"]
    expect tab.texts(css(".settled small"))
      == ["1 mind changed", "0 minds changed", "0 minds changed"]
  })
}

fn proposal_of(question: Str, a: Str, b: Str) -> Proposal {
  Proposal { question, a: PlotOption { name: a }, b: PlotOption { name: b } }
}

// Has Lena post another dispute, which ends with these votes by Ania and Bartek. She picks B in a
// tie.
fn decide(studio: Studio, proposal: Proposal, votes: [Side]) {
  lead = studio.lena.post(proposal)
  (ania, bartek) = (studio.ania.in_dispute_of(lead), studio.bartek.in_dispute_of(lead))
  ania.take_side(:a)
  bartek.take_side(:b)
  lead.open_review()
  lead.open_vote()
  for i, (writer, reviewer) in [(ania, bartek), (bartek, ania)] {
    writer.write("A wording.")
    reviewer.accept(writer)
    writer.vote(votes[i])
  }

  lead.close_vote()
  if votes[0] != votes[1] { lead.break_tie(:b) }
}

// Returns the questions that a search finds.
fn search(tab: BrowserTab, words: Str) -> List<Text> {
  tab.type(css("input[type=search]"), words)
  wait(1s)
  tab.texts(css(".row-link"))
}

const siege = "Does Jagna survive the siege?"
const mill = "Who burned the mill?"
const king = "Is the king a fraud?"

// The canon once the first of those has been won, the second tied and the third withdrawn.
fn three_endings() -> BrowserTab {
  studio = vote_open()
  for writer in [studio.ania, studio.bartek, studio.basia] { writer.vote(:b) }
  studio.adam.vote(:a)
  studio.lena.close_vote()
  decide(studio, proposal_of(mill, "The miller", "The abbot"), [:a, :b])
  studio.lena.post(proposal_of(king, "Impostor", "True heir")).withdraw()
  studio.ania.open_tab("/canon")
}

test "a search finds a row by either option or by how it ended, but not by a pitch" with test_tabs {
  play(() => {
    tab = three_endings()
    for (question, searches) in [
      (siege, ["She dies", "She lives", "Jagna"]),
      (mill, ["miller", "lead's call", "abbot"]),
      (king, ["Withdrawn", "Impostor", "true heir"]),
    ] {
      for words in searches { expect (words, search(tab, words)) == (words, [question]) }
    }

    for words in ["rubble", "morning", "wording"] { expect search(tab, words).is_empty() }
    for words in ["Lena", "Mar 1, 2027"] { expect search(tab, words).size == 3 }
  })
}

test "a row shows both options on a phone, even with the longest names" with test_tabs {
  play(() => {
    (studio, a, b) = (sides_taken(), "ż".repeat(80), "w".repeat(80))
    decide(studio, proposal_of(mill, a, b), [:a, :b])
    studio.lena.post(proposal_of(king, a, b)).withdraw()
    tab = studio.ania.open_tab("/canon")
    tab.resize(320, 640)
    expect tab.texts(css(".decision")) == ["Withdrawn {a} or {b}", "{b} over {a}"]
    expect tab.bounding_boxes(css(".decision > *")).all(it => 0 <= it.x and it.x + it.width <= 320)
    expect not tab.overflows_horizontally(css("html, .decision"))
  })
}

type Ending = won_by(Side) | tied | withdrawn

// No name is part of another, or of anything else in a row.
const names: List<Text> = ["Żmija", "The Hollow Crown", "d'Arc (again)", "Gołąb & syn", "1410"]

test "however a dispute ends, its row names both options, and any name or word in it finds it" (
  ending: Ending,
  picks: (u8, u8),
) with test_tabs {
  set_time_limit(2m)
  play(() => {
    first = Int(picks.0) % names.size
    (a, b) = (names[first], names[(first + 1 + Int(picks.1) % (names.size - 1)) % names.size])
    (studio, proposal) = (sides_taken(), proposal_of(mill, a, b))
    match ending {
      :won_by(side) => decide(studio, proposal, [side, side])
      :tied => decide(studio, proposal, [:a, :b])
      :withdrawn => studio.lena.post(proposal).withdraw()
    }

    tab = studio.ania.open_tab("/canon")
    row = tab.texts(css("tbody td")).join(" ")
    expect row.contains(a) and row.contains(b)
    expect tab.texts(css("tbody strong")) == match ending {
      :won_by(:a) => [a]
      :won_by(:b) | :tied => [b]
      :withdrawn => []
    }

    // The score isn't searched, and nor are the words that only join two names.
    shown = row.replace(",", "")
      .split(' ')
      .list()
      .filter(it => it.size > 1 and it is not "to" | "or" | "over")
      .map(it => Text(it))
    for words in [a, b] + shown { expect (words, search(tab, words)) == (words, [mill]) }

    // What it doesn't show doesn't find it.
    for words in names + ["Withdrawn", "lead's call"] {
      expect (words, search(tab, words).is_empty()) == (words, not row.contains(words))
    }
  })
}
