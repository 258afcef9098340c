import random
import test_tabs { BrowserTab, css }
import server/scenarios { wait }
import ./helpers/actor { Actor }
import ./helpers/studio { Studio, sides_taken, under_review }
import ./main { play }
import ./room

with scenarios, test_tabs

fn letter(edit rng: random.Rng) -> Text { "{Char(u8(97 + rng.below(26)))}" }

// The most paragraphs that fit, with their letters drawn afresh for each seed.
fn one_letter_paragraphs(seed: Int) -> Text {
  var rng = random.new(u64(seed))
  List.filled_by(1_333, _ => letter(edit rng)).join("\n\n")
}

fn element_count(reader: Actor) -> Int { reader.open().count(css("*")) }

test "four writers' 50 wordings of one-letter paragraphs add nothing to their reviewers' pages" {
  set_time_limit(2m)
  play(() => {
    Studio { lena, ania, adam, bartek, .. } = sides_taken()
    allies = [ania, adam, lena.recruit("Ala", :a), lena.recruit("Artur", :a)]
    lena.open_review()
    for writer in allies {
      for text in ["First.", "Second."] { writer.write(text) }
    }

    at_first = [bartek, lena].map(reader => element_count(reader))
    for i, writer in allies {
      for number in 3..=50 { writer.write(one_letter_paragraphs(i * 100 + number)) }
    }

    expect [bartek, lena].map(reader => element_count(reader)) == at_first
  })
}

test "a reviewer pages back to the first of 50 wordings, and then accepts the last" {
  play(() => {
    Studio { lena, ania, bartek, basia, .. } = sides_taken()
    lena.open_review()
    for number in 1..=50 {
      ania.write(one_letter_paragraphs(number))
      if number is 1 | 50 { basia.send_back(ania, "Not number {number}.") }
    }

    tab = bartek.open()
    tab.click("What changed over 50 wordings")
    expect numbers_shown(tab) == [50, 49, 48]
    expect tab.texts(css(".note .prose")) == ["Not number 50."]
    tab.click("Next page")
    expect numbers_shown(tab) == [47, 46, 45]
    tab.click(css(".history button", text: "17"))
    expect numbers_shown(tab) == [2, 1]
    expect tab.texts(css(".wording > .prose")) == [one_letter_paragraphs(1).replace("\n\n", " ")]
    expect tab.texts(css(".history .note .prose")) == ["Not number 1."]
    tab.click("Accept as fair: Ania's summary")
    expect bartek.sees(ania).standing is :earned
  })
}

fn numbers_shown(tab: BrowserTab) -> List<Int> {
  tab.texts(css(".wording > small")).filter_map(it => it.split(' ').list()[1].to_int())
}

test "an open history follows a rewording, and marks the changed word among many paragraphs" {
  play(() => {
    Studio { lena, ania, bartek, .. } = sides_taken()
    lena.open_review()
    filler = "And so on.\n".repeat(each(1, 300))
    for verb in ["like", "need"] { ania.write("{filler}They {verb} her.") }
    tab = bartek.open()
    tab.click("What changed over 2 wordings")
    ania.write("{filler}They fear her.")
    wait(5s)
    expect numbers_shown(tab) == [3, 2, 1]
    expect tab.texts(css("del")) == ["need", "like"] and tab.texts(css("ins")) == ["fear", "need"]
  })
}

test "a history has no page before its first or after its last" {
  play(() => {
    Studio { lena, ania, bartek, .. } = under_review()
    asking = Server.room.history(lena.dispute_id, ania.user_id, each(0, 2, u32.max_value()))
    expect bartek.send(asking).is_empty()
  })
}

// What a wording is made of, up to its limit.
table Piece | text: Str {
  word      | "x "
  line      | "x\n"
  paragraph | "x\n\n"
  blank     | "\n"
  sentence  | "Then x holds the gate alone, as x knew she would.\n"
}

data Shape { piece: Piece, is_full: Bool, is_returned: Bool }

type Shapes = List<Shape> where 2 <= it.size <= 12

// It begins and ends with its number, so that a test can find it.
fn wording_like(shape: Shape, number: Int) -> Text {
  var rng = random.new(u64(number))
  count = if shape.is_full { 3_980 / shape.piece.text.size } else { 3 }
  pieces = List.filled_by(count, _ => shape.piece.text.replace("x", letter(edit rng)))
  "Begin{number}z {pieces.join("")}End{number}z"
}

// Chromium draws about 15,000 elements a second.
const most_elements = 10_000

test "whatever a history holds, none of it comes unasked, and all of it comes in small parts" (
  shapes: Shapes,
) {
  set_time_limit(2m)
  play(() => {
    Studio { lena, ania, bartek, basia, .. } = sides_taken()
    lena.open_review()
    var earlier = List<Text>()
    for i, shape in shapes {
      ania.write(wording_like(shape, i + 1))
      if shape.is_returned { basia.send_back(ania, "Note{i + 1}z") }
      if i == shapes.size - 1 { break }
      earlier.extend(["Begin{i + 1}z", "End{i + 1}z"])
      if shape.is_returned { earlier.push("Note{i + 1}z") }
    }

    tab = bartek.open()
    received = tab.received_text()
    expect earlier.filter(it => received.contains(it)) == []

    tab.click("What changed over {shapes.size} wordings")
    loop {
      expect tab.count(css("*")) <= most_elements
      shown = tab.texts(css(".wording")).join(" ")
      earlier.retain(it => not shown.contains(it))
      if not tab.is_visible("Next page") or tab.is_disabled("Next page") { break }
      tab.click("Next page")
    }

    expect earlier == []
  })
}
