import random
import test_tabs { css }
import server/scenarios
import ./main { play }
import ./studio { Actor, Studio, sides_taken }

with scenarios, test_tabs

// The most paragraphs that fit, with their letters drawn afresh for each seed.
fn one_letter_paragraphs(seed: Int) -> Text {
  var rng = random.new(u64(seed))
  List.filled_by(1_333, _ => "{Char(u8(97 + rng.below(26)))}").join("\n\n")
}

fn element_count(reader: Actor) -> Int { reader.open().count(css("*")) }

test "four writers' 50 wordings of one-letter paragraphs add nothing to their reviewers' pages" {
  set_time_limit(2m)
  play(() => {
    Studio { lena, ania, adam, bartek, .. } = sides_taken()
    allies = [ania, adam, lena.recruit("Ala", :a), lena.recruit("Artur", :a)]
    lena.open_review()
    for writer in allies {
      for text in ["First.", "Second."] { writer.write(text) }
    }

    at_first = [bartek, lena].map(reader => element_count(reader))
    for i, writer in allies {
      for number in 3..=50 { writer.write(one_letter_paragraphs(i * 100 + number)) }
    }

    expect [bartek, lena].map(reader => element_count(reader)) == at_first
  })
}
