// Plays random votes against the real server, and against the brief's rules written out plainly.
// The model of all the rules is plain.tests. They're kept apart, so that no slip is in both.
import server/scenarios
import ../share/proposal { Side }
import ./helpers/studio { Studio, under_review }
import ./main { play }

// Writers 0 and 1 start on side A, and 2 and 3 on side B.
type Who = Int where 0 <= it <= 3
data Pair { reviewer: Who, writer: Who }
data Vote { writer: Who, side: Side }
type Step = reword(Who) | accept(Pair) | vote(Vote)
type Steps = List<Step> where it.size <= 40

fn started(who: Int) -> Side {
  if who < 2 { :a } else { :b }
}

test "any run of rewordings, acceptances and votes ends as the brief says" (steps: Steps)
    with scenarios {
  set_time_limit(5m)
  play(() => {
    Studio { lena, ania, adam, bartek, basia } = under_review()
    writers = [ania, adam, bartek, basia]
    bartek.accept(ania)
    ania.accept(bartek)
    lena.open_vote()

    var is_accepted = [true, false, true, false]
    var votes: List<Side?> = [none, none, none, none]
    for i, step in steps {
      match step {
        :reword(who) => {
          writers[who].write("Wording {i}.")
          is_accepted[who] = false
        }
        :accept(Pair { reviewer, writer }) => {
          may = started(reviewer) != started(writer) and not is_accepted[writer]
          expect may != (writers[reviewer].accept(writers[writer]) fails _)
          if may { is_accepted[writer] = true }
        }
        :vote(Vote { writer, side }) => {
          expect is_accepted[writer] != (writers[writer].vote(side) fails _)
          if is_accepted[writer] { votes[writer] = side }
        }
      }
    }

    lena.close_vote()
    counted = [0, 1, 2, 3].filter(who => is_accepted[who] and votes[who] is not none)
    for_a = counted.count(who => votes[who] == :a)
    for_b = counted.size - for_a
    outcome = lena.outcome()
    expect (outcome.tally.votes(:a), outcome.tally.votes(:b)) == (for_a, for_b)
    expect outcome.tally.changed_minds() == counted.count(who => votes[who] != started(who))
    expect (outcome.winner() == :a) == (for_a > for_b)
    expect (lena.room().stage is :tied) == (for_a == for_b)
  })
}
