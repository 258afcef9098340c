// The dispute that scenes share, at each stage that they begin from.
import server/scenarios { wait }
import ../../share/proposal { PlotOption, Proposal }
import ../../share/schedule { Schedule }
import ./actor { Actor, joined }
import ./calendar { closing_on_the_8th, march, server_time, wait_past }

pub fn companion() -> Proposal {
  Proposal {
    question: "Does Jagna survive the siege?",
    background: "Act 3 opens the morning after the gate falls.",
    a: PlotOption { name: "She dies", pitch: "She holds the gate alone." },
    b: PlotOption { name: "She lives", pitch: "She's pulled from the rubble." },
  }
}

// Returns Lena, who has just posted the dispute.
pub fn posted(schedule: Schedule = Schedule {}) -> Actor {
  joined("Lena", :lead).post(companion(), schedule)
}

pub data Studio { lena: Actor, ania: Actor, adam: Actor, bartek: Actor, basia: Actor }

// Lena leads. Ania and Adam start on side A, and Bartek and Basia on side B.
pub fn sides_taken() -> Studio {
  lena = posted()
  Studio {
    ania: lena.recruit("Ania", :a),
    adam: lena.recruit("Adam", :a),
    bartek: lena.recruit("Bartek", :b),
    basia: lena.recruit("Basia", :b),
    lena,
  }
}

// The same people, with a summary each and their sides locked.
pub fn under_review() -> Studio {
  studio = sides_taken()
  for writer in [studio.ania, studio.adam, studio.bartek, studio.basia] {
    writer.write("{writer.name}'s first wording.")
  }

  studio.lena.open_review()
  studio
}

// The same people, with a ballot each and the vote open.
pub fn vote_open() -> Studio {
  studio = under_review()
  for writer in [studio.ania, studio.adam] { studio.bartek.accept(writer) }
  for writer in [studio.bartek, studio.basia] { studio.ania.accept(writer) }
  studio.lena.open_vote()
  studio
}

// Lena, and three writers who have earned ballots in a vote that closes at 17:00 on 8 March. The
// first two started on side A.
pub fn three_ballots() -> (Actor, Actor, Actor, Actor) {
  lena = posted(closing_on_the_8th())
  (ania, adam) = (lena.recruit("Ania", :a), lena.recruit("Adam", :a))
  bartek = lena.recruit("Bartek", :b)
  lena.open_review()
  for (writer, reviewer) in [(ania, bartek), (adam, bartek), (bartek, ania)] {
    writer.write("Their case.")
    reviewer.accept(writer)
  }

  lena.open_vote()
  (lena, ania, adam, bartek)
}

// B's two writers have voted. Nobody reviews A's two summaries, which are saved at this time.
pub fn unreviewed_since(saved_at: Moment) -> Studio {
  studio = sides_taken()
  Studio { lena, ania, adam, bartek, basia } = studio
  lena.schedule(closing_on_the_8th())
  lena.open_review()
  lena.open_vote()
  for writer in [bartek, basia] {
    writer.write("Their case.")
    ania.accept(writer)
    writer.vote(:b)
  }

  wait(saved_at - server_time())
  for writer in [ania, adam] { writer.write("Their case.") }
  wait_past(march(8, "17:00"))
  studio
}
