// Sends calls from a screen that has fallen behind. None may do what its sender couldn't foresee.
import server/scenarios { Call }
import ../share/proposal { Side }
import ./helpers/actor { Actor, joined, the_admin }
import ./helpers/studio { Studio, companion, posted, sides_taken }
import ./main { play }

with scenarios

// ## A writer's side and words

type Move = take_a | take_b | leave | argue | summarize

// Returns the call that a writer's screen would send now, or none if it doesn't offer that move.
fn Actor.prepare(self, move: Move, text: Str) -> Call? {
  has_side = @room().my_part is :writer
  match move {
    :take_a => @new_call(@taking_side(:a))
    :take_b => @new_call(@taking_side(:b))
    _ if not has_side => none
    :leave => @new_call(@leaving())
    :argue => @new_call(@arguing(text))
    :summarize => @new_call(@writing(text))
  }
}

fn Actor.make(self, moves: [Move], text: Str) {
  for move in moves {
    if @prepare(move, text) is some(call) { expect call.send().status() / 100 == 2 }
  }
}

data Work { side: Side?, argument: Text, summary: Text }

fn Actor.work(self) -> Work {
  me = @room().writers.first_where(it => it.is_me)
  Work { side: me?.side, argument: me?.argument else "", summary: me?.current?.text else "" }
}

test "a writer's late call undoes nothing that its screen hadn't shown them" {
  set_time_limit(5m)
  play(() => {
    lena = posted()
    ania = lena.newcomer("Ania")
    beginnings: List<List<Move>> = [[], [:take_a], [:take_a, :argue, :summarize]]
    beginning = beginnings[each(0..3)]
    late_move = each(Move.all)
    for first in Move.all {
      for second in Move.all {
        ania.make([:leave], "")
        ania.make(beginning, "Old.")
        shown = ania.work()
        late = ania.prepare(late_move, "Late.") else return
        ania.make([first, second], "New.")
        before = ania.work()
        status = late.send().status()
        after = ania.work()

        expect before.side == shown.side or after.side == before.side
        expect before.argument == shown.argument or after.argument == before.argument
        expect before.summary == shown.summary or after.summary == before.summary
        expect status / 100 == 2 or (status / 100 == 4 and before != shown)
      }
    }
  })
}

// ## Whom the lead leaves out

type Event = nothing | joins | leaves | switches | is_invited | is_enabled | is_disabled

test "sides lock exactly when those without one are as the lead was shown them" {
  play(() => {
    Studio { lena, ania, .. } = sides_taken()
    (ewa, olek, admin) = (lena.newcomer("Ewa"), joined("Olek"), the_admin())
    admin.disable(olek)

    locking = lena.locking()
    event = each(Event.all)
    match event {
      :nothing => {}
      :joins => ewa.take_side(:a)
      :leaves => ania.leave()
      :switches => ania.take_side(:b)
      :is_invited => _ = admin.invite("Iga")
      :is_enabled => admin.enable(olek)
      :is_disabled => admin.disable(ewa)
    }

    status = lena.post_call(locking).status()
    expect status / 100 == if event is :nothing | :switches { 2 } else { 4 }
  })
}

type Ballot = unearned | unused | cast | on_hold

// A vote can't be taken back, so a ballot that has one only goes on hold or comes off it.
fn Actor.bring_ballot_to(self, wanted: Ballot, opponent: Actor) {
  @write("Wording {(@sees(self).current?.number else 0) + 1}.")
  if wanted is :unearned { return }
  opponent.accept(self)
  if wanted is :cast | :on_hold { @vote(:a) }
  if wanted is :on_hold { @write("Second thoughts.") }
}

// Returns each writer's name, whether they've earned a ballot, and whether it would be counted.
fn Actor.roster(self) -> List<(Text, Bool, Bool)> {
  @room().writers
    .map(it => (it.name, it.standing is :earned, it.standing is :earned and it.has_voted))
}

test "a vote closes exactly when each writer's ballot is as the lead was shown it" {
  set_time_limit(5m)
  play(() => {
    people = (joined("Lena", :lead), joined("Ania"), joined("Bartek"))
    (anias_first, barteks_first) = (each(Ballot.all), each(Ballot.all))
    for anias_next in Ballot.all {
      for barteks_next in Ballot.all {
        lena = people.0.post(companion())
        (ania, bartek) = (people.1.in_dispute_of(lena), people.2.in_dispute_of(lena))
        ania.take_side(:a)
        bartek.take_side(:b)
        lena.open_review()
        lena.open_vote()

        ania.bring_ballot_to(anias_first, bartek)
        bartek.bring_ballot_to(barteks_first, ania)
        (shown, closing) = (lena.roster(), lena.closing())
        ania.bring_ballot_to(anias_next, bartek)
        bartek.bring_ballot_to(barteks_next, ania)
        expect lena.post_call(closing).status() / 100 == if lena.roster() == shown { 2 } else { 4 }
      }
    }
  })
}
