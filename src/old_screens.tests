// Sends calls from a screen that has fallen behind. None may do what its sender couldn't foresee.
import server/scenarios { Call }
import ../share/proposal { Side }
import ./main { play }
import ./studio { Actor, posted }

with scenarios

// ## A writer's side and words

type Move = take_a | take_b | leave | argue | summarize

// Returns the call that a writer's screen would send now, or none if it doesn't offer that move.
fn Actor.prepare(self, move: Move, text: Str) -> Call? {
  has_side = @room().my_part is :writer
  match move {
    :take_a => @client.new_call(@taking_side(:a))
    :take_b => @client.new_call(@taking_side(:b))
    _ if not has_side => none
    :leave => @client.new_call(@leaving())
    :argue => @client.new_call(@arguing(text))
    :summarize => @client.new_call(@writing(text))
  }
}

fn Actor.make(self, moves: [Move], text: Str) {
  for move in moves {
    if @prepare(move, text) is some(call) { expect call.send().status() / 100 == 2 }
  }
}

data Work { side: Side?, argument: Text, summary: Text }

fn Actor.work(self) -> Work {
  me = @room().writers.first_where(it => it.is_me)
  Work {
    side: me?.side,
    argument: me?.argument else "",
    summary: me?.wordings.last()?.text else "",
  }
}

test "a writer's late call undoes nothing that its screen hadn't shown them" {
  set_time_limit(5m)
  play(() => {
    lena = posted()
    ania = lena.invite("Ania")
    beginnings: List<List<Move>> = [[], [:take_a], [:take_a, :argue, :summarize]]
    beginning = beginnings[each(0..3)]
    late_move = each(Move.all)
    for first in Move.all {
      for second in Move.all {
        ania.make([:leave], "")
        ania.make(beginning, "Old.")
        shown = ania.work()
        late = ania.prepare(late_move, "Late.") else return
        ania.make([first, second], "New.")
        before = ania.work()
        status = late.send().status()
        after = ania.work()

        expect before.side == shown.side or after.side == before.side
        expect before.argument == shown.argument or after.argument == before.argument
        expect before.summary == shown.summary or after.summary == before.summary
        expect status / 100 == 2 or (status / 100 == 4 and before != shown)
      }
    }
  })
}
