// A vote is its writer's last choice, whatever the network does to their presses.
import calls { Seen }
import random
import test_server { NetworkMode }
import test_tabs { css }
import server/scenarios { Call, wait }
import ../share/press { Press }
import ../share/proposal { Side }
import ./ballots
import ./helpers/studio { vote_open }
import ./main { play }
import ./room { Room }

with scenarios

// ## Several screens

type Screen = laptop | phone

// What a screen shows, and how many of the presses that were accepted it has heard of.
data Shown { room: Room, heard: Int }
data Pressed { screen: Screen, at: Int, side: Side, heard: Int, call: Call }

// At each step, one of the writer's screens is refreshed or pressed, or any press arrives.
test "a press is accepted exactly when its screen knew of each that was accepted before it" (
  seed: u32,
) {
  set_time_limit(5m)
  play(() => {
    ania = vote_open().ania
    var rng = random.new(seed), on_the_way = List<Pressed>(), accepted = List<Pressed>()
    var shown = Screen.all.map(_ => Shown { room: ania.room(), heard: 0 })
    for at in 0..200 {
      screen = Screen.all[rng.below(2)]
      match rng.below(3) {
        0 => shown[Int(screen)] = Shown { room: ania.room(), heard: accepted.size }
        1 if on_the_way.size < 4 => {
          (Shown { room, heard }, side) = (shown[Int(screen)], Side.all[rng.below(2)])
          press = Press { screen: Int(screen), number: at + 1 }
          call =
            ania.new_call(Server.ballots.cast(ania.dispute_id, Seen.of(room.my_press), press, side))
          on_the_way.push(Pressed { screen, at, side, heard, call })
        }
        else => if not on_the_way.is_empty() {
          press = on_the_way.remove(rng.below(on_the_way.size))
          unheard = accepted[press.heard..]
          is_informed = unheard.all(it => it.screen == press.screen and it.at < press.at)
          reply = press.call.send()
          expect (at, reply.status() == 200) == (at, is_informed)
          expect is_informed or reply.contains("Your vote has changed since this screen showed it.")
          if is_informed { accepted.push(press) }
          expect ania.room().my_vote == accepted.last()?.side
        }
      }
    }
  })
}

test "a vote that arrives late doesn't undo a newer one" {
  play(() => {
    ania = vote_open().ania
    late = ania.voting(:a)
    ania.vote(:b)
    expect ania.send(late) fails e and e.message.contains("Your vote has changed")
    expect ania.room().my_vote == :b
  })
}

test "a press that was held up doesn't undo a vote that was changed and changed back"
    with test_tabs {
  play(() => {
    ania = vote_open().ania
    ania.vote(:a)
    (first, second) =
      (ania.open(), ania.client.open_tab("/disputes/{ania.dispute_id}", browser: "phone"))
    for tab in [first, second] { tab.click("The vote") }
    first.set_network(:late_request(10s))
    first.click("Vote for “She lives”")
    second.click("Vote for “She lives”")
    expect ania.room().my_vote == :b
    second.click("Vote for “She dies”")
    wait(20s)
    expect ania.room().my_vote == :a
    expect first.has_text(
      css("[role=alert]"),
      "Your vote has changed since this screen showed it. Check it, and try again.",
    )
  })
}

// ## One screen

test "a second press that's made before the first is answered becomes the vote" with test_tabs {
  play(() => {
    ania = vote_open().ania
    tab = ania.open()
    tab.set_network(:late_request(10s))
    tab.click("Vote for “She dies”")
    tab.click("Vote for “She lives”")
    wait(20s)
    expect ania.room().my_vote == :b
    expect not tab.screen().contains("Your vote has changed")
    expect tab.is_visible("You voted for “She lives”. You can change that until the vote closes.")
  })
}

test "presses in a row on one screen leave the last as the vote, and show no error" with test_tabs {
  set_time_limit(5m)
  play(() => {
    ania = vote_open().ania
    tab = ania.open()
    troubles: List<NetworkMode> = [
      :late_request(10s),
      :late_reply(10s),
      :lost_request(3),
      :lost_reply(3),
      :repeat(10s),
    ]
    (trouble, pause) = (troubles[each(0..5)], each(0ms, 100ms, 1500ms))
    runs: List<List<Side>> = [
      [:a, :b],
      [:a, :b, :a],
      [:b, :b, :a],
      [:b, :a, :a, :b],
      [:b, :a, :b, :a],
    ]
    for run in runs {
      tab.set_network(trouble)
      for side in run {
        tab.click(if side is :a { "Vote for “She dies”" } else { "Vote for “She lives”" })
        wait(pause)
      }

      wait(1m)
      expect (run, ania.room().my_vote) == (run, run.last())
      expect tab.count(css(".choice.side-{run[run.size - 1].name}[aria-pressed=true]")) == 1
      expect tab.count(css("[role=alert]")) == 0 and tab.count(css(".choice .spinner")) == 0
    }
  })
}

test "the last press is still sent after the page has given up waiting for the one before"
    with test_tabs {
  play(() => {
    ania = vote_open().ania
    tab = ania.open()
    tab.set_network(:lost_reply(test_server.every_time))
    tab.click("Vote for “She dies”")
    tab.click("Vote for “She lives”")
    expect tab.texts(css(".choice:has(.spinner) .option-name")) == ["She lives"]
    wait(5m)
    tab.set_network(:ok)
    wait(1m)
    expect ania.room().my_vote == :b
  })
}

test "a press that's waiting its turn doesn't undo a vote that was cast elsewhere meanwhile"
    with test_tabs {
  play(() => {
    ania = vote_open().ania
    tab = ania.open()
    tab.set_network(:late_reply(10s))
    tab.click("Vote for “She dies”")
    tab.click("Vote for “She lives”")
    ania.vote(:a)
    wait(1m)
    expect ania.room().my_vote == :a and tab.has_text(css("[role=alert]"), "Your vote has changed")
  })
}
