import test_tabs { css }
import server/scenarios { wait }
import ./helpers/studio { companion, posted, sides_taken }
import ./main { play }
import ./room

with scenarios

test "a writer takes a side, says why, switches and leaves" with test_tabs {
  play(() => {
    lena = posted()
    _ = (lena.recruit("Zofia", :a), lena.recruit("Bartek", :b))
    tab = lena.newcomer("Ania").open()
    tab.click("Side with “She dies”")
    tab.click("Say why")
    tab.type("Why are you on this side?", "The siege has to cost something.")
    tab.click("Save argument")
    expect tab.texts(css(".side-a .arguments strong")) == ["Ania (you)", "Zofia"]
    expect tab.texts(css(".side-a .arguments p")) == ["The siege has to cost something."]
    expect tab.texts(css(".headcount")) == ["2 writers", "1 writer"]

    tab.click("Switch to “She lives”")
    tab.click("Give it up")
    expect tab.texts(css(".side-b .arguments strong")) == ["Ania (you)", "Bartek"]
    expect tab.count(css(".arguments p")) == 0

    tab.click("Leave this side")
    expect tab.texts(css(".headcount")) == ["1 writer", "1 writer"]
  })
}

test "the lead takes no side in their own dispute" with test_tabs {
  play(() => {
    lena = posted()
    expect not lena.open().is_visible("Side with “She dies”")
    expect lena.take_side(:a) fails e and e.message.contains("you take no side")
  })
}

test "taking the same side again keeps the argument, and a side is only in its own dispute" {
  play(() => {
    lena = posted()
    ania = lena.recruit("Ania", :a)
    _ = ania.send(Server.stances.argue(lena.dispute_id, :a, Edit.of("", "Stakes.")))
    ania.take_side(:a)
    expect lena.sees(ania).argument == "Stakes."

    elsewhere = ania.in_dispute_of(lena.post(companion()))
    expect elsewhere.room().writers.is_empty()
    expect ania.send(Server.stances.argue(elsewhere.dispute_id, :a, Edit.of("", "Stakes."))) fails e
      and e.message == "You haven't taken a side in this dispute."
    expect ania.send(Server.room.show("missing")) fails e and e.kind is :not_found
  })
}

test "an argument that was begun before a switch isn't saved under the new side" {
  play(() => {
    ania = posted().recruit("Ania", :a)
    ania.take_side(:b)
    expect ania.send(Server.stances.argue(ania.dispute_id, :a, Edit.of("", "Stakes."))) fails e
      and e.message.contains("You've changed sides")
  })
}

test "a switch or a leave that's held up doesn't discard what was written meanwhile"
    with test_tabs {
  play(() => {
    ania = sides_taken().ania
    phone = ania.open()
    phone.set_network(:late_request(20s))
    phone.click(each("Switch to “She lives”", "Leave this side"))
    ania.write("An hour's work.")
    wait(40s)
    expect ania.room().writers.filter_map(it => it.current?.text) == ["An hour's work."]
    expect phone.has_text(css("body"), "have changed since this screen showed them")
  })
}
