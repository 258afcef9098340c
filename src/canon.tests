import test_tabs { css }
import server/scenarios { wait }
import ../share/proposal { Proposal }
import ./disputes
import ./leading
import ./main { play }
import ./studio { Actor, Studio, companion, vote_open }

with scenarios

test "the canon lists what's over, with its decision and figures, and can be searched"
    with test_tabs {
  play(() => {
    Studio { lena, ania, adam, bartek, basia } = vote_open()
    tab = ania.client.open_tab("/canon")
    expect tab.is_visible("Nothing is settled yet")

    for writer in [ania, bartek, basia] { writer.vote(:b) }
    adam.vote(:a)
    lena.close_vote()
    wait(1m)
    dropped = lena.client.send(Server.disputes.post(Proposal {
      ..companion(),
      question: "Who burned the młyn?",
    }))

    lena.client.send(Server.leading.withdraw(dropped))
    _ = lena.client.send(Server.disputes.post(Proposal { ..companion(), question: "Still open?" }))

    tab.reload()
    expect tab.texts(css(".row-link")) == ["Who burned the młyn?", "Does Jagna survive the siege?"]
    expect tab.is_visible("Withdrawn")
    tab.type(css("input[type=search]"), "lives")
    wait(1s)
    expect tab.texts(css("tbody td"))
      == ["Does Jagna survive the siege?", "She lives", "3 to 1", "1", "Lena", "Mar 1, 2027"]

    tab.click("Disputes")
    expect tab.texts(css(".dispute-card h3")) == ["Still open?"]
  })
}

test "a tie joins the canon once the lead has decided it" with test_tabs {
  play(() => {
    Studio { lena, ania, .. } = vote_open()
    lena.close_vote()
    expect ania.client.send(Server.canon.list()).is_empty()
    lena.break_tie(:a)
    tab = ania.client.open_tab("/canon")
    expect tab.is_visible("She dies") and tab.is_visible("0 to 0, lead's call")
  })
}

test "the first screen has the three votes that closed last" with test_tabs {
  play(() => {
    Studio { lena, ania, bartek, .. } = vote_open()
    for number in 1..=3 {
      id = lena.client.send(Server.disputes.post(Proposal { ..companion(), question: "Q{number}" }))
      Actor { ..ania, id }.take_side(:a)
      Actor { ..bartek, id }.take_side(:b)
      lead = Actor { ..lena, id }
      lead.open_review()
      lead.open_vote()
      lead.close_vote()
      lead.break_tie(:a)
    }

    ania.vote(:b)
    lena.close_vote()
    tab = ania.client.open_tab("/")
    expect tab.texts(css(".settled a")) == ["Does Jagna survive the siege?", "Q3", "Q2"]
    expect tab.texts(css(".settled strong")) == ["She lives", "She dies", "She dies"]
    expect tab.texts(css(".settled small"))
      == ["1 mind changed", "0 minds changed", "0 minds changed"]
  })
}
