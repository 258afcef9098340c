import test_tabs { css }
import server/scenarios
import ../share/proposal { Side }
import ./helpers/studio { Studio, posted, under_review }
import ./main { play }

with scenarios

test "a newcomer is led from taking a side to stating the other's case" with test_tabs {
  play(() => {
    lena = posted()
    tab = lena.newcomer("Ania").open_tab("/")
    expect tab.texts(css(".to-do")) == ["Take a side"]
    tab.click("Does Jagna survive the siege?")
    tab.click("Side with “She dies”")
    tab.click("State their case")
    expect tab.is_focused(css(".my-summary"))
    tab.type("Their case, in your words", "Living is the harder story.")
    tab.click("Save draft")
    expect not tab.is_visible("Your turn") and lena.room().to_do.is_empty()
  })
}

test "a writer is asked to review only the opponents' summaries that nobody has" with test_tabs {
  play(() => {
    Studio { lena, ania, adam, bartek, basia } = under_review()
    expect ania.room().to_do == [:review(2)]
    adam.send_back(bartek, "Too thin.")
    basia.send_back(ania, "Too thin.")
    expect ania.open_tab("/").texts(css(".to-do")) == ["Reword your summary · Review 1 summary"]

    lena.open_vote()
    adam.accept(basia)
    expect basia.open().texts(css(".to-do")) == ["Cast your ballot", "Review 1 summary"]
    basia.vote(:a)
    expect basia.room().to_do == [:review(1)] and lena.room().to_do.is_empty()
  })
}

test "the lead is prompted once nobody would be left behind, and for a tie" {
  play(() => {
    Studio { lena, ania, adam, bartek, basia } = under_review()
    for (reviewer, writer) in [(bartek, ania), (bartek, adam), (ania, bartek), (ania, basia)] {
      expect lena.room().to_do.is_empty()
      reviewer.accept(writer)
    }

    expect lena.room().to_do == [:open_vote]
    lena.open_vote()
    for (writer, side) in [(ania, Side.a), (adam, Side.a), (bartek, Side.b), (basia, Side.b)] {
      expect lena.room().to_do.is_empty()
      writer.vote(side)
    }

    expect lena.room().to_do == [:close_vote]
    lena.close_vote()
    expect lena.room().to_do == [:break_tie] and ania.room().to_do.is_empty()
  })
}

test "during the vote, a dispute opens at the tab for its reader's first prompt, or else the vote"
    with test_tabs {
  play(() => {
    Studio { lena, ania, adam, bartek, .. } = under_review()
    bartek.accept(ania)
    bartek.send_back(adam, "Too thin.")
    lena.open_vote()
    expect [adam, ania, bartek, lena].map(it => it.open().texts(css("[aria-selected=true]")))
      == [["Summaries"], ["The vote"], ["The vote"], ["The vote"]]
  })
}
