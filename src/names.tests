// Who may change the name that a person's notes and acceptances are signed with.
import calls { Edit }
import test_tabs { css }
import server/scenarios
import ./account
import ./main { play }
import ./studio { Studio, under_review }

with scenarios

test "a writer can't sign a note with a colleague's name" with test_tabs {
  play(() => {
    Studio { ania, bartek, .. } = under_review()
    bartek.send_back(ania, "You left out her guilt.")
    _ = bartek.client.post_call(Server.account.rename(Edit.of("Bartek", "Basia")))
    expect ania.open().texts(css(".note strong")) == ["Returned by Bartek"]
  })
}
