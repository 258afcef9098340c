// Follows the example in README.md. Each person has a browser of their own.
import test_tabs { BrowserTab, css, open_tab }
import server/scenarios { Checkpoint, checkpoint, wait }
import ./helpers/actor { Actor, the_admin, visitor }
import ./helpers/pages { sign_in_by_form }
import ./main { play }

with scenarios, test_tabs

const question = "Does Jagna survive the siege?"

// It first gives the screen a moment to follow what the others have done.
fn press(tab: BrowserTab, labels: [Str]) {
  wait(5s)
  for label in labels { tab.click(label) }
}

fn join_by_link(name: Str, since: Checkpoint) -> BrowserTab {
  invitee = Actor { ..visitor(), name }
  tab = open_tab("/reset#{invitee.mailed_code(since)}", browser: name)
  tab.type("Password", "a-long-password")
  press(tab, ["Set password", "Sign in with it"])
  sign_in_by_form(tab, invitee, "a-long-password")
  tab
}

test "the example in README.md leads to the result that it gives" {
  play(() => {
    (admin, since) = (the_admin().open_tab("/"), checkpoint())
    admin.click("People")
    for name in ["Ania", "Bartek"] {
      admin.type("Their name", name)
      admin.type("Their email", "{name.lower_ascii()}@example.com")
      admin.click("Invite")
    }

    press(admin, ["Disputes", "Post a dispute"])
    admin.type("Question", question)
    admin.type("Option A", "She dies")
    admin.type("Option B", "She lives")
    admin.click("Post")

    (ania, bartek) = (join_by_link("Ania", since), join_by_link("Bartek", since))
    for (tab, button, summary) in [
      (ania, "Side with “She dies”", "Living with it is the harder story."),
      (bartek, "Side with “She lives”", "The siege has to cost something."),
    ] {
      press(tab, [question, button, "State their case"])
      tab.type("Their case, in your words", summary)
      tab.click("Save draft")
    }

    press(admin, ["Lock sides and start reviews", "Lock them"])
    press(ania, ["Review 1 summary", "Accept as fair: Bartek's summary"])
    press(bartek, ["Review 1 summary", "Accept as fair: Ania's summary"])
    press(admin, ["Open the vote"])
    for tab in [ania, bartek] { press(tab, ["Cast your ballot", "Vote for “She lives”"]) }
    press(admin, ["Close the vote", "Close and count"])
    expect admin.texts(css(".decision .option-name")) == ["She lives"]
    expect admin.is_visible("Won the vote, 2 to 0.")
    expect admin.texts(css(".stats dd")) == ["1", "2 of 2"]
  })
}
