// Nothing that someone has typed in a dispute vanishes when they look at something else.
import test_tabs { BrowserTab, css }
import server/scenarios { wait }
import ./helpers/actor { Actor }
import ./helpers/studio { Studio, sides_taken, under_review, vote_open }
import ./main { play }

with scenarios, test_tabs

// Each form of a dispute's screen that takes words. The one for times is in deadline_form.tests.
table Form  | part: Str       | field: Str                          | send: Str {
  argument  | "The two cases" | "Why are you on this side?"         | "Save argument"
  summary   | "Summaries"     | "Their case, in your words"         | "Save draft"
  rewording | "Summaries"     | "Their case, in your words"         | "Send for review"
  note      | "Summaries"     | "What does Ania miss or get wrong?" | "Return it"
  tie_break | "The vote"      | "Tell the room why (optional)"      | "Settle it"
}

fn half_fill(form: Form) -> BrowserTab {
  (person, button): (Actor, Str?) = match form {
    :argument => (sides_taken().ania, "Say why")
    :summary => (sides_taken().ania, none)
    :rewording => (under_review().ania, "Reword")
    :note => (under_review().bartek, "Return with a note: Ania's summary")
    :tie_break => {
      lena = vote_open().lena
      lena.close_vote()
      (lena, none)
    }
  }

  tab = person.open()
  tab.click(form.part)
  if button is some(label) { tab.click(label) }
  tab.type(form.field, "Half a thought")
  tab
}

test "each form is as it was left, after a look at any other tab" {
  play(() => {
    form = each(Form.all)
    tab = half_fill(form)
    for part in tab.texts(css("[role=tab]")).filter(it => it != form.part) {
      tab.click(part)
      expect not tab.is_visible(form.field)
      tab.click(form.part)
      expect tab.value(form.field) == "Half a thought"
    }
  })
}

test "what's typed in each form is back, or quoted, after a reload or a visit elsewhere" {
  play(() => {
    form = each(Form.all)
    tab = half_fill(form)
    if each(false, true) {
      tab.click(if form is :argument { "Summaries" } else { "The two cases" })
    }

    if each(true, false) {
      tab.reload()
    } else {
      tab.click("Canon")
      tab.back()
    }

    tab.click(form.part)
    expect tab.screen().contains("Half a thought") or tab.value(form.field) == "Half a thought"
  })
}

test "what has been sent isn't offered again as a draft" {
  play(() => {
    form = each(Form.all)
    tab = half_fill(form)
    if form is :tie_break { tab.click(css("input[value=a]")) }
    tab.click(form.send)
    tab.reload()
    tab.click(form.part)
    expect tab.count(css(".prose", text: "Half a thought")) == 1
    expect tab.screen().split_text("Half a thought").list().size == 2
  })
}

test "a summary that's half written isn't carried over to the other side" {
  play(() => {
    tab = half_fill(:summary)
    tab.click("The two cases")
    tab.click("Switch to “She lives”")
    tab.click("State their case")
    expect tab.is_focused(css(".my-summary")) and tab.value(Form.summary.field) == ""
  })
}

test "what's typed can still be read after someone else has closed its form" {
  play(() => {
    Studio { lena, ania, adam, bartek, basia } = sides_taken()
    adam.write("Words.")
    arguing = ania.open()
    arguing.click("Say why")
    arguing.type(Form.argument.field, "Half a thought")
    if each(false, true) { arguing.click("Summaries") }
    lena.open_review()

    returning = bartek.open()
    returning.click("Return with a note: Adam's summary")
    returning.type("What does Adam miss or get wrong?", "Half a thought")
    if each(false, true) { returning.click("The two cases") }
    basia.accept(adam)
    wait(15s)
    expect arguing.screen().contains("Half a thought")
    expect returning.screen().contains("Half a thought")
  })
}

test "an unsent summary survives a look at the other tab" {
  play(() => {
    Studio { lena, ania, .. } = sides_taken()
    lena.open_review()
    tab = ania.open()
    tab.type("Their case, in your words", "Half a thought")
    tab.click("The two cases")
    tab.click("Summaries")
    expect tab.value("Their case, in your words") == "Half a thought"
  })
}

test "a note that's half written survives a look at the case that it's about" {
  play(() => {
    tab = under_review().bartek.open()
    tab.click("Return with a note: Ania's summary")
    tab.type("What does Ania miss or get wrong?", "Half a thought")
    tab.click("The two cases")
    tab.click("Summaries")
    expect tab.value("What does Ania miss or get wrong?") == "Half a thought"
  })
}

test "a note or a rewording that's canceled is gone, even after a reload" {
  play(() => {
    tab = under_review().bartek.open()
    for (button, field, saved) in [
      ("Return with a note: Ania's summary", Form.note.field, ""),
      ("Reword", Form.rewording.field, "Bartek's first wording."),
    ] {
      tab.click(button)
      tab.type(field, "Half")
      tab.click("Cancel")
      tab.reload()
      tab.click(button)
      expect tab.value(field) == saved and not tab.screen().contains("Half")
      tab.click("Cancel")
    }
  })
}

test "Cancel closes each form that has it, and discards what was typed there" {
  play(() => {
    form = each(Form.argument, Form.rewording, Form.note)
    tab = half_fill(form)
    tab.click("Cancel")
    expect not tab.is_visible(form.field)
    tab.reload()
    expect not tab.screen().contains("Half a thought")
  })
}
