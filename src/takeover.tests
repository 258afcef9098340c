import test_tabs { css }
import server/scenarios
import ./helpers/actor { the_admin }
import ./helpers/studio { Studio, vote_open }
import ./main { play }

with scenarios

test "another lead takes over a tie once its own lead has been disabled or demoted" with test_tabs {
  play(() => {
    Studio { lena, .. } = vote_open()
    (admin, marek) = (the_admin(), lena.newcomer("Marek", :lead))
    lena.close_vote()
    tab = marek.open()
    expect not tab.is_visible("Take it over")
    expect admin.send(Server.takeover.take_over(lena.dispute_id)) fails e
      and e.message == "This dispute already has a lead."

    is_demoted = each(true, false)
    if is_demoted { admin.set_role(lena, :writer) } else { admin.disable(lena) }
    expect lena.break_tie(:a) fails e
      and e.kind == (if is_demoted { :forbidden } else { :signed_out })

    tab.reload()
    tab.click("Take it over")
    expect admin.send(Server.takeover.take_over(lena.dispute_id)) fails e
      and e.message == "This dispute already has a lead."
    tab.click(css("input[value=a]"))
    tab.click("Settle it")
    expect tab.is_visible("Chosen by Marek, after a tie of 0 to 0.")
  })
}

test "a dispute isn't taken over by a writer, or by a lead who has a side in it" {
  play(() => {
    Studio { lena, ania, .. } = vote_open()
    (admin, ewa) = (the_admin(), lena.newcomer("Ewa"))
    admin.set_role(ania, :lead)
    admin.disable(lena)
    for person in [ania, ewa] {
      expect not person.send(Server.takeover.is_offered(lena.dispute_id))
      expect person.send(Server.takeover.take_over(lena.dispute_id)) fails e
        and e.kind is :forbidden
    }
  })
}

test "a lead who is made a writer reads no more of the summaries under review" {
  play(() => {
    Studio { lena, ania, .. } = vote_open()
    the_admin().set_role(lena, :writer)
    ania.write("Written after Lena stepped down.")
    expect lena.wordings_of(ania).is_empty()
  })
}

test "a lead who is made a writer can neither close their vote nor take it over" with test_tabs {
  play(() => {
    lena = vote_open().lena
    the_admin().set_role(lena, :writer)
    expect lena.close_vote() fails e
      and e.message == "You're no longer a lead, so another has to take over."
    tab = lena.open()
    expect tab.is_visible("Does Jagna survive the siege?")
    expect tab.count(css(".lead-panel")) == 0 and not tab.is_visible("Take it over")
  })
}
