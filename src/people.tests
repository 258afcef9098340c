import calls { Edit }
import test_tabs { BrowserTab, css, open_tab }
import server/scenarios { checkpoint, kill, start, wait }
import ./helpers/actor { Actor, inviting, joined, the_admin }
import ./helpers/pages { status_on }
import ./helpers/studio { Studio, sides_taken, vote_open }
import ./main { play }
import ./people
import ./reset
import ./roles { Role }

test "an admin invites someone as a lead, demotes them, and disables them"
    with scenarios, test_tabs {
  play(() => {
    (admin, since) = (the_admin(), checkpoint())
    office = admin.open_tab("/account")
    office.click("People")
    office.type("Their name", "ann")
    office.type("Their email", "ann@example.com")
    office.type("Their role", "lead")
    office.click("Invite")
    ann = admin.welcome("ann", since)
    expect ann.send(Server.people.list()).size == 2
    office.click("Change ann@example.com")
    office.click("Make writer")
    expect ann.send(Server.people.list()) fails e and e.kind is :forbidden
    office.click("Change ann@example.com")
    office.click("Disable")
    expect ann.send(Server.people.list()) fails e and e.kind is :signed_out
  })
}

test "a lead can't give a role, or change their equals or an admin" with scenarios {
  play(() => {
    (ann, _) = (joined("ann", :lead), joined("bo", :lead))
    expect ann.invite("cy", :lead) fails e and e.kind is :forbidden
    for person in ann.send(Server.people.list()) {
      expect ann.send(Server.people.set_disabled(person.id, true)) fails e and e.kind is :forbidden
    }
  })
}

test "an admin can disable another, even the first, but not themselves" with scenarios {
  play(() => {
    (ann, first) = (joined("ann", :admin), the_admin())
    ann.disable(first)
    expect first.send(Server.people.list()) fails e and e.kind is :signed_out
    expect ann.disable(ann) fails e and e.kind is :forbidden
  })
}

test "a lead can't win another's dispute by disabling their opponents" with scenarios {
  play(() => {
    Studio { lena, ania, bartek, basia, .. } = vote_open()
    the_admin().set_role(ania, :lead)
    ania.vote(:a)
    for opponent in [bartek, basia] {
      expect ania.disable(opponent) fails e and e.kind is :forbidden
      opponent.vote(:b)
    }

    lena.close_vote()
    expect lena.outcome().winner() == :b
  })
}

// Returns each account as the admin's list has it.
fn accounts() -> List<Person> { the_admin().send(Server.people.list()) }

test "an account is disabled or enabled exactly when an admin asks" with scenarios {
  play(() => {
    (role, is_disabled) = (each(Role.all), each(true, false))
    (ann, admin) = (joined("ann", role), the_admin())
    others = [admin.invite("cy")] + Role.all.map(other => joined("a-{other.name}", other))
    for id in others.map(it => it.user_id) {
      admin.send(Server.people.set_disabled(id, not is_disabled))
      status = ann.post_call(Server.people.set_disabled(id, is_disabled)).status()
      expect status == if role is :admin { 200 } else { 403 }
      expect accounts().any(it => it.id == id and it.is_disabled == is_disabled) == (role is :admin)
    }
  })
}

test "a lead neither disables nor enables a writer, but still invites one and withdraws that"
    with scenarios, test_tabs {
  play(() => {
    Studio { lena, ania, bartek, .. } = sides_taken()
    for writer in [ania, lena.newcomer("Ewa")] {
      expect lena.disable(writer) fails e and e.kind is :forbidden
      expect writer.send(Server.account.my_name()) == writer.name
    }

    the_admin().disable(bartek)
    expect lena.enable(bartek) fails e and e.kind is :forbidden

    tab = lena.open_tab("/people")
    expect tab.count(css(".list li")) == 7 and tab.count(css(".list button")) == 0
    tab.type("Their name", "Iga")
    tab.type("Their email", "iga@example.com")
    tab.click("Invite")
    tab.click("Change iga@example.com")
    expect tab.texts(css("[role=menuitem]")) == ["Withdraw invitation"]
    tab.click("Withdraw invitation")
    expect not accounts().any(it => it.name == "Iga")
  })
}

test "a lead can't use an invitation to shut out, enable or rename someone" with scenarios {
  play(() => {
    (lena, ann) = (joined("lena", :lead), joined("ann"))
    expect lena.post_call(Server.people.withdraw(ann.user_id)).status() / 100 == 4
    expect ann.send(Server.account.my_name()) == "ann"

    for person in [ann, lena.invite("cy")] {
      the_admin().disable(person)
      renaming = Server.people.invite("Basia", person.email(), :writer)
      expect lena.post_call(renaming).status() / 100 == 4
      expect accounts().any(it => it.name == person.name and it.is_disabled)
    }
  })
}

test "a lead can't let a disabled invitee in by withdrawing the invitation and sending another"
    with scenarios, test_tabs {
  play(() => {
    (lena, admin, since) = (joined("lena", :lead), the_admin(), checkpoint())
    cy = lena.invite("Cy")
    old_code = cy.mailed_code(since)
    tab = lena.open_tab("/people")
    tab.click("Change cy@example.com")

    // Her press is still on its way when he's disabled.
    tab.set_network(:late_request(5s))
    tab.click("Withdraw invitation")
    admin.disable(cy)
    wait(6s)
    tab.set_network(:ok)
    expect status_on(admin.open_tab("/people"), cy) == "writer, invited, disabled"
    expect tab.screen().contains("Only an admin can withdraw the invitation")
    expect tab.count(css(".list button")) == 0
    expect lena.send(Server.people.withdraw(cy.user_id)) fails e and e.kind is :forbidden
    expect lena.post_call(inviting("Cy")).status() == 409
    expect cy.choose_password(old_code) fails _

    admin.enable(cy)
    wait(5s)
    tab.click("Change cy@example.com")
    tab.click("Withdraw invitation")
    expect joined("cy", by: lena).send(Server.account.my_name()) == "cy"
  })
}

test "an admin's withdrawal frees a disabled invitee's address" with scenarios, test_tabs {
  play(() => {
    (lena, admin) = (joined("lena", :lead), the_admin())
    _ = lena.invite("Cy")
    office = admin.open_tab("/people")
    for choice in ["Disable", "Withdraw invitation"] {
      office.click("Change cy@example.com")
      office.click(choice)
    }

    expect joined("cy", by: lena).send(Server.account.my_name()) == "cy"
  })
}

// What anyone but an admin can try, to get Cy in.
type Attempt =
  | invite(is_in_capitals: Bool)
  | withdraw
  | enable
  | change_role
  | rename
  | join
  | ask_for_link
  | outwait_links
  | restart

type Attempts = List<Attempt> where it.size <= 8

test "someone who is disabled stays out at that address, whatever anyone but an admin does" (
  has_joined: Bool,
  attempts: Attempts,
) with scenarios {
  set_time_limit(2m)
  play(() => {
    (lena, since) = (joined("lena", :lead), checkpoint())
    cy = lena.invite("Cy")
    first_code = cy.mailed_code(since)
    if has_joined { cy.choose_password(first_code) }
    the_admin().disable(cy)
    for attempt in attempts {
      make_attempt(lena, cy, attempt)
      wait(1s)
      _ = cy.post_call(Server.reset.set_password(cy.mailed_code(since), "a-password"))
      expect cy.send(cy.signing_in()) fails _
      at_address = accounts().filter(it => it.email.lower_ascii() == "cy@example.com")
      expect at_address.map(it => it.is_disabled) == [true]
    }
  })
}

fn make_attempt(lead: Actor, cy: Actor, attempt: Attempt) {
  id = cy.user_id
  match attempt {
    :invite(is_in_capitals) => {
      email = if is_in_capitals { "CY@Example.com" } else { "cy@example.com" }
      _ = lead.post_call(Server.people.invite("Cy", email, :writer))
    }
    :withdraw => _ = lead.post_call(Server.people.withdraw(id))
    :enable => _ = lead.post_call(Server.people.set_disabled(id, false))
    :change_role => _ = lead.post_call(Server.people.set_role(id, :lead))
    :rename => _ = lead.post_call(Server.people.rename(id, Edit.of("Cy", "Cyryl")))
    :join => _ = cy.post_call(Server.account.join("Cy", cy.email(), "a-password", none))
    :ask_for_link => _ = cy.post_call(Server.reset.send_link(cy.email()))
    :outwait_links => wait(8 * 24h)
    :restart => {
      kill()
      start([])
    }
  }
}
