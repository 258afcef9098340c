import calls { Edit }
import test_tabs { BrowserTab, css, open_tab }
import server/scenarios { TestClient, anonymous, checkpoint, kill, start, wait }
import ./helpers/actor { id_of, invited, mailed_code, signed_in }
import ./helpers/pages { status_on }
import ./helpers/studio { Studio, sides_taken, vote_open }
import ./main { play }
import ./people
import ./reset
import ./roles { Role }

test "an admin invites someone as a lead, demotes them, and disables them"
    with scenarios, test_tabs {
  play(() => {
    (office, since) = (signed_in("admin").open_tab("/account"), checkpoint())
    office.click("People")
    office.type("Their name", "ann")
    office.type("Their email", "ann@example.com")
    office.type("Their role", "lead")
    office.click("Invite")
    anonymous().send(Server.reset.set_password(mailed_code("ann", since), "a-password"))

    ann = signed_in("ann")
    expect ann.send(Server.people.list()).size == 2
    office.click("Change ann@example.com")
    office.click("Make writer")
    expect ann.send(Server.people.list()) fails e and e.kind is :forbidden
    office.click("Change ann@example.com")
    office.click("Disable")
    expect ann.send(Server.people.list()) fails e and e.kind is :signed_out
  })
}

test "a lead can't give a role, or change their equals or an admin" with scenarios {
  play(() => {
    ((ann, _), _) = (invited("ann", :lead), invited("bo", :lead))
    inviting = Server.people.invite("cy", "cy@example.com", :lead)
    expect ann.send(inviting) fails e and e.kind is :forbidden
    for person in ann.send(Server.people.list()) {
      expect ann.send(Server.people.set_disabled(person.id, true)) fails e and e.kind is :forbidden
    }
  })
}

test "an admin can disable another, even the first, but not themselves" with scenarios {
  play(() => {
    ((ann, ann_id), first) = (invited("ann", :admin), signed_in("admin"))
    ann.send(Server.people.set_disabled(id_of(ann, "admin"), true))
    expect first.send(Server.people.list()) fails e and e.kind is :signed_out
    expect ann.send(Server.people.set_disabled(ann_id, true)) fails e and e.kind is :forbidden
  })
}

test "a lead can't win another's dispute by disabling their opponents" with scenarios {
  play(() => {
    Studio { lena, ania, bartek, basia, .. } = vote_open()
    signed_in("admin").send(Server.people.set_role(lena.sees(ania).id, :lead))
    ania.vote(:a)
    for opponent in [bartek, basia] {
      disabling = Server.people.set_disabled(lena.sees(opponent).id, true)
      expect ania.send(disabling) fails e and e.kind is :forbidden
      opponent.vote(:b)
    }

    lena.close_vote()
    expect lena.outcome().winner() == :b
  })
}

// Returns each account as the admin's list has it.
fn accounts() -> List<Person> { signed_in("admin").send(Server.people.list()) }

test "an account is disabled or enabled exactly when an admin asks" with scenarios {
  play(() => {
    (role, is_disabled) = (each(Role.all), each(true, false))
    (ann, admin) = (invited("ann", role).0, signed_in("admin"))
    admin.send(Server.people.invite("cy", "cy@example.com", :writer))
    for id in [id_of(admin, "cy")] + Role.all.map(other => invited("a-{other.name}", other).1) {
      admin.send(Server.people.set_disabled(id, not is_disabled))
      status = ann.post_call(Server.people.set_disabled(id, is_disabled)).status()
      expect status == if role is :admin { 200 } else { 403 }
      expect accounts().any(it => it.id == id and it.is_disabled == is_disabled) == (role is :admin)
    }
  })
}

test "a lead neither disables nor enables a writer, but still invites one and withdraws that"
    with scenarios, test_tabs {
  play(() => {
    Studio { lena, ania, .. } = sides_taken()
    for writer in [ania, lena.newcomer("Ewa")] {
      disabling = Server.people.set_disabled(id_of(lena.client, writer.name.lower_ascii()), true)
      expect lena.send(disabling) fails e and e.kind is :forbidden
      expect writer.send(Server.account.my_name()) == writer.name
    }

    bartek_id = id_of(lena.client, "bartek")
    signed_in("admin").send(Server.people.set_disabled(bartek_id, true))
    expect lena.send(Server.people.set_disabled(bartek_id, false)) fails e and e.kind is :forbidden

    tab = lena.open_tab("/people")
    expect tab.count(css(".list li")) == 7 and tab.count(css(".list button")) == 0
    tab.type("Their name", "Iga")
    tab.type("Their email", "iga@example.com")
    tab.click("Invite")
    tab.click("Change iga@example.com")
    expect tab.texts(css("[role=menuitem]")) == ["Withdraw invitation"]
    tab.click("Withdraw invitation")
    expect not accounts().any(it => it.name == "Iga")
  })
}

test "a lead can't use an invitation to shut out, enable or rename someone" with scenarios {
  play(() => {
    ((lena, _), (ann, ann_id)) = (invited("lena", :lead), invited("ann"))
    expect lena.post_call(Server.people.withdraw(ann_id)).status() / 100 == 4
    expect ann.send(Server.account.my_name()) == "ann"

    lena.send(Server.people.invite("cy", "cy@example.com", :writer))
    for name in ["ann", "cy"] {
      signed_in("admin").send(Server.people.set_disabled(id_of(lena, name), true))
      inviting = Server.people.invite("Basia", "{name}@example.com", :writer)
      expect lena.post_call(inviting).status() / 100 == 4
      expect accounts().any(it => it.name == name and it.is_disabled)
    }
  })
}

test "a lead can't let a disabled invitee in by withdrawing the invitation and sending another"
    with scenarios, test_tabs {
  play(() => {
    ((lena, _), admin, since) = (invited("lena", :lead), signed_in("admin"), checkpoint())
    inviting = Server.people.invite("Cy", "cy@example.com", :writer)
    lena.send(inviting)
    (cy_id, old_code) = (id_of(lena, "cy"), mailed_code("cy", since))
    tab = lena.open_tab("/people")
    tab.click("Change cy@example.com")

    // Her press is still on its way when he's disabled.
    tab.set_network(:late_request(5s))
    tab.click("Withdraw invitation")
    admin.send(Server.people.set_disabled(cy_id, true))
    wait(6s)
    tab.set_network(:ok)
    expect status_on(admin.open_tab("/people", browser: "admin"), "cy")
      == "writer, invited, disabled"
    expect tab.screen().contains("Only an admin can withdraw the invitation")
    expect tab.count(css(".list button")) == 0
    expect lena.send(Server.people.withdraw(cy_id)) fails e and e.kind is :forbidden
    expect lena.post_call(inviting).status() == 409
    expect anonymous().send(Server.reset.set_password(old_code, "a-password")) fails _

    admin.send(Server.people.set_disabled(cy_id, false))
    wait(5s)
    tab.click("Change cy@example.com")
    tab.click("Withdraw invitation")
    expect invited("cy", by: lena).0.send(Server.account.my_name()) == "cy"
  })
}

test "an admin's withdrawal frees a disabled invitee's address" with scenarios, test_tabs {
  play(() => {
    ((lena, _), admin) = (invited("lena", :lead), signed_in("admin"))
    lena.send(Server.people.invite("Cy", "cy@example.com", :writer))
    office = admin.open_tab("/people")
    for choice in ["Disable", "Withdraw invitation"] {
      office.click("Change cy@example.com")
      office.click(choice)
    }

    expect invited("cy", by: lena).0.send(Server.account.my_name()) == "cy"
  })
}

// What anyone but an admin can try, to get Cy in.
type Attempt =
  | invite(is_in_capitals: Bool)
  | withdraw
  | enable
  | change_role
  | rename
  | join
  | ask_for_link
  | outwait_links
  | restart

type Attempts = List<Attempt> where it.size <= 8

test "someone who is disabled stays out at that address, whatever anyone but an admin does" (
  has_joined: Bool,
  attempts: Attempts,
) with scenarios {
  set_time_limit(2m)
  play(() => {
    ((lena, _), since) = (invited("lena", :lead), checkpoint())
    lena.send(Server.people.invite("Cy", "cy@example.com", :writer))
    first_code = mailed_code("cy", since)
    if has_joined {
      anonymous().send(Server.reset.set_password(first_code, "a-password"))
    }

    id = id_of(lena, "cy")
    signed_in("admin").send(Server.people.set_disabled(id, true))
    for attempt in attempts {
      make_attempt(lena, id, attempt)
      wait(1s)
      _ = anonymous().post_call(Server.reset.set_password(mailed_code("cy", since), "a-password"))
      expect anonymous().send(Server.account.sign_in("cy@example.com", "a-password")) fails _
      at_address = accounts().filter(it => it.email.lower_ascii() == "cy@example.com")
      expect at_address.map(it => it.is_disabled) == [true]
    }
  })
}

fn make_attempt(lead: TestClient, id: Str, attempt: Attempt) {
  match attempt {
    :invite(is_in_capitals) => {
      email = if is_in_capitals { "CY@Example.com" } else { "cy@example.com" }
      _ = lead.post_call(Server.people.invite("Cy", email, :writer))
    }
    :withdraw => _ = lead.post_call(Server.people.withdraw(id))
    :enable => _ = lead.post_call(Server.people.set_disabled(id, false))
    :change_role => _ = lead.post_call(Server.people.set_role(id, :lead))
    :rename => _ = lead.post_call(Server.people.rename(id, Edit.of("Cy", "Cyryl")))
    :join =>
      _ = anonymous().post_call(Server.account.join("Cy", "cy@example.com", "a-password", none))
    :ask_for_link => _ = anonymous().post_call(Server.reset.send_link("cy@example.com"))
    :outwait_links => wait(8 * 24h)
    :restart => {
      kill()
      start([])
    }
  }
}
