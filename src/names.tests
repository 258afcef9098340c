// Who may change the name that a person's notes and acceptances are signed with.
import calls { Edit }
import test_tabs { css }
import server/scenarios
import ./account
import ./helpers/actor { joined, the_admin }
import ./helpers/studio { Studio, under_review }
import ./main { play }
import ./people
import ./roles { Role }

with scenarios

test "a writer can't sign a note with a colleague's name" with test_tabs {
  play(() => {
    Studio { ania, bartek, .. } = under_review()
    bartek.send_back(ania, "You left out her guilt.")
    _ = bartek.post_call(Server.people.rename(bartek.user_id, Edit.of("Bartek", "Basia")))
    expect ania.open().texts(css(".note strong")) == ["Returned by Bartek"]
  })
}

test "anyone but an admin sees their name, and changes neither that nor a colleague's"
    with test_tabs {
  play(() => {
    (ann, bo) = (joined("Ann", each(Role.writer, Role.lead)), joined("Bo"))
    for person in [ann, bo] {
      expect ann.send(Server.people.rename(person.user_id, Edit.of(person.name, "Basia"))) fails e
        and e.kind is :forbidden
    }

    expect ann.send(Server.people.invite("Basia", "bo@example.com", :writer)) fails _
    expect bo.send(Server.account.my_name()) == "Bo"
    tab = ann.open_tab("/account")
    expect tab.texts(css(".own-name")) == ["Ann"] and tab.is_visible("Only an admin can change it.")
    expect tab.name_of(css("input:not([type=password])")) == "Email me about disputes"
    expect tab.count(css("input:not([type=password])")) == 1
  })
}

test "an admin renames a writer, within the limits, and their earlier note follows" with test_tabs {
  play(() => {
    Studio { ania, basia, .. } = under_review()
    basia.send_back(ania, "You left out her guilt.")
    tab = the_admin().open_tab("/people")
    tab.click("Change basia@example.com")
    tab.click("Rename")
    expect tab.value("New name") == "Basia"
    for name in ["  ", "ż".repeat(101)] {
      tab.type("New name", name)
      tab.click("Change name")
      expect tab.is_visible("Enter a name of up to 100 characters.")
      expect basia.send(Server.account.my_name()) == "Basia"
    }

    tab.click("Cancel")
    expect tab.count(css("dialog")) == 0
    tab.click("Change basia@example.com")
    tab.click("Rename")
    expect tab.value("New name") == "Basia"
    tab.type("New name", "Barbara")
    tab.click("Change name")
    expect tab.count(css("dialog")) == 0 and tab.has_text(css(".list"), "Barbara")
    expect ania.open().texts(css(".note strong")) == ["Returned by Barbara"]
  })
}

test "the server keeps a name to its limits, whatever the page sends" {
  play(() => {
    (admin, id) = (the_admin(), joined("Ann", :admin).user_id)
    for (name, status) in [("", 400), (" ", 400), ("ż".repeat(101), 400), ("ż".repeat(100), 200)] {
      body = `{"id":"` + id + `","change":{"was":"Ann","now":"` + name + `"}}`
      expect admin.client.post("/_calls/people/rename", body).status() == status
    }
  })
}

test "a rename doesn't undo another admin's, or name someone who isn't there" {
  play(() => {
    (admin, ann, bo) = (the_admin(), joined("Ann", :admin), joined("Bo"))
    _ = ann.send(Server.people.rename(bo.user_id, Edit.of("Bo", "Bogdan")))
    expect admin.send(Server.people.rename(bo.user_id, Edit.of("Bo", "Borys"))) fails e
      and e.code == "changed_elsewhere"
    expect bo.send(Server.account.my_name()) == "Bogdan"
    expect admin.send(Server.people.rename("missing", Edit.of("Bo", "Borys"))) fails e
      and e.kind is :not_found
  })
}

test "a lead names the person whom they invite, and can correct that until they join" {
  play(() => {
    lena = joined("Lena", :lead)
    for name in ["Ewq", "Ewa"] {
      lena.send(Server.people.invite(name, "ewa@example.com", :writer))
      expect lena.send(Server.people.list()).last()?.name == name
    }
  })
}

test "the first admin changes the name that the room sees" with test_tabs {
  play(() => {
    tab = the_admin().open_tab("/account")
    expect tab.is_visible("As an admin, you can change it under People.")
    tab.click("People")
    tab.click("Change admin@example.com")
    expect tab.texts(css("[role=menuitem]")) == ["Rename"]
    tab.click("Rename")
    tab.type("New name", "Małgorzata Żak")
    tab.click("Change name")
    expect tab.has_text(css(".me"), "Małgorzata Żak")
  })
}
