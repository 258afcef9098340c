// The leads' list of accounts. For anyone else the query is refused, and they get the error page.
import avatar { Avatar }
import editing { Draft }
import icons { Icon }
import widgets/dialog
import widgets/menus
import ../../src/account { UserName }
import ../../src/people { Person }
import ../../src/roles { Role }
import ./layout { CancelButton, Field, Shell }

view PeopleScreen() at "/people" in Shell {
  live everyone = await Server.people.list()
  live is_admin = await Server.account.is_admin()

  <title>"People"</title>
  <hgroup>
    <h1>"People"</h1>
    <p>
      "Writers take sides and vote. Leads also post disputes and invite writers. Admins also give out roles, change names and disable accounts."
    </p>
  </hgroup>
  <div class="columns">
    <section class="wide">
      <h2>"In the room"</h2>
      <ul class="list">
        for person in @everyone { <PersonRow person={person} is_admin={@is_admin}/> }
      </ul>
    </section>
    <section>
      <h2>"Invite someone"</h2>
      <InviteForm is_admin={@is_admin}/>
    </section>
  </div>
}

view InviteForm(is_admin: Bool) {
  <form
    on.submit={
      await Server.people.invite(form)
      form.reset()
    }
  >
    <Field label="Their name" name="name" required autocomplete="off"/>
    <Field label="Their email" name="email" type="email" required autocomplete="off"/>
    <label>
      "Their role"
      <select name="role">
        for role in Role.all.filter(it => is_admin or it is :writer) key role {
          <option value={role}>{role.name}</option>
        }
      </select>
    </label>
    if is_admin {
      <p class="muted">"An admin can demote or disable any other admin, including you."</p>
    }
    <button class="primary">"Invite"</button>
  </form>
}

view PersonRow(person: Person, is_admin: Bool) {
  var is_renaming = false

  <li tabindex="-1">
    <Avatar name={person.name}/>
    <div>
      {person.name}
      <small>
        "{person.email} · {person.role.name}"
        if person.is_invited { ", invited" }
        if person.is_disabled { ", disabled" }
        if person.is_undelivered {
          ", "
          <strong class="danger">"invitation not delivered"</strong>
        }
      </small>
    </div>
    if is_admin or person.may_withdraw {
      <PersonMenu person={person} is_admin={is_admin} on.rename={@is_renaming = true}/>
    }
    if @is_renaming {
      <RenameDialog person={person} on.close={@is_renaming = false}/>
    }
  </li>
}

view PersonMenu(person: Person, is_admin: Bool, on.rename) {
  <menus.Menu class="ghost icon" aria-label="Change {person.email}">
    view label() { <Icon name={icons.ellipsis}/> }
    if is_admin {
      <menus.MenuItem on.click={on.rename()}>"Rename"</menus.MenuItem>
    }
    if is_admin and person.may_change {
      for role in Role.all.filter(it => it != person.role) key role {
        <menus.MenuItem on.click={await Server.people.set_role(person.id, role)}>
          "Make {role.name}"
        </menus.MenuItem>
      }
      <menus.MenuItem
        on.click={await Server.people.set_disabled(person.id, not person.is_disabled)}
      >
        if person.is_disabled { "Enable" } else { "Disable" }
      </menus.MenuItem>
    }
    if person.may_withdraw {
      <menus.MenuItem on.click={await Server.people.withdraw(person.id)}>
        "Withdraw invitation"
      </menus.MenuItem>
    }
  </menus.Menu>
}

view RenameDialog(person: Person, on.close) {
  var draft = Draft<UserName>.of(person.name)

  <dialog.Dialog aria-label="Rename {person.email}" on.close={on.close()}>
    <h2>"Rename {person.email}"</h2>
    <form
      edits={edit @draft}
      key={person.id}
      on.submit={
        await Server.people.rename(person.id, form)
        on.close()
      }
    >
      <Field label="New name" value={edit @draft} required autofocus autocomplete="off"/>
      <p class="muted">"It will show on all that they've written."</p>
      <footer>
        <button class="primary">"Change name"</button>
        <CancelButton on.cancel={on.close()}/>
      </footer>
    </form>
  </dialog.Dialog>
}
