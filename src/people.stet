// What leads and admins do to people's accounts. A lead invites writers, and the rest is for
// admins. They can demote or disable each other but not themselves, so an admin is always left.
//
// Nothing here sets a password or an address, since whoever can do that can sign in as anyone, and
// read what's private to them. People choose their own passwords, by a link that's mailed to them.
import calls { Edit }
import server/backend { After, Staff, Tx }
import server/members
import server/password_reset
import ./access
import ./account { UserName }
import ./account_mail
import ./invitations
import ./prompts
import ./roles { Role }
import ./state { database, State }

// If the role went to whoever joined first, a stranger could take over a new server. If no admin
// can sign in, a new ADMIN_EMAIL adds another, who can then disable the old ones.
pub fn add_first_admin() {
  members.add_admin_from_env_with(
    "ADMIN_EMAIL",
    "ADMIN_PASSWORD",
    database,
    Role.admin.rank(),
    (draft, admin) => {
      draft.state.names.insert(admin.id, "Admin")
      prompts.follow_account(edit draft.state, draft.tx, admin.id)
    },
  )
}

pub data Person {
  key id: Text,
  name: Text,
  email: Text,
  role: Role,
  is_invited: Bool,
  is_disabled: Bool,
  is_undelivered: Bool,
  may_change: Bool,
  may_withdraw: Bool,
}

export query list(staff: Staff) -> List<Person> {
  database.members().list().items.map(member => Person {
    id: member.id,
    name: account.name_of(database.state(), member.id),
    email: member.name,
    role: roles.with_rank(member.role),
    is_invited: member.invited,
    is_disabled: member.disabled,
    is_undelivered: invitations.is_undelivered(database.state(), member),
    may_change: access.may_change(staff, member),
    may_withdraw: access.may_withdraw(staff, member),
  })
}

// Adds a member, and mails them a link. Until they've used it, inviting them again sends a new one.
// Checking the mail settings needs a port, which a transaction can't use. So this returns `After`,
// and Invitation's `save` is the transaction.
export mutation invite(_: Staff, name: UserName, email: Text, role: Role) -> After<Invitation, ()> {
  account_mail.check_can_send()
  After(Invitation { name, email, role })
}

data Invitation { name: UserName, email: Text, role: Role }

Invitation is backend.Change {
  fn save(self, staff: Staff, edit db: State, edit tx: Tx) {
    access.check_may_invite(staff, @role)
    member = password_reset.invite(edit tx, @email, members.as_staff(staff), database)
    members.set_role(edit tx, member.id, @role.rank(), members.as_staff(staff), database)
    assert_not_joined(tx, member.id)
    db.names.put(member.id, @name)
    invitations.note_queued(edit db, member.id, tx.now)
  }
}

// Removes someone who hasn't accepted, which ends their link and frees their address.
export mutation withdraw(staff: Staff, edit db: State, edit tx: Tx, id: Text) {
  // An account is all that keeps its address out, so only an admin removes one that's disabled.
  claim if succeeds and (old tx).members.get(id)?.disabled == true {
    staff.role >= Role.admin.rank()
  }

  if tx.members.get(id) is some(member) { access.check_may_free_address(staff, member) }
  members.withdraw_invitation(edit tx, id, members.as_staff(staff), database)
  assert_not_joined(tx, id)
  db.names.remove(id)
  invitations.forget(edit db, id)
}

// The library refuses to invite or withdraw someone who has joined, but the proof of the rule about
// names can't see that.
fn assert_not_joined(tx: Tx, id: Str) {
  if tx.members.get(id)?.invited == false { panic("they're only an invitee") }
}

// An admin may rename anyone, themselves included, since the first starts out as "Admin".
export mutation rename(staff: Staff, edit db: State, id: Text, change: Edit<UserName>) -> UserName {
  access.check_is_admin(staff)
  name = change.over(db.names.get(id) else fail calls.not_found("There's no such person."))
  db.names.put(id, name)
  name
}

export mutation set_role(staff: Staff, edit db: State, edit tx: Tx, id: Text, role: Role) {
  access.check_is_admin(staff)
  members.set_role(edit tx, id, role.rank(), members.as_staff(staff), database)
  prompts.follow_account(edit db, tx, id)
}

// For someone who has left. They're signed out and can't sign in, and their rows stay.
export mutation set_disabled(
  staff: Staff,
  edit db: State,
  edit tx: Tx,
  id: Text,
  is_disabled: Bool,
) {
  // A lead may have a side in a dispute, and so something to gain by shutting a writer out.
  claim if succeeds { staff.role >= Role.admin.rank() }

  access.check_is_admin(staff)

  // Whether sides lock depends on who was disabled at their deadline.
  for dispute_id in db.disputes.all_by(it => it.next_deadline.index).through(tx.now).keys() {
    if db.stances.has((dispute_id, id)) { access.check_not_overdue(db, dispute_id, tx.now) }
  }

  if is_disabled {
    members.disable(edit tx, id, members.as_staff(staff), database)
  } else {
    members.enable(edit tx, id, members.as_staff(staff), database)
  }

  prompts.follow_account(edit db, tx, id)
}
