// What admins do to other people's accounts. They can also demote or disable each other. Nobody can
// change their own role, so an admin is always left.
//
// Nothing here sets a password or an address, since whoever can do that can sign in as anyone, and
// read what's private to them. People choose their own passwords, by a link that's mailed to them.
import calls { Edit }
import fields
import server/backend { After, Staff, Tx }
import server/members
import server/password_reset
import ../share/words { has_words }
import ./account_mail
import ./required_text { UserName, refuse_blank }
import ./roles { Role }
import ./state { database, State }

// If the role went to whoever joined first, a stranger could take over a new server. If no admin
// can sign in, a new ADMIN_EMAIL adds another, who can then disable the old ones.
pub fn add_first_admin() {
  members.add_admin_from_env_with(
    "ADMIN_EMAIL",
    "ADMIN_PASSWORD",
    database,
    Role.admin.rank(),
    (draft, admin) => {
      draft.state.names.insert(admin.id, free_admin_name(draft.state, admin.id))
    },
  )
}

fn free_admin_name(db: State, id: Str) -> UserName {
  var name: UserName = "Admin", number = 1
  while db.is_anothers_name(id, name) {
    number += 1
    name = UserName.of("Admin {number}") else panic("that's a short name")
  }

  name
}

pub data Person {
  key id: Text,
  name: UserName,
  email: Text,
  role: Role,
  is_invited: Bool,
  is_disabled: Bool,
  may_change: Bool,
}

pub Person is fields.Fields

export query list(staff: Staff) -> List<Person> {
  database.members().list().items.map(member => Person {
    id: member.id,
    name: database.state().names.get(member.id) else "Unknown",
    email: member.name,
    role: roles.with_rank(member.role),
    is_invited: member.invited,
    is_disabled: member.disabled,
    may_change: member.id != staff.id,
  })
}

// Adds a member, and mails them a link. Until they've used it, inviting them again sends a new one.
// Checking the mail settings needs a port, which a transaction can't use. So this returns `After`,
// and Invitation's `save` is the transaction.
export mutation invite(_: Staff, name: UserName, email: Text, role: Role) -> After<Invitation, ()> {
  account_mail.check_can_send()
  After(Invitation { name, email, role })
}

data Invitation { name: UserName, email: Text, role: Role }

Invitation is backend.Change {
  fn save(self, staff: Staff, edit db: State, edit tx: Tx) {
    member = password_reset.invite(edit tx, @email, members.as_staff(staff), database)
    members.set_role(edit tx, member.id, @role.rank(), members.as_staff(staff), database)
    set_name(edit db, member.id, @name)
    db.senders.put(member.id, staff.id)
  }
}

// Removes someone who hasn't accepted, which ends their link and frees their address and names.
export mutation withdraw(staff: Staff, edit db: State, edit tx: Tx, id: Text) {
  remove_invitee(staff, edit db, edit tx, id)
}

fn remove_invitee(staff: Staff, edit db: State, edit tx: Tx, id: Str) {
  members.withdraw_invitation(edit tx, id, members.as_staff(staff), database)
  db.names.remove(id)
  db.former_names.remove(id)
  db.senders.remove(id)
}

// Otherwise an admin who is shut out could leave herself a way back in.
fn withdraw_all_sent_by(staff: Staff, edit db: State, edit tx: Tx, admin_id: Str) {
  for (invitee_id, sender_id) in db.senders.all().to_list() {
    if sender_id == admin_id { remove_invitee(staff, edit db, edit tx, invitee_id) }
  }
}

// A name is a signature on entries, so people can't choose their own.
export mutation rename(_: Staff, edit db: State, id: Text, change: Edit<UserName>) -> UserName {
  saved = db.names.get(id) else fail calls.not_found("That account has been removed.")
  name = change.over(saved)
  set_name(edit db, id, name)
  name
}

const name_is_taken = "That is or has been someone else's name. Choose another."

fn set_name(edit db: State, id: Str, name: UserName) {
  claim succeeds
    == ((old db).names.row(id) == name
      or (has_words(name) and not (old db).is_anothers_name(id, name)))
  claim if succeeds { db.names.row(id) == name }

  saved = db.names.get(id)
  if saved == name { return }  // Namesakes who were saved earlier stay.
  refuse_blank(:user_name, name)
  if db.is_anothers_name(id, name) { fail calls.invalid(name_is_taken, field: "name") }
  former = db.former_names.get(id) else []
  if saved is some(was) and not former.has(was) { db.former_names.put(id, former + [was]) }
  db.names.put(id, name)
}

export mutation set_role(staff: Staff, edit db: State, edit tx: Tx, id: Text, role: Role) {
  members.set_role(edit tx, id, role.rank(), members.as_staff(staff), database)
  if role != :admin { withdraw_all_sent_by(staff, edit db, edit tx, id) }
}

// For someone who has left. They're signed out and can't sign in, and their rows stay.
export mutation set_disabled(
  staff: Staff,
  edit db: State,
  edit tx: Tx,
  id: Text,
  is_disabled: Bool,
) {
  if is_disabled {
    members.disable(edit tx, id, members.as_staff(staff), database)
    withdraw_all_sent_by(staff, edit db, edit tx, id)
  } else {
    members.enable(edit tx, id, members.as_staff(staff), database)
  }
}
