// What planners and admins do to other people's accounts. A planner looks after applicants, and an
// admin after everyone. Nobody can change their own account, so an admin is always left.
//
// Nothing here sets a password or an address, since whoever can do that can sign in as anyone, and
// read what's private to them. People choose their own passwords, by a link that's mailed to them.
import calls
import fields
import server/backend { After, Staff, Tx, User }
import server/members
import server/password_reset
import ../share/schedule { Department }
import ./account { UserName }
import ./account_mail
import ./roles { Role }
import ./state { State, database }

// If the role went to whoever joined first, a stranger could take over a new server. If no admin
// can sign in, a new ADMIN_EMAIL adds another, who can then disable the old ones.
pub fn add_first_admin() {
  members.add_admin_from_env_with(
    "ADMIN_EMAIL",
    "ADMIN_PASSWORD",
    database,
    Role.admin.rank(),
    (draft, admin) => { draft.state.names.insert(admin.id, "Admin") },
  )
}

pub data Person {
  key id: Text,
  name: Text,
  email: Text,
  role: Role,
  department: Department?,
  is_invited: Bool,
  is_disabled: Bool,
  may_change: Bool,
}

pub Person is fields.Fields

export query list(staff: Staff) -> List<Person> {
  roles.check_at_least(staff.role, :planner)
  database.members().list().items.map(member => Person {
    id: member.id,
    name: database.state().name_of(member.id),
    email: member.name,
    role: roles.with_rank(member.role),
    department: database.state().departments.get(member.id),
    is_invited: member.invited,
    is_disabled: member.disabled,
    may_change: member.id != staff.id and roles.is_at_least(staff.role, keeper_of(member.role)),
  })
}

// The lowest role that may invite or change an account of this rank.
fn keeper_of(rank: Int) -> Role {
  if rank == Role.applicant.rank() { :planner } else { :admin }
}

fn check_may_change(staff: Staff, tx: Tx, id: Str) {
  roles.check_at_least(staff.role, :planner)
  member = tx.members.get(id) else fail calls.not_found("That account has been removed.")
  roles.check_at_least(staff.role, keeper_of(member.role))
}

// Adds a member, and mails them a link. Until they've used it, inviting them again sends a new one.
// Checking the mail settings needs a port, which a transaction can't use. So this returns `After`,
// and Invitation's `save` is the transaction.
export mutation invite(
  _: Staff,
  name: UserName,
  email: Text,
  role: Role,
  department: Department? = none,
) -> After<Invitation, ()> {
  account_mail.check_can_send()
  After(Invitation { name, email, role, department })
}

data Invitation { name: UserName, email: Text, role: Role, department: Department? }

Invitation is backend.Change {
  fn save(self, staff: Staff, edit db: State, edit tx: Tx) {
    roles.check_at_least(staff.role, keeper_of(@role.rank()))
    member = password_reset.invite(edit tx, @email, members.as_staff(staff), database)
    check_may_change(staff, tx, member.id)  // They may have been invited before, to a higher role.
    appoint(staff, edit db, edit tx, member.id, @role, @department)
    db.names.put(member.id, @name)
  }
}

// Removes someone who hasn't accepted, which ends their link and frees their address.
export mutation withdraw(staff: Staff, edit db: State, edit tx: Tx, id: Text) {
  check_may_change(staff, tx, id)
  check_has_no_proposal(staff, db, id)
  members.withdraw_invitation(edit tx, id, members.as_staff(staff), database)
  db.names.remove(id)
}

fn check_has_no_proposal(staff: Staff, db: State, id: Str) {
  if db.proposals_for(User.of_staff(staff)).any(row => row.1.details.applicant_id == id) {
    fail calls.invalid("They're a proposal's applicant. Give that proposal to someone else first.")
  }
}

export mutation set_role(
  staff: Staff,
  edit db: State,
  edit tx: Tx,
  id: Text,
  role: Role,
  department: Department? = none,
) {
  roles.check_at_least(staff.role, :admin)
  appoint(staff, edit db, edit tx, id, role, department)
}

// A reviewer has exactly one department, and nobody else has any.
fn appoint(
  staff: Staff,
  edit db: State,
  edit tx: Tx,
  id: Str,
  role: Role,
  department: Department?,
) {
  // On the staff, an applicant could score their own proposal, and read the notes on it.
  if role is not :applicant { check_has_no_proposal(staff, db, id) }
  members.set_role(edit tx, id, role.rank(), members.as_staff(staff), database)
  if role is not :reviewer and not db.departments.has(id) { return }

  roles.check_at_least(staff.role, :admin)
  if role is not :reviewer { return db.departments.remove(id) }
  chosen = department else fail calls.invalid("A reviewer needs a department.", field: "department")
  db.departments.put(id, chosen)
}

// For someone who has left. They're signed out and can't sign in, and their rows stay.
export mutation set_disabled(
  staff: Staff,
  edit _db: State,
  edit tx: Tx,
  id: Text,
  is_disabled: Bool,
) {
  check_may_change(staff, tx, id)
  if is_disabled {
    members.disable(edit tx, id, members.as_staff(staff), database)
  } else {
    members.enable(edit tx, id, members.as_staff(staff), database)
  }
}
