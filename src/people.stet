// What admins do to people's accounts. They can demote or disable each other, but not themselves,
// so an admin is always left.
//
// Nothing here sets a password or an address, since whoever can do that can sign in as anyone, and
// read what's private to them. People choose their own passwords, by a link that's mailed to them.
import calls { Edit }
import fields
import server/backend { After, Staff, Tx }
import server/members
import server/password_reset
import ../share/disciplines { Discipline }
import ./account
import ./account { UserName }
import ./account_mail
import ./records
import ./roles
import ./roles { Role }
import ./state { database, State }

// If the role went to whoever joined first, a stranger could take over a new server. If no admin
// can sign in, a new ADMIN_EMAIL adds another, who can then disable the old ones.
pub fn add_first_admin() {
  members.add_admin_from_env_with(
    "ADMIN_EMAIL",
    "ADMIN_PASSWORD",
    database,
    Role.admin.rank(),
    (draft, admin) => { draft.state.names.insert(admin.id, "Admin") },
  )
}

pub data Person {
  key id: Text,
  name: UserName,
  email: Text,
  role: Role,
  disciplines: List<Discipline>,
  is_invited: Bool,
  is_disabled: Bool,
  may_change: Bool,
}

pub Person is fields.Fields

export query list(staff: Staff) -> List<Person> {
  database.members().list().items.filter_map(member => Person {
    id: member.id,
    // There's no name if their invitation was withdrawn just after the members were read.
    name: try database.state().names.get(member.id),
    email: member.name,
    role: roles.with_rank(member.role),
    disciplines: database.state().disciplines.get(member.id)?.keys() else [],
    is_invited: member.invited,
    is_disabled: member.disabled,
    may_change: member.id != staff.id,
  })
}

// Adds a member, and mails them a link. Until they've used it, inviting them again sends a new one.
// Checking the mail settings needs a port, which a transaction can't use. So this returns `After`,
// and Invitation's `save` is the transaction.
export mutation invite(
  _: Staff,
  name: UserName,
  email: Text,
  disciplines: Set<Discipline>,
) -> After<Invitation, ()> {
  account_mail.check_can_send()
  After(Invitation { name, email, disciplines })
}

data Invitation { name: UserName, email: Text, disciplines: Set<Discipline> }

Invitation is backend.Change {
  fn save(self, staff: Staff, edit db: State, edit tx: Tx) {
    check_name(@name)
    member = password_reset.invite(edit tx, @email, members.as_staff(staff), database)
    db.names.put(member.id, @name)
    db.disciplines.put(member.id, @disciplines)
  }
}

// Removes someone who hasn't accepted, which ends their link and frees their address.
export mutation withdraw(staff: Staff, edit db: State, edit tx: Tx, id: Text) {
  members.withdraw_invitation(edit tx, id, members.as_staff(staff), database)
  db.names.remove(id)
  db.disciplines.remove(id)
}

// It's a record so that a refusal can name its field.
pub data NameForm { name: UserName }

// Only admins can rename people, since a name signs the entries in the log.
export mutation rename(_: Staff, edit db: State, id: Text, change: Edit<NameForm>) -> NameForm {
  saved = db.names.get(id) else fail calls.not_found("That person no longer has an account.")
  entered = change.over(NameForm { name: saved })
  check_name(entered.name)
  db.names.put(id, entered.name)
  entered
}

fn check_name(name: Str) {
  records.check_visible(name, "name", "Enter a name of up to 100 characters.")
}

// This sets one discipline, so that a screen that's out of date can't put back the other.
export mutation set_discipline(
  _: Staff,
  edit db: State,
  edit tx: Tx,
  id: Text,
  discipline: Discipline,
  is_held: Bool,
) {
  claim if succeeds {
    every person: Text {
      every kind: Discipline {
        db.is_engineer(person, kind)
          == (if person == id and kind == discipline {
            is_held
          } else {
            (old db).is_engineer(person, kind)
          })
      }
    }
  }

  if tx.members.get(id) is none {
    fail calls.not_found("That person no longer has an account.")
  }

  var theirs = db.disciplines.get(id) else Set<Discipline>()
  if is_held { theirs.add(discipline) } else { theirs.swap_remove(discipline) }
  db.disciplines.put(id, theirs)
}

export mutation set_role(staff: Staff, edit _db: State, edit tx: Tx, id: Text, role: Role) {
  members.set_role(edit tx, id, role.rank(), members.as_staff(staff), database)
}

// For someone who has left. They're signed out and can't sign in, and their rows stay.
export mutation set_disabled(
  staff: Staff,
  edit _db: State,
  edit tx: Tx,
  id: Text,
  is_disabled: Bool,
) {
  if is_disabled {
    members.disable(edit tx, id, members.as_staff(staff), database)
  } else {
    members.enable(edit tx, id, members.as_staff(staff), database)
  }
}
