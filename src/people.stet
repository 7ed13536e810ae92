// What staff and admins do to other people's accounts. Each can change those of a lower rank, and
// admins can also demote or disable each other. Nobody can change their own, so an admin is always
// left.
//
// Nothing here sets a password or an address, since whoever can do that can sign in as anyone, and
// read what's private to them. People choose their own passwords, by a link that's mailed to them.
import calls
import server/backend { After, Staff, Tx }
import server/members
import server/password_reset
import ./account
import ./account { UserName }
import ./account_mail
import ./roles
import ./roles { Role }
import ./state { database, Invitation, State }

// If the role went to whoever joined first, a stranger could take over a new server. If no admin
// can sign in, a new ADMIN_EMAIL adds another, who can then disable the old ones.
pub fn add_first_admin() {
  members.add_admin_from_env_with(
    "ADMIN_EMAIL",
    "ADMIN_PASSWORD",
    database,
    Role.admin.rank(),
    (draft, admin) => { draft.state.names.insert(admin.id, "Admin") },
  )
}

pub data Person {
  key id: Text,
  name: Text,
  email: Text,
  role: Role,
  is_invited: Bool,
  is_disabled: Bool,
  may_change: Bool,
}

export query list(staff: Staff) -> List<Person> {
  database.members().list().items.map(member => Person {
    id: member.id,
    name: account.name_of(database.state(), member.id),
    email: member.name,
    role: roles.with_rank(member.role),
    is_invited: member.invited,
    is_disabled: member.disabled,
    may_change: member.role < staff.role
      or (member.role == staff.role and staff.role >= Role.admin.rank() and member.id != staff.id),
  })
}

// Adds a member, and mails them a link. Until they've used it, inviting them again sends a new one.
// Checking the mail settings needs a port, which a transaction can't use. So this returns `After`,
// and Invitee's `save` is the transaction.
export mutation invite(_: Staff, name: UserName, email: Text, role: Role) -> After<Invitee, ()> {
  account_mail.check_can_send()
  After(Invitee { name, email, role })
}

data Invitee { name: UserName, email: Text, role: Role }

Invitee is backend.Change {
  fn save(self, staff: Staff, edit db: State, edit tx: Tx) {
    if not roles.with_rank(staff.role).may_invite(@role) {
      fail calls.forbidden("You aren't allowed to do that.")
    }

    member = password_reset.invite(edit tx, @email, members.as_staff(staff), database)
    members.set_role(edit tx, member.id, @role.rank(), members.as_staff(staff), database)
    db.names.put(member.id, @name)
    db.invitations.put(member.id, Invitation { sender_id: staff.id, role: @role })
  }
}

// Removes someone who hasn't accepted, which ends their link and frees their address.
export mutation withdraw(staff: Staff, edit db: State, edit tx: Tx, id: Text) {
  members.withdraw_invitation(edit tx, id, members.as_staff(staff), database)
  db.names.remove(id)
  db.invitations.remove(id)
}

// Someone whose invitation went because its sender could no longer send it.
pub data Withdrawn { name: Text, email: Text }

export mutation set_role(
  staff: Staff,
  edit db: State,
  edit tx: Tx,
  id: Text,
  role: Role,
) -> List<Withdrawn> {
  claim if succeeds {
    every invitee_id: Text {
      invitee_id == id
        or db.invitations.row(invitee_id)
          == what_stays((old db).invitations.row(invitee_id), id, role)
    }
  }

  roles.check_at_least(staff.role, :admin)
  member = tx.members.get(id)
  is_invited = member?.invited == true

  // Giving an invitation the role that it has is no change, so it keeps its sender.
  if not is_invited or member?.role != role.rank() {
    members.set_role(edit tx, id, role.rank(), members.as_staff(staff), database)
    if is_invited {
      db.invitations.put(id, Invitation { sender_id: staff.id, role })
    }
  }

  withdraw_sent(staff, edit db, edit tx, id, role)
}

// For someone who has left. They're signed out and can't sign in, and their rows stay, apart from
// the invitations that rest on them.
export mutation set_disabled(
  staff: Staff,
  edit db: State,
  edit tx: Tx,
  id: Text,
  is_disabled: Bool,
) -> List<Withdrawn> {
  claim if succeeds and is_disabled {
    every invitee_id: Text {
      db.invitations.row(invitee_id) == what_stays((old db).invitations.row(invitee_id), id, none)
    }
  }

  claim if not is_disabled { identical(db, old db) }

  if not is_disabled {
    members.enable(edit tx, id, members.as_staff(staff), database)
    return []
  }

  members.disable(edit tx, id, members.as_staff(staff), database)
  withdraw_sent(staff, edit db, edit tx, id, none)
}

// Withdraws the sender's invitations that `new_role` couldn't send. With no role, that's all of
// them.
fn withdraw_sent(
  staff: Staff,
  edit db: State,
  edit tx: Tx,
  sender_id: Text,
  new_role: Role?,
) -> List<Withdrawn> {
  claim if succeeds {
    every id: Text {
      db.invitations.row(id) == what_stays((old db).invitations.row(id), sender_id, new_role)
    }
  }

  var withdrawn = List<Withdrawn>()
  sent = db.invitations.all_with_key(it => it.sender, sender_id).to_list()
  for done, (id, invitation) in sent {
    invariant every other: Text {
      was = (old db).invitations.row(other)
      db.invitations.row(other)
        == if any i in 0..done { sent[i].0 == other } {
          what_stays(was, sender_id, new_role)
        } else {
          was
        }
    }

    if new_role is some(role) and role.may_invite(invitation.role) { continue }
    member = tx.members.get(id) else panic("an invitation goes with its account")
    withdrawn.push(Withdrawn { name: account.name_of(db, id), email: member.name })
    withdraw(staff, edit db, edit tx, id)
  }

  withdrawn
}

// Who may invite whom is written out again, so that a slip in `may_invite` isn't shared.
spec fn what_stays(stored: Invitation?, sender_id: Text, new_role: Role?) -> Invitation? {
  invitation = try stored
  could_send = new_role == Role.admin or (new_role == Role.staff and invitation.role is :member)
  if invitation.sender_id != sender_id or could_send { invitation } else { none }
}
