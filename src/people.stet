// What secretaries do to other people's accounts. They can demote or disable each other, but nobody
// can change their own, so a secretary is always left.
//
// Nothing here sets a password or an address, since whoever can do that can sign in as anyone, and
// read what's private to them. People choose their own passwords, by a link that's mailed to them.
import calls
import server/backend { After, Staff, Tx }
import server/members
import server/password_reset
import ./access
import ./account
import ./account { UserName }
import ./account_mail
import ./meaning
import ./names
import ./roles
import ./roles { Role }
import ./state { database, State }

// If the role went to whoever joined first, a stranger could take over a new server. If no
// secretary can sign in, a new ADMIN_EMAIL adds another, who can then disable the old ones.
pub fn add_first_secretary() {
  members.add_admin_from_env_with(
    "ADMIN_EMAIL",
    "ADMIN_PASSWORD",
    database,
    Role.secretary.rank(),
    (draft, secretary) => { draft.state.names.insert(secretary.id, "Records secretary") },
  )
}

pub data Person {
  key id: Text,
  name: Text,
  email: Text,
  role: Role,
  is_invited: Bool,
  is_disabled: Bool,
  may_change: Bool,
  claims_to_clear: Int,  // This is 0 unless they're disabled.
}

export query list(staff: Staff) -> List<Person> {
  database.members().list().items.map(member => Person {
    id: member.id,
    name: account.name_of(database.state(), member.id),
    email: member.name,
    role: roles.with_rank(member.role),
    is_invited: member.invited,
    is_disabled: member.disabled,
    may_change: member.id != staff.id,
    claims_to_clear: if member.disabled {
      access.unapproved_ids(database.state(), staff, member.id).size
    } else {
      0
    },
  })
}

// Adds a member, and mails them a link. Until they've used it, inviting them again sends a new one.
// Checking the mail settings needs a port, which a transaction can't use. So this returns `After`,
// and Invitation's `save` is the transaction.
export mutation invite(_: Staff, name: UserName, email: Text, role: Role) -> After<Invitation, ()> {
  account_mail.check_can_send()
  After(Invitation { name, email, role })
}

data Invitation { name: UserName, email: Text, role: Role }

Invitation is backend.Change {
  fn save(self, staff: Staff, edit db: State, edit tx: Tx) {
    member = password_reset.invite(edit tx, @email, members.as_staff(staff), database)
    if not names.is_acceptable(@name, db.names.get(member.id)) { fail names.refusal("name") }
    members.set_role(edit tx, member.id, @role.rank(), members.as_staff(staff), database)
    db.names.put(member.id, @name)
  }
}

// Removes someone who hasn't accepted, which ends their link and frees their address.
export mutation withdraw(staff: Staff, edit db: State, edit tx: Tx, id: Text) {
  members.withdraw_invitation(edit tx, id, members.as_staff(staff), database)
  db.names.remove(id)
}

export mutation set_role(staff: Staff, edit _db: State, edit tx: Tx, id: Text, role: Role) {
  members.set_role(edit tx, id, role.rank(), members.as_staff(staff), database)
}

// For someone who has left. They're signed out and can't sign in, and their rows stay.
export mutation set_disabled(
  staff: Staff,
  edit _db: State,
  edit tx: Tx,
  id: Text,
  is_disabled: Bool,
) {
  if is_disabled {
    members.disable(edit tx, id, members.as_staff(staff), database)
  } else {
    members.enable(edit tx, id, members.as_staff(staff), database)
  }
}

// Deletes a disabled account's waiting and declined claims. `count` is the number that she
// confirmed.
export mutation clear_claims(staff: Staff, edit db: State, edit tx: Tx, id: Text, count: Int) {
  claim if succeeds {
    tx.members.get(id)?.disabled == true and count == access.unapproved_ids(old db, staff, id).size
  }

  claim if succeeds {
    every claim_id: Text {
      if (old db).claims.row(claim_id)?.owner == id
          and (old db).claim_at(claim_id)?.status is some(:waiting | :declined) {
        db.claims.row(claim_id) is none
      } else {
        identical(db.claims.row(claim_id), (old db).claims.row(claim_id))
      }
    }
  }

  // It changes no record and no recall.
  claim identical(db.approved(), (old db).approved())
    and identical(db.recalls(), (old db).recalls())
  claim every claim_id: Text {
    meaning.approved_card(db, claim_id) == meaning.approved_card(old db, claim_id)
  }

  member = tx.members.get(id) else fail calls.not_found("There's no such account.")
  if not member.disabled {
    fail calls.invalid("That account is enabled, so none of its claims were deleted.")
  }

  junk = access.unapproved_ids(db, staff, id)
  if junk.size != count {
    fail calls.invalid(
      "The number of its waiting and declined claims is now {junk.size} and not {count}, so none were deleted."
    )
  }

  for claim_id in junk {
    if db.approved().has(claim_id) { panic("only an approved claim is in the book") }
    db.claims.remove(claim_id)
  }
}
