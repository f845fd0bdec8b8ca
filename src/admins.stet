// Adding and removing admins as the server starts. No route can remove one, since nobody outranks
// them.

import settings
import server/db { Tx }
import server/members
import server/members_sql
import ./access { Role, account_settings }
import ./invitations

pub fn add_from_settings() {
  members.add_admin_from_env("ADMIN_NAME", "ADMIN_PASSWORD", account_settings, Role.admin.rank)
}

// Removes each admin who's listed in REMOVE_ADMINS, or nobody if an item isn't an account's id.
pub fn remove_listed() {
  // It writes to nothing but accounts and invitations, so no flag, sign-off or list changes.
  claim never uses db.Db.write except [members.set_role, members.disable, invitations.end_all_from]

  // settings.list would drop an empty item, which may be an id that a script failed to fill in.
  listed = settings.text("REMOVE_ADMINS") else return
  if listed.is_empty() { return }

  ids = Set.of(listed.split(',').map(id => copy id))
  found = ids.map(id => find_account(id))
  db.transaction(tx => {
    for account in found {
      if account.role == Role.admin.rank { remove(edit tx, account.id) }
    }
  })
}

fn find_account(id: Str) -> members.Member {
  members_sql.get(id) else fail settings.invalid("REMOVE_ADMINS", "{id} isn't the id of an account")
}

// The account itself stays, because its sign-offs name it.
fn remove(edit tx: Tx, id: Str) {
  claim before members.set_role(_, _, rank, _, _) { rank == Role.member.rank }

  members.set_role(edit tx, id, Role.member.rank, members.allowed_by_app(), account_settings)
  members.disable(edit tx, id, members.allowed_by_app(), account_settings)
  invitations.end_all_from(edit tx, access.invitations_at_startup(), id)
}
