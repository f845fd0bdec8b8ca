// Who made each invitation. An inviter could use the code themselves, so it mustn't outlast their
// right to invite. The library keeps the codes, and knows nothing of that.

import error
import sql
import server/db { Tx }
import server/http { Staff }
import ./access { Invitations }

pub fn record(edit tx: Tx, inviter: Staff<Text>, member_id: Str) {
  tx.execute("""
    insert into {access.invitations_for_staff(inviter)} (member_id, inviter_id)
    values ({member_id}, {inviter.id})
    on conflict (member_id) do update set inviter_id = excluded.inviter_id
    """)
}

// They stay ended even if the inviter is let back in, since a thief may have made them.
pub fn end_all_from(edit tx: Tx, rows: sql.Writable<Invitations, sql.Everyone>, inviter_id: Str) {
  tx.execute("delete from {rows} where inviter_id = {inviter_id}")
}

pub fn check_open(edit tx: Tx, member_id: Str) {
  found = tx.one<Text>("select member_id from {access.invitations()} where member_id = {member_id}")
  if found is none {
    fail error.forbidden("That invitation has ended. Ask for a new one.", code: "bad_code")
  }
}
