// The detector's subsystems, and who is on the crew of each.

import error
import json { Json }
import sql { Row }
import server/db { Tx }
import server/http { Created, SignedIn, Staff }
import server/row_ids
import server/verbs { Verbs }
import ./access { Person }

const max_subsystems = 100

pub fn add_routes(edit router: http.Router<Text>) {
  router.query("GET /subsystems", list)
  router.change("POST /subsystems", add)
  router.change("PUT /subsystems/:subsystem/crew/:id", add_to_crew)
  router.change("DELETE /subsystems/:subsystem/crew/:id", remove_from_crew)
}

// A name has one spelling, and needs no escaping in a path or a list with commas.
pub type Name = Text where is_name(it), "must be 1 to 40 lower-case letters, digits, - or _"

fn is_name(text: Str) -> Bool {
  1 <= text.size <= 40 and text.bytes.all(byte => byte is 'a'..='z' | '0'..='9' | '-' | '_')
}

pub fn names(edit tx: Tx) -> List<Text> {
  tx.all<Text>("select name from {access.subsystems()} order by name")
}

pub fn check_exists(edit tx: Tx, subsystem: Name) {
  if not names(edit tx).has(subsystem) { fail error.not_found() }
}

data Seat is Row { subsystem: Text, person: Person }
data Subsystem is Json { name: Text, crew: List<Person> }
data Listing is Json { items: List<Subsystem> }

fn list(_: SignedIn<Text>, edit tx: Tx) -> Listing {
  seats = tx.all<Seat>("""
    select crew_member.subsystem, person.id, person.name
    from {access.crew_members()} join {access.member_names()} person on person.id = crew_member.member_id
    order by person.name
    """)

  Listing {
    items: names(edit tx).map(name => Subsystem {
      name,
      crew: seats.filter(seat => seat.subsystem == name).map(seat => copy seat.person),
    }),
  }
}

data NewSubsystem is Json { name: Name }
NewSubsystem is row_ids.Searchable { skip name }  // A subsystem is never deleted.

fn add(staff: Staff<Text>, edit tx: Tx, new: NewSubsystem) -> Created<NewSubsystem> {
  known = names(edit tx)
  if known.has(new.name) { fail error.conflict("That name is taken.", code: "taken") }
  if known.size >= max_subsystems {
    fail error.conflict("There can be at most {max_subsystems} subsystems.", code: "too_many")
  }

  tx.execute("insert into {access.subsystems_for_staff(staff)} (name) values ({new.name})")
  Created(new)
}

fn add_to_crew(staff: Staff<Text>, edit tx: Tx, subsystem: Name, id: Str) {
  check_exists(edit tx, subsystem)
  _ = error.found(
    tx.one<Text>("select person.id from {access.member_names()} person where person.id = {id}")
  )

  tx.execute("""
    insert into {access.crew_members_for_staff(staff)} (subsystem, member_id)
    values ({subsystem}, {id}) on conflict do nothing
    """)
}

fn remove_from_crew(staff: Staff<Text>, edit tx: Tx, subsystem: Name, id: Str) {
  tx.must_change("""
    delete from {access.crew_members_for_staff(staff)}
    where subsystem = {subsystem} and member_id = {id}
    """)
}
