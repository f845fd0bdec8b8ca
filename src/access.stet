// Who is calling, and which rows they may reach.

import error
import json { Json }
import sql
import server/db { Tx }
import server/http { SignedIn, Staff }
import server/members
import server/members_sql
import server/row
import server/tables
import server/verbs

// ## Callers

// A sign-in outlasts a shift and its handover, but not a terminal that's been left for a day.
// Each job of an analyst's batch may sign in by itself, so an account can have a great many.
pub const account_settings: members_sql.Accounts = members_sql.Accounts {
  options: members.Options { lifetime: 24h, idle_timeout: 24h, max_sessions_per_member: 10_000 },
}

// The library knows a role by its rank, and lets staff manage only those of a lower one.
pub table Role | rank: Int {
  member       | 0
  coordinator  | 1
  admin        | 2
}

pub Role is Json

pub fn role_with_rank(rank: Int) -> Role {
  Role.all.first_where(role => role.rank == rank) else panic("only a Role's rank is ever stored")
}

// Someone who is on the crew of at least one subsystem. A role doesn't put anyone on a crew.
pub check Shifter { pub readonly id: Text, pub readonly name: Text, pub readonly crews: Set<Text> }

pub Shifter is verbs.Caller<Text> {
  checks = ["on a crew"]

  fn admit(take by: SignedIn<Text>, _given: (), edit tx: Tx) -> Shifter {
    claim if succeeds { result.id == (old by).id }

    crews = tx.all<Text>("select subsystem from {crew_members()} where member_id = {by.id}")
    if crews.is_empty() {
      fail error.forbidden("You aren't on a crew.", code: "not_on_crew")
    }

    Shifter { id: by.id, name: name_of(edit tx, by.id), crews: Set.of(crews) }
  }
}

// Someone as they're shown on a crew, a sign-off or a release.
pub data Person is Json, sql.Row { id: Text, name: Text }

pub fn name_of(edit tx: Tx, caller_id: Str) -> Text {
  row.required(
    tx.one<Text>("select person.name from {member_names()} person where person.id = {caller_id}")
  )
}

// ## Tables
// Everyone who is signed in may read these, and only coordinators change them.

pub type Subsystems {}
Subsystems is tables.Shared { name = "subsystem" }

pub type CrewMembers {}
CrewMembers is tables.Shared { name = "crew_member" }

pub fn subsystems() -> sql.Rows<Subsystems> { Subsystems.rows().read_only() }
pub fn crew_members() -> sql.Rows<CrewMembers> { CrewMembers.rows().read_only() }
pub fn member_names() -> sql.Rows<members_sql.MemberName> { members_sql.member_names() }

pub fn subsystems_for_staff(_: Staff<Text>) -> sql.Writable<Subsystems, sql.Everyone> {
  Subsystems.rows()
}

pub fn crew_members_for_staff(_: Staff<Text>) -> sql.Writable<CrewMembers, sql.Everyone> {
  CrewMembers.rows()
}

pub type Releases {}
Releases is tables.Shared { name = "release" }

pub fn releases() -> sql.Rows<Releases> { Releases.rows().read_only() }

pub fn releases_for_staff(_: Staff<Text>) -> sql.Writable<Releases, sql.Everyone> {
  Releases.rows()
}

// No route shows these. Only coordinators change them, and the removal of an admin.
pub type Invitations {}
Invitations is tables.Shared { name = "invitation" }

pub fn invitations() -> sql.Rows<Invitations> { Invitations.rows().read_only() }

pub fn invitations_for_staff(_: Staff<Text>) -> sql.Writable<Invitations, sql.Everyone> {
  Invitations.rows()
}

// There's no caller to check, so package.stet keeps this to the module that removes admins.
pub fn invitations_at_startup() -> sql.Writable<Invitations, sql.Everyone> { Invitations.rows() }
