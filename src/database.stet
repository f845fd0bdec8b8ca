// The tables as they are today, and the rules that the database enforces on every program that
// writes to them. Each rule is followed by the name of the step below that enforces it.
//
//     subsystem    name
//     crew_member  subsystem, member_id
//     invitation   member_id, inviter_id
//     run          number, delivered
//     flag_sheet   run_number, subsystem, revision, marks, signed
//     sign_off     id, run_number, subsystem, revision, marks, signer_id, signer_name, signed_at
//     release      id, name, subsystems, first_run, last_run, luminosity, publisher_id,
//                  publisher_name, published_at, runs
//
// The libraries have tables too, such as st_member for the accounts. A run's `delivered` and a
// release's `runs` are JSON. `marks` and `signed` have a g, b or - for each block. A sheet's
// `signed` is what its `marks` were at the last sign-off, and a sign-off's `marks` has just the
// flags that it signed.
//
// A sheet's revision stands for its flags:
// - It starts above 0 if the sheet has flags, and never below 0 (first_flags_raise_revision).
// - It rises when the flags change, and never falls (new_flags_raise_revision).
// - A sheet is never deleted, or moved to another run or subsystem (sheet_stays_in_place).
//
// A sheet's `signed` is what its sign-offs give, read in order. That's proved of this program's
// changes in memory, and these rules cover its statements too:
// - It starts empty (sheet_starts_unsigned).
// - It only changes to equal `marks`, with a sign-off that names just the blocks that change
//   (signed_only_by_sign_off).
// - A sign-off names no flag that was signed already (sign_off_repeats_no_flag).
// - A sign-off is for the sheet's current revision, leaves nothing unsigned, and has the same flag
//   as the sheet for each block that it names (sign_off_matches_sheet).
// - A sign-off has only g, b and -, and a time in the years 1 to 9999 (sign_off_is_readable).
// - A revision is signed at most once (create_sign_off).
//
// A sign-off says who signed, for good:
// - Its signer is on that crew as it's made, and has that name (signer_is_on_crew).
// - It's never changed or removed (sign_off_never_changes, sign_off_is_kept and
//   sign_off_is_never_truncated).
//
// A release has a name of its own, and is never changed or removed (create_release).
//
// Only this program keeps the other rules. The database lets another one withdraw a flag, store one
// past a run's end, put other letters in a sheet, shorten a run past its flags, add any release, or
// sign as any member of a crew. No rule checks or repairs the rows that were stored before it.

import server/db
import server/db_group
import server/db_rules
import server/idempotency_sql
import server/jobs_sql
import server/members_sql
import server/session_sql

pub type Migrations {}

// At startup the server runs any of these that it hasn't run before. To change a table, add a step
// at the end, and bring the account above up to date. Never edit a step that has run.
pub Migrations is db.Schema {
  steps = [
    db.app_id("7a91684ab1517f02"),
    idempotency_sql.create_table,
    members_sql.create_table,
    session_sql.create_table,
    jobs_sql.create_calls_table,
    members_sql.create_reset_table,
    create_subsystem,
    db_group.create_table,
    create_run,
    create_flag_sheet,
    create_sign_off,
    sign_off_never_changes,
    sign_off_is_kept,
    index_unsigned_sheets,
    sign_off_is_never_truncated,
    signer_is_on_crew,
    sheet_starts_unsigned,
    new_flags_raise_revision,
    signed_only_by_sign_off,
    sign_off_matches_sheet,
    create_invitation,
    sheet_stays_in_place,
    create_release,
    sign_off_is_readable,
    sign_off_repeats_no_flag,
    first_flags_raise_revision,
  ]
}

// ## The tables

const create_subsystem = db.step(
  "create_subsystem",
  """
    create table subsystem (name text primary key);
    create table crew_member (
      subsystem text not null references subsystem,
      member_id text not null references st_member,
      primary key (subsystem, member_id));
    create index crew_by_member on crew_member (member_id)
    """,
)

// Who made each account's latest invitation. Its code is refused unless it has a row here.
const create_invitation = db.step(
  "create_invitation",
  """
    create table invitation (
      member_id text primary key references st_member,
      inviter_id text not null references st_member);
    create index invitation_by_inviter on invitation (inviter_id)
    """,
)

const create_run =
  db.step("create_run", "create table run (number bigint primary key, delivered text not null)")

const create_flag_sheet = db.step(
  "create_flag_sheet",
  """
    create table flag_sheet (
      run_number bigint not null references run,
      subsystem text not null references subsystem,
      revision bigint not null,
      marks text not null,
      primary key (run_number, subsystem))
    """,
)

const create_sign_off = db.step(
  "create_sign_off",
  """
    alter table flag_sheet add column signed text not null default '';
    create table sign_off (
      id bigserial primary key,
      run_number bigint not null,
      subsystem text not null,
      revision bigint not null,
      marks text not null,
      signer_id text not null references st_member,
      signer_name text not null,
      signed_at timestamptz not null default now(),
      foreign key (run_number, subsystem) references flag_sheet,
      constraint signed_once unique (run_number, subsystem, revision))
    """,
)

const index_unsigned_sheets = db.step(
  "index_unsigned_sheets",
  "create index unsigned_sheets on flag_sheet (subsystem, run_number) where marks <> signed",
)

// A release has its own copy of all that it shows, so no change to another table reaches it.
const create_release = db.step(
  "create_release",
  """
    create table release (
      id bigserial primary key,
      name text not null unique,
      subsystems text[] not null,
      first_run bigint not null,
      last_run bigint not null,
      luminosity numeric not null,
      publisher_id text not null references st_member,
      publisher_name text not null,
      published_at timestamptz not null default clock_timestamp(),
      runs text not null);
    create function refuse_release_change() returns trigger language plpgsql as $$
      begin raise exception 'a release may not be changed or deleted'; end $$;
    create trigger release_never_changes before update or delete or truncate on release
      execute function refuse_release_change()
    """,
)

// ## A sheet's revision stands for its flags

// A subsystem with no sheet is shown at revision 0, with no flags. This isn't a constraint, which
// would stop a crew from signing a sheet that was stored before it.
const first_flags_raise_revision = db_rules.on_insert(
  "first_flags_raise_revision",
  "flag_sheet",
  "new.revision > 0 or (new.revision = 0 and ltrim(new.marks, '-') = '')",
)

const new_flags_raise_revision = db_rules.on_update(
  "new_flags_raise_revision",
  "flag_sheet",
  "new.revision > old.revision or (new.revision = old.revision and new.marks = old.marks)",
)

// A sheet that was deleted or moved could come back with other flags and the same revision.
const sheet_stays_in_place = db.step(
  "sheet_stays_in_place",
  """
    create function refuse_sheet_removal() returns trigger language plpgsql as $$
      begin raise exception 'a sheet of flags may not be deleted or moved'; end $$;
    create trigger sheet_stays_in_place
      before delete or update of run_number, subsystem on flag_sheet
      for each row execute function refuse_sheet_removal()
    """,
)

// ## A sheet's `signed` is what its sign-offs give
// The plain triggers here only run for a sign-off. As db_rules they'd run for every change of flags
// too, and halve the rate at which one run can be revised.

const sheet_starts_unsigned =
  db_rules.on_insert("sheet_starts_unsigned", "flag_sheet", "new.signed = ''")

const signed_only_by_sign_off = db.step(
  "signed_only_by_sign_off",
  """
    create function check_signed() returns trigger language plpgsql as $$ begin
      -- A record has to name just the blocks whose `signed` changes.
      if new.signed = new.marks and exists (
        select 1 from sign_off
        where (run_number, subsystem, revision) = (new.run_number, new.subsystem, new.revision)
          and not exists (
            select 1 from unnest(
              string_to_array(old.signed, null),
              string_to_array(new.signed, null),
              string_to_array(sign_off.marks, null)) as block (was, becomes, recorded)
            where (coalesce(recorded, '-') = '-') <> (coalesce(was, '-') = coalesce(becomes, '-'))))
      then return null; end if;
      raise exception 'flags were signed without a sign-off that names them';
    end $$;
    create constraint trigger signed_only_by_sign_off after update on flag_sheet
      deferrable initially deferred for each row when (new.signed <> old.signed)
      execute function check_signed()
    """,
)

// The step above checks each block of a record, but only if `signed` changes. If it doesn't, all
// that the record names was signed already, so its first block is enough to tell.
const sign_off_repeats_no_flag = db.step(
  "sign_off_repeats_no_flag",
  """
    create function check_not_repeated() returns trigger language plpgsql as $$
      declare block int := length(new.marks) - length(ltrim(new.marks, '-')) + 1;
      begin
        -- An unreadable record doesn't say what it signed.
        if (
          select substr(marks, block, 1) = substr(new.marks, block, 1) and marks !~ '[^gb-]'
          from sign_off
          where (run_number, subsystem) = (new.run_number, new.subsystem)
            and revision < new.revision and substr(marks, block, 1) not in ('', '-')
          order by revision desc limit 1)
        then raise exception 'a sign-off names a flag that was signed already'; end if;
        return null;
      end $$;
    create constraint trigger sign_off_repeats_no_flag after insert on sign_off
      deferrable initially deferred for each row execute function check_not_repeated()
    """,
)

// A sign-off has a - for each block that it doesn't name. `translate` makes that a _, which `like`
// matches with any letter, so only the blocks that it names are compared. A _, % or \ of its own
// would be taken as part of the pattern, so this relies on the step below.
const sign_off_matches_sheet = db.step(
  "sign_off_matches_sheet",
  """
    create function check_sign_off() returns trigger language plpgsql as $$ begin
      if exists (
        select 1 from flag_sheet
        where (run_number, subsystem, revision) = (new.run_number, new.subsystem, new.revision)
          and signed = marks and signed like translate(new.marks, '-', '_'))
      then return null; end if;
      raise exception 'a sign-off differs from the flags that its sheet has as signed';
    end $$;
    create constraint trigger sign_off_matches_sheet after insert on sign_off
      deferrable initially deferred for each row execute function check_sign_off()
    """,
)

// This is `not valid` because a record that's already stored can't be mended or deleted.
const sign_off_is_readable = db.step(
  "sign_off_is_readable",
  """
    alter table sign_off add constraint sign_off_is_readable
      check (marks !~ '[^gb-]' and signed_at >= '0001-01-01Z' and signed_at < '10000-01-01Z')
      not valid
    """,
)

// ## A sign-off says who signed, for good

// This isn't a foreign key, since a sign-off stays when its signer leaves the crew.
const signer_is_on_crew = db_rules.on_insert(
  "signer_is_on_crew",
  "sign_off",
  """
    exists (
      select 1 from crew_member join st_member on st_member.id = crew_member.member_id
      where crew_member.subsystem = new.subsystem and crew_member.member_id = new.signer_id
        and st_member.name = new.signer_name)
    """,
)

const sign_off_never_changes = db_rules.on_update("sign_off_never_changes", "sign_off", "false")

const sign_off_is_kept = db_rules.on_delete("sign_off_is_kept", "sign_off", "false")

// A truncate doesn't count as a delete, so `sign_off_is_kept` doesn't see one.
const sign_off_is_never_truncated = db.step(
  "sign_off_is_never_truncated",
  """
    create function refuse_truncate() returns trigger language plpgsql as $$
      begin raise exception '% may not be truncated', tg_table_name; end $$;
    create trigger sign_off_is_never_truncated before truncate on sign_off
      execute function refuse_truncate()
    """,
)
