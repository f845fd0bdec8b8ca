// The good-run list service. Shift crews flag luminosity blocks, and analysts get the stretches
// that are good for their study. Any number of copies can share the database. NOTES.md has the
// rules that must always hold.

import cores
import settings
import system
import server/config
import server/db { Db }
import server/db_group
import server/http
import server/members
import server/members_sql
import server/session
import server/session_sql
import ./access { Role, Shifter }
import ./accounts
import ./admins
import ./database
import ./flags
import ./handover
import ./health
import ./invitations
import ./lists
import ./open_flags
import ./publishing
import ./release_store
import ./releases
import ./run_store
import ./runs
import ./subsystems

// No route, including one that's added later, gets round the claims in run_store.stet.
claim never uses db_group.update except [run_store.update]
claim never uses run_store.update except [run_store.amend, run_store.sign_off]
claim never uses run_store.add_record except [run_store.sign_off]

// A change to a run acts for no crew, or for those that its caller was found on in that
// transaction.
claim before run_store.update(_, _, crews, _) inside db.change {
  every subsystem in crews {
    any Shifter.admit(_, _, _) returned found { found.crews.has(subsystem) }
  }
}

// A sign-off names that same caller.
claim before run_store.add_record(_, record) inside db.change {
  any Shifter.admit(_, _, _) returned found {
    record.signer_id == found.id and record.signer_name == found.name
  }
}

// No route adds a release without the checks in publishing.stet.
claim never uses release_store.add except [publishing.publish_in_turn]

// No route gives a role without the check in accounts.stet.
claim never uses members.set_role except [accounts.set_role, admins.remove]

// Apart from the libraries' own writes, such as to accounts, only these write to the database.
claim never uses Db.write except [
  invitations.record,
  invitations.end_all_from,
  release_store.add,
  run_store.update,
  run_store.add_record,
  subsystems.add,
  subsystems.add_to_crew,
  subsystems.remove_from_crew,
]

fn add_routes(edit router: http.Router<Text>) {
  accounts.add_routes(edit router)
  subsystems.add_routes(edit router)
  runs.add_routes(edit router)
  flags.add_routes(edit router)
  handover.add_routes(edit router)
  lists.add_routes(edit router)
  open_flags.add_routes(edit router)
  publishing.add_routes(edit router)
  releases.add_routes(edit router)
  health.add_routes(edit router)
}

fn main() {
  system.private_file_modes()
  host = settings.host("HOST") else "127.0.0.1"
  port = settings.port("PORT") else 8080
  http_config = http.Config { max_body: 65_536, staff_role: Role.coordinator.rank }

  // Check the settings first, since a migration can't be undone.
  http_config.validate(host)

  // Transactions behave as if they ran one at a time, across all copies of the server. So a
  // handler's checks and its writes take effect together.
  var opened = db.open_from_settings(db.all_serializable())
  opened.migrate<database.Migrations>()
  with Db = opened {
    admins.remove_listed()  // This comes first, so that a start that it refuses adds no admin.
    admins.add_from_settings()
  }

  cores.each(config.core_count(port), _ => {
    with Db = opened, session.Sessions = session_sql.in_db() {
      http.serve(
        host,
        port,
        http_config,
        request => members_sql.identify_caller(request, access.account_settings),
        http.json_errors,
        add_routes,
      )
    }
  })
}
