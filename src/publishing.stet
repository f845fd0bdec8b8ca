// The route that publishes a list as a release.

import error
import json { Json }
import tasks
import server/db { Tx }
import server/http { Call, Created, Staff }
import server/marks { ChangeBy }
import server/repeats
import server/verbs
import ./batch { ScopedList, build_list }
import ./open_flags
import ./release_store { Draft, Release }
import ./releases { ReleaseView }
import ./run { RunNumber }
import ./study { Scope, scope_of }
import ./subsystems
import ./turns { in_turn, release_limits }

data NewRelease is Json {
  name: subsystems.Name,
  subsystems: List<Text>,
  first_run: RunNumber,
  last_run: RunNumber,
}

data Inputs { new: NewRelease }

// None of the library's verbs can hold a turn until its change is saved, so this route takes their
// steps itself.
const route = http.plan<http.Writes, Text, Staff<Text>>("POST /releases", [], http.taken_by<Inputs>)

pub fn add_routes(edit router: http.Router<Text>) {
  router.with(release_limits, group => group.writes(route, publish_in_turn))
}

// The list is read in a snapshot, which can't conflict with a crew's flagging as a transaction
// would. It's saved in the same turn, since that holds a database connection too.
pub fn publish_in_turn(call: Call<Staff<Text>>) -> http.Response {
  // The check for open flags and all of the list are from one moment, and that list is saved.
  claim db.snapshot.calls.size <= 1
  claim before Draft.of(name, scope, list) {
    any list_to_publish(_, new) returned found {
      name == new.name and scope == found.scope and identical(list, found.list)
    }
  }

  claim before release_store.add(_, _, draft) {
    any Draft.of returned made { identical(draft, made) }
  }

  key = repeats.key_sent(call, asks_first: true)
  new = call.inputs<Inputs>().new
  in_turn(() => {
    found = db.snapshot(tx => list_to_publish(edit tx, new))
    draft = call.request.compute(() => Draft.of(new.name, found.scope, found.list))
    save_once(call, key, (publisher, tx) => release_store.add(edit tx, publisher, draft))
  }) catch e {
    // The library only does this by itself for a route that reads.
    if tasks.cancel_reason() == :timed_out { fail error.new(504, "Publishing ran out of time.") }
    if e.status >= 500 { fail e }

    // A retry finds its own name taken, and has to get the first reply in place of the refusal.
    save_once(call, key, (_, _) => fail e)
  }
}

fn list_to_publish(edit tx: Tx, new: NewRelease) -> ScopedList {
  // It's the list that was asked for, and `tx` showed no open flag in those runs and subsystems.
  claim if succeeds {
    result.scope.first_run == new.first_run
      and result.scope.last_run == new.last_run
      and every name: Text {
        result.scope.subsystems.has(name) == new.subsystems.has(name)
      }
  }

  claim if succeeds {
    any open_flags.has_any(_, scope) returned false { scope == result.scope }
  }

  claim if succeeds {
    any build_list(_, scope) returned list {
      scope == result.scope and identical(list, result.list)
    }
  }

  claim if succeeds { not result.list.runs.is_empty() }

  scope = scope_of(edit tx, new.subsystems, new.first_run, new.last_run)
  if release_store.find(edit tx, new.name) is not none { fail release_store.taken() }
  if open_flags.has_any(edit tx, scope) {
    fail error.conflict("Some flags are unmarked or unsigned. See /open-flags.", code: "not_ready")
  }

  list = build_list(edit tx, scope)
  if list.runs.is_empty() {
    fail error.conflict("That list has no block.", code: "empty_list")
  }

  ScopedList { scope, list }
}

// Calls `save` in a transaction, and replies with its release. If a request with this key has been
// saved already, it gives that one's reply, and doesn't call `save`.
fn save_once(
  call: Call<Staff<Text>>,
  key: repeats.Key?,
  save: ChangeBy<Staff<Text>, Tx, Release>,
) -> http.Response {
  verbs.change_once<http.Router<Text>, Staff<Text>, Inputs, Created<ReleaseView>, error.Error>(
    call,
    key,
    :optional,
    (publisher, tx) => Created(releases.view_of(save(publisher, edit tx))),
  )
}
