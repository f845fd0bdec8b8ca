// Which subsystems and runs a request asks about.

import error
import format
import url
import server/db { Tx }
import server/http
import server/owned
import ./run { RunNumber }
import ./subsystems

// `subsystems` has commas between the names.
pub data Study { subsystems: Text, first_run: RunNumber? = none, last_run: RunNumber? = none }
pub Study is http.Query { null_is_none = false }  // An empty bound is refused.

// ## Unknown fields
// The library ignores a query's unknown fields, so a misspelled one would silently widen the list.

const study_fields: List<Str> = format.names_of<Study, http.InQuery>()
const page_fields: List<Str> = format.names_of<owned.Wanted<100>, http.InQuery>()

pub fn check_study_query(request: http.Request) {
  check_field_names(request, study_fields, "A study has only subsystems, first_run and last_run.")
}

pub fn check_open_flags_query(request: http.Request) {
  check_field_names(
    request,
    study_fields + page_fields,
    "Open flags take only subsystems, first_run, last_run, after and limit.",
  )
}

pub fn check_release_query(request: http.Request) {
  check_field_names(request, [], "A release has its own subsystems and runs, and takes no query.")
}

fn check_field_names(request: http.Request, known: [Str], why: error.Sentence) {
  (_, query) = request.target().cut('?')
  for field in url.parse_query(query else "") {
    if not known.has(field.name) { fail error.bad_request(why, code: "unknown_field") }
  }
}

// ## Scopes

// A study that has been checked. Its subsystems exist, and are sorted and each there once.
pub data Scope { subsystems: List<Text>, first_run: RunNumber, last_run: RunNumber }

// It has just the subsystems and the runs that the study names.
pub spec fn Scope.is_for(self, study: Study) -> Bool {
  @first_run == (study.first_run else 1)
    and @last_run == (study.last_run else Int.max_value())
    and every name: Text {
      @subsystems.has(name) == study.subsystems.parts(',').has(name)
    }
}

pub fn Study.scope(self, edit tx: Tx) -> Scope {
  claim if succeeds { result.is_for(self) }

  names = @subsystems.split(',').map(name => copy name)
  scope_of(edit tx, names, @first_run else 1, @last_run else Int.max_value())
}

pub fn scope_of(edit tx: Tx, names: [Text], first_run: RunNumber, last_run: RunNumber) -> Scope {
  claim if succeeds {
    result.first_run == first_run
      and result.last_run == last_run
      and every name: Text { result.subsystems.has(name) == names.has(name) }
  }

  known = subsystems.names(edit tx)
  named = Set.of(names)
  if named.is_empty() or not named.all(name => known.has(name)) {
    fail error.bad_request("Name one or more subsystems that exist.", code: "unknown_subsystem")
  }

  if first_run > last_run {
    fail error.bad_request("first_run is after last_run.", code: "bad_range")
  }

  Scope { subsystems: named.keys().sorted(), first_run, last_run }
}
