// The routes that give analysts their good-run lists.

import server/db { Tx }
import server/http { SignedIn }
import server/verbs { Verbs }
import ./batch { ScopedList, build_list }
import ./list_view { ListView, csv_of, lines_for }
import ./study { Study, check_study_query }
import ./turns { in_turn, list_limits }

pub fn add_routes(edit router: http.Router<Text>) {
  router.with(list_limits, group => {
    group.read("GET /good-runs", show)
    group.read("GET /good-runs.csv", download)
  })
}

fn find_list(request: http.Request, study: Study) -> ListView {
  claim if succeeds {
    any build_in_turn(asked) returned built {
      asked == study and result.subsystems == built.scope.subsystems and result.shows(built.list)
    }
  }

  check_study_query(request)
  built = build_in_turn(study)
  ListView.of(built.scope.subsystems, built.list)
}

fn show(_: SignedIn<Text>, request: http.Request, study: Study) -> ListView {
  claim if succeeds {
    any find_list(_, asked) returned found { asked == study and result == found }
  }

  find_list(request, study)
}

fn download(_: SignedIn<Text>, request: http.Request, study: Study) -> http.Response {
  claim before csv_of(lines) {
    any find_list(_, asked) returned found { asked == study and lines == lines_for(found.runs) }
  }

  find_list(request, study).as_file("good-runs.csv")
}

fn build_in_turn(study: Study) -> ScopedList {
  // All of a list is read in one snapshot, so it shows the database at one moment.
  claim db.snapshot.calls.size <= 1
  claim never uses db.Db except [db.snapshot, Tx.all]
  claim before build_list(_, scope) { scope.is_for(study) }

  claim if succeeds {
    any build_list(_, scope) returned list {
      result.scope == scope and identical(result.list, list)
    }
  }

  in_turn(() => db.snapshot(tx => {
    scope = study.scope(edit tx)
    list = build_list(edit tx, scope)
    ScopedList { scope, list }
  }))
}
