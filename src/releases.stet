// The routes that show releases, which are lists that have been frozen for a paper to cite.

import error
import json { Json }
import server/db { Page, Tx }
import server/http { SignedIn }
import server/owned
import server/row_ids
import server/verbs { Verbs }
import ./access { Person }
import ./batch { build_list }
import ./changes { Changes }
import ./list_view { ListView }
import ./luminosity { Luminosity }
import ./release_store { Release }
import ./study { check_release_query }
import ./subsystems { Name }
import ./turns { in_turn, release_limits }

pub fn add_routes(edit router: http.Router<Text>) {
  router.read("GET /releases", list)
  router.query("GET /releases/:name", show)
  router.with(release_limits, group => {
    group.read("GET /releases/:name/good-runs", show_list)
    group.read("GET /releases/:name/good-runs.csv", download)
    group.read("GET /releases/:name/changes", show_changes)
  })
}

pub data ReleaseView is Json {
  name: Text,
  subsystems: List<Text>,
  first_run: Int,
  last_run: Int,
  luminosity: Luminosity,
  published_by: Person,
  published_at: Moment,
}

// A release is never deleted, so a retry can always be shown the first reply.
pub ReleaseView is row_ids.Searchable {
  skip name
  skip subsystems
  skip published_by
}

pub fn view_of(release: Release) -> ReleaseView {
  ReleaseView {
    name: release.name,
    subsystems: release.subsystems,
    first_run: release.first_run,
    last_run: release.last_run,
    luminosity: release.luminosity,
    published_by: Person { id: release.publisher_id, name: release.publisher_name },
    published_at: release.published_at,
  }
}

fn list(_: SignedIn<Text>, paging: owned.Wanted<100>) -> Page<ReleaseView> {
  page = db.page<Release>(access.releases(), "id", paging.page())
  Page { items: page.items.map(view_of), next: page.next }
}

fn show(_: SignedIn<Text>, edit tx: Tx, name: Name) -> ReleaseView {
  view_of(error.found(release_store.find(edit tx, name)))
}

fn show_list(_: SignedIn<Text>, request: http.Request, name: Name) -> ListView {
  check_release_query(request)
  in_turn(() => {
    loaded = db.snapshot(tx => release_store.load(edit tx, name))
    ListView.of(loaded.release.subsystems, request.compute(() => loaded.list()))
  })
}

fn download(caller: SignedIn<Text>, request: http.Request, name: Name) -> http.Response {
  show_list(caller, request, name).as_file("{name}.csv")
}

fn show_changes(_: SignedIn<Text>, request: http.Request, name: Name) -> Changes {
  // Today's list is of one moment, and for the release's own subsystems and runs.
  claim db.snapshot.calls.size <= 1
  claim before build_list(_, scope) {
    any release_store.load(_, asked) returned loaded {
      asked == name
        and scope.subsystems == loaded.release.subsystems
        and scope.first_run == loaded.release.first_run
        and scope.last_run == loaded.release.last_run
    }
  }

  check_release_query(request)
  in_turn(() => {
    (loaded, today) = db.snapshot(tx => {
      found = release_store.load(edit tx, name)
      built = build_list(edit tx, found.release.scope())
      (found, built)
    })

    request.compute(() => changes.between(loaded.list(), today))
  })
}
