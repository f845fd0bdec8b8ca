// The routes that give analysts their good-run lists.

import csv { Csv }
import json { Json }
import server/db { Tx }
import server/http { SignedIn }
import server/sheets
import server/verbs { Verbs }
import ./batch { build_list }
import ./good_runs { GoodRun, GoodRunList }
import ./luminosity { Luminosity }
import ./study { Study, check_field_names }
import ./turns { in_turn, list_limits }

pub fn add_routes(edit router: http.Router<Text>) {
  router.with(list_limits, group => {
    group.read("GET /good-runs", show)
    group.read("GET /good-runs.csv", download)
  })
}

pub data IntervalView is Json { first: Int, last: Int, luminosity: Luminosity }
pub data RunView is Json { run: Int, luminosity: Luminosity, intervals: List<IntervalView> }
pub data ListView is Json { subsystems: List<Text>, luminosity: Luminosity, runs: List<RunView> }

spec fn RunView.shows(self, good: GoodRun) -> Bool {
  @run == good.run
    and @luminosity == good.luminosity
    and @intervals.size == good.intervals.size
    and every i, shown in @intervals {
      shown.first == good.intervals[i].first
        and shown.last == good.intervals[i].last
        and good.interval_luminosities.get(i) == shown.luminosity
    }
}

pub spec fn ListView.shows(self, list: GoodRunList) -> Bool {
  @luminosity == list.luminosity
    and @runs.size == list.runs.size
    and every i, shown in @runs { shown.shows(list.runs[i]) }
}

fn view_of(good: GoodRun) -> RunView {
  claim result.shows(good)

  intervals = List.filled_by(good.intervals.size, i => IntervalView {
    first: good.intervals[i].first,
    last: good.intervals[i].last,
    luminosity: good.interval_luminosities[i],
  })

  RunView { run: good.run, luminosity: good.luminosity, intervals }
}

// Both formats are written from this.
pub fn ListView.of(subsystems: [Text], list: GoodRunList) -> ListView {
  claim result.subsystems == subsystems and result.shows(list)

  ListView { subsystems, luminosity: list.luminosity, runs: list.runs.map(view_of) }
}

fn find_list(request: http.Request, study: Study) -> ListView {
  claim if succeeds {
    any build_in_turn(asked) returned (required, list) {
      asked == study and result.subsystems == required and result.shows(list)
    }
  }

  check_field_names(
    request,
    ["subsystems", "first_run", "last_run"],
    "A study has only subsystems, first_run and last_run.",
  )

  (required, list) = build_in_turn(study)
  ListView.of(required, list)
}

fn show(_: SignedIn<Text>, request: http.Request, study: Study) -> ListView {
  claim if succeeds {
    any find_list(_, asked) returned found { asked == study and result == found }
  }

  find_list(request, study)
}

// A row of the CSV. There's none for the total, so a job can take every row as an interval.
data Line is Csv { run: Int, first_block: Int, last_block: Int, luminosity: Luminosity }

spec fn lines_for(runs: [RunView]) -> [Line] {
  runs.flat_map(good => good.intervals.map(interval => Line {
    run: good.run,
    first_block: interval.first,
    last_block: interval.last,
    luminosity: interval.luminosity,
  }))
}

fn lines_of(runs: [RunView]) -> List<Line> {
  claim result == lines_for(runs)

  var lines = List<Line>()
  for good in runs {
    for IntervalView { first, last, luminosity } in good.intervals {
      lines.push(Line { run: good.run, first_block: first, last_block: last, luminosity })
    }
  }

  lines
}

fn download(_: SignedIn<Text>, request: http.Request, study: Study) -> http.Response {
  claim before sheet_of(lines) {
    any find_list(_, asked) returned found { asked == study and lines == lines_for(found.runs) }
  }

  find_list(request, study).as_file("good-runs.csv")
}

pub fn ListView.as_file(self, name: Str) -> http.Response {
  claim before sheet_of(lines) { lines == lines_for(@runs) }

  sheets.download(name, sheet_of(lines_of(@runs)))
}

fn sheet_of(lines: [Line]) -> csv.Writer {
  // The library is given each line once, in order.
  claim csv.Writer.write_record.calls.size == lines.size
  claim before csv.Writer.write_record<Line>(_, line) {
    lines.get(csv.Writer.write_record.calls.size) == line
  }

  var sheet = csv.Writer.for_programs(',')
  sheet.write_header<Line>()
  for line in lines {
    sheet.write_record(line) catch _ { panic("a Line has only numbers") }
  }

  sheet
}

// Returns the subsystems that the study requires, and its list.
fn build_in_turn(study: Study) -> (List<Text>, GoodRunList) {
  // All of a list is read in one snapshot, so it shows the database at one moment.
  claim db.snapshot.calls.size <= 1
  claim never uses db.Db except [db.snapshot, Tx.all]
  claim before build_list(_, scope) { scope.is_for(study) }

  claim if succeeds {
    any build_list(_, scope) returned list {
      result.0 == scope.subsystems and identical(result.1, list)
    }
  }

  in_turn(() => db.snapshot(tx => {
    scope = study.scope(edit tx)
    list = build_list(edit tx, scope)
    (scope.subsystems, list)
  }))
}
