// A good-run list as it's shown, in JSON or as a CSV file.

import csv { Csv }
import json { Json }
import server/http
import server/sheets { download }
import ./good_runs { GoodRun, GoodRunList }
import ./luminosity { Luminosity }

pub data IntervalView is Json { first: Int, last: Int, luminosity: Luminosity }
pub data RunView is Json { run: Int, luminosity: Luminosity, intervals: List<IntervalView> }
pub data ListView is Json { subsystems: List<Text>, luminosity: Luminosity, runs: List<RunView> }

spec fn RunView.shows(self, good: GoodRun) -> Bool {
  @run == good.run
    and @luminosity == good.luminosity
    and @intervals.size == good.intervals.size
    and every i, shown in @intervals {
      shown.first == good.intervals[i].first
        and shown.last == good.intervals[i].last
        and good.interval_luminosities.get(i) == shown.luminosity
    }
}

pub spec fn ListView.shows(self, list: GoodRunList) -> Bool {
  @luminosity == list.luminosity
    and @runs.size == list.runs.size
    and every i, shown in @runs { shown.shows(list.runs[i]) }
}

fn view_of(good: GoodRun) -> RunView {
  claim result.shows(good)

  intervals = List.filled_by(good.intervals.size, i => IntervalView {
    first: good.intervals[i].first,
    last: good.intervals[i].last,
    luminosity: good.interval_luminosities[i],
  })

  RunView { run: good.run, luminosity: good.luminosity, intervals }
}

// Both formats are written from this.
pub fn ListView.of(subsystems: [Text], list: GoodRunList) -> ListView {
  claim result.subsystems == subsystems and result.shows(list)

  ListView { subsystems, luminosity: list.luminosity, runs: list.runs.map(view_of) }
}

// ## The CSV

// A row of the CSV. There's none for the total, so a job can take every row as an interval.
pub data Line is Csv { run: Int, first_block: Int, last_block: Int, luminosity: Luminosity }

pub spec fn lines_for(runs: [RunView]) -> [Line] {
  runs.flat_map(good => good.intervals.map(interval => Line {
    run: good.run,
    first_block: interval.first,
    last_block: interval.last,
    luminosity: interval.luminosity,
  }))
}

fn lines_of(runs: [RunView]) -> List<Line> {
  claim result == lines_for(runs)

  var lines = List<Line>()
  for good in runs {
    for IntervalView { first, last, luminosity } in good.intervals {
      lines.push(Line { run: good.run, first_block: first, last_block: last, luminosity })
    }
  }

  lines
}

pub fn ListView.as_file(self, name: Str) -> http.Response {
  claim before csv_of(lines) { lines == lines_for(@runs) }

  download(name, csv_of(lines_of(@runs)))
}

pub fn csv_of(lines: [Line]) -> csv.Writer {
  // The library is given each line once, in order.
  claim csv.Writer.write_record.calls.size == lines.size
  claim before csv.Writer.write_record<Line>(_, line) {
    lines.get(csv.Writer.write_record.calls.size) == line
  }

  var writer = csv.Writer.for_programs(',')
  writer.write_header<Line>()
  for line in lines {
    writer.write_record(line) catch _ { panic("a Line has only numbers") }
  }

  writer
}
