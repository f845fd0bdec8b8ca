// The whole server against a slow, plain model of the spec, which shares no code with it.

import json { Json }
import server/scenarios { Reply, TestClient }
import ./helpers { User, publish, refusal, with_server }
import ./other_program
import ./rooms { ControlRoom, control_room }

with scenarios

// ## Steps

// Other runs lie between these, so a list finds each in a batch of its own.
table WhichRun | number: Int {
  early        | 7
  middle       | 30
  late         | 50
}

type Subsystem = calo | tracking
type Who = ann | bo
type Block = Int where 1 <= it <= 6
type BlockCount = Int where 4 <= it <= 6
type Millionths = Int where 0 <= it <= 1_000_000_000

// A run's blocks, which are the first `count` of these.
data Amounts { count: BlockCount, all: [Millionths; 6] }

fn Amounts.blocks(self) -> List<Int> { @all[..@count].map(amount => Int(amount)) }

data Verdict { subsystem: Subsystem, is_good: Bool, one_end: Block, other_end: Block }
type Verdicts = List<Verdict> where 1 <= it.size <= 3

type Step =
  | record(WhichRun, Amounts)
  | revise(Who, WhichRun, Verdicts)
  | sign(Who, WhichRun, Subsystem)
  | sign_stale(Who, WhichRun, Subsystem)
  | join_or_leave(Who, Subsystem)

// ## The model

data Stretch is Json { first: Int, last: Int }
data Stretches is Json { good: List<Stretch> = [], bad: List<Stretch> = [] }

// Whether each block that has a flag is good.
type Flags = Map<Int, Bool>

data Record { signer: Who, subsystem: Subsystem, revision: Int, flags: Flags }

data ModelRun {
  amounts: List<Int> = [],
  flags: [Flags; 2] = [Map(), Map()],
  revisions: [Int; 2] = [0, 0],
  records: List<Record> = [],
}

data Model { runs: List<ModelRun>, seats: Set<(Who, Subsystem)> }

fn stretches_where(is_in: fn(Int) -> Bool) -> List<Stretch> {
  var found = List<Stretch>()
  for first in 1..=8 {
    if not is_in(first) or is_in(first - 1) { continue }
    var last = first
    while is_in(last + 1) { last += 1 }
    found.push(Stretch { first, last })
  }

  found
}

fn stretches_of(flags: Flags) -> Stretches {
  Stretches {
    good: stretches_where(block => flags.get(block) == true),
    bad: stretches_where(block => flags.get(block) == false),
  }
}

// A flag is signed if the latest record that names its block says the same.
fn ModelRun.unsigned(self, subsystem: Subsystem) -> Flags {
  var unsigned = copy @flags[Int(subsystem)]
  unsigned.retain((block, is_good) => {
    latest =
      @records.last_where(record => record.subsystem == subsystem and record.flags.has(block))
    latest?.flags.get(block) != is_good
  })

  unsigned
}

fn Verdict.stretch(self) -> Stretch {
  Stretch { first: min(@one_end, @other_end), last: max(@one_end, @other_end) }
}

// Takes the step, and returns the status that the server should answer with.
fn Model.apply(edit self, step: Step) -> Int {
  match step {
    :record(which, amounts) => @record(which, amounts.blocks())
    :revise(who, which, verdicts) => @revise(who, which, verdicts)
    :sign(who, which, subsystem) => {
      if not @seats.has((who, subsystem)) { return 403 }
      edit run = @runs[Int(which)]
      flags = run.unsigned(subsystem)
      if flags.is_empty() { return 409 }
      run.records.push(Record {
        signer: who,
        subsystem,
        revision: run.revisions[Int(subsystem)],
        flags,
      })

      201
    }
    :sign_stale(who, _, subsystem) => if @seats.has((who, subsystem)) { 409 } else { 403 }
    :join_or_leave(who, subsystem) => {
      if not @seats.swap_remove((who, subsystem)) { @seats.add((who, subsystem)) }
      204
    }
  }
}

fn Model.record(edit self, which: WhichRun, amounts: [Int]) -> Int {
  edit run = @runs[Int(which)]

  // Only its crew changes a flag, so a block that has one isn't dropped.
  if run.flags.any(flags => flags.any((block, _) => block > amounts.size)) { return 409 }
  run.amounts = amounts
  204
}

// The revision that a request gives for each subsystem, if any.
type Given = [Int?; 2]

fn Model.revise(
  edit self,
  who: Who,
  which: WhichRun,
  verdicts: [Verdict],
  given: Given = [none, none],
) -> Int {
  // The server reports the first subsystem that's at fault.
  for subsystem in Subsystem.all {
    own = verdicts.filter(verdict => verdict.subsystem == subsystem)
    if not own.is_empty() and not @seats.has((who, subsystem)) { return 403 }
    if own.any(verdict => verdict.stretch().last > @runs[Int(which)].amounts.size) {
      return if @seats.any(((member, _)) => member == who) { 400 } else { 403 }
    }
  }

  edit run = @runs[Int(which)]
  for verdict in verdicts {
    at = Int(verdict.subsystem)
    if given[at] is some(revision) and revision != run.revisions[at] { return 409 }
  }

  before = copy run.flags
  for is_good in [true, false] {
    for verdict in verdicts.filter(verdict => verdict.is_good == is_good) {
      for block in verdict.stretch().first..=verdict.stretch().last {
        run.flags[Int(verdict.subsystem)][block] = is_good
      }
    }
  }

  for at in 0..2 {
    if run.flags[at] != before[at] { run.revisions[at] += 1 }
  }

  204
}

// ## The server beside it

fn decimal(millionths: Int) -> Text {
  "{millionths / 1_000_000}.{(millionths % 1_000_000).zero_pad(6)}"
}

fn ControlRoom.person(self, who: Who) -> User {
  if who == :ann { @ann } else { @bo }
}

fn ControlRoom.record(self, which: WhichRun, amounts: [Int]) -> Reply {
  @admin.put("/runs/{which.number}", `{"blocks":[` + amounts.map(decimal).join(",") + "]}")
}

data Sent is Json { revision: Int?, good: List<Stretch> = [], bad: List<Stretch> = [] }

fn ControlRoom.revise(
  self,
  who: Who,
  which: WhichRun,
  verdicts: [Verdict],
  given: Given = [none, none],
) -> Reply {
  var flags = Map<Text, Sent>()
  for verdict in verdicts.sorted_by(verdict => Int(verdict.subsystem)) {
    revision = given[Int(verdict.subsystem)]
    edit named = flags.get_or_insert(verdict.subsystem.name, Sent { revision })
    if verdict.is_good {
      named.good.push(verdict.stretch())
    } else {
      named.bad.push(verdict.stretch())
    }
  }

  @person(who).client
    .patch("/runs/{which.number}/flags", json.object().put("flags", flags).finish())
}

fn ControlRoom.send(self, model: Model, step: Step) -> Reply {
  match step {
    :record(which, amounts) => @record(which, amounts.blocks())
    :revise(who, which, verdicts) => @revise(who, which, verdicts)
    :sign(who, which, subsystem) | :sign_stale(who, which, subsystem) => {
      latest = model.runs[Int(which)].revisions[Int(subsystem)]
      @person(who).sign_off(
        which.number,
        subsystem.name,
        if step is :sign(_, _, _) { latest } else { latest - 1 },
      )
    }
    :join_or_leave(who, subsystem) => {
      method = if model.seats.has((who, subsystem)) { "DELETE" } else { "PUT" }
      @admin.call(method, "/subsystems/{subsystem.name}/crew/{@person(who).id}", "")
    }
  }
}

fn ModelRun.is_good(self, required: [Subsystem], block: Int) -> Bool {
  required.all(needed => @flags[Int(needed)].get(block) == true)
}

// Compares every byte of a list, in both formats. It's today's, unless a release is named.
fn Model.check_list(
  self,
  reader: TestClient,
  required: [Subsystem],
  first_run: Int,
  last_run: Int,
  release: Str? = none,
) {
  var runs = List<Text>(), lines = "run,first_block,last_block,luminosity\r\n", total = 0
  for which in WhichRun.all.filter(which => first_run <= which.number <= last_run) {
    run = @runs[Int(which)]
    var intervals = List<Text>(), of_run = 0
    good = stretches_where(block => run.is_good(required, block))
    for Stretch { first, last } in good {
      amount = run.amounts[first - 1..last].sum()
      intervals.push("\{\"first\":{first},\"last\":{last},\"luminosity\":{decimal(amount)}}")
      lines.add("{which.number},{first},{last},{decimal(amount)}\r\n")
      of_run += amount
    }

    if good.is_empty() { continue }
    total += of_run
    runs.push(
      "\{\"run\":{which.number},\"luminosity\":{decimal(of_run)},\"intervals\":[{intervals.join(",")}]}"
    )
  }

  names = required.map(needed => needed.name).join(",")
  (path, query) = match release {
    some(name) => ("/releases/{name}/good-runs", "")
    none => ("/good-runs", "?subsystems={names}&first_run={first_run}&last_run={last_run}")
  }

  list = reader.get("{path}{query}")
  expect list.json_at("runs") == "[{runs.join(",")}]"
  expect list.json_at("luminosity") == decimal(total)
  expect reader.get("{path}.csv{query}").body == lines
}

fn Model.check_flags(self, reader: TestClient, subsystem: Subsystem) {
  var left_to_sign = List<Text>()
  for which in WhichRun.all {
    run = @runs[Int(which)]
    (flags, revision) = (run.flags[Int(subsystem)], run.revisions[Int(subsystem)])
    unmarked = stretches_where(block => 1 <= block <= run.amounts.size and not flags.has(block))
    unsigned = stretches_of(run.unsigned(subsystem))
    expect reader.get("/runs/{which.number}/flags/{subsystem.name}").body
      == json.object()
        .put("revision", revision)
        .put("good", stretches_of(flags).good)
        .put("bad", stretches_of(flags).bad)
        .put("unmarked", unmarked)
        .put("unsigned", unsigned)
        .finish()

    if unsigned == Stretches {} { continue }
    item = json.object().put("run", which.number).put("revision", revision).put("flags", unsigned)
    left_to_sign.push(item.finish())
  }

  expect reader.get("/subsystems/{subsystem.name}/unsigned").json_at("items")
    == "[{left_to_sign.join(",")}]"
}

// Each of the model's runs is asked for by itself, since those between them have no flags.
fn Model.check_open_flags(self, reader: TestClient, which: WhichRun) {
  run = @runs[Int(which)]
  var items = List<Text>()
  for subsystem in Subsystem.all {
    flags = run.flags[Int(subsystem)]
    unmarked = stretches_where(block => 1 <= block <= run.amounts.size and not flags.has(block))
    unsigned = stretches_of(run.unsigned(subsystem))
    if unmarked.is_empty() and unsigned == Stretches {} { continue }
    item = json.object().put("run", which.number).put("subsystem", subsystem.name)
    items.push(item.put("unmarked", unmarked).put("unsigned", unsigned).finish())
  }

  query = "subsystems=tracking,calo&first_run={which.number}&last_run={which.number}"
  expect reader.get("/open-flags?{query}").json_at("items") == "[{items.join(",")}]"
}

fn Model.check_records(self, room: ControlRoom, which: WhichRun) {
  shown = room.admin.get("/runs/{which.number}/sign-offs")
  records = @runs[Int(which)].records
  expect shown.int_at("items.size") == records.size
  for i, record in records {
    expect shown.text_at("items.{i}.signed_by.id") == room.person(record.signer).id
    expect shown.text_at("items.{i}.signed_by.name") == record.signer.name
    expect shown.text_at("items.{i}.subsystem") == record.subsystem.name
    expect shown.int_at("items.{i}.revision") == record.revision
    expect shown.json_at("items.{i}.flags") == json.encode(stretches_of(record.flags))
  }
}

fn Model.new() -> Model {
  Model {
    runs: List.filled(3, ModelRun {}),
    seats: Set.of([(Who.ann, Subsystem.tracking), (:bo, :tracking), (:bo, :calo)]),
  }
}

fn Model.play(edit self, room: ControlRoom, steps: [Step]) {
  for step in steps {
    status = room.send(self, step).status()
    expect status == @apply(step)
  }
}

// These start each run with good blocks, some of them signed, so that most steps change something.
fn opening_steps() -> List<Step> {
  var steps = List<Step>()
  for which in WhichRun.all {
    steps.push(:record(which, Amounts { count: 5, all: [1, 20, 300, 4_000, 50_000, 0] }))
    steps.push(:revise(:bo, which, [
      Verdict { subsystem: :calo, is_good: true, one_end: 1, other_end: 4 },
      Verdict { subsystem: :tracking, is_good: true, one_end: 2, other_end: 5 },
    ]))
    steps.push(:sign(:ann, which, :tracking))
  }

  steps
}

test "lists, flags and sign-offs agree with a plain model" (
  steps: [Step; 20],
  from: WhichRun,
  to: WhichRun,
) {
  set_time_limit(5m)
  with_server(() => {
    room = control_room()

    // Runs 7 to 51 start with one block, so that the opening steps can record theirs.
    _ = other_program.execute("update run set delivered = '[0]'")
    _ = other_program.execute(
      "insert into run select number, '[0]' from generate_series(8, 51) number"
    )

    var model = Model.new()
    model.play(room, opening_steps() + steps[..])

    (first, last) = (min(from.number, to.number), max(from.number, to.number))
    model.check_list(room.admin, [:calo, :tracking], 1, 100)
    model.check_list(room.admin, [:calo], first, last)
    model.check_list(room.admin, [:tracking], first + 1, 100)
    model.check_list(room.admin, [:tracking], 1, last - 1)
    for subsystem in Subsystem.all { model.check_flags(room.admin, subsystem) }
    for which in WhichRun.all { model.check_records(room, which) }
    for which in WhichRun.all { model.check_open_flags(room.admin, which) }
  })
}

// ## Stale terminals

// For each subsystem, a crew member may look at its flags, and may give the revision that they last
// saw. Then they send two verdicts, and may sign.
data Turn { who: Who, looks: [Bool; 2], gives: [Bool; 2], verdicts: [Verdict; 2], signs: Bool }

test "a terminal that gives its revision only overwrites flags that it has seen" (
  turns: [Turn; 10],
) {
  set_time_limit(5m)
  with_server(() => {
    room = control_room()
    var model = Model.new()
    model.play(room, [:join_or_leave(:ann, :calo)])
    for which in WhichRun.all {
      model.play(room, [:record(which, Amounts { count: 6, all: [1, 20, 300, 4_000, 0, 0] })])
    }

    // What each terminal shows for each subsystem.
    paths = Subsystem.all.map(subsystem => "/runs/7/flags/{subsystem.name}")
    var screens = List.filled(2, paths.map(path => room.admin.get(path)))
    for turn in turns {
      edit screen = screens[Int(turn.who)]
      before = paths.map(path => room.admin.get(path))
      var given: Given = [none, none]
      for at in 0..2 {
        if turn.looks[at] { screen[at] = before[at] }
        if turn.gives[at] { given[at] = screen[at].int_at("revision") }
      }

      status = room.revise(turn.who, :early, turn.verdicts, given).status()
      expect status == model.revise(turn.who, :early, turn.verdicts, given)
      for at in 0..2 {
        was_seen = ["good", "bad"].all(key => screen[at].json_at(key) == before[at].json_at(key))
        if turn.gives[at] and not was_seen {
          expect room.admin.get(paths[at]).body == before[at].body
        }
      }

      if turn.signs {
        model.play(room, [:sign(turn.who, :early, turn.verdicts[0].subsystem)])
      }
    }

    for subsystem in Subsystem.all { model.check_flags(room.admin, subsystem) }
  })
}

// ## Shortening

// A crew may flag a block, and may sign, before the run is recorded again with `count` blocks.
data Resizing { verdict: Verdict?, signs: Bool, count: Block }

test "a run that shrinks and grows agrees with a plain model" (rounds: [Resizing; 6]) {
  set_time_limit(5m)
  with_server(() => {
    room = control_room()
    var model = Model.new()
    for which in WhichRun.all {
      model.play(room, [:record(which, Amounts { count: 4, all: [1, 20, 300, 4_000, 0, 0] })])
    }

    for i, round in rounds {
      if round.verdict is some(verdict) {
        model.play(room, [:revise(:bo, :early, [verdict])])
        if round.signs { model.play(room, [:sign(:bo, :early, verdict.subsystem)]) }
      }

      amounts = List.filled_by(round.count, at => (i + 1) * 10.pow(at))
      status = room.record(:early, amounts).status()
      expect status == model.record(:early, amounts)
      expect room.admin.get("/runs/7").json_at("blocks")
        == "[{model.runs[0].amounts.map(decimal).join(",")}]"

      for subsystem in Subsystem.all {
        model.check_flags(room.admin, subsystem)
        model.check_list(room.admin, [subsystem], 1, 100)
      }

      model.check_open_flags(room.admin, :early)
    }

    model.check_records(room, :early)
  })
}

// ## Releases

// Returns why the list of all three runs can't be published, if it can't.
fn Model.obstacle(self, required: [Subsystem]) -> Text? {
  for run in @runs {
    for needed in required {
      is_marked = run.flags[Int(needed)].size == run.amounts.size
      if not is_marked or not run.unsigned(needed).is_empty() { return "409 not_ready" }
    }
  }

  if @runs.all(run => run.parts(required).is_empty()) { "409 empty_list" } else { none }
}

// Each interval of the run's list, with its luminosity.
fn ModelRun.parts(self, required: [Subsystem]) -> List<(Stretch, Int)> {
  stretches_where(block => @is_good(required, block))
    .map(good => (good, @amounts[good.first - 1..good.last].sum()))
}

fn Model.changes_since(self, earlier: Model, required: [Subsystem]) -> Text {
  var runs = List<Text>(), total_was = 0, total_now = 0
  for which in WhichRun.all {
    (then, today) = (earlier.runs[Int(which)], @runs[Int(which)])
    was = then.parts(required).sum(part => part.1)
    now = today.parts(required).sum(part => part.1)
    total_was += was
    total_now += now
    if then.parts(required) == today.parts(required) { continue }

    gained = stretches_where(at => today.is_good(required, at) and not then.is_good(required, at))
    lost = stretches_where(at => then.is_good(required, at) and not today.is_good(required, at))
    runs.push(
      "\{\"run\":{which.number},\"was\":{decimal(was)},\"now\":{decimal(now)},"
        + "\"gained\":{json.encode(gained)},\"lost\":{json.encode(lost)}}"
    )
  }

  "\{\"was\":{decimal(total_was)},\"now\":{decimal(total_now)},\"runs\":[{runs.join(",")}]}"
}

// Whether calo and tracking find each of a run's five blocks good.
type Findings = [[Bool; 5]; 2]

// These record each run, and mark and sign all of it.
fn finishing_steps(findings: [Findings; 3]) -> List<Step> {
  var steps = List<Step>()
  for which in WhichRun.all {
    steps.push(:record(which, Amounts { count: 5, all: [1, 20, 300, 4_000, 0, 0] }))
    for subsystem in Subsystem.all {
      for block in 1..=5 {
        is_good = findings[Int(which)][Int(subsystem)][block - 1]
        verdict = Verdict { subsystem, is_good, one_end: block, other_end: block }
        steps.push(:revise(:bo, which, [verdict]))
      }

      steps.push(:sign(:bo, which, subsystem))
    }
  }

  steps
}

// What happens after each try at publishing. It ends by revising a flag, as few drawn steps do.
data Round { steps: [Step; 3], revised: WhichRun, verdict: Verdict }

data Published { name: Text, required: List<Subsystem>, model: Model }

test "releases and their changes agree with a plain model" (
  findings: [Findings; 3],
  rounds: [Round; 3],
) {
  set_time_limit(5m)
  with_server(() => {
    room = control_room()
    _ = other_program.execute("update run set delivered = '[0]'")

    var model = Model.new(), published = List<Published>()
    model.play(room, finishing_steps(findings))
    choices: List<List<Subsystem>> = [[:calo], [:tracking], [:calo, :tracking]]
    for i, round in rounds {
      for choice, required in choices {
        name = "v{i}-{choice}"
        reply = publish(room.admin, name, required.map(needed => needed.name), 7, 50)
        if model.obstacle(required) is some(why) {
          expect refusal(reply) == why
        } else {
          expect reply.status() == 201
          published.push(Published { name, required, model })
        }
      }

      model.play(room, round.steps[..] + [:revise(:bo, round.revised, [round.verdict])])
    }

    for release in published {
      release.model.check_list(room.admin, release.required, 7, 50, release.name)
      expect room.admin.get("/releases/{release.name}/changes").body
        == model.changes_since(release.model, release.required)
    }
  })
}
