import ./luminosity { BlockLuminosity }
import ./marks { Mark }

fn flags_of(pairs: [(Text, Text)]) -> Flags {
  Map.of(pairs, ((subsystem, letters)) => (copy subsystem, Marks.read(letters) else panic("marks")))
}

test "a block needs a good mark from every required subsystem, and from no other" {
  delivered: Delivered = [0.1, 0.2, 4, 8, 16, 32]
  flags = flags_of([("tracking", "ggbggg"), ("calo", "gggg-g"), ("muon", "bb")])

  both = good_run(7, delivered, flags, ["tracking", "calo"])
  expect both.intervals.map(each => (each.first, each.last)) == [(1, 2), (4, 4), (6, 6)]
  expect both.luminosity == 40.3
  expect good_run(7, delivered, flags, ["calo", "muon"]).intervals.is_empty()
  expect good_run(7, delivered, flags, ["calo", "trigger"]).intervals.is_empty()
}

data Block { luminosity: BlockLuminosity, tracking: Mark, calo: Mark }

test "a run's part matches a reading of each block" (first: Block, rest: List<Block>) {
  blocks = [first] + rest
  flags: Flags = Map.of_pairs([
    ("tracking", Marks { by_block: blocks.map(block => block.tracking) }),
    ("calo", Marks { by_block: blocks.map(block => block.calo) }),
  ])
  found = good_run(1, blocks.map(block => block.luminosity), flags, ["tracking", "calo"])

  var total: Luminosity = 0
  for at, block in blocks {
    is_good_block = block.tracking == :good and block.calo == :good
    listings = found.intervals.count(interval => interval.first <= at + 1 <= interval.last)
    expect listings == if is_good_block { 1 } else { 0 }
    if is_good_block { total += block.luminosity }
  }

  expect found.luminosity == total
  expect found.interval_luminosities.sum() == total
}

test "a list is refused once it has too many intervals, or a total that can't be held" {
  striped = good_run(
    1,
    List.filled(10_000, BlockLuminosity.units(1)),
    flags_of([("calo", "gb".repeat(5_000))]),
    ["calo"],
  )
  var long = GoodRunList.new()
  for run in 1..=100 { long.add(GoodRun { ..striped, run }) }
  expect long.luminosity == 0.5
  expect long.add(GoodRun { ..striped, run: 101 }) fails error.Error { status: 422, .. }

  bright = good_run(
    1,
    List.filled(10_000, BlockLuminosity.units(1_000_000_000_000)),
    flags_of([("calo", "g".repeat(10_000))]),
    ["calo"],
  )
  var heavy = GoodRunList.new()
  for run in 1..=922 { heavy.add(GoodRun { ..bright, run }) }
  expect heavy.add(GoodRun { ..bright, run: 923 }) fails error.Error { status: 422, .. }
}
