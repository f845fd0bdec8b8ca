// The routes that record runs and show them.

import json { Json }
import server/db { Page, Tx }
import server/http { SignedIn, Staff }
import server/owned
import server/verbs { Verbs }
import ./luminosity { Delivered, Luminosity }
import ./run { Blocks, RunNumber }
import ./run_store { StoredRun }

pub fn add_routes(edit router: http.Router<Text>) {
  router.read("GET /runs", list)
  router.query("GET /runs/:number", show)
  router.with(http.Options { max_body: 1 << 20 }, group => {
    group.change("PUT /runs/:number", record)
  })
}

data Summary is Json { run: Int, block_count: Int, luminosity: Luminosity }

fn list(_: SignedIn<Text>, paging: owned.Wanted<100>) -> Page<Summary> {
  page = db.page<StoredRun>(run_store.runs(), "number", paging.page())
  items = page.items.map(stored => Summary {
    run: stored.number,
    block_count: stored.delivered.value.size,
    luminosity: stored.delivered.value.sum(),
  })

  Page { items, next: page.next }
}

data RunView is Json { run: Int, luminosity: Luminosity, blocks: Delivered }

fn show(_: SignedIn<Text>, edit tx: Tx, number: RunNumber) -> RunView {
  blocks = run_store.delivered_in(edit tx, number)
  RunView { run: number, luminosity: blocks.sum(), blocks }
}

data Recording is Json { blocks: Delivered }

fn record(staff: Staff<Text>, edit tx: Tx, number: RunNumber, recording: Recording) {
  run_store.record(edit tx, staff, number, recording.blocks)
}
