// One run, as it's changed: a plain value, which run_store.stet locks, loads and saves.

import error
import json
import sql { Row }
import ./luminosity { Delivered }

pub type RunNumber = Int where it >= 1

pub data Blocks is Row { delivered: json.AsText<Delivered> }

// `blocks` is none until the run has been recorded.
pub data Run { blocks: Blocks? = none }

pub fn Run.block_count(self) -> Size { @blocks?.delivered.value.size else 0 }

// Records the run, adds blocks to it, or corrects their luminosity.
pub fn Run.record(edit self, delivered: Delivered) {
  claim fails == (delivered.size < (old self).block_count())
  claim if succeeds {
    @blocks is some(blocks) and blocks.delivered.value == delivered
  }

  if delivered.size < @block_count() {
    fail error.conflict("A run can't lose blocks, since flags name them.", code: "fewer_blocks")
  }

  @blocks = Blocks { delivered: json.AsText(delivered) }
}
