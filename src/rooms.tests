// Where the scenes start. Each room has the same people and subsystems, and its own runs and flags.

import error
import server/scenarios { TestClient, set_peer }
import ./helpers { User, add_shifter, add_subsystem, publish, signed_in, stretches, with_server }
import ./other_program

// Ann is on the crew of tracking, and Bo on those of tracking and calo. Muon has no crew.
pub data ControlRoom { admin: TestClient, ann: User, bo: User }

// Run 7 has these blocks, and no flags. By default each delivered twice as much as the last, so a
// total tells which blocks are in it.
pub fn control_room(blocks: Str = "[1,2,4,8,16,32,64,128]") -> ControlRoom {
  admin = signed_in("admin")
  for name in ["tracking", "calo", "muon"] { expect add_subsystem(admin, name).status() == 201 }
  expect admin.put("/runs/7", `{"blocks":` + blocks + "}").status() == 204
  ControlRoom {
    ann: add_shifter(admin, "ann", ["tracking"]),
    bo: add_shifter(admin, "bo", ["tracking", "calo"]),
    admin,
  }
}

const five_blocks = "[1.5,1.25,1.2,1.1,0.9]"

// Returns the JSON for flags that are given as a letter for each block, as in "ggb".
fn flags_from(letters: Str) -> Text {
  (good, bad) = (blocks_with('g', letters), blocks_with('b', letters))
  `{"good":` + good + `,"bad":` + bad + "}"
}

fn blocks_with(letter: u8, letters: Str) -> Text {
  blocks = List.filled_by(letters.size, at => at + 1).filter(block => letters[block - 1] == letter)
  stretches(blocks.map(block => (block, block)))
}

// A simulation tries fewer cases if its room takes more requests to set up, so this sends just one.
fn ControlRoom.flag(self, run: Int, tracking: Str, calo: Str) {
  body = `{"flags":{"tracking":` + flags_from(tracking) + `,"calo":` + flags_from(calo) + "}}"
  expect @bo.client.patch("/runs/{run}/flags", body).status() == 204
}

fn ControlRoom.flag_and_sign(self, run: Int, tracking: Str, calo: Str) {
  @flag(run, tracking, calo)
  for subsystem in ["tracking", "calo"] { expect @bo.sign_off(run, subsystem, 1).status() == 201 }
}

fn room_with_three_runs() -> ControlRoom {
  room = control_room(five_blocks)
  expect room.admin.put("/runs/8", `{"blocks":[2,3]}`).status() == 204
  expect room.admin.put("/runs/9", `{"blocks":[1]}`).status() == 204
  room
}

// Calo has yet to mark the last block of run 7, or any of run 8. Tracking has yet to sign run 8.
// Nobody has touched run 9.
pub fn room_with_open_flags() -> ControlRoom {
  room = room_with_three_runs()
  room.flag_and_sign(7, tracking: "ggbgg", calo: "gggg")
  expect room.bo.mark(8, "tracking", "good", [(1, 2)]).status() == 204
  room
}

// Runs 7 and 8 are marked and signed, and published as winter-v1. Nobody has touched run 9.
pub fn room_with_release() -> ControlRoom {
  room = room_with_three_runs()
  room.flag_and_sign(7, tracking: "ggbgg", calo: "ggggb")
  room.flag_and_sign(8, tracking: "gg", calo: "gg")
  expect publish(room.admin, "winter-v1").status() == 201
  room
}

// Run 7 has five blocks, of which only the first three are real. Both crews have marked and signed
// those, at revision 1.
pub fn room_with_overlong_run() -> ControlRoom {
  room = control_room(five_blocks)
  room.flag_and_sign(7, tracking: "ggg", calo: "gbg")
  room
}

// The items of /open-flags when all that both crews have left in run 7 is to mark these blocks.
pub fn left_to_mark(first: Int, last: Int) -> Text {
  rest = `"unmarked":` + stretches([(first, last)]) + `,"unsigned":{"good":[],"bad":[]}}`
  `[{"run":7,"subsystem":"calo",` + rest + `,{"run":7,"subsystem":"tracking",` + rest + "]"
}

// ## Lists that take a while

// Records the runs from `first` to 800, each with these blocks.
pub fn add_runs_to_800(first: Int, blocks: Str) {
  _ = other_program.execute(
    "insert into run select number, {blocks} from generate_series({first}::int, 800) number"
  )
}

// Sets a room up, and then slows the database down, so that by default a list of 800 runs takes
// about 40 s. The admin's client waits long enough for one.
pub fn with_slow_lists(
  set_up: fn() -> ControlRoom fails error.Error,
  delay: Duration = 350ms,
  scene: fn(ControlRoom),
) {
  with_server(() => {
    room = set_up()
    set_peer("sql", :slow(delay))
    scene(ControlRoom { ..room, admin: room.admin.with_timeout(2m) })
  })
}
