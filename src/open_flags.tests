import server/scenarios { Reply, anonymous }
import ./helpers { Winter, add_member, stretches, unfinished_winter, with_server }

with scenarios

// Returns each item as "7 calo".
fn places(page: Reply) -> List<Text> {
  List.filled_by(
    page.int_at("items.size"),
    i => "{page.int_at("items.{i}.run")} {page.text_at("items.{i}.subsystem")}",
  )
}

test "anyone with an account sees what's unmarked or unsigned, even in a run that a crew forgot" {
  with_server(() => {
    analyst = add_member(unfinished_winter().admin, "cy").client
    path = "/open-flags?subsystems=tracking,calo&first_run=6&last_run=8"
    expect analyst.get(path).json_at("items")
      == `[{"run":7,"subsystem":"calo","unmarked":[{"first":5,"last":5}],`
        + `"unsigned":{"good":[],"bad":[]}},`
        + `{"run":8,"subsystem":"calo","unmarked":[{"first":1,"last":2}],`
        + `"unsigned":{"good":[],"bad":[]}},`
        + `{"run":8,"subsystem":"tracking","unmarked":[],`
        + `"unsigned":{"good":[{"first":1,"last":2}],"bad":[]}}]`

    expect places(analyst.get("/open-flags?subsystems=tracking")) == ["8 tracking", "9 tracking"]
    expect anonymous().get(path).status() == 401
  })
}

test "a signed run is open if a block was skipped, or is added" {
  with_server(() => {
    Winter { admin, ann } = unfinished_winter()
    path = "/open-flags?subsystems=calo&first_run=8&last_run=8"
    _ = ann.mark(8, "calo", "good", [(2, 2)])
    ann.sign_latest(8, "calo")
    expect admin.get(path).json_at("items.0.unmarked") == stretches([(1, 1)])

    _ = ann.mark(8, "calo", "bad", [(1, 1)])
    expect admin.get(path).json_at("items.0.unsigned.bad") == stretches([(1, 1)])
    ann.sign_latest(8, "calo")
    expect admin.get(path).json_at("items") == "[]"

    _ = admin.put("/runs/8", `{"blocks":[2,3,4]}`)
    expect admin.get(path).json_at("items.0.unmarked") == stretches([(3, 3)])
  })
}

test "open flags come in pages, by run and then by name" {
  with_server(() => {
    admin = unfinished_winter().admin
    var expected: List<Text> = ["9 calo", "9 tracking"]
    for number in 100..=159 {
      expect admin.put("/runs/{number}", `{"blocks":[1]}`).status() == 204
      expected.append(["{number} calo", "{number} tracking"])
    }

    path = "/open-flags?subsystems=tracking,calo&first_run=9"
    first = admin.get(path)
    second = admin.get("{path}&after={first.text_at("next")}")
    expect places(first) == expected[..100] and expected[99] == "148 tracking"
    expect places(second) == expected[100..] and expected.size == 122
    expect not second.contains(`"next":"`)

    // A page can end between two subsystems of one run.
    next = admin.get("{path}&limit=3").text_at("next")
    expect places(admin.get("{path}&limit=2&after={next}")) == ["100 tracking", "101 calo"]
  })
}
