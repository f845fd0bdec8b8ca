import server/scenarios { TestClient, anonymous, start }
import ./helpers { refusal, with_server }
import ./other_program
import ./rooms { ControlRoom, room_with_release }

with scenarios

// All that winter-v1 says for ever.
fn as_cited(reader: TestClient) -> List<Text> {
  ["", "/good-runs", "/good-runs.csv"].map(path => {
    reply = reader.get("/releases/winter-v1{path}")
    expect reply.status() == 200
    copy reply.body
  })
}

test "a release has the list that /good-runs gave, in both formats" {
  with_server(() => {
    reader = room_with_release().bo.client
    query = "subsystems=tracking,calo&first_run=6&last_run=8"
    expect as_cited(reader)[1..]
      == [reader.get("/good-runs?{query}").body, reader.get("/good-runs.csv?{query}").body]

    file = reader.get("/releases/winter-v1/good-runs.csv")
    expect file.body.lines()[1..] == ["7,1,2,2.750000", "7,4,4,1.100000", "8,1,2,5.000000"]
    expect file.header("content-type") == "text/csv; charset=utf-8"
    expect file.header("content-disposition").contains(`"winter-v1.csv"`)
  })
}

test "a release stays as it was when its runs are revised and its publisher is removed" {
  with_server(() => {
    ControlRoom { admin, bo, .. } = room_with_release()
    cited = as_cited(bo.client)

    expect bo.mark(7, "tracking", "good", [(3, 3)]).status() == 204
    expect bo.mark(7, "tracking", "bad", [(1, 1)]).status() == 204
    expect admin.put("/runs/8", `{"blocks":[2,3.5]}`).status() == 204
    expect as_cited(bo.client) == cited

    start(["REMOVE_ADMINS={admin.get("/accounts").text_at("items.0.id")}"])
    expect admin.get("/releases").status() == 401
    expect as_cited(bo.client) == cited
  })
}

test "no route or other program changes or deletes a release" {
  with_server(() => {
    admin = room_with_release().admin
    cited = as_cited(admin)
    for method in ["PUT", "PATCH", "POST", "DELETE"] {
      expect admin.call(method, "/releases/winter-v1", "").status() == 405
    }

    expect other_program.is_refused("update release set luminosity = 9")
    expect other_program.is_refused("delete from release")
    expect other_program.is_refused("truncate release")
    expect other_program.is_refused("""
      insert into release select * from release on conflict (id) do update set runs = ''
      """)
    expect other_program.execute("update st_member set name = 'other' where name = 'admin'") == 1

    expect as_cited(admin) == cited
  })
}

test "a release's list and changes need a sign-in and a known name, and take no query" {
  with_server(() => {
    admin = room_with_release().admin
    for part in ["good-runs", "good-runs.csv", "changes"] {
      expect anonymous().get("/releases/winter-v1/{part}").status() == 401
      expect admin.get("/releases/spring/{part}").status() == 404
      for query in ["first_run=8", "subsystems=calo", "limit=", "x", "=1"] {
        expect refusal(admin.get("/releases/winter-v1/{part}?{query}")) == "400 unknown_field"
      }
    }
  })
}
