import server/scenarios { anonymous, becomes_true, set_peer, silence_connections, wait }
import ./helpers { with_server }
import ./rooms { control_room }

with scenarios

test "the health check fails while the database is down, and passes again with no restart" {
  with_server(() => {
    expect anonymous().get("/healthz").status() == 200

    set_peer("sql", :down)
    wait(1s)
    expect anonymous().with_timeout(3s).get("/healthz").status() == 503

    set_peer("sql", :ok)
    wait(1s)
    expect anonymous().get("/healthz").status() == 200
  })
}

// After a failover, the old connections are silent for good, and new ones work.
type Outage = refuses_connections | never_answers | hangs_up | fails_over

test "whatever happens to the database, the health check says whether a crew can flag" (
  outages: [Outage; 2],
  was_busy: Bool,
  sends_token: Bool,
) {
  set_time_limit(5m)
  with_server(() => {
    ann = control_room().ann
    monitor = if sends_token { ann.client.with_timeout(3s) } else { anonymous().with_timeout(3s) }
    for outage in outages {
      // A busy server has more connections open.
      _ = tasks.map_index(if was_busy { 16 } else { 1 }, _ => ann.client.get("/runs"))
      match outage {
        :refuses_connections => set_peer("sql", :down)
        :never_answers => set_peer("sql", :stall)
        :hangs_up => set_peer("sql", :drop)
        :fails_over => silence_connections("sql")
      }

      wait(1s)
      if outage == :fails_over {
        // The library takes up to 10 s to replace its silent connections.
        expect becomes_true(10s, () => monitor.get("/healthz").status() == 200)
      } else {
        expect tasks.map_index(3, _ => monitor.get("/healthz").status()) == [503, 503, 503]
        expect ann.mark(7, "tracking", "good", [(1, 1)]).end is not :status(204)
        expect monitor.get("/healthz").status() == 503

        set_peer("sql", :ok)
        wait(1s)
        expect monitor.get("/healthz").status() == 200
      }

      expect ann.mark(7, "tracking", "good", [(1, 1)]).status() == 204
    }
  })
}
