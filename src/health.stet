// The health check, for a monitor or a load balancer.

import tasks
import server/db
import server/http

pub fn add_routes(edit router: http.Router<Text>) { router.health("/healthz", reaches_database) }

// A database that hangs counts as lost too, so this waits far less than a request would.
fn reaches_database() -> Bool {
  _ = tasks.limit_waits(2s, () => db.one<Int>("select 1")) catch _ { return false }
  true
}
