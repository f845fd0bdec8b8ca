// Acts on a scene's database as another program would, such as psql or an import script. These take
// statements and not closures, since a closure wouldn't see the `with`.

import error
import sql
import server/db
import server/scenarios { wait }
import server/test_db

// Returns the number of rows that it wrote.
pub fn execute(statement: sql.Statement) -> Int {
  with db.Pool = db.new_pool(), db.Db = test_db.of_scene() { db.execute(statement) }
}

pub fn is_refused(statement: sql.Statement) -> Bool {
  _ = execute(statement) catch error.Error(_) { return true }
  false
}

pub fn transaction(statements: [sql.Statement]) {
  with db.Pool = db.new_pool(), db.Db = test_db.of_scene() {
    db.transaction(tx => {
      for statement in statements { tx.execute(statement) }
    })
  }
}

pub fn hold_lock(lock: sql.Statement, time: Duration) {
  with db.Pool = db.new_pool(), db.Db = test_db.of_scene() {
    db.transaction_no_retry(tx => {
      tx.execute(lock)
      for _ in 0..time.seconds() {
        wait(1s)
        _ = tx.one<Int>("select 1")  // An idle transaction would be ended.
      }
    })
  }
}
