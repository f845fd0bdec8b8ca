// The routes for the end of a shift, when a crew signs its flags off.

import json { Json }
import sql
import server/db { Page, Tx }
import server/http { Created, SignedIn }
import server/owned
import server/row_ids
import server/verbs { Verbs }
import ./access { Person, Shifter }
import ./run { RunNumber, Sheet, FlagsView }
import ./run_store { SignOff }
import ./subsystems

pub fn add_routes(edit router: http.Router<Text>) {
  router.query("GET /subsystems/:subsystem/unsigned", list_unsigned)
  router.change("POST /runs/:number/sign-offs", sign_off)
  router.query("GET /runs/:number/sign-offs", list_sign_offs)
}

data StoredSheet is sql.Row { run_number: Int, sheet: Sheet }
data Unsigned is Json { run: Int, revision: Int, flags: FlagsView }

// What a crew has left to sign, in every run.
fn list_unsigned(
  _: SignedIn<Text>,
  edit tx: Tx,
  subsystem: subsystems.Name,
  paging: owned.Wanted<100>,
) -> Page<Unsigned> {
  subsystems.check_exists(edit tx, subsystem)
  rows = run_store.sheets().where("subsystem = {subsystem} and marks <> signed")
  page = tx.page<StoredSheet>(rows, "run_number", paging.page())
  items = page.items.map(stored => Unsigned {
    run: stored.run_number,
    revision: stored.sheet.revision,
    flags: FlagsView.of(stored.sheet.unsigned()),
  })

  Page { items, next: page.next }
}

data SignOffView is Json {
  id: Int,
  run: Int,
  subsystem: Text,
  revision: Int,
  flags: FlagsView,
  signed_by: Person,
  signed_at: Moment,
}

// A sign-off is never deleted, so a retry can always be shown the first reply.
SignOffView is row_ids.Searchable {
  skip subsystem
  skip signed_by
}

fn view_of(stored: SignOff) -> SignOffView {
  claim result.signed_by.id == stored.signer_id and result.signed_by.name == stored.signer_name
  claim result.flags.shows(stored.marks)

  SignOffView {
    id: stored.id,
    run: stored.run_number,
    subsystem: stored.subsystem,
    revision: stored.revision,
    flags: FlagsView.of(stored.marks),
    signed_by: Person { id: stored.signer_id, name: stored.signer_name },
    signed_at: stored.signed_at,
  }
}

data Signing is Json { subsystem: subsystems.Name, revision: Int }

fn sign_off(
  signer: Shifter,
  edit tx: Tx,
  number: RunNumber,
  signing: Signing,
) -> Created<SignOffView> {
  Created(view_of(run_store.sign_off(edit tx, signer, number, signing.subsystem, signing.revision)))
}

fn list_sign_offs(
  _: SignedIn<Text>,
  edit tx: Tx,
  number: RunNumber,
  paging: owned.Wanted<100>,
) -> Page<SignOffView> {
  _ = run_store.delivered_in(edit tx, number)
  page = tx.page<SignOff>(run_store.sign_offs().where("run_number = {number}"), "id", paging.page())
  Page { items: page.items.map(view_of), next: page.next }
}
