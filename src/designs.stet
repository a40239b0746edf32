// Designs, each with its designer and what it costs to print.
import error
import json { Json }
import sql { Row }
import server/db { Page, Tx }
import server/http { Created, SignedIn }
import server/row
import server/row_ids { Id }
import server/verbs { Verbs }
import ./access { Allowed, Designs, Managing, Role, Worker }
import ./inputs { OnlyPaging, Paging }
import ./units { Cents, Name }

pub fn add_routes(edit router: http.Router<Text>) {
  router.read("GET /designs", list_designs)
  router.change("POST /designs", add_design)
  router.change("PATCH /designs/:id", change)
}

pub data Design is Json, Row {
  id: Id<Designs>,
  name: Text,
  designer_id: Int,
  setup_cents: Cents,  // to put it on the press, once for each run
  print_cents: Cents,  // to print one shirt, not counting the blank
}

// Fails with 404 if there's no such design.
pub fn find(edit tx: Tx, worker: Worker, id: Id<Designs>) -> Design {
  tx.find<Design>(worker.designs(), id) else fail error.not_found("There's no such design.")
}

fn list_designs(caller: SignedIn<Text>, paging: Paging, _: OnlyPaging) -> Page<Design> {
  db.page<Design>(access.visible_designs(caller), "id", paging.page())
}

// Fails with 404 unless the account is a designer's.
fn check_designer(edit tx: Tx, manager: Allowed<Managing>, id: Int) {
  role = tx.one<Role>("select role from {access.accounts(manager)} where id = {id}")
  if role is not some(:designer) { fail error.not_found("There's no such designer.") }
}

data NewDesign is Json { name: Name, designer_id: Int, setup_cents: Cents, print_cents: Cents }

fn add_design(manager: Allowed<Managing>, edit tx: Tx, new: NewDesign) -> Created<Design> {
  check_designer(edit tx, manager, new.designer_id)

  Created(row.required(tx.execute_one<Design>("""
    insert into {manager.worker.designs()} (name, designer_id, setup_cents, print_cents)
    values ({new.name}, {new.designer_id}, {new.setup_cents}, {new.print_cents})
    returning *
    """)))
}

// What a manager may change of a design.
data Editable is Json { designer_id: Int, setup_cents: Cents, print_cents: Cents }

// Who sees an order follows from its design, so a new designer gets all of them, past ones too.
fn change(
  manager: Allowed<Managing>,
  edit tx: Tx,
  id: Id<Designs>,
  patch: http.Patch<Editable>,
) -> Design {
  design = find(edit tx, manager.worker, id)
  Editable { designer_id, setup_cents, print_cents } = patch.applied_to(Editable {
    designer_id: design.designer_id,
    setup_cents: design.setup_cents,
    print_cents: design.print_cents,
  })

  check_designer(edit tx, manager, designer_id)
  changed = Design { ..copy design, designer_id, setup_cents, print_cents }
  tx.save(manager.worker.designs(), design, changed)
  changed
}
