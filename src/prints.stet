// Operators report what came off the press.
import error
import json { Json }
import sql { Row }
import server/db { Page, Tx }
import server/http { Created }
import server/row
import server/row_ids { Id }
import server/verbs { Verbs }
import ./access { Allowed, Blanks, Looking, Printing }
import ./blanks
import ./rules/filling { Shirts }
import ./rules/press { Refusal, Report }
import ./runs
import ./stock { Product }
import ./units { Count, Paging }

pub fn add_routes(edit router: http.Router<Text>) {
  router.query("GET /runs/:id/prints", list_prints)
  router.change("POST /runs/:id/prints", record)
}

data Print is Json, Row {
  id: Int,
  run_id: Int,
  blank_id: Int,
  good: Count,
  misprints: Count,
  ahead: Count,  // the good ones that went on the shelf
  recorded_by: Int,
  recorded_at: Moment,
}

fn list_prints(caller: Allowed<Looking>, edit tx: Tx, id: Int, paging: Paging) -> Page<Print> {
  run = runs.find(edit tx, caller.worker, id)
  tx.page<Print>(caller.worker.prints().where("run_id = {run.id}"), "id", paging.page())
}

data NewPrint is Json { blank_id: Id<Blanks>, good: Count = 0, misprints: Count = 0 }

// This goes by the blanks as they are now, and not by the sheet that the operator read. So a shirt
// whose order was canceled meanwhile goes on the shelf, if its blank is spare.
fn record(operator: Allowed<Printing>, edit tx: Tx, id: Int, new: NewPrint) -> Created<Print> {
  if new.good + new.misprints == 0 { fail error.bad_request("Report at least one shirt.") }

  worker = operator.worker
  run = runs.find_open(edit tx, worker, id)
  blank = blanks.find(edit tx, worker, new.blank_id)
  product = Product { design_id: run.design_id, blank_id: blank.id }
  waiting = stock.shirts_wanted(edit tx, worker, product)
  printed = blank.supply.after(
    Report { good: new.good, misprints: new.misprints },
    waiting,
  ) catch refusal {
    fail explain(refusal)
  }

  tx.must_change(
    "update {worker.blanks()} set on_hand = {printed.left.on_hand} where id = {blank.id}"
  )
  stock.receive(edit tx, worker, product, Shirts { new: new.good })
  Created(row.required(tx.execute_one<Print>("""
    insert into {worker.prints()} (run_id, design_id, blank_id, good, misprints, ahead, recorded_by)
    values ({run.id}, {run.design_id}, {blank.id}, {new.good}, {new.misprints}, {printed.ahead},
      {worker.id})
    returning *
    """)))
}

fn explain(refusal: Refusal) -> error.Error {
  match refusal {
    :out_of_blanks => blanks.too_few()
    :not_spare => error.conflict(
      "That would print ahead on blanks that open orders or the reserve need.",
      code: "not_spare",
    )
  }
}
