// Operators report what came off the press. If that's refused, a manager can record it late.
import error
import json { Json }
import sql { Row }
import server/db { Page, Tx }
import server/http { Created }
import server/row
import server/row_ids { Id }
import server/verbs { Verbs }
import ./access { Allowed, Blanks, Looking, Managing, Printing, Worker }
import ./blanks
import ./inputs { OnlyPaging, Paging }
import ./rules/filling { Shirts }
import ./rules/press { Refusal, Report, Supply }
import ./runs
import ./stock { Product }
import ./units { Count }

pub fn add_routes(edit router: http.Router<Text>) {
  router.query("GET /runs/:id/prints", list_prints)
  router.change("POST /runs/:id/prints", record_ordinary)
  router.change("POST /runs/:id/late-prints", record_late)
}

data Print is Json, Row {
  id: Int,
  run_id: Int,
  blank_id: Id<Blanks>,
  good: Count,
  misprints: Count,
  ahead: Count,  // the good ones that went on the shelf
  late: Bool,
  recorded_by: Int,
  recorded_at: Moment,
}

// No blank is deleted, so a retry needn't look this one up before it gets the same reply.
Print is row_ids.Searchable { skip blank_id }

fn list_prints(
  caller: Allowed<Looking>,
  edit tx: Tx,
  id: Int,
  paging: Paging,
  _: OnlyPaging,
) -> Page<Print> {
  run = runs.find(edit tx, caller.worker, id)
  tx.page<Print>(caller.worker.prints().where("run_id = {run.id}"), "id", paging.page())
}

data NewPrint is Json { blank_id: Id<Blanks>, good: Count = 0, misprints: Count = 0 }

fn record_ordinary(
  operator: Allowed<Printing>,
  edit tx: Tx,
  id: Int,
  new: NewPrint,
) -> Created<Print> {
  // Whoever sends it, a report is judged as an ordinary one, and by `record` alone.
  claim record.calls.size == 1 and (succeeds or record failed _)
  claim before record(_, _, run_id, sent, is_late) { run_id == id and sent == new and not is_late }

  Created(record(edit tx, operator.worker, id, new, is_late: false))
}

fn record_late(manager: Allowed<Managing>, edit tx: Tx, id: Int, new: NewPrint) -> Created<Print> {
  claim record.calls.size == 1 and (succeeds or record failed _)
  claim before record(_, _, run_id, sent, is_late) { run_id == id and sent == new and is_late }

  Created(record(edit tx, manager.worker, id, new, is_late: true))
}

// Whether the supply that was read has the blanks for a report. If any of an ordinary one isn't for
// the `waiting` shirts, every open order and the reserve have to keep theirs.
spec fn has_room(supply: Supply, waiting: Int, new: NewPrint, is_late: Bool) -> Bool {
  left = supply.on_hand - new.good - new.misprints
  still_needed = supply.needed - min(new.good, waiting)
  is_ahead = new.good > waiting or waiting == 0
  left >= 0 and if is_ahead and not is_late { left >= still_needed + supply.reserve }
}

// This goes by the blanks as they are now, and not by the sheet that the operator read. So a shirt
// whose order was canceled meanwhile goes on the shelf, if its blank is spare.
fn record(edit tx: Tx, worker: Worker, id: Int, new: NewPrint, is_late: Bool) -> Print {
  // A report that's accepted takes its blanks, adds its shirts and is saved, once each.
  claim if succeeds {
    blanks.save_count.calls.size == 1 and stock.receive.calls.size == 1 and save.calls.size == 1
  }

  // Each print or misprint takes one blank, of the color and size that were reported.
  claim before blanks.save_count(_, _, blank_id, on_hand) {
    blank_id == new.blank_id
      and last blanks.find(_, _, new.blank_id) returned blank
      and on_hand == blank.supply.on_hand - new.good - new.misprints
  }

  // An ordinary report that prints ahead leaves the blanks of the open orders and the reserve. The
  // orders are counted before its shirts fill any.
  claim before blanks.save_count(_, _, _, _) {
    was_room(id, new, is_late) and stock.receive never called
  }

  // Only a late report is taken on a run that's over.
  claim before blanks.save_count(_, _, _, _) {
    last runs.find(_, _, id) returned run and (is_late or run.finished_at is none)
  }

  // Only the good prints become stock, as new shirts of the run's design on that blank.
  claim before stock.receive(_, _, product, arrived) {
    is_reported(product, id, new) and arrived == Shirts { returned: 0, new: new.good }
  }

  // The row that's saved says what was reported.
  claim before save(_, _, run_id, product, report, ahead) {
    run_id == id
      and is_reported(product, id, new)
      and report == Report { good: new.good, misprints: new.misprints, is_late }
      and last stock.shirts_wanted(_, _, product) returned waiting
      and ahead == max(new.good - waiting, 0)
  }

  // A report that there's room for is refused only if it can't be saved.
  claim succeeds or not was_room(id, new, is_late) or stock.receive failed _ or save failed _

  // And room is always looked for, unless the report is empty, or its run or blank can't be had.
  claim stock.shirts_wanted called
    or new.good + new.misprints == 0
    or runs.find failed _
    or (not is_late and runs.find_open failed _)
    or blanks.find failed _

  if new.good + new.misprints == 0 { fail error.bad_request("Report at least one shirt.") }

  run = if is_late { runs.find(edit tx, worker, id) } else { runs.find_open(edit tx, worker, id) }
  blank = blanks.find(edit tx, worker, new.blank_id)
  product = Product { design_id: run.design_id, blank_id: new.blank_id }
  waiting = stock.shirts_wanted(edit tx, worker, product)
  report = Report { good: new.good, misprints: new.misprints, is_late }
  printed = blank.supply.after(report, waiting) catch refusal { fail explain(refusal) }

  blanks.save_count(edit tx, worker, new.blank_id, printed.left.on_hand)
  stock.receive(edit tx, worker, product, Shirts { new: new.good })
  save(edit tx, worker, id, product, report, printed.ahead)
}

// Whether the product is the run's design on the reported blank.
spec fn is_reported(product: Product, run_id: Int, new: NewPrint) -> Bool {
  last runs.find(_, _, run_id) returned run
    and product.design_id == run.design_id
    and product.blank_id == new.blank_id
}

// Whether the reported blank and its product's orders were read, and had room for the report.
spec fn was_room(run_id: Int, new: NewPrint, is_late: Bool) -> Bool {
  last blanks.find(_, _, new.blank_id) returned blank
    and last stock.shirts_wanted(_, _, product) returned waiting
    and is_reported(product, run_id, new)
    and has_room(blank.supply, waiting, new, is_late)
}

fn save(
  edit tx: Tx,
  worker: Worker,
  run_id: Int,
  product: Product,
  report: Report,
  ahead: Size,
) -> Print {
  row.required(tx.execute_one<Print>("""
    insert into {worker.prints_to_change()}
      (run_id, design_id, blank_id, good, misprints, ahead, late, recorded_by)
    values ({run_id}, {product.design_id}, {product.blank_id}, {report.good}, {report.misprints},
      {ahead}, {report.is_late}, {worker.id})
    returning *
    """))
}

fn explain(refusal: Refusal) -> error.Error {
  match refusal {
    :out_of_blanks => blanks.too_few()
    :not_spare => error.conflict(
      "That would print ahead on blanks that open orders or the reserve need. A manager can record shirts that are already printed, as a late report.",
      code: "not_spare",
    )
  }
}
