// Press runs. A run lasts from when a design is set up on the press until it's taken off.
import error
import format
import json { Json }
import sql { Row }
import server/db { Page, Tx }
import server/http { Created }
import server/row_ids { Id }
import server/verbs { Verbs }
import ./access { Allowed, Designs, Looking, Printing, Worker }
import ./designs
import ./inputs { Paging }
import ./plan
import ./routes

pub fn add_routes(edit router: http.Router<Text>) {
  routes.read_filtered(edit router, "GET /runs", list_runs)
  router.query("GET /runs/:id", show_sheet)
  router.change("POST /runs", start)
  routes.change_with_no_body(edit router, "POST /runs/:id/finish", finish)
}

pub data Run is Json, Row {
  id: Int,
  design_id: Id<Designs>,
  started_at: Moment,
  finished_at: Moment?,
}

// Fails with 404 if there's no such run.
pub fn find(edit tx: Tx, worker: Worker, id: Int) -> Run {
  tx.find<Run>(worker.runs(), id) else fail error.not_found("There's no such run.")
}

// Fails with 404 if there's no such run, and with 409 if it's over.
pub fn find_open(edit tx: Tx, worker: Worker, id: Int) -> Run {
  run = find(edit tx, worker, id)
  if run.finished_at is not none {
    fail error.conflict("That run is over.", code: "run_finished")
  }

  run
}

data Filter is http.Query { open: Bool? = none }

fn list_runs(caller: Allowed<Looking>, filter: Filter, paging: Paging) -> Page<Run> {
  var rows = caller.worker.runs().read_only()
  if filter.open is some(is_open) { rows = rows.where("(finished_at is null) = {is_open}") }
  db.page<Run>(rows, "id", paging.page())
}

// `to_print` is the run's part of the plan as it is now, so it follows new orders.
data Sheet is Json { run: format.Flat<Run>, to_print: List<plan.Line> }

fn show_sheet(caller: Allowed<Looking>, edit tx: Tx, id: Int) -> Sheet {
  worker = caller.worker
  run = find(edit tx, worker, id)
  to_print = if run.finished_at is none {
    plan.lines_for(edit tx, worker, run.design_id)
  } else {
    []
  }

  Sheet { run: format.Flat(run), to_print }
}

data NewRun is Json { design_id: Id<Designs> }

// It takes an order to start a run. Extra copies only ride on a setup that's being paid for anyway.
fn start(operator: Allowed<Printing>, edit tx: Tx, new: NewRun) -> Created<Run> {
  worker = operator.worker
  design = designs.find(edit tx, worker, new.design_id)
  order = tx.one<Int>(
    "select id from {worker.orders()} where design_id = {design.id} and waiting > 0 limit 1"
  )
  if order is none {
    fail error.conflict("No order is waiting for that design.", code: "nothing_to_print")
  }

  started = tx.execute_one<Run>("""
    insert into {worker.runs()} (design_id, started_by) values ({design.id}, {worker.id})
    on conflict do nothing returning *
    """)
  Created(started else fail error.conflict("That design is on the press.", code: "already_running"))
}

// Whatever wasn't printed stays in the plan, for the next run.
fn finish(operator: Allowed<Printing>, edit tx: Tx, id: Int) -> Run {
  worker = operator.worker
  _ = find_open(edit tx, worker, id)
  tx.must_change("update {worker.runs()} set finished_at = now() where id = {id}")
  find(edit tx, worker, id)
}
