// Returns. Each is one shirt, which stays out of the stock until it has passed inspection.
import error
import json { Json }
import sql { Row }
import server/db { Page, Tx }
import server/http { Created }
import server/row
import server/row_ids { Id }
import server/verbs { Verbs }
import ./access { Allowed, Blanks, Designs, Looking, Orders, Packing, Worker }
import ./inputs { Paging }
import ./orders
import ./routes
import ./rules/filling { Shirts }
import ./stock { Product }

pub fn add_routes(edit router: http.Router<Text>) {
  routes.read_filtered(edit router, "GET /returns", list_returns)
  router.change("POST /returns", record)
  router.change("POST /returns/:id/inspection", inspect)
}

type Status = uninspected | passed | failed
Status is Json
Status is Row

data Return is Json, Row {
  id: Int,
  order_id: Int,
  design_id: Id<Designs>,
  blank_id: Id<Blanks>,
  status: Status,
  recorded_by: Int,
  recorded_at: Moment,
  inspected_by: Int?,
  inspected_at: Moment?,
}

data Filter is http.Query { status: Status? = none }

fn list_returns(caller: Allowed<Looking>, filter: Filter, paging: Paging) -> Page<Return> {
  var rows = caller.worker.returns()
  if filter.status is some(status) { rows = rows.where("status = {status}") }
  db.page<Return>(rows, "id", paging.page())
}

data NewReturn is Json { order_id: Id<Orders> }

fn record(packer: Allowed<Packing>, edit tx: Tx, new: NewReturn) -> Created<Return> {
  worker = packer.worker
  order = orders.find(edit tx, worker, new.order_id)
  if order.status is not :shipped {
    fail error.conflict("That order hasn't shipped.", code: "not_shipped")
  }

  earlier = tx.one<Int>("select count(*) from {worker.returns()} where order_id = {order.id}")
  if row.required(earlier) >= order.quantity {
    fail error.conflict("Every shirt of that order has come back.", code: "all_returned")
  }

  Created(row.required(tx.execute_one<Return>("""
    insert into {worker.returns_to_change()} (order_id, design_id, blank_id, recorded_by)
    values ({order.id}, {order.design_id}, {order.blank_id}, {worker.id}) returning *
    """)))
}

data Inspection is Json { passed: Bool }

// The verdict is final, since a shirt that passes may be given to an order at once.
fn inspect(packer: Allowed<Packing>, edit tx: Tx, id: Int, inspection: Inspection) -> Return {
  // A shirt that passes becomes stock, once, and one that fails doesn't.
  claim if succeeds {
    save_verdict.calls.size == 1 and stock.receive.calls.size == Int(inspection.passed)
  }

  // The verdict that's saved is the packer's, and the shirt's first.
  claim before save_verdict(_, _, judged, verdict) {
    judged == id
      and verdict == (if inspection.passed { Status.passed } else { :failed })
      and last find(_, _, id) returned shirt
      and shirt.status is :uninspected
  }

  // Nothing is offered to an order until the pass is saved, and then it's that one shirt.
  claim before stock.receive(_, _, product, arrived) {
    save_verdict(_, _, id, Status.passed) returned _
      and last find(_, _, id) returned shirt
      and product.design_id == shirt.design_id
      and product.blank_id == shirt.blank_id
      and arrived == Shirts { returned: 1, new: 0 }
  }

  // A shirt that awaits inspection is refused only if it can't be saved.
  claim succeeds
    or find failed _
    or (last find(_, _, id) returned shirt and shirt.status is not :uninspected)
    or save_verdict failed _
    or stock.receive failed _

  worker = packer.worker
  shirt = find(edit tx, worker, id)
  if shirt.status is not :uninspected {
    fail error.conflict("That shirt has been inspected.", code: "already_inspected")
  }

  inspected = save_verdict(edit tx, worker, id, if inspection.passed { :passed } else { :failed })
  if inspection.passed {
    product = Product { design_id: shirt.design_id, blank_id: shirt.blank_id }
    stock.receive(edit tx, worker, product, Shirts { returned: 1 })
  }

  inspected
}

// Fails with 404 if there's no such return.
fn find(edit tx: Tx, worker: Worker, id: Int) -> Return {
  tx.find<Return>(worker.returns(), id) else fail error.not_found("There's no such return.")
}

fn save_verdict(edit tx: Tx, worker: Worker, id: Int, verdict: Status) -> Return {
  row.required(tx.execute_one<Return>("""
    update {worker.returns_to_change()}
    set status = {verdict}, inspected_by = {worker.id}, inspected_at = now()
    where id = {id} returning *
    """))
}
