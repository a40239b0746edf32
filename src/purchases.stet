// Purchases: the blanks that a supplier has been asked for, and how many are still to come.
import error
import json { Json }
import sql { Row }
import time { Date }
import server/db { Page, Tx }
import server/http { Created }
import server/row
import server/row_ids { Id }
import server/verbs { Verbs }
import ./access { Allowed, Blanks, Looking, Managing, Purchases, Worker }
import ./blanks
import ./inputs { Paging }
import ./line_items { ForBlank, Lines }
import ./routes
import ./rules/buying { Arrival }
import ./units { BlankCount, Name }

pub fn add_routes(edit router: http.Router<Text>) {
  routes.query_filtered(edit router, "GET /purchases", list_purchases)
  router.query("GET /purchases/:id", show_purchase)
  router.change("POST /purchases", record)
  router.change("PATCH /purchases/:id", move_due_date)
  routes.change_with_no_body(edit router, "POST /purchases/:id/cancel", cancel)
}

pub type Status = open | complete | canceled
pub Status is Json
pub Status is Row

pub data Line is Json, Row {
  blank_id: Id<Blanks>,
  quantity: BlankCount,
  good: BlankCount,
  damaged: BlankCount,
  outstanding: BlankCount,
}

pub data Purchase {
  id: Id<Purchases>,
  supplier: Text,
  due_on: Date,
  status: Status,
  overdue: Bool,
  lines: List<Line> = [],
  recorded_by: Int,
  recorded_at: Moment,
}

pub Purchase is Json
pub Purchase is Row { skip lines }
pub Purchase is row_ids.Searchable

fn rows(worker: Worker) -> sql.Rows<Purchase> {
  """
    select purchase.*, status = 'open' and due_on < (now() at time zone 'UTC')::date as overdue
    from {worker.purchases()}
    """
}

fn with_lines(edit tx: Tx, worker: Worker, purchases: [Purchase]) -> List<Purchase> {
  line_items.attach<Purchase, Line>(
    edit tx,
    purchases,
    "select purchase_id as owner_id, * from {worker.purchase_lines()}",
    purchase => purchase.id.value,
    (purchase, own) => Purchase { ..copy purchase, lines: own },
  )
}

// Fails with 404 if there's no such purchase.
pub fn find(edit tx: Tx, worker: Worker, id: Id<Purchases>) -> Purchase {
  found = tx.find<Purchase>(rows(worker), id) else fail error.not_found("There's no such purchase.")
  with_lines(edit tx, worker, [found])[0]
}

// Fails with 404 if there's no such purchase, and with 409 if it's closed.
pub fn find_open(edit tx: Tx, worker: Worker, id: Id<Purchases>) -> Purchase {
  purchase = find(edit tx, worker, id)
  match purchase.status {
    :open => purchase
    :complete => fail error.conflict("That purchase is complete.", code: "purchase_closed")
    :canceled => fail error.conflict("That purchase was canceled.", code: "purchase_closed")
  }
}

data Due is Row { blank_id: Id<Blanks>, arrival: Arrival }

// Returns what's outstanding in order of date, for each of the blanks that has any.
pub fn arrivals(
  edit tx: Tx,
  worker: Worker,
  blank_ids: [Id<Blanks>],
) -> Map<Id<Blanks>, List<Arrival>> {
  all_due = tx.all<Due>("""
    select blank_id, due_on, sum(outstanding)::bigint as blanks
    from {worker.purchase_lines()} join {worker.purchases()} on purchase.id = purchase_id
    where blank_id = any({blank_ids}) and outstanding > 0
    group by blank_id, due_on order by due_on
    """)

  var by_blank = Map<Id<Blanks>, List<Arrival>>()
  for due in all_due { by_blank.get_or_insert(due.blank_id, []).push(due.arrival) }
  by_blank
}

data Filter is http.Query { status: Status? = none }

fn list_purchases(
  caller: Allowed<Looking>,
  edit tx: Tx,
  filter: Filter,
  paging: Paging,
) -> Page<Purchase> {
  var listed = rows(caller.worker)
  if filter.status is some(status) { listed = listed.where("status = {status}") }
  page = tx.page<Purchase>(listed, "id", paging.page())
  Page { items: with_lines(edit tx, caller.worker, page.items), next: page.next }
}

fn show_purchase(caller: Allowed<Looking>, edit tx: Tx, id: Id<Purchases>) -> Purchase {
  find(edit tx, caller.worker, id)
}

data NewLine is Json { blank_id: Id<Blanks>, quantity: BlankCount }
  where quantity > 0, "must be for at least one blank"

NewLine is ForBlank {
  fn blank(self) -> Id<Blanks> { @blank_id }
}

data NewPurchase is Json { supplier: Name, due_on: Date, lines: Lines<NewLine> }

fn record(manager: Allowed<Managing>, edit tx: Tx, new: NewPurchase) -> Created<Purchase> {
  worker = manager.worker
  blanks.check_listed(edit tx, worker, new.lines.map(line => line.blank_id))

  id = row.required(tx.execute_one<Id<Purchases>>("""
    insert into {worker.purchases_to_change()} (supplier, due_on, recorded_by)
    values ({new.supplier}, {new.due_on}, {worker.id}) returning id
    """))
  for position, line in new.lines {
    tx.execute("""
      insert into {worker.purchase_lines_to_change()} (purchase_id, position, blank_id, quantity)
      values ({id}, {position}, {line.blank_id}, {line.quantity})
      """)
  }

  Created(find(edit tx, worker, id))
}

data Terms is Json { due_on: Date }

fn move_due_date(
  manager: Allowed<Managing>,
  edit tx: Tx,
  id: Id<Purchases>,
  patch: http.Patch<Terms>,
) -> Purchase {
  worker = manager.worker
  terms = patch.applied_to(Terms { due_on: find_open(edit tx, worker, id).due_on })
  tx.must_change(
    "update {worker.purchases_to_change()} set due_on = {terms.due_on} where id = {id}"
  )
  find(edit tx, worker, id)
}

// What has arrived stays on hand.
fn cancel(manager: Allowed<Managing>, edit tx: Tx, id: Id<Purchases>) -> Purchase {
  claim if succeeds {
    save_status.calls.size == 1 and drop_outstanding.calls.size == 1
  }

  // Only an open purchase is canceled, and only its own blanks are dropped.
  claim before save_status(_, _, canceled, status) {
    canceled == id
      and status is :canceled
      and last find(_, _, id) returned purchase
      and purchase.status is :open
  }

  claim before drop_outstanding(_, _, canceled) { save_status called and canceled == id }

  worker = manager.worker
  _ = find_open(edit tx, worker, id)
  save_status(edit tx, worker, id, :canceled)
  drop_outstanding(edit tx, worker, id)
  find(edit tx, worker, id)
}

fn drop_outstanding(edit tx: Tx, worker: Worker, id: Id<Purchases>) {
  tx.must_change("""
    update {worker.purchase_lines_to_change()} set canceled = outstanding
    where purchase_id = {id} and outstanding > 0
    """)
}

// Call this before changing the purchase's lines, or two requests could deadlock.
pub fn save_status(edit tx: Tx, worker: Worker, id: Id<Purchases>, status: Status) {
  tx.must_change("update {worker.purchases_to_change()} set status = {status} where id = {id}")
}

// Takes what arrived of one blank off what's outstanding.
pub fn add_delivered(
  edit tx: Tx,
  worker: Worker,
  id: Id<Purchases>,
  blank_id: Id<Blanks>,
  good: BlankCount,
  damaged: BlankCount,
) {
  tx.must_change("""
    update {worker.purchase_lines_to_change()} set good = good + {good}, damaged = damaged + {damaged}
    where purchase_id = {id} and blank_id = {blank_id}
    """)
}
