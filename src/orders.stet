// Orders. Each is for some shirts of one design on one blank.
import error
import json { Json }
import sql { Row }
import server/db { Page, Tx }
import server/http { Created, SignedIn }
import server/row
import server/row_ids { Id }
import server/verbs { Verbs }
import ./access { Allowed, Blanks, Designs, Orders, Packing, Selling, Worker }
import ./blanks
import ./designs
import ./inputs { Paging }
import ./routes
import ./rules/filling { Shirts }
import ./stock { Product }
import ./units { Name, Quantity }

pub fn add_routes(edit router: http.Router<Text>) {
  routes.read_filtered(edit router, "GET /orders", list_orders)
  router.read("GET /orders/:id", show_order)
  router.change("POST /orders", place)
  router.change("PATCH /orders/:id", change)
  routes.change_with_optional_body(edit router, "POST /orders/:id/ship", ship)
  routes.change_with_no_body(edit router, "POST /orders/:id/cancel", cancel)
}

// An order is open while it's waiting for shirts, or has them all and is ready to ship.
pub type Status = waiting | ready | shipped | canceled
pub Status is Json
pub Status is Row

pub data Order is Json, Row {
  id: Id<Orders>,
  reference: Text?,
  design_id: Id<Designs>,
  blank_id: Id<Blanks>,
  quantity: Quantity,
  status: Status,
  returned_shirts: Size,  // it was given these, which another buyer had sent back
  new_shirts: Size,       // and these, which nobody has had before
  waiting: Size,          // and these still have to be printed
  placed_at: Moment,
}

pub fn Order.product(self) -> Product { Product { design_id: @design_id, blank_id: @blank_id } }
pub fn Order.held(self) -> Shirts { Shirts { returned: @returned_shirts, new: @new_shirts } }

// Fails with 404 if there's no such order.
pub fn find(edit tx: Tx, worker: Worker, id: Id<Orders>) -> Order {
  tx.find<Order>(worker.orders(), id) else fail error.not_found("There's no such order.")
}

data Filter is http.Query {
  status: Status? = none,
  design_id: Int? = none,
  reference: Text? = none,
}

fn list_orders(caller: SignedIn<Text>, filter: Filter, paging: Paging) -> Page<Order> {
  var rows = access.visible_orders(caller)
  if filter.status is some(status) { rows = rows.where("status = {status}") }
  if filter.design_id is some(design_id) { rows = rows.where("design_id = {design_id}") }
  if filter.reference is some(reference) { rows = rows.where("reference = {reference}") }
  db.page<Order>(rows, "id", paging.page())
}

// Another designer's order gets 404, as if it didn't exist.
fn show_order(caller: SignedIn<Text>, id: Id<Orders>) -> Order {
  db.find<Order>(access.visible_orders(caller), id)
    else fail error.not_found("There's no such order.")
}

data NewOrder is Json {
  design_id: Id<Designs>,
  blank_id: Id<Blanks>,
  quantity: Quantity,
  reference: Name? = none,  // the storefront's name for the purchase, which orders may share
}

// An order is taken even if the blanks have run out. It then waits for a delivery.
fn place(clerk: Allowed<Selling>, edit tx: Tx, new: NewOrder) -> Created<Order> {
  // It's offered what's on its own product's shelf, and brings no shirts of its own.
  claim if succeeds { stock.fill_orders called }
  claim stock.receive never called
  claim before stock.fill_orders(_, _, product) {
    insert returned _ and product.design_id == new.design_id and product.blank_id == new.blank_id
  }

  worker = clerk.worker
  _ = designs.find(edit tx, worker, new.design_id)
  _ = blanks.find(edit tx, worker, new.blank_id)

  id = insert(edit tx, worker, new)
  stock.fill_orders(edit tx, worker, Product { design_id: new.design_id, blank_id: new.blank_id })
  Created(find(edit tx, worker, id))
}

fn insert(edit tx: Tx, worker: Worker, new: NewOrder) -> Id<Orders> {
  row.required(tx.execute_one<Id<Orders>>("""
    insert into {worker.orders_to_change()} (design_id, blank_id, quantity, reference)
    values ({new.design_id}, {new.blank_id}, {new.quantity}, {new.reference}) returning id
    """))
}

// Fails with 404 if there's no such order, and with 409 if it's closed.
pub fn find_open(edit tx: Tx, worker: Worker, id: Id<Orders>) -> Order {
  order = find(edit tx, worker, id)
  match order.status {
    :waiting | :ready => order
    :shipped => fail error.conflict("That order has shipped.", code: "order_closed")
    :canceled => fail error.conflict("That order was canceled.", code: "order_closed")
  }
}

// A field that's left out stays as it was.
data Change { blank_id: Id<Blanks>? = none, quantity: Quantity? = none }
Change is Json { null_is_none = false }

// The order keeps its id, and so its place among those that wait. The shirts that it can no longer
// use go back into stock, as a canceled order's do.
fn change(clerk: Allowed<Selling>, edit tx: Tx, id: Id<Orders>, sent: Change) -> Order {
  claim if succeeds {
    save_changed.calls.size == 1
      and find.calls.size == 2
      and last find(_, _, id) returned shown
      and result == shown
  }

  // The order is open, and gets the values that were sent. It keeps all the shirts that still fit,
  // returned ones first, and none of another blank.
  claim before save_changed(_, _, changed, blank_id, quantity, kept) {
    changed == id
      and last find(_, _, id) returned order
      and order.status is :waiting | :ready
      and blank_id == (sent.blank_id else order.blank_id)
      and quantity == (sent.quantity else order.quantity)
      and if blank_id == order.blank_id {
        kept.returned == min(order.returned_shirts, quantity)
          and kept.returned + kept.new == min(order.returned_shirts + order.new_shirts, quantity)
      } else {
        kept == Shirts {}
      }
  }

  // Just the shirts that it gave up go back into stock, as what they are. None is lost, and none
  // turns into a shirt of its new blank.
  claim before stock.receive(_, _, product, arrived) {
    last find(_, _, id) returned order
      and last save_changed(_, _, _, _, _, kept) returned _
      and product == Product { design_id: order.design_id, blank_id: order.blank_id }
      and arrived.returned + kept.returned == order.returned_shirts
      and arrived.new + kept.new == order.new_shirts
  }

  // That offers it the shelf of its old blank. If it has a new one, it's offered that shelf too.
  claim before stock.fill_orders(_, _, product) {
    last find(_, _, id) returned order
      and last save_changed(_, _, _, blank_id, _, _) returned _
      and product == Product { design_id: order.design_id, blank_id }
      and blank_id != order.blank_id
  }

  // Each is done once, and only then is the order read again, for the reply.
  claim stock.receive.calls.size <= 1 and stock.fill_orders.calls.size <= 1
  claim before find(_, _, _) {
    find never called
      or (last find(_, _, id) returned order
        and last save_changed(_, _, _, blank_id, _, _) returned _
        and stock.receive.calls.size == 1
        and stock.fill_orders.calls.size == Int(blank_id != order.blank_id))
  }

  // It's refused only if the order is closed, before anything is saved, or if a statement fails.
  claim succeeds
    or (last find(_, _, id) returned order
      and order.status is :shipped | :canceled
      and save_changed never called)
    or find failed _
    or (blanks.find failed _ and save_changed never called)
    or stock.lock_queue failed _
    or stock.receive failed _
    or stock.fill_orders failed _

  worker = clerk.worker
  order = find_open(edit tx, worker, id)
  (blank_id, quantity) = (sent.blank_id else order.blank_id, sent.quantity else order.quantity)
  _ = blanks.find(edit tx, worker, blank_id)

  (kept, freed) = order.held().split(most: if blank_id == order.blank_id { quantity } else { 0 })
  stock.lock_queue(edit tx, worker, order.product(), id, freed)
  save_changed(edit tx, worker, id, blank_id, quantity, kept)

  // Shelves are changed in order of blank, or two orders that swap sizes could deadlock.
  wanted = Product { design_id: order.design_id, blank_id }
  if blank_id < order.blank_id { stock.fill_orders(edit tx, worker, wanted) }
  stock.receive(edit tx, worker, order.product(), freed)
  if blank_id > order.blank_id { stock.fill_orders(edit tx, worker, wanted) }

  find(edit tx, worker, id)
}

fn save_changed(
  edit tx: Tx,
  worker: Worker,
  id: Id<Orders>,
  blank_id: Id<Blanks>,
  quantity: Quantity,
  kept: Shirts,
) {
  tx.must_change("""
    update {worker.orders_to_change()}
    set blank_id = {blank_id}, quantity = {quantity},
      returned_shirts = {kept.returned}, new_shirts = {kept.new}
    where id = {id}
    """)
}

// What's in the box. A field that's left out isn't compared with the order.
data Packed { blank_id: Id<Blanks>? = none, quantity: Quantity? = none }
Packed is Json { null_is_none = false }

spec fn can_ship(order: Order, sent: Packed?) -> Bool {
  order.status is :waiting | :ready
    and order.waiting == 0
    and if sent is some(packed) {
      (packed.blank_id is none or packed.blank_id == some(order.blank_id))
        and (packed.quantity is none or packed.quantity == some(order.quantity))
    }
}

// A clerk may have changed the order since the packer read it.
fn ship(packer: Allowed<Packing>, edit tx: Tx, id: Id<Orders>, sent: Packed?) -> Order {
  claim if succeeds { save_shipped.calls.size == 1 }

  // The order is open and has all its shirts, and whatever was said to be packed is what it's for.
  claim before save_shipped(_, _, shipped) {
    shipped == id and last find(_, _, id) returned order and can_ship(order, sent)
  }

  // It's refused for nothing else, unless a statement fails.
  claim succeeds
    or (last find(_, _, id) returned order
      and not can_ship(order, sent)
      and save_shipped never called)
    or find failed _

  (worker, packed) = (packer.worker, sent else Packed {})
  order = find_open(edit tx, worker, id)
  if (packed.blank_id is some(blank_id) and blank_id != order.blank_id)
      or (packed.quantity is some(quantity) and quantity != order.quantity) {
    fail error.conflict("That order isn't for what was packed.", code: "not_as_packed")
  }

  if order.waiting > 0 {
    fail error.conflict("That order is still waiting for shirts.", code: "not_ready")
  }

  save_shipped(edit tx, worker, id)
  find(edit tx, worker, id)
}

fn save_shipped(edit tx: Tx, worker: Worker, id: Id<Orders>) {
  tx.must_change("update {worker.orders_to_change()} set closed_as = 'shipped' where id = {id}")
}

// Its shirts never left the shop, so they go to the next order with no inspection.
fn cancel(clerk: Allowed<Selling>, edit tx: Tx, id: Id<Orders>) -> Order {
  claim if succeeds {
    save_canceled.calls.size == 1 and stock.receive.calls.size == 1
  }

  claim before save_canceled(_, _, canceled) { canceled == id }

  // Just the shirts that it held go back into stock, and never those of an order that has shipped.
  claim before stock.receive(_, _, product, freed) {
    save_canceled called
      and last find(_, _, id) returned order
      and order.status is :waiting | :ready
      and product.design_id == order.design_id
      and product.blank_id == order.blank_id
      and freed == Shirts { returned: order.returned_shirts, new: order.new_shirts }
  }

  worker = clerk.worker
  order = find_open(edit tx, worker, id)
  stock.lock_queue(edit tx, worker, order.product(), id, order.held())
  save_canceled(edit tx, worker, id)
  stock.receive(edit tx, worker, order.product(), order.held())
  find(edit tx, worker, id)
}

fn save_canceled(edit tx: Tx, worker: Worker, id: Id<Orders>) {
  tx.must_change("""
    update {worker.orders_to_change()}
    set closed_as = 'canceled', returned_shirts = 0, new_shirts = 0 where id = {id}
    """)
}

// Saves the shirts that an order has left after a write-off.
pub fn save_held(edit tx: Tx, worker: Worker, id: Id<Orders>, left: Shirts) {
  tx.must_change("""
    update {worker.orders_to_change()}
    set returned_shirts = {left.returned}, new_shirts = {left.new} where id = {id}
    """)
}
