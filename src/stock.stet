// Printed shirts. Every one comes in through `receive`, and goes to an order or stays on the shelf.
import json { Json }
import sql { Row }
import server/db { Page, Tx }
import server/http
import server/row
import server/row_ids { Id }
import ./access { Allowed, Blanks, Designs, Looking, Orders, Worker }
import ./inputs { Paging }
import ./routes
import ./rules/filling { Shirts }

pub fn add_routes(edit router: http.Router<Text>) {
  routes.read_filtered(edit router, "GET /stock", list_stock)
}

// A design on a blank. A printed shirt can only fill an order for the same product.
pub data Product is Row { design_id: Id<Designs>, blank_id: Id<Blanks> }

data Stocked is Json, Row {
  design_id: Id<Designs>,
  blank_id: Id<Blanks>,
  returned_shirts: Size,
  new_shirts: Size,
}

data Filter is http.Query { design_id: Int? = none }

fn list_stock(caller: Allowed<Looking>, filter: Filter, paging: Paging) -> Page<Stocked> {
  var rows = caller.worker.shelves().where("returned_shirts + new_shirts > 0")
  if filter.design_id is some(design_id) { rows = rows.where("design_id = {design_id}") }
  db.page<Stocked>(rows, "design_id, blank_id", paging.page())
}

fn waiting_orders(worker: Worker, product: Product) -> sql.Rows<Orders> {
  worker.orders()
    .where("design_id = {product.design_id} and blank_id = {product.blank_id} and waiting > 0")
}

// Returns how many shirts of a product its open orders still lack.
pub fn shirts_wanted(edit tx: Tx, worker: Worker, product: Product) -> Size {
  row.required(
    tx.one<Size>("select coalesce(sum(waiting), 0)::bigint from {waiting_orders(worker, product)}")
  )
}

// Locks an order and those that its `freed` shirts may go to, which can be older or newer than it.
// Orders are locked oldest first and before any shelf, or two requests could deadlock. So call this
// before changing an order that gives up shirts.
pub fn lock_queue(
  edit tx: Tx,
  worker: Worker,
  product: Product,
  order_id: Id<Orders>,
  freed: Shirts,
) {
  _ = tx.all<Int>("""
    select id from {worker.orders_to_change()}
    where id = any({order_id}::bigint || array(
      select id from {worker.orders_to_change()}
      where design_id = {product.design_id} and blank_id = {product.blank_id} and waiting > 0
        and id <> {order_id}
      order by id limit {freed.total()}))
    order by id for no key update
    """)
}

data Unsold is Row { product: Product, shirts: Size }

// Returns how many printed shirts have no buyer, for each of the designs' products that has any.
// That counts returns that await inspection, so that nothing is printed ahead in their place.
pub fn unsold(edit tx: Tx, worker: Worker, designs: [Id<Designs>]) -> Map<Product, Size> {
  rows = tx.all<Unsold>("""
    select design_id, blank_id, sum(shirts)::bigint as shirts from (
      select design_id, blank_id, returned_shirts + new_shirts as shirts from {worker.shelves()}
      union all
      select design_id, blank_id, 1 from {worker.returns()} where status = 'uninspected'
    ) printed
    where design_id = any({designs}) and shirts > 0 group by design_id, blank_id
    """)
  Map.of(rows, found => (found.product, found.shirts))
}

// A product's printed shirts that no order holds. If it has never had any, its shelf is just empty.
pub type Shelf {
  pub readonly product: Product,
  pub readonly shirts: Shirts,
  has_row: Bool,  // which only matters to `save_shelf`
}

// Takes printed shirts in. They go to the product's waiting orders, and the rest to its shelf.
pub fn receive(edit tx: Tx, worker: Worker, product: Product, arrived: Shirts) {
  claim if succeeds { hand_out.calls.size == 1 }

  // It refuses nothing of its own accord, so its callers' refusals are the only ones.
  claim succeeds or read_shelf failed _ or read_queue failed _

  // What's handed out is the product's shelf and just the shirts that arrived, of each kind.
  claim before hand_out(_, _, shelf, available) {
    was_read(shelf, product)
      and available.returned == shelf.shirts.returned + arrived.returned
      and available.new == shelf.shirts.new + arrived.new
  }

  shelf = read_shelf(edit tx, worker, product)
  hand_out(edit tx, worker, shelf, available: shelf.shirts.plus(arrived))
}

// Fills a product's waiting orders from its shelf. Call this once an order may lack shirts that are
// there, as when it has just been placed, moved to another blank or had some written off.
pub fn fill_orders(edit tx: Tx, worker: Worker, product: Product) {
  claim if succeeds { hand_out.calls.size == 1 }
  claim succeeds or read_shelf failed _ or read_queue failed _

  // What's handed out is just the product's shelf.
  claim before hand_out(_, _, shelf, available) {
    was_read(shelf, product) and available == shelf.shirts
  }

  shelf = read_shelf(edit tx, worker, product)
  hand_out(edit tx, worker, shelf, available: shelf.shirts)
}

// Whether this is the product's shelf, as it was last read.
pub spec fn was_read(shelf: Shelf, product: Product) -> Bool {
  shelf.product == product and last read_shelf(_, _, product) returned found and shelf == found
}

data Waiting is Row { id: Int, waiting: Size }

// Divides `available` between the orders that wait for a shelf's product and the shelf itself.
fn hand_out(edit tx: Tx, worker: Worker, shelf: Shelf, available: Shirts) {
  claim if succeeds { give_all.calls.size == 1 and save_shelf.calls.size == 1 }
  claim succeeds or read_queue failed _

  // The product's own waiting orders get what `fill` gives them.
  claim before give_all(_, _, queue, given) {
    last read_queue(_, _, shelf.product, most) returned waiting
      and queue == waiting
      and most == available.returned + available.new
      and last filling.fill(available, lacking) returned filled
      and given == filled.given
      and lacking == queue.map(order => order.waiting)
  }

  // The shelf is left with just the shirts that no order was given, of each kind.
  claim before save_shelf(_, _, saved, left) {
    saved == shelf
      and last give_all(_, _, _, given) returned _
      and left.returned + given.sum(shirts => shirts.returned) == available.returned
      and left.new + given.sum(shirts => shirts.new) == available.new
  }

  // Each of these lacks at least one shirt, so the shirts can't reach any past the limit.
  queue = read_queue(edit tx, worker, shelf.product, most: available.total())
  filled = filling.fill(available, queue.map(order => order.waiting))

  give_all(edit tx, worker, queue, filled.given)
  save_shelf(edit tx, worker, shelf, filled.left)
}

fn give_all(edit tx: Tx, worker: Worker, queue: [Waiting], given: [Shirts]) {
  proved require queue.size == given.size

  // Each order is given its own shirts, once.
  claim if succeeds { give.calls.size == queue.size }
  claim before give(_, _, order_id, shirts) {
    at = give.calls.size
    at < queue.size and order_id == queue[at].id and shirts == given[at]
  }

  for at, shirts in given { give(edit tx, worker, queue[at].id, shirts) }
}

// ## The statements for handing out shirts. A write-off also reads and saves a shelf by these.

pub fn read_shelf(edit tx: Tx, worker: Worker, product: Product) -> Shelf {
  stored = tx.one<Shirts>("""
    select returned_shirts as returned, new_shirts as new from {worker.shelves()}
    where design_id = {product.design_id} and blank_id = {product.blank_id}
    """)
  Shelf { product, shirts: stored else Shirts {}, has_row: stored is not none }
}

// Returns the oldest of the product's waiting orders, in order.
fn read_queue(edit tx: Tx, worker: Worker, product: Product, most: Int) -> List<Waiting> {
  tx.all<Waiting>(
    "select id, waiting from {waiting_orders(worker, product)} order by id limit {most}"
  )
}

fn give(edit tx: Tx, worker: Worker, order_id: Int, shirts: Shirts) {
  claim Tx.must_change.calls.size == Int(shirts != Shirts {})

  if shirts.total() == 0 { return }
  tx.must_change("""
    update {worker.orders_to_change()}
    set returned_shirts = returned_shirts + {shirts.returned}, new_shirts = new_shirts + {shirts.new}
    where id = {order_id}
    """)
}

// A shelf gets its row even if it's empty. Orders and reports have a foreign key to that row, and
// the database checks a product's totals on it, so a product's first order couldn't commit without
// one. Once it has a row it's only written if it has changed, since a write would lock it.
pub fn save_shelf(edit tx: Tx, worker: Worker, shelf: Shelf, left: Shirts) {
  claim Tx.execute called or (shelf.has_row and shelf.shirts == left)

  if shelf.has_row and shelf.shirts == left { return }
  product = shelf.product
  tx.execute("""
    insert into {worker.shelves_to_change()} (design_id, blank_id, returned_shirts, new_shirts)
    values ({product.design_id}, {product.blank_id}, {left.returned}, {left.new})
    on conflict (design_id, blank_id) do update
    set returned_shirts = excluded.returned_shirts, new_shirts = excluded.new_shirts
    """)
}
