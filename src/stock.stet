// Printed shirts. Every one comes in through `receive`, and goes to an order or stays on the shelf.
import json { Json }
import sql { Row }
import server/db { Page, Tx }
import server/http
import server/row
import server/row_ids { Id }
import server/verbs { Verbs }
import ./access { Allowed, Blanks, Designs, Looking, Worker }
import ./rules/filling { Shirts }
import ./units { Paging }

pub fn add_routes(edit router: http.Router<Text>) { router.read("GET /stock", list_stock) }

// A design on a blank. A printed shirt can only fill an order for the same product.
pub data Product is Row { design_id: Id<Designs>, blank_id: Id<Blanks> }

data Shelf is Json, Row { design_id: Int, blank_id: Int, returned_shirts: Size, new_shirts: Size }
data Filter is http.Query { design_id: Int? = none }

fn list_stock(caller: Allowed<Looking>, filter: Filter, paging: Paging) -> Page<Shelf> {
  var rows = caller.worker.shelves().where("returned_shirts + new_shirts > 0")
  if filter.design_id is some(design_id) { rows = rows.where("design_id = {design_id}") }
  db.page<Shelf>(rows, "design_id, blank_id", paging.page())
}

fn waiting_orders(worker: Worker, product: Product) -> sql.Rows<access.Orders> {
  worker.orders()
    .where("design_id = {product.design_id} and blank_id = {product.blank_id} and waiting > 0")
    .read_only()
}

// Returns how many shirts of a product its open orders still lack.
pub fn shirts_wanted(edit tx: Tx, worker: Worker, product: Product) -> Size {
  row.required(
    tx.one<Size>("select coalesce(sum(waiting), 0)::bigint from {waiting_orders(worker, product)}")
  )
}

data Unsold is Row { product: Product, shirts: Size }

// Returns how many printed shirts have no buyer, for each of the designs' products that has any.
// That counts returns that await inspection, so that nothing is printed ahead in their place.
pub fn unsold(edit tx: Tx, worker: Worker, designs: [Id<Designs>]) -> Map<Product, Size> {
  rows = tx.all<Unsold>("""
    select design_id, blank_id, sum(shirts)::bigint as shirts from (
      select design_id, blank_id, returned_shirts + new_shirts as shirts from {worker.shelves()}
      union all
      select design_id, blank_id, 1 from {worker.returns()} where status = 'uninspected'
    ) printed
    where design_id = any({designs}) and shirts > 0 group by design_id, blank_id
    """)
  Map.of(rows, found => (found.product, found.shirts))
}

data Waiting is Row { id: Int, waiting: Size }

// Adds `arrived` to a product's shelf, and then fills its waiting orders from there. Pass no shirts
// to fill an order that has just been placed.
pub fn receive(edit tx: Tx, worker: Worker, product: Product, arrived: Shirts) {
  Product { design_id, blank_id } = product
  stored = tx.one<Shirts>("""
    select returned_shirts as returned, new_shirts as new from {worker.shelves()}
    where design_id = {design_id} and blank_id = {blank_id}
    """)
  before = stored else Shirts {}
  shelf = Shirts { returned: before.returned + arrived.returned, new: before.new + arrived.new }

  // Each of these lacks at least one shirt, so the shelf can't reach any past the limit.
  queue = tx.all<Waiting>(
    "select id, waiting from {waiting_orders(worker, product)} order by id limit {shelf.total()}"
  )
  filled = filling.fill(shelf, queue.map(order => order.waiting))

  for at, given in filled.given {
    if given.total() == 0 { continue }
    tx.must_change("""
      update {worker.orders()}
      set returned_shirts = returned_shirts + {given.returned}, new_shirts = new_shirts + {given.new}
      where id = {queue[at].id}
      """)
  }

  if stored == some(filled.left) { return }
  tx.execute("""
    insert into {worker.shelves()} (design_id, blank_id, returned_shirts, new_shirts)
    values ({design_id}, {blank_id}, {filled.left.returned}, {filled.left.new})
    on conflict (design_id, blank_id) do update
    set returned_shirts = excluded.returned_shirts, new_shirts = excluded.new_shirts
    """)
}
