// Write-offs. A manager takes printed shirts out of the books, because they're lost or spoiled, or
// never existed.
import error
import json { Json }
import sql { Row }
import server/db { Page, Tx }
import server/http { Created }
import server/row
import server/row_ids { Id }
import server/verbs { Verbs }
import ./access { Allowed, Blanks, Designs, Looking, Managing, Orders, Worker }
import ./blanks
import ./designs
import ./inputs { OnlyPaging, Paging }
import ./orders
import ./rules/filling { Shirts }
import ./stock { Product }
import ./units { Count }

pub fn add_routes(edit router: http.Router<Text>) {
  router.read("GET /write-offs", list_write_offs)
  router.change("POST /stock/write-offs", from_shelf)
  router.change("POST /orders/:id/write-offs", from_order)
}

data WriteOff is Json, Row {
  id: Int,
  design_id: Id<Designs>,
  blank_id: Id<Blanks>,
  order_id: Id<Orders>?,  // if the shirts weren't on the shelf
  returned_shirts: Count,
  new_shirts: Count,
  recorded_by: Int,
  recorded_at: Moment,
}

// None of these is ever deleted, so a retry needn't look them up before it gets the same reply.
WriteOff is row_ids.Searchable { skip design_id, blank_id, order_id }

fn list_write_offs(caller: Allowed<Looking>, paging: Paging, _: OnlyPaging) -> Page<WriteOff> {
  db.page<WriteOff>(caller.worker.write_offs(), "id", paging.page())
}

data ShelfWriteOff is Json {
  design_id: Id<Designs>,
  blank_id: Id<Blanks>,
  returned_shirts: Count = 0,
  new_shirts: Count = 0,
}

fn from_shelf(manager: Allowed<Managing>, edit tx: Tx, new: ShelfWriteOff) -> Created<WriteOff> {
  claim if succeeds { stock.save_shelf.calls.size == 1 and save.calls.size == 1 }

  // The shelf that was named loses just the shirts that were named, of each kind.
  claim before stock.save_shelf(_, _, shelf, left) {
    stock.was_read(shelf, Product { design_id: new.design_id, blank_id: new.blank_id })
      and left.returned + new.returned_shirts == shelf.shirts.returned
      and left.new + new.new_shirts == shelf.shirts.new
  }

  // The row that's saved says so.
  claim before save(_, _, product, order_id, lost) {
    product == Product { design_id: new.design_id, blank_id: new.blank_id }
      and order_id is none
      and lost == Shirts { returned: new.returned_shirts, new: new.new_shirts }
  }

  // It's refused only if it's empty, or is more than the shelf holds, or a statement fails.
  claim succeeds
    or new.returned_shirts + new.new_shirts == 0
    or (last stock.read_shelf(_, _, product) returned shelf
      and product == Product { design_id: new.design_id, blank_id: new.blank_id }
      and (new.returned_shirts > shelf.shirts.returned or new.new_shirts > shelf.shirts.new))
    or designs.find failed _
    or blanks.find failed _
    or stock.read_shelf failed _
    or save failed _

  lost = Shirts { returned: new.returned_shirts, new: new.new_shirts }
  if lost.total() == 0 { fail no_shirts() }

  worker = manager.worker
  _ = designs.find(edit tx, worker, new.design_id)
  _ = blanks.find(edit tx, worker, new.blank_id)
  product = Product { design_id: new.design_id, blank_id: new.blank_id }
  shelf = stock.read_shelf(edit tx, worker, product)
  left = shelf.shirts.without(lost) else fail too_few()

  stock.save_shelf(edit tx, worker, shelf, left)
  Created(save(edit tx, worker, product, none, lost))
}

data OrderWriteOff is Json { returned_shirts: Count = 0, new_shirts: Count = 0 }

// The order keeps its id, and so its place among those that wait.
fn from_order(
  manager: Allowed<Managing>,
  edit tx: Tx,
  id: Id<Orders>,
  new: OrderWriteOff,
) -> Created<WriteOff> {
  claim if succeeds {
    orders.save_held.calls.size == 1 and stock.fill_orders.calls.size == 1 and save.calls.size == 1
  }

  // The order is open, and loses just the shirts that were named, of each kind.
  claim before orders.save_held(_, _, order_id, left) {
    order_id == id
      and last orders.find(_, _, id) returned order
      and order.status is :waiting | :ready
      and left.returned + new.returned_shirts == order.returned_shirts
      and left.new + new.new_shirts == order.new_shirts
  }

  // It's then offered what's on its own shelf, and the shirts that it lost don't go there.
  claim stock.receive never called
  claim before stock.fill_orders(_, _, product) {
    orders.save_held called and is_ordered(product, id)
  }

  // The row that's saved says what it lost.
  claim before save(_, _, product, order_id, lost) {
    is_ordered(product, id)
      and order_id == some(id)
      and lost == Shirts { returned: new.returned_shirts, new: new.new_shirts }
  }

  // It's refused only if it's empty, or the order is closed or holds too few, or a statement fails.
  claim succeeds
    or new.returned_shirts + new.new_shirts == 0
    or (last orders.find(_, _, id) returned order
      and (order.status is :shipped | :canceled
        or new.returned_shirts > order.returned_shirts
        or new.new_shirts > order.new_shirts))
    or orders.find failed _
    or stock.fill_orders failed _
    or save failed _

  lost = Shirts { returned: new.returned_shirts, new: new.new_shirts }
  if lost.total() == 0 { fail no_shirts() }

  worker = manager.worker
  order = orders.find_open(edit tx, worker, id)
  left = order.held().without(lost) else fail too_few()

  orders.save_held(edit tx, worker, id, left)
  stock.fill_orders(edit tx, worker, order.product())
  Created(save(edit tx, worker, order.product(), id, lost))
}

// Whether the product is the one that the order was found to be for.
spec fn is_ordered(product: Product, order_id: Id<Orders>) -> Bool {
  last orders.find(_, _, order_id) returned order
    and product.design_id == order.design_id
    and product.blank_id == order.blank_id
}

fn save(
  edit tx: Tx,
  worker: Worker,
  product: Product,
  order_id: Id<Orders>?,
  lost: Shirts,
) -> WriteOff {
  row.required(tx.execute_one<WriteOff>("""
    insert into {worker.write_offs_to_change()}
      (design_id, blank_id, order_id, returned_shirts, new_shirts, recorded_by)
    values ({product.design_id}, {product.blank_id}, {order_id}, {lost.returned}, {lost.new},
      {worker.id})
    returning *
    """))
}

fn no_shirts() -> error.Error { error.bad_request("Write off at least one shirt.") }

fn too_few() -> error.Error {
  error.conflict("It doesn't hold that many shirts of each kind.", code: "too_few_shirts")
}
