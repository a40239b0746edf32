// Deliveries. A packer records what arrived of a purchase, and the good blanks go on hand.
import error
import json { Json }
import sql { Row }
import server/db { Page, Tx }
import server/http { Created }
import server/row
import server/row_ids { Id }
import server/verbs { Verbs }
import ./access { Allowed, Blanks, Looking, Packing, Purchases, Worker }
import ./blanks
import ./inputs { OnlyPaging, Paging }
import ./line_items { ForBlank, Lines }
import ./purchases { Purchase }
import ./units { BlankCount }

pub fn add_routes(edit router: http.Router<Text>) {
  router.query("GET /purchases/:id/deliveries", list_deliveries)
  router.change("POST /purchases/:id/deliveries", record)
}

data Line is Json, Row { blank_id: Id<Blanks>, good: BlankCount = 0, damaged: BlankCount = 0 }
  where good + damaged > 0, "must have at least one blank"

Line is ForBlank {
  fn blank(self) -> Id<Blanks> { @blank_id }
}

data Delivery {
  id: Int,
  purchase_id: Int,
  lines: List<Line> = [],
  recorded_by: Int,
  recorded_at: Moment,
}

Delivery is Json
Delivery is Row { skip lines }
Delivery is row_ids.Searchable

fn list_deliveries(
  caller: Allowed<Looking>,
  edit tx: Tx,
  id: Id<Purchases>,
  paging: Paging,
  _: OnlyPaging,
) -> Page<Delivery> {
  worker = caller.worker
  _ = purchases.find(edit tx, worker, id)
  page = tx.page<Delivery>(worker.deliveries().where("purchase_id = {id}"), "id", paging.page())
  items = line_items.attach<Delivery, Line>(
    edit tx,
    page.items,
    "select delivery_id as owner_id, * from {worker.delivery_lines()}",
    delivery => delivery.id,
    (delivery, own) => Delivery { ..copy delivery, lines: own },
  )

  Page { items, next: page.next }
}

data NewDelivery is Json { lines: Lines<Line> }

fn record(
  packer: Allowed<Packing>,
  edit tx: Tx,
  id: Id<Purchases>,
  new: NewDelivery,
) -> Created<Delivery> {
  claim if succeeds {
    purchases.save_status.calls.size == 1 and unpack.calls.size == 1 and save.calls.size == 1
  }

  // Nothing is changed unless the purchase is open and has all of it outstanding. The purchase is
  // complete if that's all that it had outstanding, and otherwise stays open.
  claim before purchases.save_status(_, _, purchase_id, status) {
    purchase_id == id
      and last purchases.find(_, _, id) returned purchase
      and is_expected(purchase, new.lines)
      and status == if is_all_of(purchase, new.lines) { purchases.Status.complete } else { :open }
  }

  // The lines that were sent are unpacked, and saved as they were sent.
  claim before unpack(_, _, purchase_id, lines) {
    purchases.save_status called and purchase_id == id and is_permutation(lines, new.lines)
  }

  claim before save(_, _, purchase_id, lines) {
    unpack called and purchase_id == id and lines == new.lines
  }

  // A delivery that's expected is refused only if looking something up or saving it fails.
  claim succeeds
    or (last purchases.find(_, _, id) returned purchase and not is_expected(purchase, new.lines))
    or purchases.find failed _
    or blanks.check_listed failed _
    or save failed _

  worker = packer.worker
  purchase = purchases.find_open(edit tx, worker, id)
  blanks.check_listed(edit tx, worker, new.lines.map(line => line.blank_id))
  if not new.lines.all(line => line.fits(purchase)) {
    fail error.conflict("That's more than is outstanding on the purchase.", code: "not_outstanding")
  }

  arrived = new.lines.sum(line => line.good + line.damaged)
  is_last = arrived == purchase.lines.sum(line => line.outstanding)

  // The purchase is changed first, even if it stays open, and then its blanks in order of id.
  // Otherwise two requests could deadlock.
  purchases.save_status(edit tx, worker, id, if is_last { :complete } else { :open })
  unpack(edit tx, worker, id, new.lines.sorted_by(line => line.blank_id))
  Created(save(edit tx, worker, id, new.lines))
}

spec fn is_expected(purchase: Purchase, lines: [Line]) -> Bool {
  purchase.status is :open and every line in lines {
    any bought in purchase.lines {
      bought.blank_id == line.blank_id and bought.outstanding - line.good - line.damaged >= 0
    }
  }
}

spec fn is_all_of(purchase: Purchase, lines: [Line]) -> Bool {
  lines.sum(line => line.good + line.damaged) == purchase.lines.sum(line => line.outstanding)
}

fn Line.fits(self, purchase: Purchase) -> Bool {
  purchase.lines.any(
    bought => bought.blank_id == @blank_id and @good + @damaged <= bought.outstanding
  )
}

fn unpack(edit tx: Tx, worker: Worker, id: Id<Purchases>, lines: [Line]) {
  claim if succeeds {
    purchases.add_delivered.calls.size == lines.size
      and blanks.add_delivered.calls.size == lines.size
  }

  // Each line's good and damaged blanks come off the purchase, once.
  claim before purchases.add_delivered(_, _, purchase_id, blank_id, good, damaged) {
    at = purchases.add_delivered.calls.size
    purchase_id == id
      and at < lines.size
      and blank_id == lines[at].blank_id
      and good == lines[at].good
      and damaged == lines[at].damaged
  }

  // Only its good ones go on hand, once.
  claim before blanks.add_delivered(_, _, blank_id, good) {
    at = blanks.add_delivered.calls.size
    at < lines.size and blank_id == lines[at].blank_id and good == lines[at].good
  }

  for at, line in lines {
    invariant purchases.add_delivered.calls.size == at and blanks.add_delivered.calls.size == at

    purchases.add_delivered(edit tx, worker, id, line.blank_id, line.good, line.damaged)
    blanks.add_delivered(edit tx, worker, line.blank_id, line.good)
  }
}

fn save(edit tx: Tx, worker: Worker, id: Id<Purchases>, lines: [Line]) -> Delivery {
  saved = row.required(tx.execute_one<Delivery>("""
    insert into {worker.deliveries_to_change()} (purchase_id, recorded_by)
    values ({id}, {worker.id}) returning *
    """))
  for position, line in lines {
    tx.execute("""
      insert into {worker.delivery_lines_to_change()}
        (delivery_id, position, purchase_id, blank_id, good, damaged)
      values ({saved.id}, {position}, {id}, {line.blank_id}, {line.good}, {line.damaged})
      """)
  }

  Delivery { ..saved, lines }
}
