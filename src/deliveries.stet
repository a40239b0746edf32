// Deliveries. A packer records what arrived of a purchase, and the good blanks go on hand.
import error
import json { Json }
import sql { Row }
import server/db { Page, Tx }
import server/http { Created }
import server/row
import server/row_ids { Id }
import server/verbs { Verbs }
import ./access { Allowed, Blanks, Looking, Packing, Purchases, Worker }
import ./blanks
import ./purchases { Purchase }
import ./units { BlankCount, Paging }

pub fn add_routes(edit router: http.Router<Text>) {
  router.query("GET /purchases/:id/deliveries", list_deliveries)
  router.change("POST /purchases/:id/deliveries", record)
}

data Line is Json, Row { blank_id: Id<Blanks>, good: BlankCount = 0, damaged: BlankCount = 0 }
  where good + damaged > 0, "must have at least one blank"

data Delivery {
  id: Int,
  purchase_id: Int,
  lines: List<Line> = [],
  recorded_by: Int,
  recorded_at: Moment,
}

Delivery is Json
Delivery is Row { skip lines }
Delivery is row_ids.Searchable

data StoredLine is Row { delivery_id: Int, line: Line }

fn list_deliveries(
  caller: Allowed<Looking>,
  edit tx: Tx,
  id: Id<Purchases>,
  paging: Paging,
) -> Page<Delivery> {
  worker = caller.worker
  _ = purchases.find(edit tx, worker, id)
  page = tx.page<Delivery>(worker.deliveries().where("purchase_id = {id}"), "id", paging.page())
  stored = tx.all<StoredLine>("""
    select * from {worker.delivery_lines()}
    where delivery_id = any({page.items.map(delivery => delivery.id)}) order by position
    """)
  by_delivery = stored.group_by(each => each.delivery_id)
  items = page.items.map(delivery => {
    Delivery { ..copy delivery, lines: by_delivery[delivery.id].map(each => each.line) }
  })

  Page { items, next: page.next }
}

type Lines = List<Line>
  where purchases.are_lines(it.map(line => line.blank_id)),
    "must be 1 to 100 lines, each for a different blank"

data NewDelivery is Json { lines: Lines }

fn record(
  packer: Allowed<Packing>,
  edit tx: Tx,
  id: Id<Purchases>,
  new: NewDelivery,
) -> Created<Delivery> {
  worker = packer.worker
  purchase = purchases.find_open(edit tx, worker, id)
  blanks.check_listed(edit tx, worker, new.lines.map(line => line.blank_id))
  if not new.lines.all(line => line.fits(purchase)) {
    fail error.conflict("That's more than is outstanding on the purchase.", code: "not_outstanding")
  }

  arrived = new.lines.sum(line => line.good + line.damaged)
  is_last = arrived == purchase.lines.sum(line => line.outstanding)

  // The purchase is changed first, even if it stays open, and then its blanks in order of id.
  // Otherwise two requests could deadlock.
  purchases.save_status(edit tx, worker, id, if is_last { :complete } else { :open })
  unpack(edit tx, worker, id, new.lines.sorted_by(line => line.blank_id))
  Created(save(edit tx, worker, id, new.lines))
}

fn Line.fits(self, purchase: Purchase) -> Bool {
  purchase.lines.any(
    bought => bought.blank_id == @blank_id and @good + @damaged <= bought.outstanding
  )
}

fn unpack(edit tx: Tx, worker: Worker, id: Id<Purchases>, lines: [Line]) {
  for line in lines {
    purchases.add_delivered(edit tx, worker, id, line.blank_id, line.good, line.damaged)
    blanks.add_delivered(edit tx, worker, line.blank_id, line.good)
  }
}

fn save(edit tx: Tx, worker: Worker, id: Id<Purchases>, lines: [Line]) -> Delivery {
  saved = row.required(tx.execute_one<Delivery>("""
    insert into {worker.deliveries_to_change()} (purchase_id, recorded_by)
    values ({id}, {worker.id}) returning *
    """))
  for position, line in lines {
    tx.execute("""
      insert into {worker.delivery_lines_to_change()}
        (delivery_id, position, purchase_id, blank_id, good, damaged)
      values ({saved.id}, {position}, {id}, {line.blank_id}, {line.good}, {line.damaged})
      """)
  }

  Delivery { ..saved, lines }
}
