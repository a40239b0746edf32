// Print Now or Keep Blank: an API on Postgres for a print-to-order shop. Any number of copies can
// share the database. NOTES.md lists the rules that must always hold.
//
// rules/ has the shop's decisions, as proved functions on plain numbers. The modules beside this
// one have the routes, which read rows, ask those functions and save the answer. Those that move
// shirts have claims about what they save. database.stet has the tables and the rules that Postgres
// checks, and access.stet says who may do what.

import cores
import keys
import settings
import system
import server/config
import server/db { Db, Tx }
import server/http
import ./access
import ./accounts
import ./blanks
import ./database
import ./deliveries
import ./designs
import ./orders
import ./plan
import ./prints
import ./purchases
import ./returns
import ./runs
import ./stock
import ./to_buy
import ./write_offs

// A report is saved, and its blanks are taken, only by the function that's proved to keep the
// rules. Apart from that, only a delivery and a manager's routes change a blank.
claim never uses access.Worker.prints_to_change except [prints.save]
claim never uses prints.save except [prints.record]
claim never uses prints.record except [prints.record_ordinary, prints.record_late]
claim never uses blanks.save_count except [prints.record]

claim never uses access.Worker.blanks_to_change except [
  blanks.save_count,
  blanks.add_delivered,
  blanks.add_blank,
  blanks.change_terms,
  blanks.adjust,
]

// Printed shirts only come into stock through `receive`, and each of its callers is proved to pass
// it the right ones. So a returned shirt gets there only by passing inspection. `fill_orders` only
// moves those that are already on a shelf.
claim never uses stock.receive except [prints.record, returns.inspect, orders.cancel, orders.change]
claim never uses stock.fill_orders except [orders.place, orders.change, write_offs.from_order]
claim never uses stock.hand_out except [stock.receive, stock.fill_orders]
claim never uses stock.save_shelf except [stock.hand_out, write_offs.from_shelf]
claim never uses stock.give_all except [stock.hand_out]
claim never uses stock.give except [stock.give_all]
claim never uses orders.insert except [orders.place]
claim never uses orders.save_canceled except [orders.cancel]
claim never uses orders.save_changed except [orders.change]
claim never uses returns.save_verdict except [returns.inspect]
claim never uses access.Worker.shelves_to_change except [stock.save_shelf]
claim never uses access.Worker.returns_to_change except [returns.record, returns.save_verdict]

claim never uses access.Worker.orders_to_change except [
  stock.give,
  stock.lock_queue,
  orders.save_canceled,
  orders.save_changed,
  orders.save_held,
  orders.insert,
  orders.save_shipped,
]

// An order ships only by the function that's proved to compare it with what was packed.
claim never uses orders.save_shipped except [orders.ship]

// A write-off is saved only by a route that takes its shirts from where they were.
claim never uses access.Worker.write_offs_to_change except [write_offs.save]
claim never uses write_offs.save except [write_offs.from_shelf, write_offs.from_order]
claim never uses orders.save_held except [write_offs.from_order]

// Bought blanks only go on hand by a delivery, which also takes them off their purchase. Apart from
// that, only a manager's routes add or change a purchase.
claim never uses blanks.add_delivered except [deliveries.unpack]
claim never uses purchases.add_delivered except [deliveries.unpack]
claim never uses deliveries.unpack except [deliveries.record]
claim never uses deliveries.save except [deliveries.record]
claim never uses purchases.save_status except [deliveries.record, purchases.cancel]
claim never uses purchases.drop_outstanding except [purchases.cancel]
claim never uses access.Worker.deliveries_to_change except [deliveries.save]
claim never uses access.Worker.delivery_lines_to_change except [deliveries.save]

claim never uses access.Worker.purchases_to_change except [
  purchases.record,
  purchases.move_due_date,
  purchases.save_status,
]

claim never uses access.Worker.purchase_lines_to_change except [
  purchases.record,
  purchases.add_delivered,
  purchases.drop_outstanding,
]

fn add_routes(edit router: http.Router<Text>) {
  accounts.add_routes(edit router)
  blanks.add_routes(edit router)
  designs.add_routes(edit router)
  orders.add_routes(edit router)
  plan.add_routes(edit router)
  runs.add_routes(edit router)
  prints.add_routes(edit router)
  stock.add_routes(edit router)
  returns.add_routes(edit router)
  write_offs.add_routes(edit router)
  purchases.add_routes(edit router)
  deliveries.add_routes(edit router)
  to_buy.add_routes(edit router)
  router.health("/healthz", () => true)
}

// HOSTS lists the names that the server answers to, and DATABASE_URL names the database.
fn main() {
  system.private_file_modes()  // so that this machine's other users can't read what it saves
  host = settings.host("HOST") else "127.0.0.1"
  port = settings.port("PORT") else 8080
  admin_token = Keys.get("ADMIN_TOKEN") else fail config.invalid("ADMIN_TOKEN", "it isn't set")
  if not keys.has_min_size(admin_token, 16) {
    fail config.invalid("ADMIN_TOKEN", "it's under 16 bytes, so it could be guessed")
  }

  http_config = http.Config { max_body: 65_536 }

  // Check the settings first, since a migration can't be undone.
  http_config.validate(host)

  // Transactions behave as if they ran one at a time, across all copies of the server. So what a
  // handler has checked is still true when it commits.
  var opened = db.open_from_settings(db.all_serializable())

  // Writes for one blank conflict, and in a rush one can lose more often than the default allows.
  opened.max_attempts = 50
  opened.migrate<database.Migrations>()

  // Up to four cores serve requests. They share what's created above, and the database's
  // connections. Each has its own copy of anything that's created inside this call.
  cores.each(config.core_count(port), _ => {
    with Db = opened {
      http.serve(
        host,
        port,
        http_config,
        request => access.sign_in(request, admin_token),
        http.json_errors,
        add_routes,
      )
    }
  })
}
