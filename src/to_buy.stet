// Advice on which blanks to buy. Like the plan, it's worked out afresh at each request.
import format
import json { Json }
import server/db { Page, Tx }
import server/http
import server/row_ids { Id }
import server/verbs { Verbs }
import ./access { Allowed, Blanks, Looking }
import ./blanks { WithIncoming }
import ./inputs { OnlyPaging, Paging }
import ./rules/ahead { Weekly, weeks }
import ./rules/buying { Advice, Outlook }
import ./sales

pub fn add_routes(edit router: http.Router<Text>) { router.query("GET /to-buy", list_to_buy) }

data Item is Json { blank_id: Id<Blanks>, color: Text, size: Text, advice: format.Flat<Advice> }

// Every blank is judged before any is paged, so that only the last page can be short.
fn list_to_buy(caller: Allowed<Looking>, edit tx: Tx, paging: Paging, _: OnlyPaging) -> Page<Item> {
  rows = blanks.rows_with_incoming(caller.worker)
  sold = sales.by_blank(edit tx, caller.worker)
  wanted = tx.all<WithIncoming>("select * from {rows} listed")
    .filter(each => advise(each, sold).buy > 0)
    .map(each => each.blank.id)

  page = tx.page<WithIncoming>(rows.where("id = any({wanted})"), "id", paging.page())
  items = page.items.map(each => Item {
    blank_id: each.blank.id,
    color: each.blank.color,
    size: each.blank.size,
    advice: format.Flat(advise(each, sold)),
  })

  Page { items, next: page.next }
}

fn advise(listed: WithIncoming, sold: Map<Id<Blanks>, Weekly>) -> Advice {
  blank = listed.blank
  buying.advise(Outlook {
    sold: sold.get(blank.id) else [0; weeks],
    supply: blank.supply,
    incoming: listed.incoming,
    lead_days: blank.lead_days,
    case_size: blank.case_size,
  })
}
