// Blank shirts. A Blank is one color in one size, and every design draws on it.
import error
import json { Json }
import sql { Row }
import unicode
import server/db { Page, Tx }
import server/http { Created }
import server/row_ids { Id }
import server/verbs { Verbs }
import ./access { Allowed, Blanks, Looking, Managing, Worker }
import ./inputs { OnlyPaging, Paging }
import ./rules/press { Supply }
import ./units { BlankCount, CaseSize, Cents, LeadDays, Name, Reserve }

pub fn add_routes(edit router: http.Router<Text>) {
  router.read("GET /blanks", list_blanks)
  router.query("GET /blanks/:id", show_blank)
  router.change("POST /blanks", add_blank)
  router.change("PATCH /blanks/:id", change_terms)
  router.change("POST /blanks/:id/adjustments", adjust)
}

pub data Blank is Row {
  id: Id<Blanks>,
  color: Text,
  size: Text,
  cost_cents: Cents,
  lead_days: LeadDays,  // from a purchase to its delivery
  case_size: CaseSize,
  supply: Supply,
}

data BlankView is Json {
  id: Id<Blanks>,
  color: Text,
  size: Text,
  cost_cents: Cents,
  lead_days: LeadDays,
  case_size: CaseSize,
  on_hand: Size,
  incoming: Size,
  needed: Size,
  reserve: Size,
  spare: Size,
}

// `incoming` isn't part of a Blank, so that nothing can be planned or printed on it.
pub data WithIncoming is Row { blank: Blank, incoming: Size }

fn WithIncoming.view(self) -> BlankView {
  BlankView {
    id: @blank.id,
    color: @blank.color,
    size: @blank.size,
    cost_cents: @blank.cost_cents,
    lead_days: @blank.lead_days,
    case_size: @blank.case_size,
    on_hand: @blank.supply.on_hand,
    incoming: @incoming,
    needed: @blank.supply.needed,
    reserve: @blank.supply.reserve,
    spare: @blank.supply.spare(),
  }
}

fn rows(worker: Worker) -> sql.Rows<Blank> {
  """
    select blank.*, (
      select coalesce(sum(waiting), 0)::bigint from {worker.orders()}
      where orders.blank_id = blank.id and waiting > 0
    ) as needed
    from {worker.blanks()}
    """
}

pub fn rows_with_incoming(worker: Worker) -> sql.Rows<WithIncoming> {
  """
    select listed.*, (
      select coalesce(sum(outstanding), 0)::bigint from {worker.purchase_lines()}
      where purchase_line.blank_id = listed.id and outstanding > 0
    ) as incoming
    from {rows(worker)} listed
    """
}

// Fails with 404 if there's no such blank.
pub fn find(edit tx: Tx, worker: Worker, id: Id<Blanks>) -> Blank {
  tx.find<Blank>(rows(worker), id) else fail not_found()
}

fn view_of(edit tx: Tx, worker: Worker, id: Id<Blanks>) -> BlankView {
  (tx.find<WithIncoming>(rows_with_incoming(worker), id) else fail not_found()).view()
}

// Fails with 404 unless there's a blank for each id.
pub fn check_listed(edit tx: Tx, worker: Worker, ids: [Id<Blanks>]) {
  listed = tx.all<Id<Blanks>>("select id from {worker.blanks()} where id = any({ids})")
  if ids.any(id => not listed.has(id)) { fail not_found() }
}

fn not_found() -> error.Error { error.not_found("There's no such blank.") }

pub fn by_id(edit tx: Tx, worker: Worker) -> Map<Id<Blanks>, Blank> {
  Map.of(
    tx.all<Blank>("select * from {rows(worker)} listed order by id"),
    blank => (blank.id, blank),
  )
}

// Saves how many are left after a report.
pub fn save_count(edit tx: Tx, worker: Worker, id: Id<Blanks>, on_hand: Size) {
  tx.must_change("update {worker.blanks_to_change()} set on_hand = {on_hand} where id = {id}")
}

// Puts a delivery's good blanks on hand.
pub fn add_delivered(edit tx: Tx, worker: Worker, id: Id<Blanks>, good: BlankCount) {
  tx.must_change(
    "update {worker.blanks_to_change()} set on_hand = on_hand + {good} where id = {id}"
  )
}

fn list_blanks(caller: Allowed<Looking>, paging: Paging, _: OnlyPaging) -> Page<BlankView> {
  page = db.page<WithIncoming>(rows_with_incoming(caller.worker), "id", paging.page())
  Page { items: page.items.map(blank => blank.view()), next: page.next }
}

fn show_blank(caller: Allowed<Looking>, edit tx: Tx, id: Id<Blanks>) -> BlankView {
  view_of(edit tx, caller.worker, id)
}

data NewBlank is Json {
  color: Name,
  size: Name,
  cost_cents: Cents,
  reserve: Reserve,
  lead_days: LeadDays = 7,
  case_size: CaseSize = 1,
}

data Label is Row { color: Text, size: Text }

// The table's unique index only compares by `lower`, which misses some spellings of the same name.
fn Label.key(self) -> (Text, Text) { (unicode.name_key(@color), unicode.name_key(@size)) }

fn add_blank(manager: Allowed<Managing>, edit tx: Tx, new: NewBlank) -> Created<BlankView> {
  key = Label { color: new.color, size: new.size }.key()
  listed = tx.all<Label>("select color, size from {manager.worker.blanks()}")
  if listed.any(label => label.key() == key) { fail already_listed() }

  id = tx.execute_one<Id<Blanks>>("""
    insert into {manager.worker.blanks_to_change()}
      (color, size, cost_cents, reserve, lead_days, case_size)
    values ({new.color}, {new.size}, {new.cost_cents}, {new.reserve}, {new.lead_days},
      {new.case_size})
    on conflict do nothing returning id
    """)
    else fail already_listed()
  Created(view_of(edit tx, manager.worker, id))
}

fn already_listed() -> error.Error {
  error.conflict("That color and size is already listed.", code: "taken")
}

data Terms is Json { cost_cents: Cents, reserve: Reserve, lead_days: LeadDays, case_size: CaseSize }

fn change_terms(
  manager: Allowed<Managing>,
  edit tx: Tx,
  id: Id<Blanks>,
  patch: http.Patch<Terms>,
) -> BlankView {
  worker = manager.worker
  blank = find(edit tx, worker, id)
  terms = patch.applied_to(Terms {
    cost_cents: blank.cost_cents,
    reserve: blank.supply.reserve,
    lead_days: blank.lead_days,
    case_size: blank.case_size,
  })

  tx.must_change("""
    update {worker.blanks_to_change()}
    set cost_cents = {terms.cost_cents}, reserve = {terms.reserve},
      lead_days = {terms.lead_days}, case_size = {terms.case_size}
    where id = {id}
    """)
  view_of(edit tx, worker, id)
}

type Change = Int where -1_000_000 <= it <= 1_000_000

// A correction after the shelf was counted, or blanks that came with no purchase.
data NewAdjustment is Json { change: Change }

fn adjust(
  manager: Allowed<Managing>,
  edit tx: Tx,
  id: Id<Blanks>,
  new: NewAdjustment,
) -> BlankView {
  worker = manager.worker
  if find(edit tx, worker, id).supply.on_hand + new.change < 0 { fail too_few() }

  tx.must_change(
    "update {worker.blanks_to_change()} set on_hand = on_hand + {new.change} where id = {id}"
  )
  tx.execute("""
    insert into {worker.adjustments()} (blank_id, change, recorded_by)
    values ({id}, {new.change}, {worker.id})
    """)
  view_of(edit tx, worker, id)
}

pub fn too_few() -> error.Error {
  error.conflict("There aren't that many blanks on hand.", code: "out_of_blanks")
}
