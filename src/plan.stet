// The plan: which runs to put on the press, and what to print in each. It's worked out afresh at
// each request and never stored, so it can't be out of date with the orders or the stock.
import json { Json }
import sql { Row }
import time { Date }
import server/db { Tx }
import server/http
import server/row_ids { Id }
import server/verbs { Verbs }
import ./access { Allowed, Blanks, Designs, Looking, Worker }
import ./blanks { Blank }
import ./inputs { NoQuery }
import ./purchases
import ./rules/ahead { Candidate }
import ./rules/buying
import ./sales
import ./stock { Product }

pub fn add_routes(edit router: http.Router<Text>) { router.query("GET /plan", show_plan) }

// What to print of one design on one blank.
pub data Line is Json {
  blank_id: Id<Blanks>,
  color: Text,
  size: Text,
  for_orders: Size = 0,
  ahead: Size = 0,
}

// A run is one setup, so it has one design in any number of colors and sizes.
data PlannedRun is Json {
  design_id: Id<Designs>,
  name: Text,
  run_id: Int?,  // if it's on the press already
  lines: List<Line> = [],
}

// The blanks that would have to be delivered for every open order to have one.
data Shortage is Json {
  blank_id: Id<Blanks>,
  color: Text,
  size: Text,
  missing: Size,
  incoming: Size,
  covered_on: Date?,  // if enough are incoming
}

data Plan is Json { runs: List<PlannedRun>, shortages: List<Shortage> }

fn show_plan(caller: Allowed<Looking>, edit tx: Tx, _: NoQuery) -> Plan {
  worker = caller.worker
  all_blanks = blanks.by_id(edit tx, worker)
  Plan {
    runs: planned_runs(edit tx, worker, all_blanks),
    shortages: shortages(edit tx, worker, all_blanks),
  }
}

// Returns what's left to print of a design that's on the press.
pub fn lines_for(edit tx: Tx, worker: Worker, design_id: Id<Designs>) -> List<Line> {
  all_blanks = blanks.by_id(edit tx, worker)
  runs = planned_runs(edit tx, worker, all_blanks)
  runs.first_where(run => run.design_id == design_id)?.lines else []
}

// The runs that are on the press come first, and then the others by their oldest order.
fn planned_runs(
  edit tx: Tx,
  worker: Worker,
  all_blanks: Map<Id<Blanks>, Blank>,
) -> List<PlannedRun> {
  var runs = Map<Id<Designs>, PlannedRun>()
  for open in open_runs(edit tx, worker) {
    runs[open.design_id] = PlannedRun {
      design_id: open.design_id,
      name: open.name,
      run_id: open.id,
    }
  }

  for need in printable_needs(edit tx, worker) {
    proposed = PlannedRun { design_id: need.design_id, name: need.name, run_id: none }
    edit run = runs.get_or_insert(need.design_id, proposed)
    run.line(all_blanks[need.blank_id]).for_orders = need.shirts
  }

  for blank_id, contenders in contenders_by_blank(edit tx, worker, runs.keys(), all_blanks) {
    blank = all_blanks[blank_id]
    extras = ahead.share_out(blank.supply.spare(), contenders.map(each => each.candidate))
    for at, copies in extras {
      if copies > 0 { runs[contenders[at].design_id].line(blank).ahead = copies }
    }
  }

  runs.values()
}

data Contender { design_id: Id<Designs>, candidate: Candidate }

// Returns, for each blank, which of the designs have sold on it lately, in the order of `designs`.
// A run may get extra copies on a blank that none of its orders are for, since the setup is the
// same.
fn contenders_by_blank(
  edit tx: Tx,
  worker: Worker,
  designs: [Id<Designs>],
  all_blanks: Map<Id<Blanks>, Blank>,
) -> Map<Id<Blanks>, List<Contender>> {
  recent = sales.by_design(edit tx, worker, designs)
  unsold = stock.unsold(edit tx, worker, designs)

  var by_blank = Map<Id<Blanks>, List<Contender>>()
  for design_id in designs {
    sold = recent.get(design_id) else continue
    for blank_id, weekly in sold.by_blank {
      candidate = Candidate {
        weekly,
        stocked: unsold.get(Product { design_id, blank_id }) else 0,
        saving_cents: sold.saving_cents,
        blank_cents: all_blanks[blank_id].cost_cents,
        print_cents: sold.print_cents,
      }

      by_blank.get_or_insert(blank_id, []).push(Contender { design_id, candidate })
    }
  }

  by_blank
}

// Returns the run's line for a blank, which it adds if there's none.
fn PlannedRun.line(edit self, blank: Blank) -> edit Line {
  at = @lines.find_where(line => line.blank_id == blank.id) else @lines.size
  if at == @lines.size {
    @lines.push(Line { blank_id: blank.id, color: blank.color, size: blank.size })
  }

  @lines[at]
}

fn shortages(edit tx: Tx, worker: Worker, all_blanks: Map<Id<Blanks>, Blank>) -> List<Shortage> {
  short = all_blanks.values().filter(blank => blank.supply.needed > blank.supply.on_hand)
  by_blank = purchases.arrivals(edit tx, worker, short.map(blank => blank.id))
  short.map(blank => {
    missing = blank.supply.needed - blank.supply.on_hand
    arrivals = by_blank.get(blank.id) else []
    Shortage {
      blank_id: blank.id,
      color: blank.color,
      size: blank.size,
      missing,
      incoming: arrivals.sum(arrival => arrival.blanks),
      covered_on: buying.covered_on(missing, arrivals),
    }
  })
}

data OpenRun is Row { id: Int, design_id: Id<Designs>, name: Text }

fn open_runs(edit tx: Tx, worker: Worker) -> List<OpenRun> {
  tx.all<OpenRun>("""
    select run.id, design_id, name
    from {worker.runs()} join {worker.designs()} on design.id = design_id
    where finished_at is null order by run.id
    """)
}

data Need is Row { design_id: Id<Designs>, name: Text, blank_id: Id<Blanks>, shirts: Size }

// Returns the waiting shirts that there are blanks for, by oldest order. If a blank is short, it
// goes to the oldest orders, whatever their design.
fn printable_needs(edit tx: Tx, worker: Worker) -> List<Need> {
  tx.all<Need>("""
    select design_id, design.name, blank_id,
      sum(least(waiting, on_hand - taken_by_older))::bigint as shirts
    from (
      select id, design_id, blank_id, waiting,
        sum(waiting) over (partition by blank_id order by id) - waiting as taken_by_older
      from {worker.orders()} where waiting > 0
    ) queue
    join {worker.blanks()} on blank.id = blank_id
    join {worker.designs()} on design.id = design_id
    where taken_by_older < on_hand
    group by design_id, design.name, blank_id
    order by min(queue.id)
    """)
}
