// Reads recent sales, for the rules on printing ahead and on buying. An order counts from when it's
// placed, less any shirts that came back, and not at all if it was canceled.
import sql { Row }
import server/db { Tx }
import server/row_ids { Id }
import ./access { Blanks, Designs, Worker }
import ./rules/ahead { Weekly, weeks }
import ./units { Cents }

const week = 24h * 7

data Sale is Row { design_id: Int, blank_id: Int, placed_at: Moment, weeks_ago: Int, shirts: Int }

// Weeks are counted back from now.
fn recent(worker: Worker) -> sql.Rows<Sale> {
  """
    select * from (
      select design_id, blank_id, placed_at,
        floor(extract(epoch from now() - placed_at) / {week.seconds()})::bigint as weeks_ago,
        quantity - (select count(*) from {worker.returns()} where order_id = orders.id) as shirts
      from {worker.orders()}
      where status <> 'canceled' and placed_at > now() - {week * weeks} and placed_at <= now()
    ) sold where shirts > 0
    """
}

pub data DesignSales {
  saving_cents: Cents,  // by each extra copy that sells
  print_cents: Cents,
  by_blank: Map<Id<Blanks>, Weekly> = Map(),
}

data Totals is Row {
  id: Id<Designs>,
  setup_cents: Cents,
  print_cents: Cents,
  selling_days: Size,
  shirts: Size,
}

data WeekOfSales is Row {
  design_id: Id<Designs>,
  blank_id: Id<Blanks>,
  weeks_ago: Size,
  shirts: Size,
}

// Returns the sales of those of the designs that have any.
pub fn by_design(
  edit tx: Tx,
  worker: Worker,
  designs: [Id<Designs>],
) -> Map<Id<Designs>, DesignSales> {
  of_designs = recent(worker).where("design_id = any({designs})")
  totals = tx.all<Totals>("""
    select design.id, setup_cents, print_cents, sum(shirts)::bigint as shirts,
      count(distinct (placed_at at time zone 'UTC')::date) as selling_days
    from {of_designs} sale join {worker.designs()} on design.id = design_id
    group by design.id, setup_cents, print_cents
    """)

  var sales = Map.of(totals, total => {
    saving_cents = ahead.saving_per_shirt(total.setup_cents, total.selling_days, total.shirts)
    (total.id, DesignSales { saving_cents, print_cents: total.print_cents })
  })

  weekly = tx.all<WeekOfSales>("""
    select design_id, blank_id, weeks_ago, sum(shirts)::bigint as shirts
    from {of_designs} sale group by design_id, blank_id, weeks_ago
    order by blank_id
    """)

  for sold in weekly {
    edit by_week = sales[sold.design_id].by_blank.get_or_insert(sold.blank_id, [0; weeks])
    by_week[sold.weeks_ago] = sold.shirts
  }

  sales
}

data WeekOfBlank is Row { blank_id: Id<Blanks>, weeks_ago: Size, shirts: Size }

// Returns the sales of all designs together, for each blank that has any.
pub fn by_blank(edit tx: Tx, worker: Worker) -> Map<Id<Blanks>, Weekly> {
  weekly = tx.all<WeekOfBlank>("""
    select blank_id, weeks_ago, sum(shirts)::bigint as shirts
    from {recent(worker)} sale group by blank_id, weeks_ago
    """)

  var sales = Map<Id<Blanks>, Weekly>()
  for sold in weekly {
    edit by_week = sales.get_or_insert(sold.blank_id, [0; weeks])
    by_week[sold.weeks_ago] = sold.shirts
  }

  sales
}
