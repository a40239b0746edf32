// Reads recent sales, for the rules on printing ahead and on buying. An order counts from when it's
// placed, less any shirts that came back, and not at all if it was canceled.
import sql { Row }
import server/db { Tx }
import server/row_ids { Id }
import ./access { Blanks, Designs, Worker }
import ./rules/ahead { Weekly, weeks }
import ./stock { Product }
import ./units { Cents }

const week = 24h * 7

data Sale is Row {
  design_id: Id<Designs>,
  blank_id: Id<Blanks>,
  placed_at: Moment,
  weeks_ago: Int,
  shirts: Int,
}

// Weeks are counted back from now.
fn recent(worker: Worker) -> sql.Rows<Sale> {
  """
    select * from (
      select design_id, blank_id, placed_at,
        floor(extract(epoch from now() - placed_at) / {week.seconds()})::bigint as weeks_ago,
        quantity - (select count(*) from {worker.returns()} where order_id = orders.id) as shirts
      from {worker.orders()}
      where status <> 'canceled' and placed_at > now() - {week * weeks} and placed_at <= now()
    ) sold where shirts > 0
    """
}

pub data DesignSales {
  saving_cents: Cents,  // by each extra copy that sells
  print_cents: Cents,
  by_blank: Map<Id<Blanks>, Weekly> = Map(),
}

data Totals is Row {
  id: Id<Designs>,
  setup_cents: Cents,
  print_cents: Cents,
  selling_days: Size,
  shirts: Size,
}

// Returns the sales of those of the designs that have any.
pub fn by_design(
  edit tx: Tx,
  worker: Worker,
  designs: [Id<Designs>],
) -> Map<Id<Designs>, DesignSales> {
  of_designs = recent(worker).where("design_id = any({designs})")
  totals = tx.all<Totals>("""
    select design.id, setup_cents, print_cents, sum(shirts)::bigint as shirts,
      count(distinct (placed_at at time zone 'UTC')::date) as selling_days
    from {of_designs} sale join {worker.designs()} on design.id = design_id
    group by design.id, setup_cents, print_cents
    """)

  var sales = Map.of(totals, total => {
    saving_cents = ahead.saving_per_shirt(total.setup_cents, total.selling_days, total.shirts)
    (total.id, DesignSales { saving_cents, print_cents: total.print_cents })
  })

  for product, weekly in by_week<Product>(edit tx, of_designs, "design_id, blank_id") {
    sales[product.design_id].by_blank[product.blank_id] = weekly
  }

  sales
}

data OfBlank is Row { blank_id: Id<Blanks> }

// Returns the sales of all designs together, for each blank that has any.
pub fn by_blank(edit tx: Tx, worker: Worker) -> Map<Id<Blanks>, Weekly> {
  sales = by_week<OfBlank>(edit tx, recent(worker), "blank_id")
  Map.of_pairs(sales.map((key, weekly) => (key.blank_id, weekly)))
}

data WeekOf<K> { key: K, weeks_ago: Size, shirts: Size }
WeekOf<K: Row> is Row

// Totals each week's sales for each K, which is read from `columns`. They're in order of blank,
// which is the order that the plan adds extra copies in.
fn by_week<K: Row + sql.Named + Key + Copy + Owned>(
  edit tx: Tx,
  sold: sql.Rows<Sale>,
  columns: sql.Fragment<K>,
) -> Map<K, Weekly> {
  totals = tx.all<WeekOf<K>>("""
    select {columns}, weeks_ago, sum(shirts)::bigint as shirts
    from {sold} sale group by {columns}, weeks_ago
    order by blank_id
    """)

  var sales = Map<K, Weekly>()
  for total in totals {
    edit weekly = sales.get_or_insert(total.key, [0; weeks])
    weekly[total.weeks_ago] = total.shirts
  }

  sales
}
