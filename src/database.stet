// The tables, and the rules that Postgres checks before each commit. Every statement in the program
// is checked against the tables when it's tested. No request should be able to break a rule, so
// that's a bug, and fails with 500.
//
// Every rule that's written out here is in force. To replace one, add the new rule and then drop
// the old, so that no write goes unchecked during an upgrade. Then move the old one's text,
// unchanged, to dropped_rules.stet.
import server/db
import server/db_rules
import server/idempotency_sql
import ./dropped_rules

// At startup the server runs any steps that it hasn't run before. To change a table, add a step at
// the end of this file, and never edit one that has run. Each `before_` list is the whole database
// as an earlier version left it, which a test upgrades.

pub const before_admin_token_rule: List<db.Step> = [
  // Another app has another id, so neither starts on the other's database. Only change it if you
  // copy this project to begin a new app.
  db.app_id("09b924de32fdd409"),
  idempotency_sql.create_table,
  db.step(
    "create_account",
    """
      create table account (
        id bigserial primary key,
        name text not null,
        role text not null,
        token_hash bytea unique);
      insert into account (name, role) values ('admin', 'manager')
      """,
  ),
  db.step(
    "create_blank",
    """
      create table blank (
        id bigserial primary key,
        color text not null,
        size text not null,
        cost_cents bigint not null check (cost_cents >= 0),
        reserve bigint not null check (reserve >= 0),
        on_hand bigint not null default 0 check (on_hand >= 0));
      create unique index blank_by_name on blank (lower(color), lower(size))
      """,
  ),
  db.step(
    "create_adjustment",
    """
      create table adjustment (
        id bigserial primary key,
        blank_id bigint not null references blank,
        change bigint not null,
        recorded_by bigint not null references account,
        recorded_at timestamptz not null default now());
      create index adjustment_by_blank on adjustment (blank_id) include (change)
      """,
  ),
  db.step(
    "create_design",
    """
      create table design (
        id bigserial primary key,
        name text not null,
        designer_id bigint not null references account,
        setup_cents bigint not null check (setup_cents >= 0),
        print_cents bigint not null check (print_cents >= 0));
      create index design_by_designer on design (designer_id, id)
      """,
  ),
  db.step(
    "create_orders",
    """
      create table orders (
        id bigserial primary key,
        reference text,
        design_id bigint not null references design,
        blank_id bigint not null references blank,
        quantity bigint not null check (quantity > 0),
        returned_shirts bigint not null default 0 check (returned_shirts >= 0),
        new_shirts bigint not null default 0 check (new_shirts >= 0),
        closed_as text check (closed_as in ('shipped', 'canceled')),
        placed_at timestamptz not null default now(),
        waiting bigint not null generated always as (
          case when closed_as is null then quantity - returned_shirts - new_shirts else 0 end
        ) stored,
        status text not null generated always as (
          coalesce(
            closed_as,
            case when returned_shirts + new_shirts = quantity then 'ready' else 'waiting' end)
        ) stored,
        constraint holds_what_it_should check (
          case closed_as
            when 'shipped' then returned_shirts + new_shirts = quantity
            when 'canceled' then returned_shirts + new_shirts = 0
            else returned_shirts + new_shirts <= quantity
          end));
      create index orders_waiting on orders (blank_id, design_id, id) where waiting > 0;
      create index orders_by_design on orders (design_id, id);
      create index orders_by_status on orders (status, id);
      create index orders_by_reference on orders (reference, id)
      """,
  ),
  db.step(
    "create_run",
    """
      create table run (
        id bigserial primary key,
        design_id bigint not null references design,
        started_by bigint not null references account,
        started_at timestamptz not null default now(),
        finished_at timestamptz,
        unique (id, design_id));
      create unique index one_open_run on run (design_id) where finished_at is null
      """,
  ),
  db.step(
    "create_shelf",
    """
      create table shelf (
        design_id bigint not null references design,
        blank_id bigint not null references blank,
        returned_shirts bigint not null check (returned_shirts >= 0),
        new_shirts bigint not null check (new_shirts >= 0),
        primary key (design_id, blank_id));
      alter table orders
        add foreign key (design_id, blank_id) references shelf deferrable initially deferred
      """,
  ),
  db.step(
    "create_print",
    """
      create table print (
        id bigserial primary key,
        run_id bigint not null,
        design_id bigint not null,
        blank_id bigint not null,
        good bigint not null check (good >= 0),
        misprints bigint not null check (misprints >= 0),
        ahead bigint not null check (ahead between 0 and good),
        recorded_by bigint not null references account,
        recorded_at timestamptz not null default now(),
        foreign key (run_id, design_id) references run (id, design_id),
        foreign key (design_id, blank_id) references shelf);
      create index print_by_run on print (run_id, id);
      create index print_by_product on print (blank_id, design_id) include (good, misprints)
      """,
  ),
  db.step(
    "create_returns",
    """
      alter table orders add unique (id, design_id, blank_id);
      create table returns (
        id bigserial primary key,
        order_id bigint not null,
        design_id bigint not null,
        blank_id bigint not null,
        status text not null default 'uninspected'
          check (status in ('uninspected', 'passed', 'failed')),
        recorded_by bigint not null references account,
        recorded_at timestamptz not null default now(),
        inspected_by bigint references account,
        inspected_at timestamptz,
        check ((status = 'uninspected') = (inspected_by is null)),
        foreign key (order_id, design_id, blank_id) references orders (id, design_id, blank_id));
      create index returns_by_order on returns (order_id);
      create index returns_by_product on returns (design_id, blank_id, status);
      create index returns_by_status on returns (status, id)
      """,
  ),
  db.step(
    "index_orders_by_product",
    """
      create index orders_by_product on orders (design_id, blank_id)
        include (returned_shirts, new_shirts)
      """,
  ),
  dropped_rules.blanks_add_up,
  dropped_rules.only_spare_blanks_go_ahead,
  dropped_rules.new_shirts_add_up,
  dropped_rules.only_passed_returns_are_stock,
  db_rules.always(
    "no_order_waits_beside_stock",
    "shelf",
    """
      returned_shirts + new_shirts = 0 or not exists (select 1 from orders
        where design_id = shelf.design_id and blank_id = shelf.blank_id and waiting > 0)
      """,
  ),
  db.step("index_orders_by_time", "create index orders_by_time on orders (design_id, placed_at)"),

  // The totals of blanks and shirts would still add up if history were rewritten. A report could
  // grow after its blanks were found to be spare, or a shipped shirt could go back on the shelf
  // with no inspection.
  db_rules.on_update("print_is_final", "print", "false"),
  db_rules.on_delete("print_is_kept", "print", "false"),
  db_rules.on_update("closed_order_is_final", "orders", "old.closed_as is null"),
  db_rules.on_delete("order_is_kept", "orders", "false"),
  db_rules.on_insert("return_awaits_inspection", "returns", "new.status = 'uninspected'"),
  db_rules.on_update(
    "inspection_is_final",
    "returns",
    "old.status = 'uninspected' and new.order_id = old.order_id",
  ),
  db_rules.on_delete("return_is_kept", "returns", "false"),
  db_rules.on_insert(
    "only_shipped_shirts_come_back",
    "returns",
    """
      (select count(*) from returns where order_id = new.order_id)
        <= (select quantity from orders where id = new.order_id and closed_as = 'shipped')
      """,
  ),
]

pub const before_write_offs: List<db.Step> = before_admin_token_rule + [
  // The admin's only token is the ADMIN_TOKEN setting. A stored one would outlast a change to it.
  db.step(
    "admin_has_no_stored_token",
    """
      update account set token_hash = null where id = 1;
      alter table account
        add constraint admin_has_no_stored_token check (id <> 1 or token_hash is null)
      """,
  ),
]

pub const before_purchases: List<db.Step> = before_write_offs + [
  // let_orders_leave_their_write_offs drops the foreign key to `orders`.
  db.step(
    "create_write_off",
    """
      create table write_off (
        id bigserial primary key,
        design_id bigint not null,
        blank_id bigint not null,
        order_id bigint,
        returned_shirts bigint not null check (returned_shirts >= 0),
        new_shirts bigint not null check (new_shirts >= 0),
        recorded_by bigint not null references account,
        recorded_at timestamptz not null default now(),
        check (returned_shirts + new_shirts > 0),
        foreign key (design_id, blank_id) references shelf,
        foreign key (order_id, design_id, blank_id) references orders (id, design_id, blank_id));
      create index write_off_by_product on write_off (design_id, blank_id)
        include (returned_shirts, new_shirts)
      """,
  ),
  db_rules.on_update("write_off_is_final", "write_off", "false"),
  db_rules.on_delete("write_off_is_kept", "write_off", "false"),

  // Each good print is on its shelf, with an order (which may have shipped) or written off.
  db_rules.always(
    "new_shirts_are_accounted_for",
    "shelf",
    """
      new_shirts + (select coalesce(sum(orders.new_shirts), 0) from orders
          where design_id = shelf.design_id and blank_id = shelf.blank_id)
        + (select coalesce(sum(write_off.new_shirts), 0) from write_off
          where design_id = shelf.design_id and blank_id = shelf.blank_id)
        = (select coalesce(sum(good), 0) from print
          where design_id = shelf.design_id and blank_id = shelf.blank_id)
      """,
  ),
  db_rules.drop("new_shirts_add_up"),

  // So is each return that has passed inspection, and no other.
  db_rules.always(
    "passed_returns_are_accounted_for",
    "shelf",
    """
      returned_shirts + (select coalesce(sum(orders.returned_shirts), 0) from orders
          where design_id = shelf.design_id and blank_id = shelf.blank_id)
        + (select coalesce(sum(write_off.returned_shirts), 0) from write_off
          where design_id = shelf.design_id and blank_id = shelf.blank_id)
        = (select count(*) from returns
          where design_id = shelf.design_id and blank_id = shelf.blank_id and status = 'passed')
      """,
  ),
  db_rules.drop("only_passed_returns_are_stock"),
  db.step("add_print_late", "alter table print add column late boolean not null default false"),

  // Printing ahead only takes spare blanks, unless it's a manager's late report. So either the
  // orders and the reserve still have their blanks, or the print was all for orders: it left
  // nothing on the shelf, and it wasn't a misprint of something that nobody waits for.
  db_rules.on_insert(
    "only_spare_blanks_go_ahead_unless_late",
    "print",
    """
      (new.late and (select role from account where id = new.recorded_by) = 'manager')
        or (select on_hand - reserve from blank where id = new.blank_id)
          >= (select coalesce(sum(waiting), 0) from orders
            where blank_id = new.blank_id and waiting > 0)
        or ((select returned_shirts + new_shirts from shelf
            where design_id = new.design_id and blank_id = new.blank_id) = 0
          and (new.good > 0 or exists (select 1 from orders
            where design_id = new.design_id and blank_id = new.blank_id and waiting > 0)))
      """,
  ),
  db_rules.drop("only_spare_blanks_go_ahead"),
]

pub type Migrations {}

pub Migrations is db.Schema {
  steps = before_purchases + [
    db.step(
      "add_blank_buying_terms",
      """
        alter table blank
          add column lead_days bigint not null default 7 check (lead_days >= 0),
          add column case_size bigint not null default 1 check (case_size > 0)
        """,
    ),
    db.step(
      "create_purchase",
      """
        create table purchase (
          id bigserial primary key,
          supplier text not null,
          due_on date not null,
          status text not null default 'open' check (status in ('open', 'complete', 'canceled')),
          recorded_by bigint not null references account,
          recorded_at timestamptz not null default now());
        create index purchase_by_status on purchase (status, id);
        create table purchase_line (
          purchase_id bigint not null references purchase,
          position bigint not null,
          blank_id bigint not null references blank,
          quantity bigint not null check (quantity > 0),
          good bigint not null default 0 check (good >= 0),
          damaged bigint not null default 0 check (damaged >= 0),
          canceled bigint not null default 0 check (canceled >= 0),
          outstanding bigint not null generated always as (quantity - good - damaged - canceled) stored,
          constraint no_more_than_was_bought check (outstanding >= 0),
          primary key (purchase_id, blank_id),
          unique (purchase_id, position));
        create index purchase_line_outstanding on purchase_line (blank_id) where outstanding > 0
        """,
    ),
    db.step(
      "create_delivery",
      """
        create table delivery (
          id bigserial primary key,
          purchase_id bigint not null references purchase,
          recorded_by bigint not null references account,
          recorded_at timestamptz not null default now(),
          unique (purchase_id, id));
        create table delivery_line (
          delivery_id bigint not null,
          position bigint not null,
          purchase_id bigint not null,
          blank_id bigint not null,
          good bigint not null check (good >= 0),
          damaged bigint not null check (damaged >= 0),
          check (good + damaged > 0),
          primary key (delivery_id, position),
          foreign key (purchase_id, delivery_id) references delivery (purchase_id, id),
          foreign key (purchase_id, blank_id) references purchase_line);
        create index delivery_line_by_blank on delivery_line (blank_id, purchase_id)
          include (good, damaged)
        """,
    ),
    db_rules.on_update("delivery_is_final", "delivery_line", "false"),
    db_rules.on_delete("delivery_is_kept", "delivery_line", "false"),
    db_rules.always(
      "deliveries_add_up",
      "purchase_line",
      """
        good = (select coalesce(sum(delivery_line.good), 0) from delivery_line
            where blank_id = purchase_line.blank_id and purchase_id = purchase_line.purchase_id)
          and damaged = (select coalesce(sum(delivery_line.damaged), 0) from delivery_line
            where blank_id = purchase_line.blank_id and purchase_id = purchase_line.purchase_id)
        """,
    ),
    db_rules.always(
      "purchase_status_follows_lines",
      "purchase",
      """
        (status = 'open') = exists (select 1 from purchase_line
            where purchase_id = purchase.id and outstanding > 0)
          and (status = 'canceled') = exists (select 1 from purchase_line
            where purchase_id = purchase.id and canceled > 0)
        """,
    ),

    // Blanks come by adjustments and good deliveries, and each print or misprint uses one.
    db_rules.always(
      "blanks_are_accounted_for",
      "blank",
      """
        on_hand = (select coalesce(sum(change), 0) from adjustment where blank_id = blank.id)
          + (select coalesce(sum(good), 0) from delivery_line where blank_id = blank.id)
          - (select coalesce(sum(good + misprints), 0) from print where blank_id = blank.id)
        """,
    ),
    db_rules.drop("blanks_add_up"),

    // A purchase would still add up if it were reopened, or if what was bought shrank.
    db_rules.on_update("closed_purchase_is_final", "purchase", "old.status = 'open'"),
    db_rules.on_update(
      "purchase_line_is_final",
      "purchase_line",
      """
        old.outstanding > 0 and new.quantity = old.quantity
          and new.purchase_id = old.purchase_id and new.blank_id = old.blank_id
        """,
    ),
    db_rules.on_delete("purchase_line_is_kept", "purchase_line", "false"),

    // An open order may change its blank and its quantity. Its id is its place in line.
    db_rules.on_update(
      "order_stays_the_same_order",
      "orders",
      """
        new.id = old.id and new.design_id = old.design_id and new.placed_at = old.placed_at
          and new.reference is not distinct from old.reference
        """,
    ),

    // A write-off is final, so it can't follow its order to another blank, as the foreign key
    // that's dropped here would require. The two only have to agree when it's recorded. No order is
    // deleted or renumbered, so `order_id` needs no key of its own.
    db_rules.on_insert(
      "write_off_matches_its_order",
      "write_off",
      """
        new.order_id is null or exists (select 1 from orders
          where id = new.order_id and design_id = new.design_id and blank_id = new.blank_id)
        """,
    ),
    db.step(
      "let_orders_leave_their_write_offs",
      "alter table write_off drop constraint write_off_order_id_design_id_blank_id_fkey",
    ),
  ]
}
