// The tables. Every statement in the program is checked against them when it's tested.
import server/db
import server/idempotency_sql

pub type Migrations {}

// At startup the server runs any of these that it hasn't run before. To change a table, add a step
// at the end, and never edit one that has run.
pub Migrations is db.Schema {
  steps = [
    // Another app has another id, so neither starts on the other's database. Only change it if you
    // copy this project to begin a new app.
    db.app_id("09b924de32fdd409"),
    idempotency_sql.create_table,
    db.step(
      "create_account",
      """
        create table account (
          id bigserial primary key,
          name text not null,
          role text not null,
          token_hash bytea unique);
        insert into account (name, role) values ('admin', 'manager')
        """,
    ),
    db.step(
      "create_blank",
      """
        create table blank (
          id bigserial primary key,
          color text not null,
          size text not null,
          cost_cents bigint not null check (cost_cents >= 0),
          reserve bigint not null check (reserve >= 0),
          on_hand bigint not null default 0 check (on_hand >= 0));
        create unique index blank_by_name on blank (lower(color), lower(size))
        """,
    ),
    db.step(
      "create_adjustment",
      """
        create table adjustment (
          id bigserial primary key,
          blank_id bigint not null references blank,
          change bigint not null,
          recorded_by bigint not null references account,
          recorded_at timestamptz not null default now());
        create index adjustment_by_blank on adjustment (blank_id) include (change)
        """,
    ),
    db.step(
      "create_design",
      """
        create table design (
          id bigserial primary key,
          name text not null,
          designer_id bigint not null references account,
          setup_cents bigint not null check (setup_cents >= 0),
          print_cents bigint not null check (print_cents >= 0));
        create index design_by_designer on design (designer_id, id)
        """,
    ),
  ]
}
