// Rules that are no longer in force. Each is still a step in database.stet, where a later one drops
// it, and a step that has run may never change.
import server/db
import server/db_rules

// It didn't count deliveries. blanks_are_accounted_for replaced it.
pub const blanks_add_up: db.Step = db_rules.always(
  "blanks_add_up",
  "blank",
  """
    on_hand = (select coalesce(sum(change), 0) from adjustment where blank_id = blank.id)
      - (select coalesce(sum(good + misprints), 0) from print where blank_id = blank.id)
    """,
)

// It had no exception for a late report. only_spare_blanks_go_ahead_unless_late replaced it.
pub const only_spare_blanks_go_ahead: db.Step = db_rules.on_insert(
  "only_spare_blanks_go_ahead",
  "print",
  """
    (select on_hand - reserve from blank where id = new.blank_id)
        >= (select coalesce(sum(waiting), 0) from orders
          where blank_id = new.blank_id and waiting > 0)
      or ((select returned_shirts + new_shirts from shelf
          where design_id = new.design_id and blank_id = new.blank_id) = 0
        and (new.good > 0 or exists (select 1 from orders
          where design_id = new.design_id and blank_id = new.blank_id and waiting > 0)))
    """,
)

// It didn't count write-offs. new_shirts_are_accounted_for replaced it.
pub const new_shirts_add_up: db.Step = db_rules.always(
  "new_shirts_add_up",
  "shelf",
  """
    new_shirts + (select coalesce(sum(orders.new_shirts), 0) from orders
        where design_id = shelf.design_id and blank_id = shelf.blank_id)
      = (select coalesce(sum(good), 0) from print
        where design_id = shelf.design_id and blank_id = shelf.blank_id)
    """,
)

// It didn't count write-offs. passed_returns_are_accounted_for replaced it.
pub const only_passed_returns_are_stock: db.Step = db_rules.always(
  "only_passed_returns_are_stock",
  "shelf",
  """
    returned_shirts + (select coalesce(sum(orders.returned_shirts), 0) from orders
        where design_id = shelf.design_id and blank_id = shelf.blank_id)
      = (select count(*) from returns
        where design_id = shelf.design_id and blank_id = shelf.blank_id and status = 'passed')
    """,
)
