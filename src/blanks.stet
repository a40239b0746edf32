// Blank shirts. A Blank is one color in one size, and every design draws on it.
import error
import json { Json }
import sql { Row }
import server/db { Tx }
import server/http { Created }
import server/row_ids { Id }
import server/verbs { Verbs }
import ./access { Allowed, Blanks, Managing }
import ./units { Cents, Name, Reserve }

pub fn add_routes(edit router: http.Router<Text>) { router.change("POST /blanks", add_blank) }

data Blank is Json, Row {
  id: Id<Blanks>,
  color: Text,
  size: Text,
  cost_cents: Cents,
  reserve: Reserve,
  on_hand: Size,
}

data NewBlank is Json { color: Name, size: Name, cost_cents: Cents, reserve: Reserve }

fn add_blank(manager: Allowed<Managing>, edit tx: Tx, new: NewBlank) -> Created<Blank> {
  added = tx.execute_one<Blank>("""
    insert into {manager.worker.blanks()} (color, size, cost_cents, reserve)
    values ({new.color}, {new.size}, {new.cost_cents}, {new.reserve})
    on conflict do nothing returning *
    """)
  Created(added else fail error.conflict("That color and size is already listed.", code: "taken"))
}
