// What purchases and deliveries share: each has a list of lines, one for each of its blanks.
import sql { Row }
import server/db { Tx }
import server/row_ids { Id }
import ./access { Blanks }

pub trait ForBlank { blank(self) -> Id<Blanks> uses nothing }

// The lines that a request may have.
pub type Lines<L: ForBlank> = List<L>
  where are_allowed(it.map(line => line.blank())),
    "must be 1 to 100 lines, each for a different blank"

fn are_allowed(blank_ids: [Id<Blanks>]) -> Bool {
  1 <= blank_ids.size <= 100 and Set.of(blank_ids).size == blank_ids.size
}

// `owner_id` is the id of the line's purchase or delivery.
pub data Stored<L> { owner_id: Int, position: Int, line: L }

pub Stored<L: Row> is Row

// Returns the owners, each with its own lines in the order that they were sent.
pub fn attach<T: Owned, L: Row + Copy + Owned>(
  edit tx: Tx,
  owners: [T],
  stored: sql.Rows<Stored<L>>,
  id_of: fn(T) -> Int,
  with_lines: fn(T, List<L>) -> T,
) -> List<T> {
  found = tx.all<Stored<L>>(
    "select * from {stored} line where owner_id = any({owners.map(id_of)}) order by position"
  )
  by_owner = found.group_by(each => each.owner_id)
  owners.map(owner => with_lines(owner, by_owner[id_of(owner)].map(each => each.line)))
}
