// Who is calling, and which rows they may reach. A statement takes each table from one of these
// functions, so a handler can't reach rows that its caller may not.

import error
import json { Json }
import keys
import sql { Everyone, Row, Writable }
import server/auth
import server/http { SignedIn }
import server/row_ids
import server/tables
import server/verbs { NoDatabase }

// ## Callers

pub type Role = designer | clerk | operator | packer | manager
pub Role is Json
pub Role is Row

// The first migration adds this account, which is a manager.
pub const admin_id = 1

data TokenOwner is Row { id: Int, role: Role }

// The admin's token is a setting. Every other is stored, as its hash.
pub fn sign_in(request: http.SignInRequest, admin_token: keys.Key) -> auth.SignIn<Text> {
  proof = auth.verify_key("ADMIN_TOKEN", request.bearer(), admin_token) catch e {
    return auth.key_unavailable(e)
  }

  if proof is not none {
    return auth.by_proof_lookup(proof, _ => :found("{admin_id}", Int(Role.manager)))
  }

  auth.by_hash(request.bearer(), hash => {
    owner = Accounts.whole().find_by_token<TokenOwner>("token_hash", hash) else return :unknown
    :found("{owner.id}", Int(owner.role))
  })
}

fn role_of(caller: SignedIn<Text>) -> Role { Role.all[caller.role] }

fn account_of(caller: SignedIn<Text>) -> Int {
  caller.id.to_int() else panic("sign_in only gives out accounts' ids")
}

// A kind of work, and the roles that may do it.
pub trait Duty { const roles: List<Role> }

pub type Looking {}
pub Looking is Duty { roles = [:clerk, :operator, :packer, :manager] }

pub type Selling {}
pub Selling is Duty { roles = [:clerk, :manager] }

pub type Printing {}
pub Printing is Duty { roles = [:operator, :manager] }

pub type Packing {}
pub Packing is Duty { roles = [:packer, :manager] }

pub type Managing {}
pub Managing is Duty { roles = [:manager] }

// Someone who works in the shop, as a designer doesn't, and so may reach all of its stock.
pub check Worker { pub readonly id: Int }

// A handler that takes this runs only for a caller whose role has the duty D.
pub check Allowed<D> { pub readonly worker: Worker }

pub Allowed<D: Duty> is verbs.Caller<Text> {
  checks = Role.all.filter(role => not D.roles.has(role)).map(role => role.name)

  fn admit(take by: SignedIn<Text>, _given: (), edit _tx: NoDatabase) -> Allowed<D> {
    if not D.roles.has(role_of(by)) { fail error.forbidden() }
    Allowed { worker: Worker { id: account_of(by) } }
  }
}

// ## Tables
//
// A function whose name ends in `_to_change` gives rows that the shop's rules are about. main.stet
// lists who may call each.

pub type Accounts {}
Accounts is tables.Shared { name = "account" }

pub fn accounts(_: Allowed<Managing>) -> Writable<Accounts, Everyone> { Accounts.rows() }

pub type Blanks {}

Blanks is tables.Shared {
  name = "blank"
  fixed = ["color", "size"]
}

pub Blanks is row_ids.Table {
  Key = Int
  fn column() -> row_ids.Column { Blanks.whole().ids_in("id") }
}

pub fn Worker.blanks(self) -> sql.Rows<Blanks> { Blanks.rows().read_only() }
pub fn Worker.blanks_to_change(self) -> Writable<Blanks, Everyone> { Blanks.rows() }

pub type Adjustments {}
Adjustments is tables.Shared { name = "adjustment" }

pub fn Worker.adjustments(self) -> Writable<Adjustments, Everyone> { Adjustments.rows() }

pub type Designs {}
Designs is tables.Shared { name = "design" }

pub Designs is row_ids.Table {
  Key = Int
  fn column() -> row_ids.Column { Designs.whole().ids_in("id") }
}

pub fn Worker.designs(self) -> Writable<Designs, Everyone> { Designs.rows() }

pub fn visible_designs(caller: SignedIn<Text>) -> sql.Rows<Designs> {
  if Looking.roles.has(role_of(caller)) { return Designs.rows().read_only() }
  Designs.rows().where("designer_id = {account_of(caller)}").read_only()
}

pub type Orders {}

Orders is tables.Shared {
  name = "orders"
  fixed = ["id", "reference", "design_id", "placed_at"]
}

pub Orders is row_ids.Table {
  Key = Int
  fn column() -> row_ids.Column { Orders.whole().ids_in("id") }
}

pub fn Worker.orders(self) -> sql.Rows<Orders> { Orders.rows().read_only() }
pub fn Worker.orders_to_change(self) -> Writable<Orders, Everyone> { Orders.rows() }

pub fn visible_orders(caller: SignedIn<Text>) -> sql.Rows<Orders> {
  if Looking.roles.has(role_of(caller)) { return Orders.rows().read_only() }
  Orders.rows().where("design_id in (select design.id from {visible_designs(caller)})").read_only()
}

pub type Runs {}

Runs is tables.Shared {
  name = "run"
  fixed = ["design_id"]
}

pub fn Worker.runs(self) -> Writable<Runs, Everyone> { Runs.rows() }

pub type Prints {}
Prints is tables.Shared { name = "print" }

pub fn Worker.prints(self) -> sql.Rows<Prints> { Prints.rows().read_only() }
pub fn Worker.prints_to_change(self) -> Writable<Prints, Everyone> { Prints.rows() }

pub type Shelves {}
Shelves is tables.Shared { name = "shelf" }

pub fn Worker.shelves(self) -> sql.Rows<Shelves> { Shelves.rows().read_only() }
pub fn Worker.shelves_to_change(self) -> Writable<Shelves, Everyone> { Shelves.rows() }

pub type Returns {}
Returns is tables.Shared { name = "returns" }

pub fn Worker.returns(self) -> sql.Rows<Returns> { Returns.rows().read_only() }
pub fn Worker.returns_to_change(self) -> Writable<Returns, Everyone> { Returns.rows() }

pub type WriteOffs {}
WriteOffs is tables.Shared { name = "write_off" }

pub fn Worker.write_offs(self) -> sql.Rows<WriteOffs> { WriteOffs.rows().read_only() }
pub fn Worker.write_offs_to_change(self) -> Writable<WriteOffs, Everyone> { WriteOffs.rows() }

pub type Purchases {}

Purchases is tables.Shared {
  name = "purchase"
  fixed = ["supplier"]
}

pub Purchases is row_ids.Table {
  Key = Int
  fn column() -> row_ids.Column { Purchases.whole().ids_in("id") }
}

pub fn Worker.purchases(self) -> sql.Rows<Purchases> { Purchases.rows().read_only() }
pub fn Worker.purchases_to_change(self) -> Writable<Purchases, Everyone> { Purchases.rows() }

pub type PurchaseLines {}

PurchaseLines is tables.Shared {
  name = "purchase_line"
  fixed = ["purchase_id", "blank_id", "quantity"]
}

pub fn Worker.purchase_lines(self) -> sql.Rows<PurchaseLines> { PurchaseLines.rows().read_only() }

pub fn Worker.purchase_lines_to_change(self) -> Writable<PurchaseLines, Everyone> {
  PurchaseLines.rows()
}

pub type Deliveries {}
Deliveries is tables.Shared { name = "delivery" }

pub fn Worker.deliveries(self) -> sql.Rows<Deliveries> { Deliveries.rows().read_only() }
pub fn Worker.deliveries_to_change(self) -> Writable<Deliveries, Everyone> { Deliveries.rows() }

pub type DeliveryLines {}
DeliveryLines is tables.Shared { name = "delivery_line" }

pub fn Worker.delivery_lines(self) -> sql.Rows<DeliveryLines> { DeliveryLines.rows().read_only() }

pub fn Worker.delivery_lines_to_change(self) -> Writable<DeliveryLines, Everyone> {
  DeliveryLines.rows()
}
