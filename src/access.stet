// Who is calling, and which rows they may reach. A statement takes each table from one of these
// functions, and the library adds the owner's condition, so a handler can't forget it.

import error
import json { Json }
import keys
import sql { Row }
import server/auth
import server/db { Tx }
import server/http { MaybeStaff, SignedIn, Staff }
import server/row_ids
import server/tables
import ./calendar { Day }

// ## Callers

// An account, and the stored token that it signed in by. The admin has none.
pub type Caller { account_id: Int, token_hash: [u8; 32]? }

pub type Technician = Staff<Caller>
pub type Grower = SignedIn<Caller>  // A technician passes too, but owns no plots.
pub type User = MaybeStaff<Caller>  // a grower or a technician

// In order of rank, since the library knows a role by its number.
pub type Role = grower | technician
pub Role is Json
pub Role is Row

// The first migration adds this account, which is a technician's.
pub const admin_id = 1

data TokenOwner is Row { id: Int, role: Role }

// The admin's token is a setting. Every other is stored, as its hash.
pub fn sign_in(request: http.SignInRequest, admin_token: keys.Key) -> auth.SignIn<Caller> {
  proof = auth.verify_key("ADMIN_TOKEN", request.bearer(), admin_token) catch e {
    return auth.key_unavailable(e)
  }

  if proof is not none {
    admin = Caller { account_id: admin_id, token_hash: none }
    return auth.by_proof_lookup_with_id(proof, _ => :found(admin, Int(Role.technician)), owner_id)
  }

  auth.by_hash_with_id(request.bearer(), find_caller, owner_id)
}

fn owner_id(caller: Caller) -> Text { "{caller.account_id}" }

fn find_caller(hash: [u8; 32]) -> auth.LookupResult<Caller> {
  owner = Accounts.whole().find_by_token<TokenOwner>("token_hash", hash) else return :unknown
  if owner.id == admin_id { return :unknown }  // Older versions could store a token for it.
  :found(Caller { account_id: owner.id, token_hash: hash }, Int(owner.role))
}

// ## Tables
// Each has a line that says whose its rows are.

pub type Accounts {}

Accounts is tables.OfMember {
  name = "account"
  member_column = "id"
}

pub fn accounts(technician: Technician) -> sql.Rows<Accounts> {
  Accounts.whole().for_staff(technician).read_only()
}

// A call is signed in before its body arrives, and its token may have ended since. So this looks
// again, or someone who's being shut out could get a new token by sending slowly.
pub fn editable_accounts(
  technician: Technician,
  edit tx: Tx,
) -> sql.Writable<Accounts, sql.Everyone> {
  if technician.id.token_hash is some(hash)
      and tx.one<Int>("select id from {accounts(technician)} where token_hash = {hash}") is none {
    fail error.new(401)
  }

  Accounts.whole().for_staff(technician)
}

pub type Pipes {}

pub data PublicPipe is Row {
  id: Int,
  name: Text,
  parent_id: Int?,
  limit_lpm: Int,
  fill_minutes: Int,
}

Pipes is tables.Unowned {
  name = "pipe"
  Public = PublicPipe
  fixed = ["parent_id", "depth"]
}

// This allows an `Id<Pipes>`. A change that replies with a row's text needs one, so that the reply
// isn't repeated after the row has been deleted.
pub Pipes is row_ids.Table {
  Key = Int
  fn column() -> row_ids.Column { Pipes.whole().ids_in("id") }
}

pub fn pipes() -> sql.Rows<PublicPipe> { Pipes.readable() }

pub fn editable_pipes(technician: Technician) -> sql.Writable<Pipes, sql.Everyone> {
  Pipes.whole().for_staff(technician)
}

pub type Plots {}

Plots is tables.OfMember {
  name = "plot"
  member_column = "grower_id"
}

pub Plots is row_ids.Table {
  Key = Int
  fn column() -> row_ids.Column { Plots.whole().ids_in("id") }
}

pub fn all_plots(technician: Technician) -> sql.Writable<Plots, sql.Everyone> {
  Plots.whole().for_staff(technician)
}

// A technician sees everyone's plots, and a grower only their own.
pub fn visible_plots(user: User) -> sql.Rows<Plots> {
  if user.staff is some(technician) { return all_plots(technician).read_only() }
  Plots.readable(user.caller.owner())
}

pub fn own_plots(grower: Grower) -> sql.Rows<Plots> { Plots.readable(grower.owner()) }

pub type Orders {}

Orders is tables.OfMember {
  name = "standing_order"
  member_column = "grower_id"
  fixed = ["plot_id", "first_day"]
}

pub fn own_orders(grower: Grower) -> sql.Writable<Orders> { Orders.writable(grower.owner()) }

pub fn all_orders(technician: Technician) -> sql.Writable<Orders, sql.Everyone> {
  Orders.whole().for_staff(technician)
}

pub fn visible_orders(user: User) -> sql.Rows<Orders> {
  if user.staff is some(technician) { return all_orders(technician).read_only() }
  own_orders(user.caller).read_only()
}

// The days at which an order has had its one chance, whether or not it made a request.
pub type SpentChances {}

SpentChances is tables.OfParent {
  Parent = Orders
  name = "spent_chance"
  parent_column = "order_id"
}

pub fn spent_chances(technician: Technician) -> sql.Writable<SpentChances, sql.Everyone> {
  SpentChances.whole(Orders.whole()).for_staff(technician)
}

pub type Requests {}

Requests is tables.OfMember {
  name = "request"
  member_column = "grower_id"
  outlives = ["order_id"]
}

pub fn own_requests(grower: Grower) -> sql.Writable<Requests> { Requests.writable(grower.owner()) }

pub fn all_requests(technician: Technician) -> sql.Writable<Requests, sql.Everyone> {
  Requests.whole().for_staff(technician)
}

// What the planner made of a request.
pub type Outcomes {}

Outcomes is tables.OfParent {
  Parent = Requests
  name = "outcome"
  parent_column = "request_id"
}

pub type Turns {}

Turns is tables.OfParent {
  Parent = Requests
  name = "turn"
  parent_column = "request_id"
}

pub fn all_outcomes(technician: Technician) -> sql.Writable<Outcomes, sql.Everyone> {
  Outcomes.whole(Requests.whole()).for_staff(technician)
}

pub fn own_outcomes(grower: Grower) -> sql.Writable<Outcomes, sql.Children> {
  Outcomes.under(own_requests(grower).as_parents()).writable()
}

pub fn all_turns(technician: Technician) -> sql.Rows<Turns> {
  editable_turns(technician).read_only()
}

pub fn turns_on(technician: Technician, day: Day) -> sql.Rows<Turns> {
  all_turns(technician).where(
    "request_id in (select id from {all_requests(technician).read_only()} where day = {day})"
  )
}

// A claim in main.stet keeps this for saving a plan.
pub fn editable_turns(technician: Technician) -> sql.Writable<Turns, sql.Everyone> {
  Turns.whole(Requests.whole()).for_staff(technician)
}

// Some requests, with what was planned for them.
pub data Visible {
  requests: sql.Rows<Requests>,
  outcomes: sql.Rows<Outcomes>,
  turns: sql.Rows<Turns>,
}

pub fn everyone(technician: Technician) -> Visible {
  Visible {
    requests: all_requests(technician).read_only(),
    outcomes: all_outcomes(technician).read_only(),
    turns: all_turns(technician),
  }
}

pub fn visible(user: User) -> Visible {
  if user.staff is some(technician) { return everyone(technician) }
  own = own_requests(user.caller)
  Visible {
    requests: own.read_only(),
    outcomes: Outcomes.under(own.as_parents()).readable(),
    turns: Turns.under(own.as_parents()).readable(),
  }
}

// The days that have been planned.
pub type Schedules {}
Schedules is tables.Unowned { name = "schedule" }

pub fn schedules(technician: Technician) -> sql.Writable<Schedules, sql.Everyone> {
  Schedules.whole().for_staff(technician)
}

pub type SharedTurns = sql.Writable<Turns, sql.Everyone>
pub data SharedDay { schedule: sql.Writable<Schedules, sql.Everyone>, turns: SharedTurns }

data RequestId is Row { id: Int }

// Everyone's turns on the day of one of a grower's requests, since some may have to open earlier if
// that's lowered. A claim in main.stet keeps this for that, and the grower is shown none of it.
pub fn shared_day(grower: Grower, request_id: Int) -> SharedDay {
  own = own_requests(grower).read_only().where("id = {request_id}")
  ids = Requests.whole().any_owner_read<RequestId>("day = (select own.day from {own} own)")
  SharedDay {
    schedule: Schedules.whole().shared().where("day = (select own.day from {own} own)"),
    turns: Turns.whole(Requests.whole())
      .shared()
      .where("request_id in (select other.id from {ids} other)"),
  }
}
