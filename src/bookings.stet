// Saves a day's turns, and reads them back. The database has pipes' ids and moments, where a turn
// has positions and minutes since midnight.
import sql { Row }
import server/db { Tx }
import ./access { SharedTurns, Technician, Turns }
import ./calendar { Day }
import ./layout { Layout }
import ./network { Flow }
import ./timetable { Liters, Turn }

pub data Booking { request_id: Int, turn: Turn }

data TurnRow is Row {
  request_id: Int,
  pipe_id: Int,
  flow_lpm: Flow,
  fills_at: Moment,
  starts_at: Moment,
  ends_at: Moment,
  liters: Liters,
}

fn Booking.row(self, tree: Layout, midnight: Moment) -> TurnRow {
  TurnRow {
    request_id: @request_id,
    pipe_id: tree.ids[@turn.pipe],
    flow_lpm: @turn.flow,
    fills_at: midnight + 1m * @turn.opens,
    starts_at: midnight + 1m * @turn.starts,
    ends_at: midnight + 1m * @turn.ends,
    liters: @turn.liters,
  }
}

fn TurnRow.booking(self, tree: Layout, midnight: Moment) -> Booking {
  turn = Turn {
    pipe: tree.position(@pipe_id),
    flow: @flow_lpm,
    opens: (@fills_at - midnight).seconds() / 60,
    starts: (@starts_at - midnight).seconds() / 60,
    ends: (@ends_at - midnight).seconds() / 60,
    liters: @liters,
  }

  Booking { request_id: @request_id, turn }
}

pub proof fn reads_back(booking: Booking, tree: Layout, midnight: Moment) {
  require 0 <= midnight.seconds() <= 1 << 35  // That's from 1970 until after the year 3000.
  claim if booking.row(tree, midnight) returns row and row.booking(tree, midnight) returns again {
    again == booking
  }
}

// Saves these in place of all of the day's turns.
pub fn save(technician: Technician, edit tx: Tx, day: Day, tree: Layout, bookings: [Booking]) {
  ids = tx.all<Int>("select id from {access.all_requests(technician)} where day = {day}")
  tx.execute("delete from {access.editable_turns(technician)} where request_id = any({ids})")

  midnight = calendar.moment_at_hour(day, 0)
  _ = tx.insert_all(
    access.editable_turns(technician),
    bookings.map(each => each.row(tree, midnight)),
  )
}

// They're in the order that their watering starts, and then by request. Where a cut could reopen
// turns in several ways, that order decides.
pub fn read(turns: sql.Rows<Turns>, edit tx: Tx, day: Day, tree: Layout) -> List<Booking> {
  midnight = calendar.moment_at_hour(day, 0)
  tx.all<TurnRow>("select * from {turns} order by starts_at, request_id")
    .map(row => row.booking(tree, midnight))
}

// Writes again the turns of each request that has had one changed or removed.
pub fn save_changes(
  turns: SharedTurns,
  edit tx: Tx,
  day: Day,
  tree: Layout,
  before: [Booking],
  after: [Booking],
) {
  ids = Set.of(before).difference(Set.of(after)).map(each => each.request_id)
  tx.execute("delete from {turns} where request_id = any({ids})")

  midnight = calendar.moment_at_hour(day, 0)
  changed = after.filter(each => ids.has(each.request_id))
  _ = tx.insert_all(turns, changed.map(each => each.row(tree, midnight)))
}
