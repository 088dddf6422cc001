// Saves a request whose grower asks for less. Unmet liters are given up first, and any more are
// cut from its planned watering. Nothing is planned again.
import error
import sql
import server/db { Tx }
import ./access { Grower, SharedDay }
import ./bookings
import ./calendar
import ./cutting
import ./layout
import ./reports { Request }
import ./timetable { Liters }
import ./timing

pub fn lower(grower: Grower, edit tx: Tx, request: Request, liters: Liters, now: Moment) {
  (id, outcomes) = (request.id, access.own_outcomes(grower))
  var cut_liters = 0
  if tx.one<Int>("select unmet_liters from {outcomes} where request_id = {id}") is some(unmet) {
    scheduled = request.liters - unmet
    if liters < scheduled {
      cut_turns(grower, edit tx, request, liters, now)
      cut_liters = scheduled - liters
    }

    changes: sql.Assign<access.Outcomes> = if liters > scheduled {
      "unmet_liters = {liters - scheduled}"
    } else {
      "unmet_liters = 0, reason = null, pipe_id = null"
    }

    tx.must_change("update {outcomes} set {changes} where request_id = {id}")
  }

  tx.must_change("""
    update {access.own_requests(grower)} set liters = {liters}, cut_liters = cut_liters + {cut_liters}
    where id = {id}
    """)
}

// Leaves the request's turns with just these liters. Others may have to open earlier.
pub fn cut_turns(grower: Grower, edit tx: Tx, request: Request, liters: Liters, now: Moment) {
  claim before bookings.save_changes(_, _, _, _, _, saved) {
    last cutting.cut(_, _, _, _, _) returned made and made == saved
  }

  SharedDay { schedule, turns } = access.shared_day(grower, request.id)

  // This has the database check the day's turns at the commit. It comes first, so that a call
  // which has lost a race for the day starts again before it has done any work.
  tx.must_change("update {schedule} set trimmed_at = {now}")

  (day, tree) = (request.day, layout.read(edit tx))
  minute = calendar.minutes_gone(day, timing.takes_effect(now))
  booked = bookings.read(turns.read_only(), edit tx, day, tree)
  after = cutting.cut(tree.network, booked, request.id, liters, minute) else fail error.conflict(
    "another turn needs that watering to keep its pipes full",
    code: "needed_for_filling",
  )
  bookings.save_changes(turns, edit tx, day, tree, booked, after)
}
