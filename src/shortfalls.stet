// Works out how far each grower was shorted last time.
import sql { Row }
import server/db { Tx }
import ./access { Technician }
import ./calendar { Day }

// This is in millionths. It rounds up, so that going without a single liter still counts.
fn share_unmet(unmet: Int, requested: Int) -> Size {
  require 0 <= unmet <= requested and requested > 0
  claim (result - 1) * requested < unmet * 1_000_000 <= result * requested

  (unmet * 1_000_000).ceil_div(requested)
}

data LastTime is Row { grower_id: Int, liters: Int, unmet_liters: Int }

// For each grower who asks for water on this day, the share that went unmet on their last planned
// day before it. Watering that they gave up counts as asked for and delivered.
pub fn read(technician: Technician, edit tx: Tx, day: Day) -> Map<Int, Size> {
  (requests, outcomes) = (access.all_requests(technician), access.all_outcomes(technician))
  rows = tx.all<LastTime>("""
    with last_day as materialized (
      select grower.id as grower_id, (
        select request.day from {requests} join {outcomes} on outcome.request_id = request.id
        where request.grower_id = grower.id and request.day < {day}
        order by request.day desc limit 1) as day
      from (select distinct grower_id as id from {requests} where day = {day}) grower)
    select request.grower_id, sum(request.liters + request.cut_liters)::bigint as liters,
      sum(outcome.unmet_liters)::bigint as unmet_liters
    from last_day
    join {requests} on request.grower_id = last_day.grower_id and request.day = last_day.day
    join {outcomes} on outcome.request_id = request.id
    group by request.grower_id
    """)
  Map.of(rows, last => (last.grower_id, share_unmet(last.unmet_liters, last.liters)))
}
