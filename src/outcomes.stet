// Saves what a plan made of each request. The database has a reason and a pipe's id, where the
// planner has a `Limit`.
import sql { Row }
import server/db { Tx }
import ./access { Technician }
import ./bookings { Booking }
import ./bottleneck { Limit, Past }
import ./layout { Layout }
import ./ranking { Request }
import ./reports { Reason }
import ./takeover { DayPlan }
import ./timetable { Liters, Minute }

data OutcomeRow is Row {
  request_id: Int,
  position: Int,
  unmet_liters: Liters,
  reason: Reason?,
  pipe_id: Int?,
}

fn OutcomeRow.limit(self, tree: Layout) -> Limit? {
  match try @reason {
    :capacity => :capacity(tree.position(try @pipe_id))
    :filling => :filling(tree.position(try @pipe_id))
    :hours => :hours
  }
}

fn reason_and_pipe(limit: Limit, tree: Layout) -> (Reason?, Int?) {
  match limit {
    :capacity(pipe) => (:capacity, tree.ids[pipe])
    :filling(pipe) => (:filling, tree.ids[pipe])
    :hours => (:hours, none)
  }
}

// How many minutes a request's valve was closed for, between the start of its hours and `until`.
fn missed_minutes(request: Request, own: [Booking], until: Minute) -> Int {
  over = own.filter(each => each.turn.ends <= until)
  until - request.need.from - over.sum(each => each.turn.ends - each.turn.starts)
}

// Saves these in place of the last plan's. The `requests` are as their growers made them.
pub fn save(technician: Technician, edit tx: Tx, tree: Layout, requests: [Request], plan: DayPlan) {
  outcomes = access.all_outcomes(technician)
  ids = requests.map(request => request.id)
  deleted =
    tx.execute_all<OutcomeRow>("delete from {outcomes} where request_id = any({ids}) returning *")
  last_limits = Map.of(deleted, row => (row.request_id, row.limit(tree)))
  by_id = Map.of(requests, request => (request.id, request))
  booked = plan.bookings.group_by(each => each.request_id)

  var rows = List<OutcomeRow>()
  for position, outcome in plan.outcomes {
    (id, rest, unmet) = (outcome.request.id, outcome.request.need, outcome.unmet)
    var row = OutcomeRow {
      request_id: id,
      position,
      unmet_liters: unmet,
      reason: none,
      pipe_id: none,
    }

    if outcome.limit() is some(found) {
      past = Past {
        limit: last_limits.get(id) else none,
        missed_minutes: missed_minutes(by_id[id], booked.get(id) else [], rest.from),
      }

      (row.reason, row.pipe_id) =
        reason_and_pipe(bottleneck.limit_to_save(found, rest, unmet, past), tree)
    }

    rows.push(row)
  }

  _ = tx.insert_all(outcomes, rows)
}
