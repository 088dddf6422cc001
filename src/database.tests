// These send what a faulty route might, to see that the database refuses it, and no more than it.
import fake_net
import time
import server/db { Schema, Tx }
import server/test_db
import ./forks { turn }
import ./timetable { Turn }

with fake_net.Network = test_db.network(),
  Net = fake_net.FakeNet {},
  test_db.TestDb = test_db.new(Migrations.steps)

// The pipes of forks.tests. Each branch has a plot and a request, which share its id.
const trunk = 1

const north = 2

const south = 3

// A turn's times are in minutes from this, which is over a day away.
const midnight = time.parse("2027-03-03T00:00:00+01:00") else panic("the test's time is valid")

fn add_day(edit tx: Tx, turns: [Turn], planned_at: Moment) {
  tx.execute("""
    insert into pipe (id, name, parent_id, depth, limit_lpm, fill_minutes)
    values (1, 'trunk', null, 1, 100, 10), (2, 'north', 1, 2, 60, 5), (3, 'south', 1, 2, 60, 5)
    """)
  tx.execute("insert into schedule values ('2027-03-03', {planned_at})")
  for each in turns {
    tx.execute(
      "insert into plot values ({each.pipe}, 1, {each.pipe}::text, {each.pipe}, {each.flow})"
    )
    tx.execute(
      "insert into request values ({each.pipe}, 1, {each.pipe}, '2027-03-03', 0, 24, 'low', {each.liters})"
    )
    tx.execute("insert into outcome values ({each.pipe}, 0, 0)")
    tx.execute("""
      insert into turn values ({each.pipe}, {each.pipe}, {each.flow}, {midnight + 1m * each.opens},
        {midnight + 1m * each.starts}, {midnight + 1m * each.ends}, {each.liters})
      """)
  }
}

type Change =
  | plan(List<Turn>)
  | plan_late(turns: List<Turn>, minute: Int)
  | cancel(request: Int)
  | cut(request: Int, minutes: Int)
  | pipe(id: Int, limit: Int, fill_minutes: Int)
  | plot(id: Int, pipe: Int, flow: Int)

fn Change.send(self, edit tx: Tx) {
  match self {
    :plan(turns) => add_day(edit tx, turns, midnight - 24h)
    :plan_late(turns, minute) => add_day(edit tx, turns, midnight + 1m * minute + 59s)
    :cancel(request) => {
      tx.execute("delete from request where id = {request}")
      tx.execute("update schedule set planned_at = now()")
    }
    :cut(request, minutes) => {
      tx.execute("""
        update turn set ends_at = starts_at + {1m * minutes}, liters = flow_lpm * {minutes}
        where request_id = {request}
        """)
      tx.execute("update request set liters = (select liters from turn where request_id = id)")
      tx.execute("update schedule set trimmed_at = now()")
    }
    :pipe(id, limit, fill_minutes) => tx.execute(
      "update pipe set limit_lpm = {limit}, fill_minutes = {fill_minutes} where id = {id}"
    )
    :plot(id, pipe, flow) =>
      tx.execute("update plot set pipe_id = {pipe}, flow_lpm = {flow} where id = {id}")
  }
}

fn try_to_commit(change: Change) -> Bool {
  db.transaction(tx => change.send(edit tx)) catch e {
    // P0001 is a `raise` in check_schedules.sql.
    expect e.status == 500 and e.had_no_effect() and e.code == "P0001"
    return false
  }

  true
}

fn commits(change: Change) -> Bool {
  test_db.connect(connection => with db.Pool = db.new_pool(), db.Db = connection {
    try_to_commit(change)
  })
}

test "a plan is only saved if its branch has room and time to fill" {
  (flow, starts, is_safe) = each((60, 15, true), (61, 15, false), (60, 14, false))
  expect commits(:plan([turn(north, flow, 0, starts, 60)])) == is_safe
}

test "a plan is only saved if the trunk has room in every minute, counting the filling" {
  (other, is_safe) = each(
    (turn(south, 40, 100, 115, 200), true),
    (turn(south, 41, 100, 115, 200), false),
    (turn(south, 41, 0, 15, 100), true),
    (turn(south, 41, 0, 15, 101), false),
    (turn(south, 41, 199, 214, 300), false),
    (turn(south, 41, 200, 215, 300), true),
  )
  expect commits(:plan([turn(north, 60, 100, 115, 200), other])) == is_safe
}

test "a saved turn may only count on a pipe that was watering in the minute before" {
  (opens, starts, is_safe) = each(
    (115, 120, false),
    (116, 121, true),
    (200, 205, true),
    (200, 204, false),
    (201, 215, false),
  )
  expect commits(:plan([turn(north, 10, 100, 115, 200), turn(south, 10, opens, starts, 300)]))
    == is_safe
}

test "a plan is checked from the minute when it takes over" {
  (flow, starts) = each((61, 15), (60, 14))
  (minute, is_over) = each((57, false), (58, true))
  expect commits(:plan_late([turn(north, flow, 0, starts, 60)], minute)) == is_over
}

// South counts on north to keep the trunk full.
fn add_safe_day() {
  expect commits(:plan([turn(north, 50, 100, 115, 200), turn(south, 40, 150, 155, 300)]))
}

test "a new plan can't drop the turn that keeps another's pipes full" {
  add_safe_day()
  expect not commits(:cancel(north))
  expect commits(:cancel(south))
}

test "a turn can't be cut so far that another's pipes drain" {
  add_safe_day()
  expect commits(:cut(request: north, minutes: 35))
  expect not commits(:cut(request: north, minutes: 34))
}

test "a pipe can't be tightened under the turns that are to come" {
  add_safe_day()
  expect commits(:pipe(id: trunk, limit: 90, fill_minutes: 10))
  expect not commits(:pipe(id: trunk, limit: 89, fill_minutes: 10))
  expect not commits(:pipe(id: south, limit: 60, fill_minutes: 6))
}

test "a plot can't change its pipe or its flow and keep its turns" {
  add_safe_day()
  expect commits(:plot(id: north, pipe: north, flow: 50))
  expect not commits(:plot(id: north, pipe: south, flow: 50))
  expect not commits(:plot(id: north, pipe: north, flow: 51))
}
