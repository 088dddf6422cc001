import sim
import ./bookings { Booking }
import ./bottleneck { Limit }
import ./draft { serve_all }
import ./forks { booking, fork, north, south, trunk, turn }
import ./network { Flow }
import ./placement { Need }
import ./ranking { Urgency }
import ./takeover
import ./timetable { Liters, Minute }
import ./cutting

// ## Examples

// Asks for the whole hour from 06:00, and for so much of the trunk that no two of these fit.
fn rival(id: Int, pipe: Size, urgency: Urgency, shortfall: Size) -> Request {
  need = Need { pipe, flow: 60, liters: 3_600, from: 360, until: 420 }
  Request { id, urgency, shortfall, need }
}

fn unmet_by_id(outcomes: [Outcome]) -> List<(Int, Int)> {
  outcomes.map(outcome => (outcome.request.id, Int(outcome.unmet)))
}

test "urgency comes before having been shorted" {
  outcomes = plan(fork(), [rival(1, north, :normal, 1_000_000), rival(2, south, :high, 0)])
  expect unmet_by_id(outcomes) == [(2, 0), (1, 3_600)]
}

test "at equal urgency, whoever was shorted more comes first" {
  outcomes = plan(fork(), [rival(1, north, :low, 10), rival(2, south, :low, 11)])
  expect unmet_by_id(outcomes) == [(2, 0), (1, 3_600)]
}

test "a tie goes to whoever asked first" {
  outcomes = plan(fork(), [rival(2, north, :normal, 0), rival(1, south, :normal, 0)])
  expect unmet_by_id(outcomes) == [(1, 0), (2, 3_600)]
}

expect plan(Network(), []).is_empty()

fn in_order(needs: [Need]) -> List<Request> {
  List.filled_by(needs.size, id => Request { id, urgency: :low, shortfall: 0, need: needs[id] })
}

// The limit on the last of these, when they're served in this order.
fn last_limit(needs: [Need]) -> Limit? { plan(fork(), in_order(needs))[needs.size - 1].limit() }

fn hour(pipe: Size, flow: Flow, from: Minute = 360) -> Need {
  Need { pipe, flow, liters: flow * 60, from, until: from + 60 }
}

test "the pipe that's named is the one that had no room" {
  expect last_limit([hour(north, 60), hour(south, 40)]) is none
  expect last_limit([hour(north, 60), hour(south, 41)]) == :capacity(trunk)
  expect last_limit([hour(north, 40), hour(north, 40)]) == :capacity(north)
  expect last_limit([hour(north, 61)]) == :capacity(north)
}

test "of two busy pipes, the one that's busy for longer is named, and then the upper one" {
  brief = Need { ..hour(south, 60), liters: 60 }
  expect last_limit([hour(north, 40), brief, hour(north, 40)]) == :capacity(north)
  expect last_limit([hour(north, 60), hour(north, 60)]) == :capacity(trunk)
}

test "a pipe is named if it's only busy while the plot's pipes should be filling" {
  expect last_limit([hour(north, 60, from: 300), hour(south, 60)]) == :capacity(trunk)
}

test "with no time to fill the pipes, the slowest is named" {
  expect last_limit([hour(north, 60, from: 0)]) == :filling(trunk)
}

test "no pipe is blamed for hours that are too short" {
  expect last_limit([Need { ..hour(north, 60), liters: 3_601 }]) == :hours
}

fn wanting(id: Int, pipe: Size, minutes: Int, from_hour: Int, until_hour: Int) -> Request {
  need = Need { pipe, flow: 60, liters: minutes * 60, from: from_hour * 60, until: until_hour * 60 }
  Request { id, urgency: :normal, shortfall: 0, need }
}

test "a request with hours to spare makes way for one with none" {
  for (minutes, from_hour) in [(60, 6), (30, 6), (60, 7)] {
    narrow = wanting(2, south, minutes, from_hour, from_hour + 1)
    expect unmet_by_id(plan(fork(), [wanting(1, north, 60, 6, 12), narrow])) == [(1, 0), (2, 0)]
  }
}

test "it doesn't make way at the cost of a request that ranks higher" {
  // The third wants more of its hour than the second does, so the first would rather take the
  // second's.
  requests = [
    wanting(1, north, 165, 6, 10),
    wanting(2, south, 20, 9, 10),
    wanting(3, south, 60, 6, 7),
  ]
  expect unmet_by_id(
    serve_all(fork(), Start {}, requests, Earlier.nothing(3), :considerate).outcomes
  )[1].1 > 0
  expect unmet_by_id(plan(fork(), requests)) == [(1, 0), (2, 0), (3, 3_600)]
}

// When each turn opens, starts and ends.
fn times(outcome: Outcome) -> List<(Int, Int, Int)> {
  outcome.turns.map(turn => (Int(turn.opens), Int(turn.starts), Int(turn.ends)))
}

test "no turn is delayed on a day when everyone can be met without that" {
  requests = [wanting(1, north, 60, 7, 12), wanting(2, north, 60, 6, 7)]
  eager = serve_all(fork(), Start {}, requests, Earlier.nothing(2), :eager)
  expect eager.has_delays and unmet_by_id(eager.outcomes) == [(1, 0), (2, 0)]
  expect plan(fork(), requests).map(times) == [[(420, 435, 495)], [(345, 360, 420)]]
}

test "a pipe isn't blamed for filling that has made way" {
  // North would have been filling for 15 minutes, and the trunk is busy for 10.
  brief = Need { ..hour(south, 60), liters: 600 }
  expect last_limit([hour(north, 40, from: 420), brief, hour(north, 60)]) == :capacity(trunk)
}

test "a turn that was cut short runs on if a later request frees the next minutes" {
  // The third keeps north full for the first, which the second alone couldn't.
  gentle = Request { ..wanting(3, north, 60, 6, 7), need: hour(north, 30) }
  requests = [
    wanting(1, north, 60, 7, 8),
    wanting(2, south, 60, 6, 7),
    gentle,
    wanting(4, south, 5, 6, 7),
  ]
  outcomes = plan(fork(), requests)
  expect unmet_by_id(outcomes) == [(1, 0), (2, 0), (3, 0), (4, 300)]
  expect times(outcomes[1]) == [(345, 360, 415), (415, 415, 420)]
}

test "so does one that was cut short just as the day was planned again" {
  gentle = Request { ..wanting(3, north, 60, 6, 7), need: hour(north, 30) }
  var requests = [wanting(1, north, 60, 7, 8), wanting(2, south, 60, 6, 7), gentle]
  for edit request in requests { request.need = request.need.rest(0, 415) }
  kept = [north, south].map(pipe => turn(pipe, 30, 345, 360, 415))

  outcomes = plan(fork(), requests, Start { minute: 415, kept })
  expect outcomes.map(times) == [[(420, 420, 480)], [(415, 415, 420)], [(415, 415, 420)]]
}

test "a pipe isn't blamed for room that only went to a request behind" {
  // South is in the third's way until 06:30. The fourth takes what that leaves of the trunk, and
  // lets the third run on.
  requests = [
    wanting(1, north, 60, 7, 8),
    Request { ..wanting(2, south, 30, 6, 7), need: hour(south, 10, from: 330) },
    wanting(3, south, 60, 6, 7),
    Request { ..wanting(4, north, 60, 6, 7), need: hour(north, 40) },
  ]
  expect plan(fork(), requests[..each(3, 4)])[2].limit() == :capacity(south)

  // Nor is it when the fourth's turn is kept for the sake of the first.
  expect plan_with(requests, [])[2].limit() == :capacity(south)
}

// Plans a day, and then again with some late requests.
fn plan_with(early: [Request], late: [Request]) -> List<Outcome> {
  first = takeover.plan(fork(), [], early, 0)
  takeover.plan(fork(), first.bookings, early + late, 0).outcomes
}

test "late requests make way for each other in the room that's left, and move no planned turn" {
  late = [wanting(1, north, 60, 6, 12), wanting(2, north, 60, 7, 8)]
  expect plan_with([wanting(3, north, 60, 6, 12)], late).map(times)
    == [[(480, 495, 555)], [(420, 420, 480)], [(345, 360, 420)]]
}

test "a late request isn't held back by the turn that would have filled its pipes" {
  outcomes = plan_with([wanting(2, north, 30, 6, 7)], [wanting(1, north, 60, 6, 7)])
  expect outcomes.map(times) == [[(345, 360, 420)], []]
}

test "a turn that has to move goes where it moves no other" {
  requests = [
    wanting(1, north, 60, 6, 7),
    wanting(2, north, 60, 6, 12),
    wanting(3, north, 60, 6, 12),
  ]
  last = [booking(2, turn(north, 60, 345, 360, 420)), booking(3, turn(north, 60, 420, 420, 480))]
  expect plan(fork(), requests, remaining: last).map(times)
    == [[(345, 360, 420)], [(480, 495, 555)], [(420, 420, 480)]]
}

test "a request that loses one turn gets the whole last minute of another" {
  requests = [wanting(1, north, 60, 7, 8), wanting(2, north, 119, 6, 8)]
  last = [turn(north, 60, 345, 360, 420), turn(north, 60, 420, 420, 480)].map(
    whole => booking(2, Turn { ..whole, liters: 3_570 })
  )
  expect unmet_by_id(carry_on(fork(), Start {}, requests, last).outcomes) == [(1, 0), (2, 3_540)]
}

test "a turn that stays for the sake of a request ahead is named, if it's all that's in the way" {
  requests = [wanting(1, north, 60, 7, 8), wanting(2, south, 60, 6, 7), wanting(3, north, 60, 6, 7)]
  last = [booking(1, turn(north, 60, 420, 420, 480)), booking(3, turn(north, 60, 345, 360, 420))]
  carried = carry_on(fork(), Start {}, requests, last).outcomes
  expect unmet_by_id(carried) == [(1, 0), (2, 3_600), (3, 0)]
  expect carried[1].limit() == :capacity(trunk)

  // Here the first has time to fill its own pipes, so a fresh plan is better.
  expect unmet_by_id(plan(fork(), requests, remaining: last)) == [(1, 0), (2, 300), (3, 3_600)]
}

// A last plan that meets some of the needs at once. Each has its id, and when it opens.
fn opening_at(needs: [Need], openings: [(Int, Int)]) -> List<Booking> {
  openings.map(((id, opens)) => {
    Need { pipe, flow, liters, from, .. } = needs[id]
    booking(id, turn(pipe, flow, opens, from, from + liters / flow))
  })
}

test "a tie between the turns that stay goes to the pipe that watering alone leaves no room in" {
  needs = [
    hour(north, 20, from: 420),
    hour(south, 30, from: 420),
    Need { pipe: north, flow: 45, liters: 450, from: 410, until: 420 },
    hour(north, 30),
  ]

  // The last stays for the first's sake, and the second's filling takes the rest of the trunk.
  carried =
    carry_on(fork(), Start {}, in_order(needs), opening_at(needs, [(0, 420), (1, 405), (3, 345)]))
  expect carried.outcomes[2].limit() == :capacity(north)
}

test "a request that runs on doesn't blame the turns that stay, if those ahead were in its way" {
  var tree = Network()
  _ = tree.add(Pipe { parent: none, limit: 6, fill_minutes: 3 })
  _ = tree.add(Pipe { parent: trunk, limit: 5, fill_minutes: 0 })
  end = tree.add(Pipe { parent: north, limit: 5, fill_minutes: 1 })
  needs = [
    Need { pipe: trunk, flow: 1, liters: 8, from: 20, until: 30 },
    Need { pipe: end, flow: 5, liters: 40, from: 10, until: 20 },
    Need { pipe: north, flow: 1, liters: 9, from: 10, until: 20 },
    Need { pipe: end, flow: 4, liters: 32, from: 10, until: 20 },
    Need { pipe: trunk, flow: 1, liters: 10, from: 10, until: 20 },
  ]

  // The second is new. The last stays for the first's sake, and the fourth lets the third run on.
  last = opening_at(needs, [(0, 20), (2, 7), (3, 6), (4, 7)])
  third = plan(tree, in_order(needs), remaining: last)[2]
  expect times(third) == [(7, 10, 11), (11, 11, 12)] and third.limit() == :capacity(north)
}

// ## Generated days
// The numbers are small, so that requests often get in each other's way. The models are written
// from the spec's words, and call nothing of the planner's.

const day_minutes = 30

fn draw(low: Int, high: Int) -> Int { low + Sim.below(high - low + 1) }

fn draw_network() -> Network {
  var drawn = Network()
  for at in 0..draw(1, 6) {
    parent: Size? = if at == 0 { none } else { draw(0, at - 1) }
    _ = drawn.add(Pipe { parent, limit: draw(3, 8), fill_minutes: draw(0, 3) })
  }

  drawn
}

fn draw_requests(pipe_count: Int) -> List<Request> {
  List.filled_by(draw(1, 8), id => {
    (from, flow) = (draw(0, day_minutes - 1), draw(1, 5))
    until = draw(from + 1, day_minutes)
    liters = draw(1, (until - from) * flow + 1)
    need = Need { pipe: draw(0, pipe_count - 1), flow, liters, from, until }
    Request { id, urgency: Urgency.all[draw(0, 2)], shortfall: draw(0, 1), need }
  })
}

fn feeds(pipes: [Pipe], upper: Int, pipe: Int) -> Bool {
  pipe == upper or (pipes[pipe].parent is some(parent) and feeds(pipes, upper, parent))
}

fn drawn_through(pipes: [Pipe], turns: [Turn], pipe: Int, minute: Int) -> Int {
  open = turns.filter(turn => turn.opens <= minute < turn.ends and feeds(pipes, pipe, turn.pipe))
  open.sum(turn => Int(turn.flow))
}

// Runs the water through the pipes a minute at a time. An open pipe fills once the one above it is
// full, and a closed one drains at once.
fn expect_safe_to_run(pipes: [Pipe], turns: [Turn]) {
  var filled = List.filled(pipes.size, 0)
  for minute in 0..day_minutes {
    var has_arrived = List<Bool>()
    for at, pipe in pipes {
      flow = drawn_through(pipes, turns, at, minute)
      expect flow <= pipe.limit

      is_fed = flow > 0 and (if pipe.parent is some(parent) { has_arrived[parent] } else { true })
      has_arrived.push(is_fed and filled[at] >= pipe.fill_minutes)
      filled[at] = if is_fed { filled[at] + 1 } else { 0 }
    }

    expect turns.all(turn => has_arrived[turn.pipe] or not (turn.starts <= minute < turn.ends))
  }
}

fn has_no_room(pipes: [Pipe], ahead: [Turn], need: Need, pipe: Int, minute: Int) -> Bool {
  feeds(pipes, pipe, need.pipe)
    and drawn_through(pipes, ahead, pipe, minute) + need.flow > pipes[pipe].limit
}

// The pipe of each plot that's watered in the minute before this one.
fn watered_before(turns: [Turn], minute: Int) -> List<Size> {
  turns.filter(turn => turn.starts <= minute - 1 < turn.ends).map(turn => turn.pipe)
}

// Has a turn open as late as it can and still start on time, given the watering of `turns`. If it
// can't open afresh, one that opened before the plan took over carries on.
fn opened_last(pipes: [Pipe], start: Start, turns: [Turn], turn: Turn) -> Turn? {
  for opens in reverse start.minute..=turn.starts {
    wet = watered_before(start.kept, opens) + watered_before(turns, opens)
    var arrives = opens
    for at, pipe in pipes {
      if feeds(pipes, at, turn.pipe) and not wet.any(end => feeds(pipes, at, end)) {
        arrives += pipe.fill_minutes
      }
    }

    if arrives <= turn.starts { return Turn { ..turn, opens } }
  }

  if turn.opens < start.minute { turn } else { none }
}

// A turn that's been planned always has some time to open.
fn reopened(pipes: [Pipe], start: Start, turns: [Turn], turn: Turn) -> Turn {
  opened_last(pipes, start, turns, turn) else panic("a turn has no time to fill its pipes")
}

// When a turn's pipes were opened, if it can carry on from one that was filling.
fn begun_at(need: Need, starts: Minute) -> Minute {
  if need.filling is some(was) and was.starts <= starts { was.opens } else { starts }
}

// Whether any turn at all could water the plot in this minute. The turns ahead keep their watering
// times, and if they may move, hold their pipes for no longer than they have to.
fn could_water(
  pipes: [Pipe],
  start: Start,
  ahead: [Turn],
  need: Need,
  minute: Minute,
  may_move: Bool,
) -> Bool {
  for starts in reverse need.from..=minute {
    (ends, liters) = (minute + 1, (minute + 1 - starts) * need.flow)
    opens = begun_at(need, starts)
    wanted = Turn { pipe: need.pipe, flow: need.flow, opens, starts, ends, liters }
    turn = opened_last(pipes, start, ahead, wanted) else continue
    others = ahead.map(other => if may_move {
      reopened(pipes, start, ahead + [turn], other)
    } else {
      other
    })

    if crowded(pipes, others, need, turn).is_empty() { return true }
  }

  false
}

// Each pipe that has no room for a turn, with the minute.
fn crowded(pipes: [Pipe], ahead: [Turn], need: Need, turn: Turn) -> List<(Int, Int)> {
  var found = List<(Int, Int)>()
  for pipe in 0..pipes.size {
    for minute in turn.opens..turn.ends {
      if has_no_room(pipes, ahead, need, pipe, minute) { found.push((pipe, minute)) }
    }
  }

  found
}

fn most_liters(pipes: [Pipe], start: Start, ahead: [Turn], need: Need, may_move: Bool) -> Int {
  var liters = 0
  for minute in need.from..need.until {
    if could_water(pipes, start, ahead, need, minute, may_move) { liters += need.flow }
  }

  liters
}

// The turns ahead, once those whose filling is in this one's way have opened as late as they can.
fn after_making_way(
  pipes: [Pipe],
  start: Start,
  ahead: [Turn],
  need: Need,
  turn: Turn,
) -> List<Turn> {
  in_the_way = crowded(pipes, ahead, need, turn)
  ahead.map(other => {
    late = reopened(pipes, start, ahead + [turn], other)
    helps = in_the_way.any(((pipe, minute)) => {
      feeds(pipes, pipe, other.pipe) and other.opens <= minute < late.opens
    })

    if helps { late } else { other }
  })
}

fn minutes_without_room(pipes: [Pipe], ahead: [Turn], need: Need, pipe: Int, first: Int) -> Int {
  var busy = 0
  for minute in first..need.until {
    if has_no_room(pipes, ahead, need, pipe, minute) { busy += 1 }
  }

  busy
}

// The pipe that has no room for the most of a request's hours, or else of the filling time before
// them. A tie goes to one that's too narrow, then by watering alone, and then to the upper one.
fn most_in_the_way(pipes: [Pipe], start: Start, ahead: [Turn], need: Need) -> Int? {
  var filling = 0
  for at, pipe in pipes {
    if feeds(pipes, at, need.pipe) { filling += pipe.fill_minutes }
  }

  watering = ahead.map(turn => Turn { ..turn, opens: turn.starts })
  for first in [Int(need.from), max(need.from - filling, start.minute)] {
    var worst: Int? = none, most = (0, false, 0)
    for pipe in 0..pipes.size {
      busy = (
        minutes_without_room(pipes, ahead, need, pipe, first),
        pipes[pipe].limit < need.flow,
        minutes_without_room(pipes, watering, need, pipe, first),
      )
      if busy.0 > 0 and busy > most { (worst, most) = (pipe, busy) }
    }

    if worst is not none { return worst }
  }

  none
}

fn expect_true_limit(pipes: [Pipe], start: Start, ahead: [Turn], need: Need, limit: Limit) {
  worst = most_in_the_way(pipes, start, ahead, need)
  running = watered_before(start.kept, start.minute)
  var filling = 0, slowest: Int? = none, longest = 0
  for at, pipe in pipes {
    if not feeds(pipes, at, need.pipe) or running.any(end => feeds(pipes, at, end)) { continue }

    filling += pipe.fill_minutes
    if pipe.fill_minutes > longest { (slowest, longest) = (at, pipe.fill_minutes) }
  }

  match limit {
    :capacity(pipe) => expect worst == pipe
    :filling(pipe) =>
      expect worst is none and start.minute + filling > need.from and slowest == pipe
    :hours => expect need.liters > (need.until - need.from) * need.flow
  }
}

// A plan so far. Each turn has its request's place in the order of service.
type Replay { pipes: List<Pipe>, start: Start, turns: List<Turn> = [], ranks: List<Int> = [] }

fn Replay.turns_where(self, wanted: fn(Int) -> Bool) -> List<Turn> {
  var found = List<Turn>()
  for at, turn in @turns {
    if wanted(@ranks[at]) { found.push(turn) }
  }

  found
}

fn Replay.book(edit self, rank: Int, need: Need, turn: Turn) {
  @turns = after_making_way(@pipes, @start, @turns, need, turn) + [turn]
  @ranks.push(rank)
}

// The first of a request's stops at which it could go straight on, for as long as it could.
fn Replay.next_run(self, rank: Int, need: Need) -> Turn? {
  own = @turns_where(other => other == rank)
  left = need.liters - own.sum(turn => Int(turn.liters))
  for starts in need.from..need.until {
    was_running = watered_before(@start.kept, starts).has(need.pipe)
    if not (was_running or own.any(turn => turn.ends == starts)) { continue }

    var longest: Turn? = none
    for ends in starts + 1..=min(need.until, starts + left.ceil_div(need.flow)) {
      liters = min(left, (ends - starts) * need.flow)
      turn = Turn { pipe: need.pipe, flow: need.flow, opens: starts, starts, ends, liters }
      others = @turns.map(other => reopened(@pipes, @start, @turns + [turn], other))
      if own.any(next => next.starts == ends - 1) { break }
      if not crowded(@pipes, others, need, turn).is_empty() { break }
      longest = turn
    }

    if longest is not none { return longest }
  }

  none
}

// Goes through a plan in its order of service, to see what each request was left.
fn expect_all_that_is_left(pipes: [Pipe], start: Start, outcomes: [Outcome]) {
  var replay = Replay { pipes, start }

  // The turns ahead, as they stood when each request was served, or last ran on and was held up.
  var rivals = List<List<Turn>>()
  for rank, outcome in outcomes {
    (need, ahead) = (outcome.request.need, copy replay.turns)
    var due = min(need.liters, most_liters(pipes, start, ahead, need, may_move: true))
    for turn in outcome.turns {
      if due <= 0 { break }
      undelayed = Turn { ..turn, opens: begun_at(need, turn.starts) }
      replay.book(rank, need, reopened(pipes, start, ahead, undelayed))
      due -= turn.liters
    }

    expect due == 0
    for minute in need.from..need.until {
      expect replay.turns[ahead.size..].count(turn => turn.opens <= minute < turn.ends) <= 1
    }

    rivals.push(replay.turns[..ahead.size])
    expect rivals[rank] == ahead
      or most_liters(pipes, start, ahead, need, may_move: false) < need.liters

    var at = 0
    while at <= rank {
      if replay.next_run(at, outcomes[at].request.need) is some(turn) {
        replay.book(at, outcomes[at].request.need, turn)
        others = replay.turns_where(other => other < at)
        if most_in_the_way(pipes, start, others, outcomes[at].request.need) is not none {
          rivals[at] = others
        }

        at = 0
      } else {
        at += 1
      }
    }
  }

  for rank, outcome in outcomes {
    expect outcome.turns == replay.turns_where(other => other == rank)
    if outcome.limit() is some(limit) {
      if names_pipe_in_the_way(pipes, start, outcomes, rank) { continue }
      expect_true_limit(pipes, start, rivals[rank], outcome.request.need, limit)
    }
  }
}

// Looks only at the finished plan. Returns false if the turns ahead leave room in every pipe, and
// otherwise expects the right one to be named.
fn names_pipe_in_the_way(pipes: [Pipe], start: Start, outcomes: [Outcome], rank: Size) -> Bool {
  (need, limit) = (outcomes[rank].request.need, outcomes[rank].limit())
  if limit is some(:hours) { return false }
  ahead = outcomes[..rank].flat_map(each => copy each.turns)
  worst = most_in_the_way(pipes, start, ahead, need) else return false
  expect limit is some(:capacity(pipe)) and pipe == worst
  true
}

// Looks only at the finished plan, as a grower would.
fn expect_none_cut_short(pipes: [Pipe], start: Start, outcomes: [Outcome]) {
  turns = outcomes.flat_map(outcome => copy outcome.turns)
  for outcome in outcomes.filter(outcome => outcome.unmet > 0) {
    need = outcome.request.need
    for turn in outcome.turns {
      if turn.ends == need.until or outcome.turns.any(next => next.starts == turn.ends) { continue }
      longer = Turn { ..turn, ends: turn.ends + 1, liters: turn.liters + turn.flow }
      others = turns.map(other => reopened(pipes, start, turns + [longer], other))
      expect any pipe in 0..pipes.size { has_no_room(pipes, others, need, pipe, turn.ends) }
    }
  }
}

// Requests whose hours follow one another on a few slow pipes, so that filling is often in the way.
fn draw_relay(pipe_count: Int) -> List<Request> {
  List.filled_by(draw(4, 10), id => {
    (from, flow) = (draw(1, 2) * 10, draw(1, 5))
    need = Need {
      pipe: draw(0, pipe_count - 1),
      flow,
      liters: draw(8, 10) * flow,
      from,
      until: from + 10,
    }

    Request { id, urgency: if from == 20 { :high } else { :low }, shortfall: 0, need }
  })
}

test "no turn in a plan stops while there's room for it but for needless filling" (_seed: u64) {
  var tree = Network()
  _ = tree.add(Pipe { parent: none, limit: draw(8, 12), fill_minutes: draw(0, 4) })
  for at in 1..draw(3, 4) {
    _ = tree.add(Pipe { parent: draw(0, at / 2), limit: draw(5, 10), fill_minutes: draw(1, 4) })
  }

  outcomes = plan(tree, draw_relay(tree.pipes.size))
  expect_none_cut_short(tree.pipes, Start {}, outcomes)
  expect_all_that_is_left(tree.pipes, Start {}, outcomes)
  expect_safe_to_run(tree.pipes, outcomes.flat_map(outcome => copy outcome.turns))
}

// North has to fill for the first request, which cuts short those on south until one of the last
// keeps it full. So they often run on, and are still short.
test "a request that runs on names the pipe that those ahead of it left no room in" (_seed: u64) {
  var tree = Network()
  _ = tree.add(Pipe { parent: none, limit: 10, fill_minutes: draw(0, 3) })
  for _ in [north, south] {
    _ = tree.add(Pipe { parent: trunk, limit: draw(6, 7), fill_minutes: draw(1, 3) })
  }

  var needs: List<Need> = [Need { pipe: north, flow: 6, liters: 60, from: 20, until: 30 }]
  for (pipe, flow, minutes) in [
    (draw(trunk, south), draw(1, 5), draw(1, 6)),
    (south, draw(1, 3), draw(1, 6)),
    (south, draw(5, 6), 10),
    (north, draw(1, 4), 10),
    (draw(trunk, south), draw(1, 5), draw(1, 10)),
  ] {
    needs.push(Need { pipe, flow, liters: flow * minutes, from: 10, until: 20 })
  }

  requests = in_order(needs)
  expect_all_that_is_left(tree.pipes, Start {}, plan(tree, requests))

  // When that plan is carried on, the turn that keeps north full stays for the first's sake.
  last = takeover.plan(tree, [], requests, 0).bookings
  expect_right_pipes(tree.pipes, Start {}, last, plan(tree, requests, remaining: last))
}

// The first request fills a slow trunk during the others' hours, and often makes way for one.
test "a request names a pipe that's in its way in the finished plan, if there is one" (_seed: u64) {
  var tree = Network()
  _ = tree.add(Pipe { parent: none, limit: draw(10, 15), fill_minutes: draw(3, 10) })
  for at in 1..draw(2, 4) {
    _ = tree.add(Pipe { parent: draw(0, at - 1), limit: draw(3, 6), fill_minutes: draw(0, 2) })
  }

  first = Need { pipe: trunk, flow: 8, liters: 80, from: 20, until: 30 }
  var requests = draw_relay(tree.pipes.size)
  requests.push(Request { id: requests.size, urgency: :high, shortfall: 1, need: first })
  day = takeover.plan(tree, [], requests, 0)
  expect_all_that_is_left(tree.pipes, Start {}, day.outcomes)
  again = plan(tree, requests, remaining: day.bookings)
  expect_right_pipes(tree.pipes, Start {}, day.bookings, again)
}

// This knows nothing of who's in the way, or for how long.
test "a plot that one of its pipes could never carry is told of such a pipe" (_seed: u64) {
  tree = draw_network()
  var requests = draw_requests(tree.pipes.size) + draw_relay(tree.pipes.size)
  for id, edit request in requests { request.id = id }
  for outcome in plan(tree, requests) {
    need = outcome.request.need
    narrow = tree.path(need.pipe).filter(pipe => tree.pipes[pipe].limit < need.flow)
    expect narrow.is_empty() or (outcome.limit() is some(:capacity(pipe)) and narrow.has(pipe))
  }
}

test "a plan is safe to run, and gives each request all that those ahead of it leave" (_seed: u64) {
  tree = draw_network()
  outcomes = plan(tree, draw_requests(tree.pipes.size))
  expect_none_cut_short(tree.pipes, Start {}, outcomes)
  expect_all_that_is_left(tree.pipes, Start {}, outcomes)
  expect_safe_to_run(tree.pipes, outcomes.flat_map(outcome => copy outcome.turns))
}

fn start_at(minute: Minute, turns: [Turn]) -> Start {
  kept = turns.filter(turn => turn.starts < minute).map(turn => {
    ends = min(turn.ends, minute)
    Turn { ..turn, ends, liters: (ends - turn.starts) * turn.flow }
  })

  Start { minute, kept }
}

test "the same holds of a day that's planned afresh at any minute" (_seed: u64) {
  (tree, minute) = (draw_network(), draw(0, day_minutes))
  earlier = plan(tree, draw_requests(tree.pipes.size))
  start = start_at(minute, earlier.flat_map(outcome => copy outcome.turns))

  var requests = draw_requests(tree.pipes.size)
  for edit request in requests { request.need = request.need.rest(0, minute) }
  outcomes = plan(tree, requests, start)
  expect_none_cut_short(tree.pipes, start, outcomes)
  expect_all_that_is_left(tree.pipes, start, outcomes)
  expect_safe_to_run(tree.pipes, start.kept + outcomes.flat_map(outcome => copy outcome.turns))
}

test "and of one that's taken over again and again, as requests come and go" (_seed: u64) {
  tree = draw_network()
  requests = draw_requests(tree.pipes.size)
  var booked = List<Booking>(), minute = 0
  while minute <= day_minutes {
    begun = booked.filter(each => each.turn.starts < minute)
    wanted =
      requests.filter(request => begun.any(each => each.request_id == request.id) or draw(0, 3) > 0)

    day = takeover.plan(tree, booked, wanted, minute)
    start = start_at(minute, booked.map(each => each.turn))
    expect_none_cut_short(tree.pipes, start, day.outcomes)
    expect_no_worse(tree, start, booked, day)
    expect_none_held_back(tree.pipes, start, booked, day.outcomes)
    expect_right_pipes(tree.pipes, start, booked, day.outcomes)
    afresh = plan(tree, day.outcomes.map(outcome => outcome.request), start)
    expect_all_that_is_left(tree.pipes, start, afresh)
    expect_safe_to_run(tree.pipes, day.bookings.map(each => each.turn))

    booked = day.bookings
    minute += draw(1, 10)
  }
}

// This doesn't look at how a plan takes over, so it can't share a mistake with that.
test "planning again takes no water from the first request, once its pipes are open" (_seed: u64) {
  tree = draw_network()
  requests = draw_requests(tree.pipes.size)
  var day = takeover.plan(tree, [], requests, 0)
  for minute in 1..day_minutes {
    (id, unmet) = (day.outcomes[0].request.id, day.outcomes[0].unmet)
    own = day.bookings.filter(each => each.request_id == id)
    if not own.any(each => each.turn.opens < minute < each.turn.ends) { continue }

    day = takeover.plan(tree, day.bookings, requests, minute)
    expect day.outcomes[0].unmet <= unmet
  }
}

// ## A new plan, compared with the last

// What's still to run of the turns of these requests.
fn remaining_at(minute: Minute, booked: [Booking], requests: [Request]) -> List<Booking> {
  var remaining = booked.filter(each => {
    each.turn.ends > minute and requests.any(request => request.id == each.request_id)
  })

  for edit each in remaining {
    if each.turn.starts >= minute { continue }
    liters = each.turn.liters - (minute - each.turn.starts) * each.turn.flow
    each.turn = Turn { ..each.turn, opens: minute, starts: minute, liters }
  }

  remaining
}

// How long water takes to reach the end of a pipe, when the ways to the `wet` ones are full.
fn time_to_reach(pipes: [Pipe], end: Int, wet: [Size] = []) -> Int {
  var minutes = 0
  for at, pipe in pipes {
    if feeds(pipes, at, end) and not wet.any(other => feeds(pipes, at, other)) {
      minutes += pipe.fill_minutes
    }
  }

  minutes
}

fn could_run(pipes: [Pipe], start: Start, remaining: [Booking], requests: [Request]) -> Bool {
  turns = remaining.map(each => each.turn)
  needs = Map.of(requests, request => (request.id, request.need))
  remaining.all(each => {
    (turn, need) = (each.turn, needs[each.request_id])
    wet = watered_before(start.kept + turns, turn.opens)
    turn.pipe == need.pipe
      and turn.flow == need.flow
      and turn.opens + time_to_reach(pipes, turn.pipe, wet) <= turn.starts
      and every at, pipe in pipes { drawn_through(pipes, turns, at, turn.opens) <= pipe.limit }
  })
}

// Whether a turn is filling the slowed pipe and one above it, and couldn't fill all but the first
// of its pipes in the time that it has left.
fn is_in_doubt(pipes: [Pipe], start: Start, turn: Turn, slowed: Size) -> Bool {
  wet = watered_before(start.kept, turn.opens)
  for first in 0..slowed {
    if not feeds(pipes, first, slowed) or wet.any(end => feeds(pipes, first, end)) { continue }
    return turn.opens < start.minute
      and feeds(pipes, slowed, turn.pipe)
      and start.minute + time_to_reach(pipes, turn.pipe, [first]) > turn.starts
  }

  false
}

fn liters_by_minute(booked: [Booking], id: Int) -> List<Int> {
  var liters = List.filled(day_minutes, 0)
  for turn in booked.filter(each => each.request_id == id).map(each => each.turn) {
    for minute in turn.starts..turn.ends {
      expect liters[minute] == 0
      liters[minute] = min(turn.flow, turn.liters - (minute - turn.starts) * turn.flow)
    }
  }

  liters
}

// The liters that a request could add to its turns, without taking any from the others.
fn room_left(pipes: [Pipe], start: Start, booked: [Booking], request: Request) -> Int {
  (turns, own) = (booked.map(each => each.turn), liters_by_minute(booked, request.id))
  var liters = 0
  for minute in request.need.from..request.need.until {
    if own[minute] == 0 and could_water(pipes, start, turns, request.need, minute, false) {
      liters += request.need.flow
    }
  }

  min(liters, request.need.liters - own.sum())
}

fn scheduled_liters(outcome: Outcome) -> Int { outcome.turns.sum(turn => Int(turn.liters)) }

// Lists of liters are in the order of service, so the greater of two is the better plan.
fn expect_no_worse(
  tree: Network,
  start: Start,
  last: [Booking],
  day: takeover.DayPlan,
  slowed: Size? = none,
) {
  requests = day.outcomes.map(outcome => outcome.request)
  (afresh, remaining) = (plan(tree, requests, start), remaining_at(start.minute, last, requests))
  has_doubt =
    slowed is some(pipe) and remaining.any(each => is_in_doubt(tree.pipes, start, each.turn, pipe))
  if has_doubt or not could_run(tree.pipes, start, remaining, requests) {
    expect day.outcomes == afresh
    return
  }

  before = requests.map(request => liters_by_minute(last, request.id))
  after = requests.map(request => liters_by_minute(day.bookings, request.id))
  expect after == before or after.map(own => own.sum()) > before.map(own => own.sum())

  liters = day.outcomes.map(scheduled_liters)
  expect liters >= afresh.map(scheduled_liters)
  for rank, request in requests {
    var carried_on = requests.map(each => liters_by_minute(remaining, each.id).sum())
    carried_on[rank] += room_left(tree.pipes, start, remaining, request)
    expect liters >= carried_on
  }
}

// The turns behind a request that may have stayed for its sake, or for that of one ahead. That's
// any which waters while one of theirs, or another such turn, would be filling from empty.
fn possible_helpers(pipes: [Pipe], last: [Booking], outcomes: [Outcome], rank: Size) -> List<Turn> {
  var dependent = outcomes[..rank + 1].flat_map(each => copy each.turns)
  var behind = outcomes[rank + 1..].flat_map(each => copy each.turns), found = List<Turn>()
  while dependent.pop() is some(turn) {
    opens = first_opening(pipes, last, turn)
    helpers = behind.filter(other => other.starts < turn.starts and opens <= other.ends)
    behind.retain(other => not helpers.has(other))
    found.extend(helpers)
    dependent.extend(helpers)
  }

  found
}

// A request that's short has had every minute that plainly had room for it. The turns ahead are
// taken to fill from empty, and any turn that waters meanwhile may be there for their sake.
fn expect_none_held_back(pipes: [Pipe], start: Start, last: [Booking], outcomes: [Outcome]) {
  for rank, outcome in outcomes {
    helpers = possible_helpers(pipes, last, outcomes, rank)
    ahead = opened_first(pipes, last, outcomes[..rank].flat_map(each => copy each.turns) + helpers)
    need = outcome.request.need
    expect scheduled_liters(outcome) >= min(need.liters, liters_unaided(pipes, start, ahead, need))
    expect outcome.unmet == 0 or scheduled_liters(outcome) % need.flow == 0

    // Filling can only be to blame for the minutes before its pipes could be full.
    if outcome.limit() is some(:filling(_)) {
      ready = max(start.minute + time_to_reach(pipes, need.pipe), need.from)
      expect scheduled_liters(outcome) >= (need.until - ready) * need.flow
    }
  }
}

// What fits beside these turns, without counting on them to keep any pipe full.
fn liters_unaided(pipes: [Pipe], start: Start, turns: [Turn], need: Need) -> Int {
  var liters = 0, is_watering = false
  for starts in need.from..need.until {
    opens = begun_at(need, starts)
    minute = Turn { pipe: need.pipe, flow: need.flow, opens, starts, ends: starts + 1, liters: 1 }
    turn = if is_watering {
      some(Turn { ..minute, opens: starts })
    } else {
      opened_last(pipes, start, [], minute)
    }

    is_watering = turn is some(found) and crowded(pipes, turns, need, found).is_empty()
    if is_watering { liters += need.flow }
  }

  liters
}

// The earliest that a turn may have been due to open, in this plan or the last.
fn first_opening(pipes: [Pipe], last: [Booking], turn: Turn) -> Minute {
  var opens = min(turn.opens, max(turn.starts - time_to_reach(pipes, turn.pipe), 0))
  for each in last {
    if each.turn.starts == turn.starts { opens = min(opens, each.turn.opens) }
  }

  opens
}

// Returns the pipe, if its filling time was lengthened.
fn change_a_pipe(edit tree: Network) -> Size? {
  var pipes = copy tree.pipes
  at = draw(0, pipes.size - 1)
  if draw(0, 1) == 0 { pipes[at].limit = draw(3, 10) } else { pipes[at].fill_minutes = draw(0, 4) }
  is_slower = pipes[at].fill_minutes > tree.pipes[at].fill_minutes

  tree = Network()
  for pipe in pipes { _ = tree.add(pipe) }
  if is_slower { at } else { none }
}

test "a new plan only takes water or moves it for a better one, and is no worse than afresh" (
  _seed: u64,
) {
  var tree = draw_network(), booked = List<Booking>(), minute = 0
  var to_come = draw_requests(tree.pipes.size) + draw_relay(tree.pipes.size)
  for id, edit request in to_come { request.id = id }
  var requests = to_come.split_off(to_come.size / 2), slowed: Size? = none
  while minute <= day_minutes and not requests.is_empty() {
    day = takeover.plan(tree, booked, requests, minute, slowed)
    start = start_at(minute, booked.map(each => each.turn))
    expect_no_worse(tree, start, booked, day, slowed.take())
    expect_none_held_back(tree.pipes, start, booked, day.outcomes)
    expect_right_pipes(tree.pipes, start, booked, day.outcomes)
    expect_none_cut_short(tree.pipes, start, day.outcomes)

    booked = day.bookings
    minute += draw(0, 3)
    at = draw(0, requests.size - 1)
    match draw(0, 7) {
      0 => {}
      1 => slowed = change_a_pipe(edit tree)
      2 => requests[at].need.flow = draw(1, 5)
      3 => requests[at].shortfall = draw(0, 2)
      4 => if liters_by_minute(booked, requests[at].id).first_items(minute).sum() == 0 {
        _ = requests.remove(at)
      }
      else => requests.append(to_come.split_off(max(to_come.size - draw(1, 2), 0)))
    }
  }
}

// ## The pipe that a carried plan names

// Whether a turn goes straight on from its plot's watering, where another may have been filling.
fn may_have_run_on(start: Start, longest: [Turn], own: [Turn], turn: Turn) -> Bool {
  turn.opens == turn.starts
    and (turn.starts == start.minute or own.any(other => other.ends == turn.starts))
    and longest.any(other => other.opens <= turn.starts < other.starts)
}

// The most that may have stood in a request's way when it was served. A finished plan doesn't show
// which turns have since made way, or stayed for the sake of one ahead.
fn possible_rivals(
  pipes: [Pipe],
  start: Start,
  last: [Booking],
  outcomes: [Outcome],
  rank: Size,
) -> List<Turn> {
  longest = opened_first(pipes, last, outcomes.flat_map(each => copy each.turns))
  var later = List<Turn>()
  for at, outcome in outcomes {
    for turn in outcome.turns {
      if at > rank or may_have_run_on(start, longest, outcome.turns, turn) { later.push(turn) }
    }
  }

  var ahead = outcomes[..rank].flat_map(each => copy each.turns)
  for edit turn in ahead {
    opens = first_opening(pipes, last, turn)
    if later.any(other => other.opens < turn.opens and opens < other.ends) { turn.opens = opens }
  }

  ahead + opened_first(pipes, last, possible_helpers(pipes, last, outcomes, rank))
}

fn opened_first(pipes: [Pipe], last: [Booking], turns: [Turn]) -> List<Turn> {
  turns.map(turn => Turn { ..turn, opens: first_opening(pipes, last, turn) })
}

fn expect_right_pipes(pipes: [Pipe], start: Start, last: [Booking], outcomes: [Outcome]) {
  for rank, outcome in outcomes {
    (need, limit) = (outcome.request.need, outcome.limit() else continue)
    expect (limit is :hours) == (scheduled_liters(outcome) == (need.until - need.from) * need.flow)

    if names_pipe_in_the_way(pipes, start, outcomes, rank) { continue }

    if limit is :capacity(pipe) {
      rivals = possible_rivals(pipes, start, last, outcomes, rank)
      first = max(need.from - time_to_reach(pipes, need.pipe), start.minute)
      expect minutes_without_room(pipes, rivals, need, pipe, first) > 0
    } else {
      expect_true_limit(pipes, start, [], need, limit)
    }
  }
}

// ## Asking for less

// Takes one liter at a time off the end of a request's latest turn.
fn without_last_liters(booked: [Booking], id: Int, fewer: Int) -> List<Booking> {
  var left = copy booked
  for _ in 0..fewer {
    at = left.find_last_where(each => each.request_id == id) else panic("it keeps a liter")
    turn = left[at].turn
    if turn.liters == 1 {
      _ = left.remove(at)
    } else {
      ends = if (turn.liters - 1) % turn.flow == 0 { turn.ends - 1 } else { turn.ends }
      left[at].turn = Turn { ..turn, ends, liters: turn.liters - 1 }
    }
  }

  left
}

fn is_overloaded(pipes: [Pipe], turns: [Turn], turn: Turn) -> Bool {
  any at, pipe in pipes {
    feeds(pipes, at, turn.pipe) and any minute in turn.opens..turn.ends {
      drawn_through(pipes, turns, at, minute) > pipe.limit
    }
  }
}

// `wanted` has the watering that's asked for, with each turn opening as it did.
fn expect_refilled(pipes: [Pipe], minute: Minute, wanted: [Booking], found: List<Booking>?) {
  turns = wanted.map(each => each.turn)
  latest = turns.map(turn => reopened(pipes, Start { minute }, turns, turn))
  expect (found is none) == latest.any(turn => is_overloaded(pipes, latest, turn))
  after = found else return

  in_time = List.filled_by(turns.size, at => {
    turn = turns[at]
    filling = time_to_reach(pipes, turn.pipe, watered_before(turns, turn.opens))
    if turn.opens + filling <= turn.starts { turn } else { latest[at] }
  })

  expect after.map(each => each.request_id) == wanted.map(each => each.request_id)
  for at, each in after {
    expect each.turn == in_time[at]
      or (each.turn == latest[at] and is_overloaded(pipes, in_time, in_time[at]))
  }

  expect_safe_to_run(pipes, after.map(each => each.turn))
}

test "asking for less moves only the filling that it must, and is refused only if none fits" (
  _seed: u64,
) {
  tree = draw_network()
  var requests = draw_requests(tree.pipes.size) + draw_relay(tree.pipes.size)
  for id, edit request in requests { request.id = id }
  var booked = takeover.plan(tree, [], requests, 0).bookings
  for minute in 0..day_minutes {
    booked.sort_by(each => each.turn.starts)
    id = draw(0, requests.size - 1)
    had = liters_by_minute(booked, id)
    if had.sum() < 2 or had[..minute].sum() > 0 { continue }

    liters = draw(1, had.sum() - 1)
    after = cutting.cut(tree, booked, id, liters, minute)
    expect_refilled(tree.pipes, minute, without_last_liters(booked, id, had.sum() - liters), after)
    booked = after else continue
    requests[id].need.liters = liters

    // If the next plan couldn't carry these turns on, it might take anyone's water.
    start = start_at(minute, booked.map(each => each.turn))
    expect could_run(tree.pipes, start, remaining_at(minute, booked, requests), requests)
    if draw(0, 2) > 0 { continue }
    day = takeover.plan(tree, booked, requests, minute)
    expect_no_worse(tree, start, booked, day)
    booked = day.bookings
  }
}

// Slow pipes and short turns, so that many count on others, and many open sooner than they need to.
test "the same holds whoever asks for less, on a day that is mostly filling" (_seed: u64) {
  var tree = Network()
  _ = tree.add(Pipe { parent: none, limit: draw(8, 12), fill_minutes: draw(3, 8) })
  for _ in 0..3 {
    _ = tree.add(Pipe { parent: trunk, limit: draw(5, 6), fill_minutes: draw(2, 6) })
  }

  requests = List.filled_by(20, id => {
    (from, flow) = (draw(14, 25), draw(1, 5))
    need = Need { pipe: draw(0, 3), flow, liters: draw(2, 5) * flow, from, until: from + 5 }
    Request { id, urgency: :normal, shortfall: 0, need }
  })

  booked = takeover.plan(tree, [], requests, 0).bookings.sorted_by(each => each.turn.starts)
  for id, own in booked.group_by(each => each.request_id) {
    minute = draw(0, own[0].turn.starts)
    wanted = without_last_liters(booked, id, liters_by_minute(booked, id).sum() - 1)
    expect_refilled(tree.pipes, minute, wanted, cutting.cut(tree, booked, id, 1, minute))
  }
}
