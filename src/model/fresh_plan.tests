// A slow model of a day that's planned afresh, which says exactly what each request should get.
import ../draft { Outcome }
import ../network { Pipe }
import ../placement { Need }
import ../timetable { Start, Turn }
import ./water { begun_at, could_water, crowded, feeds, has_no_room, reopened, watered_before }
import ./limits { expect_true_limit, most_in_the_way, names_pipe_in_the_way }

fn most_liters(pipes: [Pipe], start: Start, ahead: [Turn], need: Need, may_move: Bool) -> Int {
  var liters = 0
  for minute in need.from..need.until {
    if could_water(pipes, start, ahead, need, minute, may_move) { liters += need.flow }
  }

  liters
}

// The turns ahead, once those whose filling is in this one's way have opened as late as they can.
fn after_making_way(
  pipes: [Pipe],
  start: Start,
  ahead: [Turn],
  need: Need,
  turn: Turn,
) -> List<Turn> {
  in_the_way = crowded(pipes, ahead, need, turn)
  ahead.map(other => {
    late = reopened(pipes, start, ahead + [turn], other)
    helps = in_the_way.any(((pipe, minute)) => {
      feeds(pipes, pipe, other.pipe) and other.opens <= minute < late.opens
    })

    if helps { late } else { other }
  })
}

// A plan so far. Each turn has its request's place in the order of service.
type Replay { pipes: List<Pipe>, start: Start, turns: List<Turn> = [], ranks: List<Int> = [] }

fn Replay.turns_where(self, wanted: fn(Int) -> Bool) -> List<Turn> {
  var found = List<Turn>()
  for at, turn in @turns {
    if wanted(@ranks[at]) { found.push(turn) }
  }

  found
}

fn Replay.book(edit self, rank: Int, need: Need, turn: Turn) {
  @turns = after_making_way(@pipes, @start, @turns, need, turn) + [turn]
  @ranks.push(rank)
}

// The first of a request's stops at which it could go straight on, for as long as it could.
fn Replay.next_run(self, rank: Int, need: Need) -> Turn? {
  own = @turns_where(other => other == rank)
  left = need.liters - own.sum(turn => Int(turn.liters))
  for starts in need.from..need.until {
    was_running = watered_before(@start.kept, starts).has(need.pipe)
    if not (was_running or own.any(turn => turn.ends == starts)) { continue }

    var longest: Turn? = none
    for ends in starts + 1..=min(need.until, starts + left.ceil_div(need.flow)) {
      liters = min(left, (ends - starts) * need.flow)
      turn = Turn { pipe: need.pipe, flow: need.flow, opens: starts, starts, ends, liters }
      others = @turns.map(other => reopened(@pipes, @start, @turns + [turn], other))
      if own.any(next => next.starts == ends - 1) { break }
      if not crowded(@pipes, others, need, turn).is_empty() { break }
      longest = turn
    }

    if longest is not none { return longest }
  }

  none
}

// Goes through a plan in its order of service, to see what each request was left.
pub fn expect_all_that_is_left(pipes: [Pipe], start: Start, outcomes: [Outcome]) {
  var replay = Replay { pipes, start }

  // The turns ahead, as they stood when each request was served, or last ran on and was held up.
  var rivals = List<List<Turn>>()
  for rank, outcome in outcomes {
    (need, ahead) = (outcome.request.need, copy replay.turns)
    var due = min(need.liters, most_liters(pipes, start, ahead, need, may_move: true))
    for turn in outcome.turns {
      if due <= 0 { break }
      undelayed = Turn { ..turn, opens: begun_at(need, turn.starts) }
      replay.book(rank, need, reopened(pipes, start, ahead, undelayed))
      due -= turn.liters
    }

    expect due == 0
    for minute in need.from..need.until {
      expect replay.turns[ahead.size..].count(turn => turn.opens <= minute < turn.ends) <= 1
    }

    rivals.push(replay.turns[..ahead.size])
    expect rivals[rank] == ahead
      or most_liters(pipes, start, ahead, need, may_move: false) < need.liters

    var at = 0
    while at <= rank {
      if replay.next_run(at, outcomes[at].request.need) is some(turn) {
        replay.book(at, outcomes[at].request.need, turn)
        others = replay.turns_where(other => other < at)
        if most_in_the_way(pipes, start, others, outcomes[at].request.need) is not none {
          rivals[at] = others
        }

        at = 0
      } else {
        at += 1
      }
    }
  }

  for rank, outcome in outcomes {
    expect outcome.turns == replay.turns_where(other => other == rank)
    if outcome.limit() is some(limit) {
      if names_pipe_in_the_way(pipes, start, outcomes, rank) { continue }
      expect_true_limit(pipes, start, rivals[rank], outcome.request.need, limit)
    }
  }
}

// Looks only at the finished plan, as a grower would.
pub fn expect_none_cut_short(pipes: [Pipe], start: Start, outcomes: [Outcome]) {
  turns = outcomes.flat_map(outcome => copy outcome.turns)
  for outcome in outcomes.filter(outcome => outcome.unmet > 0) {
    need = outcome.request.need
    for turn in outcome.turns {
      if turn.ends == need.until or outcome.turns.any(next => next.starts == turn.ends) { continue }
      longer = Turn { ..turn, ends: turn.ends + 1, liters: turn.liters + turn.flow }
      others = turns.map(other => reopened(pipes, start, turns + [longer], other))
      expect any pipe in 0..pipes.size { has_no_room(pipes, others, need, pipe, turn.ends) }
    }
  }
}
