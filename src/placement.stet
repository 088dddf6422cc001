// Finds turns for one request, in the room that earlier requests have left.
import ./demand { Demand }
import ./leeway { Leeway }
import ./network { Flow, Network }
import ./timetable {
  Liters, Minute, Start, Timetable, Turn, keeps_watering, only_delayed, waters_alike,
}

// What a request asks for. The plot hangs from `pipe`, and takes `flow` while its valve is open.
// `filling` is its turn in the last plan, if that has opened its pipes and not yet watered.
pub data Need {
  pipe: Size,
  flow: Flow,
  liters: Liters,
  from: Minute,
  until: Minute,
  filling: Turn? = none,
} where from <= until

// What's still needed at `minute`, when some liters have been delivered by then.
pub fn Need.rest(self, delivered: Liters, minute: Minute) -> Need {
  require delivered <= @liters
  claim result.liters + delivered == @liters and result.pipe == @pipe and result.flow == @flow
  claim every at: Minute {
    (result.from <= at < result.until) == (@from <= at < @until and at >= minute)
  }

  Need { ..self, liters: @liters - delivered, from: minute.clamp(@from, @until) }
}

// What the plot would get with its valve open for all of these hours.
pub fn Need.most_liters(self) -> Int { (@until - @from) * @flow }

// Asks for just what a turn gives.
pub fn Need.of_turn(turn: Turn) -> Need {
  Need {
    pipe: turn.pipe,
    flow: turn.flow,
    liters: turn.liters,
    from: turn.starts,
    until: turn.ends,
  }
}

// What's needed beyond some turns that the request already has.
pub fn Need.beyond(self, own: [Turn]) -> Need {
  Need { ..self, liters: @liters - own.sum(turn => turn.liters) }
}

// Whether a turn waters the request's own plot, within the hours that its grower chose.
pub spec fn serves(turn: Turn, need: Need) -> Bool {
  turn.pipe == need.pipe
    and turn.flow == need.flow
    and need.from <= turn.starts
    and turn.ends <= need.until
}

// Whether a turn from the last plan still suits the request.
pub fn Need.allows(self, turn: Turn) -> Bool {
  (turn.pipe, turn.flow) == (@pipe, @flow) and @from <= turn.starts and turn.ends <= @until
}

// A way to water the plot: open its pipes at `opens`, and water from `starts` for as long as is
// needed, up to `until`.
data Slot { opens: Minute, starts: Minute, until: Minute } where opens <= starts < until

fn Slot.minutes(self) -> Int { @until - @starts }

// Orders slots by how soon they water, and then by how briefly they hold the pipes before that.
fn Slot.lateness(self) -> (Int, Int) { (@starts, @starts - @opens) }

// Waters as much of `liters` as the slot has time for.
fn Slot.turn(self, need: Need, liters: Liters) -> Turn {
  require liters > 0

  minutes = min(liters.ceil_div(need.flow), @minutes())
  Turn {
    pipe: need.pipe,
    flow: need.flow,
    opens: @opens,
    starts: @starts,
    ends: @starts + minutes,
    liters: min(liters, minutes * need.flow),
  }
}

// Pipes may fill before the chosen hours begin, but opening them sooner than this gains nothing.
pub fn first_useful_minute(network: Network, start: Start, need: Need) -> Minute {
  max(need.from - network.time_to_reach[need.pipe], start.minute)
}

// When the plot could first be watered, if its pipes opened in this minute.
fn first_start(day: Timetable, need: Need, path: [Size], opens: Minute) -> Int {
  max(day.arrival(path, opens), need.from)
}

// The same as `first_useful_minute`, given the turns that are booked so far. They may keep most of
// the plot's pipes full, which leaves far fewer minutes to search.
pub fn first_needed_minute(day: Timetable, need: Need) -> Minute {
  day.last_opening_for(need.pipe, need.from) else day.start.minute
}

// Has a slot for each minute in which the plot's pipes could open, from the last to the first.
// Slots that lie in the same gap between busy minutes have the same `until`.
fn free_slots(day: Timetable, need: Need, has_room: fn(Minute) -> Bool) -> List<Slot> {
  claim every slot in result { need.from <= slot.starts and slot.until <= need.until }

  path = day.network.path(need.pipe)
  var slots = List<Slot>(), until = need.until
  for opens in reverse first_needed_minute(day, need)..need.until {
    if not has_room(opens) {
      until = opens
      continue
    }

    starts = first_start(day, need, path, opens)
    if starts < until { slots.push(Slot { opens, starts, until }) }

    // Pipes that are filling as the plan takes over needn't begin again.
    if opens == day.start.minute and need.filling is some(turn) {
      ready = max(first_start(day, need, path, turn.opens), turn.starts)
      if ready < until { slots.push(Slot { opens: turn.opens, starts: ready, until }) }
    }
  }

  slots
}

// The longest slot of each gap. The longest of those come first, so that few turns are needed.
fn longest_slots(slots: [Slot]) -> List<Slot> {
  claim every slot in result { slots.has(slot) }

  var longest = List<Slot>()
  for slot in slots {
    if longest.last() is some(last) and last.until == slot.until {
      if slot.lateness() < last.lateness() { longest[longest.size - 1] = slot }
    } else {
      longest.push(slot)
    }
  }

  longest.sorted_by(slot => (-slot.minutes(), slot.starts))
}

// The longest slot of each gap, if the turns ahead open later wherever their pipes are kept full.
fn slots_with_delays(
  day: Timetable,
  edit leeway: Leeway,
  need: Need,
  watered: Set<Int>,
) -> List<Slot> {
  claim every slot in result { need.from <= slot.starts and slot.until <= need.until }

  var slots = List<Slot>(), from = need.from
  while from < need.until {
    invariant need.from <= from

    // Each slot is found within what is left of the hours.
    invariant every slot in slots { need.from <= slot.starts and slot.until <= need.until }

    rest = Need { ..need, from }
    room = leeway.minutes_with_room(day, rest, first_needed_minute(day, rest))
    slot = free_slots(day, rest, minute => room.has(minute) and not watered.has(minute))
        .min_by(slot => slot.lateness())
      else break

    // That room counts on watering from `from`. A slot that starts later may keep fewer turns'
    // pipes full, so it has to be found again.
    if slot.starts > from {
      from = slot.starts
    } else {
      slots.push(slot)
      from = slot.until
    }
  }

  slots
}

// No turn is delayed for a request that can be met without that.
fn slots_to_choose_from(
  day: Timetable,
  edit leeway: Leeway,
  need: Need,
  own: [Turn],
) -> List<Slot> {
  claim every slot in result { need.from <= slot.starts and slot.until <= need.until }

  path = day.network.path(need.pipe)
  var watered = Set<Int>()
  for turn in own {
    for minute in turn.starts..turn.ends { watered.add(minute) }
  }

  slots = free_slots(day, need, minute => {
    not watered.has(minute) and path.all(pipe => day.spare(pipe, minute) >= need.flow)
  })

  if liters_in(slots, need) == need.liters { return slots }
  slots_with_delays(day, edit leeway, need, watered)
}

fn liters_in(slots: [Slot], need: Need) -> Int {
  min(longest_slots(slots).sum(slot => slot.minutes()) * need.flow, need.liters)
}

// The liters that `place` would book.
pub fn most_liters(day: Timetable, edit leeway: Leeway, need: Need, own: [Turn]) -> Int {
  liters_in(slots_to_choose_from(day, edit leeway, need, own), need)
}

// One unbroken turn is best, since each break means filling pipes again.
fn slots_to_use(day: Timetable, slots: [Slot], need: Need, demand: Demand) -> List<Slot> {
  claim every slot in result { slots.has(slot) }

  minutes = need.liters.ceil_div(need.flow)
  whole = slots.filter(slot => slot.minutes() >= minutes)
  if whole.is_empty() { return longest_slots(slots) }

  crowding = demand.crowding(day, need)
  best = whole.min_by(slot => {
    (crowding.between(max(slot.opens, day.start.minute), slot.starts + minutes), slot.lateness())
  })

  [best else panic("there's a slot that holds it")]
}

// Books as much of the request as there's room for, and returns its turns. Where there's a choice,
// it holds the pipes when the `demand` of those behind it is least, and else as early as it can. It
// keeps clear of the request's `own` turns, which `need` doesn't count.
pub fn place(
  edit day: Timetable,
  edit leeway: Leeway,
  need: Need,
  own: [Turn],
  demand: Demand,
) -> List<Turn> {
  claim only_delayed(old day.turns + result, day.turns)
    and day.network == old day.network
    and day.start == old day.start
  claim every turn in result { serves(turn, need) }
  claim result.sum(turn => turn.liters) <= need.liters

  if need.liters == 0 { return [] }
  slots = slots_to_use(day, slots_to_choose_from(day, edit leeway, need, own), need, demand)
  var turns = List<Turn>(), left = need.liters
  for slot in slots {
    if left == 0 { break }
    turn = slot.turn(need, left)
    day.book(turn, leeway.make_way(day, turn))
    turns.push(turn)
    left -= turn.liters
  }

  turns
}

// Waters a plot whose pipes are full as its hours begin, from then on for as long as there's room.
pub fn run_on(edit day: Timetable, edit leeway: Leeway, need: Need) -> Turn? {
  claim day.network == old day.network and day.start == old day.start
  claim match result {
    some(turn) => only_delayed(old day.turns + [turn], day.turns)
      and serves(turn, need)
      and turn.liters <= need.liters
    none => day.turns == old day.turns
  }

  if need.liters == 0 or need.from == need.until { return none }

  // There's seldom room, and one minute is much quicker to look at than the whole of its hours.
  first_minute = Need { ..need, until: need.from + 1 }
  if leeway.minutes_with_room(day, first_minute, need.from).is_empty() { return none }

  room = leeway.minutes_with_room(day, need, need.from)
  var until = need.from + 1
  while until < need.until and room.has(until) { until += 1 }

  turn = Slot { opens: need.from, starts: need.from, until }.turn(need, need.liters)
  day.book(turn, leeway.make_way(day, turn))
  turn
}

// Books a turn from the last plan, at its old time. If it doesn't fit as it stands, it opens as
// late as it can, and stops where there's no more room.
pub fn keep(edit day: Timetable, edit leeway: Leeway, turn: Turn) -> Turn? {
  claim day.network == old day.network and day.start == old day.start
  claim keeps_watering(old day.turns, day.turns)
  claim day.turns.size == (old day.turns).size + if result is none { 0 } else { 1 }
  claim if result is some(booked) {
    day.turns.last() == booked
      and booked.opens >= min(turn.opens, day.start.minute)
      and (booked.ends != turn.ends or waters_alike(booked, turn))
  }

  kept = if day.fits(turn) { turn } else { try shorten_to_fit(day, edit leeway, turn) }
  day.book(kept, leeway.make_way(day, kept))
  leeway.take_in_kept(day)
  kept
}

fn shorten_to_fit(day: Timetable, edit leeway: Leeway, turn: Turn) -> Turn? {
  opens = try day.last_opening(turn)
  room = leeway.minutes_with_room(day, Need.of_turn(turn), opens)
  var until = opens
  while until < turn.ends and room.has(until) { until += 1 }

  Turn { ..turn, opens }.stop_at(until)
}
