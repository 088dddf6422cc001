// Brings the turns of an earlier plan into a new timetable. A request is known here by its rank,
// which is its place in the order of service.
import ./leeway { Leeway }
import ./placement { Need }
import ./reliance { OldTurns, Ranked }
import ./timetable { Timetable, Turn, added_at, keeps_watering }

// Firm turns are all booked before anyone is served. Those that yield wait until their own request
// is served, so the requests ahead of it can take their room.
pub type Terms = firm | yielding

// Each request's turns, which can all run together.
pub data Earlier { turns: List<List<Turn>>, terms: Terms }

pub fn Earlier.nothing(requests: Size) -> Earlier {
  Earlier { turns: List.filled(requests, List<Turn>()), terms: :firm }
}

// The room that a request will be looking for when it's served.
pub fn Earlier.wants(self, rank: Size, need: Need) -> List<Need> {
  var wants: List<Need> = [need.beyond(@turns[rank])]
  if @terms is :yielding { wants.append(@turns[rank].map(Need.of_turn)) }
  wants
}

pub type Carryover {
  old_turns: OldTurns,
  held: List<List<Size>>,  // by rank, the positions of the turns that are booked before it's served
  helping: Set<Size> = Set(),  // those that are only booked yet for the sake of a request ahead
}

// How many requests the turn at this position is held for.
pub spec fn Carryover.holders(self, at: Size) -> Int { @held.sum(own => own.count_of(at)) }

// Whether it only holds turns for the ranks from `first` until just before `end`.
pub spec fn Carryover.only_holds_for(self, first: Int, end: Int) -> Bool {
  @held.size == end and every rank, own in @held { rank >= first or own.is_empty() }
}

pub fn Carryover.new(edit day: Timetable, edit leeway: Leeway, earlier: Earlier) -> Carryover {
  claim day.network == old day.network and day.start == old day.start
  claim result.only_holds_for(0, earlier.turns.size)
  claim every at: Size { result.holders(at) == added_at(old day.turns, day.turns, at) }

  var carried = Carryover {
    old_turns: OldTurns(earlier.turns),
    held: List.filled(earlier.turns.size, List<Size>()),
  }

  if earlier.terms is :firm {
    carried.keep(edit day, edit leeway, carried.old_turns.in_time_order())
  }

  carried
}

fn Carryover.keep(edit self, edit day: Timetable, edit leeway: Leeway, turns: [Ranked]) {
  claim day.network == old day.network and day.start == old day.start
  claim keeps_watering(old day.turns, day.turns)
  claim @held.size == (old @held).size and every rank, own in @held {
    own == old @held[rank] or turns.any(each => each.rank == rank)
  }

  claim every at: Size {
    @holders(at) == (old self).holders(at) + added_at(old day.turns, day.turns, at)
  }

  for each in turns {
    @old_turns.remove(each)
    if placement.keep(edit day, edit leeway, each.turn) is not none {
      @held[each.rank].push(day.turns.size - 1)
    }
  }
}

// Books what a request can keep of its old turns. It gives them up if it would get more by
// being placed afresh, and does without help from behind if that would be in its own way.
fn Carryover.settle(edit self, edit day: Timetable, edit leeway: Leeway, rank: Size, need: Need) {
  promised = @old_turns.of_rank(rank).sum(each => each.turn.liters)
  if promised == 0 { return }

  own = @held[rank].map(at => day.turns[at])
  (rest, help) = (need.beyond(own), @old_turns.help_for(day, rank))
  afresh = if help.liters == rest.liters {
    Int(rest.liters)
  } else {
    placement.most_liters(day, edit leeway, rest, own)
  }

  if help.liters >= afresh { @keep(edit day, edit leeway, help.turns) }
  if promised >= afresh { @keep(edit day, edit leeway, @old_turns.of_rank(rank)) }
}

// Call this for each request in order, as it's served. Returns the positions of the turns it keeps.
pub fn Carryover.hand_over(
  edit self,
  edit day: Timetable,
  edit leeway: Leeway,
  rank: Size,
  need: Need,
) -> List<Size> {
  claim day.network == old day.network and day.start == old day.start
  claim keeps_watering(old day.turns, day.turns)
  claim every end: Int {
    if (old self).only_holds_for(rank, end) { @only_holds_for(rank + 1, end) }
  }

  claim every at: Size {
    @holders(at) + result.count_of(at)
      == (old self).holders(at) + added_at(old day.turns, day.turns, at)
  }

  first = day.turns.size
  @settle(edit day, edit leeway, rank, need)
  for at in first..day.turns.size { @helping.add(at) }
  for at in @held[rank] { _ = @helping.swap_remove(at) }
  replace(edit @held[rank], [])
}

// The turns that stay for the sake of a request ahead, and whose own is still to be served.
pub fn Carryover.helpers(self, day: Timetable) -> List<Turn> { @helping.map(at => day.turns[at]) }
