// What the requests that are still to be served want of each pipe. It lets a request with hours to
// spare keep out of the way of those that have none. It's only a guide, and no rule depends on it.
import ./placement { Need }
import ./timetable { Minute, Timetable, max_minutes }

// `peak` is the flow if every plot that could use this minute did. `average` is the flow if
// each spread its liters evenly over its hours, so it's nearer the peak where they have less
// choice.
data Wanted { peak: Int = 0, average: Int = 0 }

fn Wanted.add(edit self, peak: Int, average: Int) {
  @peak += peak
  @average += average
}

// For each pipe that anyone has wanted, how that changes as each minute begins.
pub type Demand { changes: Map<Size, List<Wanted>> = Map() }

pub fn Demand.new() -> Demand { Demand {} }

pub fn Demand.add(edit self, day: Timetable, need: Need) { @adjust(day, need, 1) }

pub fn Demand.remove(edit self, day: Timetable, need: Need) { @adjust(day, need, -1) }

fn Demand.adjust(edit self, day: Timetable, need: Need, sign: Int) {
  if need.liters == 0 or need.from == need.until { return }
  average = need.liters.ceil_div(need.until - need.from)
  first = placement.first_useful_minute(day.network, day.start, need)
  for pipe in day.network.path(need.pipe) {
    edit row = @changes.get_or_insert_by(pipe, () => List.filled(max_minutes + 1, Wanted {}))
    row[first].add(sign * need.flow, sign * average)
    row[need.until].add(-sign * need.flow, -sign * average)
  }
}

// How much one plot would be in the others' way. Each total covers the minutes before its own.
pub type Crowding { first: Minute, totals: List<Int> }

pub fn Crowding.between(self, from: Minute, until: Minute) -> Int {
  @totals[until - @first] - @totals[from - @first]
}

// A minute only counts where one of the plot's pipes couldn't carry everyone.
pub fn Demand.crowding(self, day: Timetable, need: Need) -> Crowding {
  first = placement.first_needed_minute(day, need)
  var worst = List.filled(need.until - first, 0)
  for pipe in day.network.path(need.pipe) {
    row = @changes.get(pipe) else continue
    var wanted = Wanted {}
    for change in row[..first] { wanted.add(change.peak, change.average) }
    for at, change in row[first..need.until] {
      wanted.add(change.peak, change.average)
      if wanted.peak + need.flow > day.spare(pipe, first + at) {
        worst[at] = max(worst[at], wanted.average)
      }
    }
  }

  var totals: List<Int> = [0]
  for at, each in worst { totals.push(totals[at] + each) }
  Crowding { first, totals }
}
