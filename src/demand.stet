// What the requests that are still waiting want of each pipe. It lets a request with hours to spare
// keep out of the way of those that have none. It's only a guide, and no rule depends on it.
import ./placement { Need }
import ./timetable { Minute, Timetable, max_minutes }

// `peak` is the flow if every waiting plot that could use this minute did. `average` is the flow if
// each spread its liters evenly over its hours, so it's nearer the peak where they have less
// choice.
data Wanted { peak: Int = 0, average: Int = 0 }

pub type Demand { wanted: List<List<Wanted>> }  // by pipe, and then by minute

pub fn Demand.new(day: Timetable) -> Demand {
  Demand { wanted: List.filled(day.network.pipes.size, List.filled(max_minutes, Wanted {})) }
}

pub fn Demand.add(edit self, day: Timetable, need: Need) { @adjust(day, need, 1) }

pub fn Demand.remove(edit self, day: Timetable, need: Need) { @adjust(day, need, -1) }

fn Demand.adjust(edit self, day: Timetable, need: Need, sign: Int) {
  if need.liters == 0 or need.from == need.until { return }
  average = need.liters.ceil_div(need.until - need.from)
  first = placement.first_useful_minute(day, need)
  for pipe in day.network.path(need.pipe) {
    edit row = @wanted[pipe]
    for minute in first..need.until {
      row[minute].peak += sign * need.flow
      row[minute].average += sign * average
    }
  }
}

// How much one plot would be in the others' way. Each total covers the minutes before its own.
pub type Crowding { first: Minute, totals: List<Int> }

pub fn Crowding.between(self, from: Minute, until: Minute) -> Int {
  @totals[until - @first] - @totals[from - @first]
}

// A minute only counts where one of the plot's pipes couldn't carry everyone.
pub fn Demand.crowding(self, day: Timetable, need: Need) -> Crowding {
  (first, path) = (placement.first_useful_minute(day, need), day.network.path(need.pipe))
  var totals: List<Int> = [0], total = 0
  for minute in first..need.until {
    var worst = 0
    for pipe in path {
      wanted = @wanted[pipe][minute]
      if wanted.peak + need.flow > day.spare(pipe, minute) { worst = max(worst, wanted.average) }
    }

    total += worst
    totals.push(total)
  }

  Crowding { first, totals }
}
