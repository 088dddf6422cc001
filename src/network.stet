// The tree of pipes below the pump. A pipe is known here by its position in a list.

pub type Flow = Int where 1 <= it <= 1_000_000  // liters per minute
pub type FillMinutes = Int where 0 <= it <= 1_440

// The pipe that leaves the pump has no parent.
pub data Pipe { parent: Size?, limit: Flow, fill_minutes: FillMinutes }

// `time_to_reach` has the minutes that water takes from the pump to the end of each empty pipe.
pub type Network { pub readonly pipes: List<Pipe> = [], pub readonly time_to_reach: List<Int> = [] }
  // A pipe comes after its parent, so there are no loops, and every pipe leads back to the pump.
  claim every at, pipe in @pipes {
    if pipe.parent is some(parent) { parent < at }
  }

// The pipes that water passes on its way to the end of this one, listed from there to the pump.
pub spec fn path_of(pipes: [Pipe], pipe: Size) -> [Size] {
  claim every upper in result { upper <= pipe and upper < pipes.size }
  claim every upper: Size { result.count_of(upper) <= 1 }
  decreases pipe

  if pipe >= pipes.size { return [] }
  if pipes[pipe].parent is some(parent) and parent < pipe { return [pipe] + path_of(pipes, parent) }

  [pipe]
}

pub fn Network.new() -> Network { Network {} }

// Returns the new pipe's position.
pub fn Network.add(edit self, pipe: Pipe) -> Size {
  require if pipe.parent is some(parent) { parent < @pipes.size }
  claim @pipes == old @pipes + [pipe] and result == (old @pipes).size

  above = if pipe.parent is some(parent) { @time_to_reach[parent] } else { 0 }
  @time_to_reach.push(above + pipe.fill_minutes)
  @pipes.push(pipe)
  @pipes.size - 1
}

// Follows a pipe back to the pump.
pub fn Network.path(self, pipe: Size) -> List<Size> {
  require pipe < @pipes.size
  claim result == path_of(@pipes, pipe)
  claim result.first() == pipe
  claim result.last() is some(top) and @pipes[top].parent is none

  var path = List<Size>(), at = pipe
  while @pipes[at].parent is some(parent) {
    path.push(at)
    at = parent
  }

  path.push(at)
  path
}

// Whether the water for the end of one pipe has to pass through another, or is the same pipe.
pub fn Network.feeds(self, upper: Size, pipe: Size) -> Bool {
  var at = pipe
  while at > upper { at = @pipes[at].parent else return false }
  at == upper
}
