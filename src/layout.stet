// Reads the recorded pipes as a network.
import sql { Row }
import server/db { Tx }
import ./access
import ./network { FillMinutes, Flow, Network, Pipe }

// The database knows a pipe by its id, and the network by its position.
pub type Layout {
  pub readonly network: Network,
  pub readonly ids: List<Int>,
  pub readonly names: List<Text>,
}
  claim every later in 0..@ids.size {
    every earlier in 0..later { @ids[earlier] < @ids[later] }
  }

pub fn Layout.position(self, id: Int) -> Size {
  claim @ids.get(result) == id

  at = @ids.partition_point(other => other < id)
  if @ids.get(at) != id { panic("a pipe is recorded before whatever refers to it") }
  at
}

pub fn Layout.feeds(self, upper_id: Int, pipe_id: Int) -> Bool {
  @network.feeds(@position(upper_id), @position(pipe_id))
}

data PipeRow is Row {
  id: Int,
  name: Text,
  parent_id: Int?,
  limit_lpm: Flow,
  fill_minutes: FillMinutes,
}

pub fn read(edit tx: Tx) -> Layout {
  var tree = Layout { network: Network(), ids: [], names: [] }
  for pipe in tx.all<PipeRow>("select * from {access.pipes()} order by id") {
    if tree.ids.last() is some(last) and last >= pipe.id { panic("pipes are read in order") }
    parent = pipe.parent_id.map(id => tree.position(id))
    _ = tree.network.add(Pipe { parent, limit: pipe.limit_lpm, fill_minutes: pipe.fill_minutes })
    tree.ids.push(pipe.id)
    tree.names.push(pipe.name)
  }

  tree
}
