// The pipes and plots that most scenes begin with.
import server/scenarios { Reply }
import ./calls { Plot, add_grower, post_pipe }

// A trunk of 100 liters a minute, and two branches of 60 that fill in 5 minutes. Every plot below
// takes 60, so only one can water at a time. Returns the ids of the north and south branches.
fn add_fork(trunk_fill_minutes: Int) -> (Int, Int) {
  trunk = post_pipe("trunk", none, 100, trunk_fill_minutes).int_at("id")
  (post_pipe("north", trunk, 60, 5).int_at("id"), post_pipe("south", trunk, 60, 5).int_at("id"))
}

// Ana's plot is on the north branch, and Bea's on the south one. Each has its grower's name.
pub fn two_plots() -> (Plot, Plot) {
  (north, south) = add_fork(10)
  (add_grower("ana").add_plot("ana", north), add_grower("bea").add_plot("bea", south))
}

pub data Farm { tunnel: Plot, field: Plot, yard: Plot, slope: Plot }

// Three plots are on the north branch, and the slope is on the south one.
pub fn four_plots(trunk_fill_minutes: Int = 10) -> Farm {
  (north, south) = add_fork(trunk_fill_minutes)
  (ana, bea, carmen) = (add_grower("ana"), add_grower("bea"), add_grower("carmen"))
  Farm {
    tunnel: ana.add_plot("tunnel", north),
    field: bea.add_plot("field", north),
    yard: carmen.add_plot("yard", north),
    slope: bea.add_plot("slope", south),
  }
}

// The field is more urgent, and counts on the tunnel to fill its pipes.
pub data Morning { field: Reply, tunnel: Reply }

pub fn Farm.ask_for_morning(self) -> Morning {
  Morning { field: @field.ask(3_600, 7, 8, urgency: "high"), tunnel: @tunnel.ask(3_600, 6, 7) }
}
