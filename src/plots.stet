// Technicians record whose each plot is, which pipe it hangs from, and the flow that it takes.
import error
import json { Json }
import sql { Row }
import server/db { Page, Tx }
import server/http { Created }
import server/row
import server/row_ids { Id }
import server/verbs { Verbs }
import ./access { Caller, Grower, Plots, Role, Technician, User }
import ./accounts { Name }
import ./network { Flow }
import ./paging { Paging }
import ./pipes
import ./replanning
import ./schedules

pub fn add_routes(edit router: http.Router<Caller>) {
  router.read("GET /plots", list_plots)
  router.change("POST /plots", add_plot)
  router.change("DELETE /plots/:id", remove_plot)
  router.with(schedules.whole_day, group => group.change("PATCH /plots/:id", change_plot))
}

// This bounds the time and the memory that planning a day takes.
const max_plots = 1_000

data Plot is Json, Row { id: Id<Plots>, name: Text, grower_id: Int, pipe_id: Int, flow_lpm: Flow }

fn list_plots(user: User, paging: Paging) -> Page<Plot> {
  db.page<Plot>(access.visible_plots(user), "id", paging.page())
}

// Fails with 404 unless the plot is the grower's.
pub fn own_flow(grower: Grower, edit tx: Tx, id: Int) -> Int {
  error.found(tx.one<Int>("select flow_lpm from {access.own_plots(grower)} where id = {id}"))
}

// A change to a plot may plan for many seconds. It would have to start again if a request were
// checked against the old flow meanwhile, so that request waits for it.
pub fn wait_for_changes(edit tx: Tx, id: Int) {
  tx.execute("select pg_advisory_xact_lock_shared(hashtext('plot ' || {id}::bigint))")
}

fn hold_new_requests(edit tx: Tx, id: Int) {
  tx.execute("select pg_advisory_xact_lock(hashtext('plot ' || {id}::bigint))")
}

data NewPlot is Json { name: Name, grower_id: Int, pipe_id: Int, flow_lpm: Flow }

fn add_plot(technician: Technician, edit tx: Tx, new: NewPlot) -> Created<Plot> {
  plots = access.all_plots(technician)
  if row.required(tx.one<Int>("select count(*) from {plots}")) >= max_plots {
    fail error.conflict("there are too many plots", code: "too_many_plots")
  }

  role = tx.one<Role>("select role from {access.accounts(technician)} where id = {new.grower_id}")
  if role != :grower {
    fail error.new(422, "there's no such grower", code: "unknown_grower")
  }

  pipes.check_exists(edit tx, new.pipe_id)

  added = tx.execute_one<Plot>("""
    insert into {plots} (name, grower_id, pipe_id, flow_lpm)
    values ({new.name}, {new.grower_id}, {new.pipe_id}, {new.flow_lpm})
    on conflict (grower_id, name) do nothing returning *
    """)
  Created(added else fail name_taken())
}

fn name_taken() -> error.Error {
  error.conflict("the grower has a plot of that name", code: "name_taken")
}

data Settings is Json, Row { name: Name, pipe_id: Int, flow_lpm: Flow }
data Editable is Row { id: Int, settings: Settings }

// The plot's requests were fitted to its pipe and its flow, so a change to either plans their days
// again.
fn change_plot(technician: Technician, edit tx: Tx, id: Int, patch: http.Patch<Settings>) -> Plot {
  hold_new_requests(edit tx, id)
  plots = access.all_plots(technician)
  before = error.found(tx.find<Editable>(plots, id))
  settings = patch.applied_to(before.settings)
  pipes.check_exists(edit tx, settings.pipe_id)
  namesake = tx.one<Int>("""
    select id from {plots} where name = {settings.name} and id <> {id}
      and grower_id = (select grower_id from {plots} where id = {id})
    """)
  if namesake is not none { fail name_taken() }

  tx.save(plots, before, Editable { id, settings })

  if settings.pipe_id != before.settings.pipe_id or settings.flow_lpm != before.settings.flow_lpm {
    replanning.after_changed_plot(technician, edit tx, id)
  }

  row.required(tx.find<Plot>(plots, id))
}

// A foreign key refuses this with 409 if the plot has any requests or orders.
fn remove_plot(technician: Technician, edit tx: Tx, id: Int) {
  tx.must_change("delete from {access.all_plots(technician)} where id = {id}")
}
