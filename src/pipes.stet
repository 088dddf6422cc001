// Technicians record the tree of pipes, and everyone may read it.
import error
import json { Json }
import sql { Row }
import server/db { Page, Tx }
import server/http { Created, SignedIn }
import server/row
import server/row_ids { Id }
import server/verbs { Verbs }
import ./access { Caller, Pipes, Technician }
import ./accounts { Name }
import ./network { FillMinutes, Flow }
import ./paging { Paging }
import ./replanning
import ./schedules

pub fn add_routes(edit router: http.Router<Caller>) {
  router.read("GET /pipes", list_pipes)
  router.change("POST /pipes", add_pipe)
  router.change("DELETE /pipes/:id", remove_pipe)
  router.with(schedules.whole_day, group => group.change("PATCH /pipes/:id", change_pipe))
}

// These bound the time and the memory that planning a day takes.
const max_pipes = 2_000
const max_depth = 64

data Pipe is Row {
  id: Id<Pipes>,
  name: Text,
  parent_id: Int?,
  limit_lpm: Flow,
  fill_minutes: FillMinutes,
}

Pipe is Json { writes_null = true }

fn list_pipes(_: SignedIn<Caller>, paging: Paging) -> Page<Pipe> {
  db.page<Pipe>(access.pipes(), "id", paging.page())
}

data NewPipe is Json { name: Name, parent_id: Int?, limit_lpm: Flow, fill_minutes: FillMinutes }

fn add_pipe(technician: Technician, edit tx: Tx, new: NewPipe) -> Created<Pipe> {
  pipes = access.editable_pipes(technician)
  if row.required(tx.one<Int>("select count(*) from {pipes}")) >= max_pipes {
    fail error.conflict("there are too many pipes", code: "too_many_pipes")
  }

  depth = depth_below(technician, edit tx, new.parent_id)
  added = tx.execute_one<Pipe>("""
    insert into {pipes} (name, parent_id, depth, limit_lpm, fill_minutes)
    values ({new.name}, {new.parent_id}, {depth}, {new.limit_lpm}, {new.fill_minutes})
    on conflict (name) do nothing returning *
    """)
  Created(added else fail name_taken())
}

fn name_taken() -> error.Error {
  error.conflict("another pipe has that name", code: "name_taken")
}

// Returns how many pipes would lie between the pump and the end of a new one.
fn depth_below(technician: Technician, edit tx: Tx, parent_id: Int?) -> Int {
  pipes = access.editable_pipes(technician)
  parent = parent_id else {
    if tx.one<Int>("select id from {pipes} where parent_id is null") is none { return 1 }
    fail error.conflict("only one pipe leaves the pump, so give a parent_id", code: "needs_parent")
  }

  depth = tx.one<Int>("select depth from {pipes} where id = {parent}") else fail unknown_pipe()
  if depth >= max_depth {
    fail error.conflict("the branch is too deep", code: "too_deep")
  }

  depth + 1
}

pub fn check_exists(edit tx: Tx, id: Int) {
  if tx.one<Int>("select id from {access.pipes()} where id = {id}") is none { fail unknown_pipe() }
}

fn unknown_pipe() -> error.Error { error.new(422, "there's no such pipe", code: "unknown_pipe") }

data Settings is Json, Row { name: Name, limit_lpm: Flow, fill_minutes: FillMinutes }
data Editable is Row { id: Int, settings: Settings }

// A lower limit or a longer filling time could make the turns below the pipe unsafe, so their days
// are planned again in the same transaction.
fn change_pipe(technician: Technician, edit tx: Tx, id: Int, patch: http.Patch<Settings>) -> Pipe {
  pipes = access.editable_pipes(technician)
  before = error.found(tx.find<Editable>(pipes, id))
  settings = patch.applied_to(before.settings)
  if tx.one<Int>("select id from {pipes} where name = {settings.name} and id <> {id}") is not none {
    fail name_taken()
  }

  tx.save(pipes, before, Editable { id, settings })

  is_slower = settings.fill_minutes > before.settings.fill_minutes
  if is_slower or settings.limit_lpm < before.settings.limit_lpm {
    replanning.after_tighter_pipe(technician, edit tx, id, is_slower)
  }

  row.required(tx.find<Pipe>(pipes, id))
}

// A foreign key refuses this with 409 if anything still refers to the pipe.
fn remove_pipe(technician: Technician, edit tx: Tx, id: Int) {
  tx.must_change("delete from {access.editable_pipes(technician)} where id = {id}")
}
