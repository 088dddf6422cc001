// What a caller is shown of a request: what was asked for, its turns, and what limited it.
import format
import json { Json }
import sql { Row }
import time { Date }
import server/db { Tx }
import server/row_ids
import ./access { Visible }
import ./calendar { Hour }
import ./ranking { Urgency }
import ./timetable { Liters }

pub data Request is Row {
  id: Int,
  grower_id: Int,
  plot_id: Int,
  day: Date,
  from_hour: Hour,
  until_hour: Hour,
  urgency: Urgency,
  liters: Liters,
  order_id: Int?,  // none if it was typed
}

pub Request is Json { writes_null = true }

pub type Reason = capacity | filling | hours
pub Reason is Json
pub Reason is Row

type Status = pending | met | partial | unmet

data LimitedBy { reason: Reason, pipe_id: Int?, pipe_name: Text? }
LimitedBy is Json { writes_null = true }

data Turn is Json { fills_at: Text, starts_at: Text, ends_at: Text, liters: Liters }

pub data Report {
  request: format.Flat<Request>,
  status: Status,
  scheduled_liters: Liters,
  unmet_liters: Liters,
  limited_by: LimitedBy?,
  turns: List<Turn>,
}

pub Report is Json { writes_null = true }

// Its only text is times and a pipe's name, which a repeat may show even if the pipe's been
// deleted.
pub Report is row_ids.Searchable { skip limited_by, turns }

data OutcomeRow is Row {
  request_id: Int,
  unmet_liters: Liters,
  reason: Reason?,
  pipe_id: Int?,
  pipe_name: Text?,
}

data TurnRow is Row {
  request_id: Int,
  fills_at: Moment,
  starts_at: Moment,
  ends_at: Moment,
  liters: Liters,
}

fn report(request: Request, outcome: OutcomeRow?, turns: [TurnRow]) -> Report {
  unmet_liters = outcome?.unmet_liters else request.liters
  status: Status = if outcome is none {
    :pending
  } else if unmet_liters == 0 {
    :met
  } else if turns.is_empty() {
    :unmet
  } else {
    :partial
  }

  Report {
    request: format.Flat(request),
    status,
    scheduled_liters: turns.sum(turn => turn.liters),
    unmet_liters,
    limited_by: outcome?.limited_by(),
    turns: turns.map(turn => Turn {
      fills_at: calendar.show(turn.fills_at),
      starts_at: calendar.show(turn.starts_at),
      ends_at: calendar.show(turn.ends_at),
      liters: turn.liters,
    }),
  }
}

fn OutcomeRow.limited_by(self) -> LimitedBy? {
  LimitedBy { reason: try @reason, pipe_id: @pipe_id, pipe_name: @pipe_name }
}

// Reports on some requests, which were read from `rows`.
pub fn read(edit tx: Tx, rows: Visible, requests: [Request]) -> List<Report> {
  ids = requests.map(request => request.id)
  outcome_rows = tx.all<OutcomeRow>("""
    select outcome.*, pipe.name as pipe_name
    from {rows.outcomes} left join {access.pipes()} on pipe.id = outcome.pipe_id
    where outcome.request_id = any({ids})
    """)
  turn_rows =
    tx.all<TurnRow>("select * from {rows.turns} where request_id = any({ids}) order by starts_at")

  outcomes = Map.of(outcome_rows, outcome => (outcome.request_id, outcome))
  turns = turn_rows.group_by(turn => turn.request_id)
  requests.map(request => report(request, outcomes.get(request.id), turns.get(request.id) else []))
}
