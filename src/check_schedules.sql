-- Checks the spec's first two rules in the saved rows, before each commit that plans a day,
-- tightens a pipe or changes a plot. These aren't from db_rules, since a rule that reads the requests
-- has growers take turns to add them. This is a migration, so don't edit it once it has run.

create function turns_on(checked_day date) returns setof turn
language sql stable set enable_nestloop = on as $$
  select * from turn where request_id = any(array(select id from request where day = checked_day))
$$;

-- Each pipe passes its changes of flow on to its parent, so this takes one step for each pipe and
-- minute. A recursive query took several seconds on a deep tree.
create function has_overload(checked_day date, since timestamptz) returns boolean
language plpgsql stable as $$
declare
  ids bigint[] := array(select id from pipe order by id);
  first_at timestamptz := (select min(fills_at) from turns_on(checked_day));
  first_checked bigint := extract(epoch from since - first_at) / 60 + 1;
  changes bigint[] := array_fill(0::bigint, array[cardinality(ids), 25 * 60 + 1]);
  item record;
  flow bigint;
begin
  for item in
    select array_position(ids, pipe_id) as pipe, flow_lpm,
      extract(epoch from fills_at - first_at)::int / 60 + 1 as opens,
      extract(epoch from ends_at - first_at)::int / 60 + 1 as ends
    from turns_on(checked_day)
  loop
    changes[item.pipe][item.opens] := changes[item.pipe][item.opens] + item.flow_lpm;
    changes[item.pipe][item.ends] := changes[item.pipe][item.ends] - item.flow_lpm;
  end loop;

  for item in
    select array_position(ids, id) as pipe, array_position(ids, parent_id) as parent, limit_lpm
    from pipe order by id desc
  loop
    flow := 0;
    for minute in 1..25 * 60 loop
      continue when changes[item.pipe][minute] = 0 and minute <> first_checked;
      flow := flow + changes[item.pipe][minute];
      if flow > item.limit_lpm and minute >= first_checked then
        return true;
      end if;

      continue when item.parent is null;
      changes[item.parent][minute] := changes[item.parent][minute] + changes[item.pipe][minute];
    end loop;
  end loop;

  return false;
end
$$;

-- This goes up from each turn's plot, adding filling times, until it meets a pipe that was watering
-- in the minute before the turn opened.
--
-- A day's turns are new when they're checked, so Postgres can't tell how many there are. The
-- settings keep it from choosing a slow way to join them.
create function has_dry_start(checked_day date, since timestamptz) returns boolean
language sql stable set jit = off set enable_nestloop = off as $$
  with recursive watering (pipe_id, during) as (
    select pipe_id, tstzrange(starts_at, ends_at, '(]') from turns_on(checked_day)
    union all
    select parent_id, unnest(range_agg(during))
    from (
      select pipe.parent_id, watering.during
      from watering join pipe on pipe.id = watering.pipe_id) below
    group by parent_id),
  used as materialized (
    select pipe.id, pipe.parent_id, pipe.fill_minutes, range_agg(during) as full_during
    from watering join pipe on pipe.id = watering.pipe_id group by pipe.id),
  filling (fills_at, starts_at, pipe_id, minutes) as (
    select fills_at, starts_at, pipe_id, 0 from turns_on(checked_day) where ends_at > since
    union all
    select fills_at, starts_at, used.parent_id, minutes + used.fill_minutes
    from filling join used on used.id = filling.pipe_id
    where not used.full_during @> fills_at)
  select count(*) > 0 from filling where fills_at + minutes * interval '1 minute' > starts_at
$$;

-- What's over by `since` ran by the limits and filling times of its own time. A plain `raise` gets
-- the caller a 500, where a `check_violation` would blame them with a 400.
create function check_day(checked_day date, since timestamptz) returns void
language plpgsql as $$
begin
  if has_overload(checked_day, since) then
    raise 'a pipe would be over its limit';
  end if;

  if has_dry_start(checked_day, since) then
    raise 'a plot would be watered before its pipes are full';
  end if;
end
$$;

-- Each plan writes its day's schedule row, and takes over as `planning.takes_effect` says.
create function check_plan() returns trigger language plpgsql as $$
begin
  perform check_day(new.day, date_trunc('minute', new.planned_at) + interval '2 minutes');
  return null;
end
$$;

create constraint trigger plan_is_safe after insert or update on schedule
deferrable initially deferred for each row execute function check_plan();

-- This catches a day that should have been planned again, and wasn't. The old figures hold for up
-- to two minutes. The other three allow for the server's clock being ahead of the database's.
create function check_tighter_pipe() returns trigger language plpgsql as $$
begin
  perform check_day(day, now() + interval '5 minutes') from schedule
  where day >= current_date - 1
    and xmin <> pg_current_xact_id()::xid;  -- `check_plan` has those that this transaction planned.
  return null;
end
$$;

create constraint trigger tighter_pipe_is_safe after update on pipe
deferrable initially deferred for each row
when (new.limit_lpm < old.limit_lpm or new.fill_minutes > old.fill_minutes)
execute function check_tighter_pipe();

-- The checks above go by a turn's pipe and flow, so those have to stay its plot's.
create function check_changed_plot() returns trigger language plpgsql as $$
begin
  if exists (
    select from request join turn on turn.request_id = request.id
    where request.plot_id = new.id and turn.ends_at > now() + interval '5 minutes'
      and (turn.pipe_id, turn.flow_lpm) <> (new.pipe_id, new.flow_lpm)
  ) then
    raise 'a turn would keep its plot''s old pipe or flow';
  end if;

  return null;
end
$$;

create constraint trigger turns_follow_plot after update on plot
deferrable initially deferred for each row execute function check_changed_plot()
