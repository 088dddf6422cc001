-- Checks the spec's third rule before each commit. A request that hasn't been planned has no
-- outcome, and counts as wholly unmet. This is a migration, so don't edit it once it has run.
--
-- A new request isn't checked, since it has no turns or outcome until those are added and checked.
-- Looking for them would read what a plan writes, and have the plan start again.
--
-- The settings keep Postgres from scanning a table that was small when it first saw this query.
create function check_liters() returns trigger
language plpgsql set enable_seqscan = off set jit = off as $$
declare
  first_id bigint;
  second_id bigint;
begin
  if tg_table_name = 'request' then
    first_id := new.id;
  else
    first_id := old.request_id;
    second_id := new.request_id;
  end if;

  if exists (
    select from request where id in (first_id, second_id)
      and liters <> (select coalesce(sum(turn.liters), 0) from turn where request_id = request.id)
        + coalesce((select unmet_liters from outcome where request_id = request.id), liters)
  ) then
    raise 'a request''s liters wouldn''t add up';
  end if;

  return null;
end
$$;

create constraint trigger liters_add_up after update of liters on request
deferrable initially deferred for each row execute function check_liters();

create constraint trigger liters_add_up after insert or update or delete on outcome
deferrable initially deferred for each row execute function check_liters();

create constraint trigger liters_add_up after insert or update or delete on turn
deferrable initially deferred for each row execute function check_liters()
