-- A truncate sets off none of the triggers in check_liters.sql, and its own can't wait for the
-- commit. So this touches each request that still has a turn or an outcome, which has its liters
-- checked then. This is a migration, so don't edit it once it has run.
create function touch_planned_requests() returns trigger language plpgsql as $$
begin
  update request set liters = liters
  where id in (select request_id from turn union all select request_id from outcome);
  return null;
end
$$;

create trigger liters_add_up_after_truncate after truncate on outcome
for each statement execute function touch_planned_requests();

create trigger liters_add_up_after_truncate after truncate on turn
for each statement execute function touch_planned_requests()
