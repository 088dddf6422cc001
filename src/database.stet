// The tables, and the rules that the database itself enforces.
import sql
import server/db
import server/db_rules
import server/idempotency_sql

pub type Migrations {}

// At startup the server runs any of these that it hasn't run before. To change a table, add a step
// at the end, and never edit one that has run.
pub Migrations is db.Schema {
  steps = [
    db.app_id("57cad517d26339c3"),
    idempotency_sql.create_table,
    db.step(
      "create_account",
      """
        create table account (
          id bigserial primary key,
          name text not null unique,
          role text not null check (role in ('grower', 'technician')),
          token_hash bytea unique);
        insert into account (name, role) values ('admin', 'technician')
        """,
    ),
    db.step(
      "create_pipe",
      """
        create table pipe (
          id bigserial primary key,
          name text not null unique,
          parent_id bigint references pipe check (parent_id < id),
          depth integer not null,
          limit_lpm integer not null check (limit_lpm between 1 and 1000000),
          fill_minutes integer not null check (fill_minutes between 0 and 1440));
        create index pipe_by_parent on pipe (parent_id);
        create unique index one_pump on pipe ((true)) where parent_id is null
        """,
    ),
    db.step(
      "create_plot",
      """
        create table plot (
          id bigserial primary key,
          grower_id bigint not null references account,
          name text not null,
          pipe_id bigint not null references pipe,
          flow_lpm integer not null check (flow_lpm between 1 and 1000000),
          unique (grower_id, id),
          unique (grower_id, name));
        create index plot_by_pipe on plot (pipe_id)
        """,
    ),
    db.step(
      "create_request",
      """
        create table request (
          id bigserial primary key,
          grower_id bigint not null references account,
          plot_id bigint not null,
          day date not null,
          from_hour integer not null,
          until_hour integer not null,
          urgency text not null check (urgency in ('low', 'normal', 'high')),
          liters bigint not null check (liters > 0),
          check (0 <= from_hour and from_hour < until_hour and until_hour <= 24),
          foreign key (grower_id, plot_id) references plot (grower_id, id),
          constraint one_request_at_a_time exclude using gist (
            int8range(plot_id, plot_id, '[]') with &&,
            daterange(day, day, '[]') with &&,
            int4range(from_hour, until_hour) with &&));
        create index request_by_day on request (day, id);
        create index request_by_grower on request (grower_id, day);
        create index request_by_plot on request (plot_id)
        """,
    ),
    db.step(
      "create_schedule",
      """
        create table schedule (day date primary key, planned_at timestamptz not null);
        create table outcome (
          request_id bigint primary key references request on delete cascade,
          position integer not null,
          unmet_liters bigint not null check (unmet_liters >= 0),
          reason text check (reason in ('capacity', 'filling', 'hours')),
          pipe_id bigint references pipe,
          check ((reason is null) = (unmet_liters = 0)),
          check ((pipe_id is null) = (reason is null or reason = 'hours')));
        create index outcome_by_pipe on outcome (pipe_id);
        create table turn (
          request_id bigint not null references request on delete cascade,
          pipe_id bigint not null references pipe,
          flow_lpm integer not null check (flow_lpm > 0),
          fills_at timestamptz not null,
          starts_at timestamptz not null,
          ends_at timestamptz not null,
          liters bigint not null check (liters > 0),
          primary key (request_id, starts_at),
          check (fills_at <= starts_at and starts_at < ends_at));
        create index turn_by_pipe on turn (pipe_id)
        """,
    ),
    // A request that hasn't been planned has no outcome, and counts as wholly unmet.
    db_rules.always(
      "liters_add_up",
      "request",
      """
        liters = (select coalesce(sum(turn.liters), 0) from turn where turn.request_id = request.id)
          + coalesce((select unmet_liters from outcome where outcome.request_id = request.id), liters)
        """,
    ),
    db.step("check_schedules", check_schedules).ignorable(),
    // Orders and requests share one series of ids, which shows which of any two was made first.
    db.step(
      "create_standing_order",
      """
        create table standing_order (
          id bigint primary key default nextval('request_id_seq'),
          grower_id bigint not null,
          plot_id bigint not null,
          first_day date not null,
          last_day date not null check (last_day >= first_day),
          weekdays integer[] not null
            check (cardinality(weekdays) > 0 and weekdays <@ array[1, 2, 3, 4, 5, 6, 7]),
          skip_days date[] not null,
          from_hour integer not null,
          until_hour integer not null,
          urgency text not null check (urgency in ('low', 'normal', 'high')),
          liters bigint not null check (liters > 0),
          check (0 <= from_hour and from_hour < until_hour and until_hour <= 24),
          foreign key (grower_id, plot_id) references plot (grower_id, id));
        create index standing_order_by_grower on standing_order (grower_id, id);
        create index standing_order_by_plot on standing_order (plot_id)
        """,
    ),
    db.step(
      "create_spent_chance",
      """
        create table spent_chance (
          order_id bigint not null references standing_order on delete cascade,
          day date not null,
          primary key (order_id, day))
        """,
    ),
    // This isn't a foreign key, since a request keeps it after its order is deleted.
    db.step("add_request_order_id", "alter table request add column order_id bigint"),
    // `trimmed_at` is the time of a day's last cut. It's checked from then on, as if it had been
    // planned again.
    db.step(
      "check_trimmed_schedules",
      """
        alter table schedule add column trimmed_at timestamptz;
        create or replace function check_plan() returns trigger language plpgsql as $$
        begin
          perform check_day(new.day,
            date_trunc('minute', greatest(new.planned_at, new.trimmed_at)) + interval '2 minutes');
          return null;
        end
        $$
        """,
    ).ignorable(),
    // The planned watering that a request's grower has given up, which `liters` no longer has.
    db.step(
      "add_request_cut_liters",
      "alter table request add column cut_liters bigint not null default 0 check (cut_liters >= 0)",
    ),
    // The same rule, in a form that doesn't have new requests conflict with a plan.
    db.step("check_liters", check_liters).ignorable(),
    db_rules.drop("liters_add_up").ignorable(),
    db.step("check_truncates", check_truncates).ignorable(),
  ]
}

const check_schedules: Sql = embed "check_schedules.sql"
const check_liters: Sql = embed "check_liters.sql"
const check_truncates: Sql = embed "check_truncates.sql"
