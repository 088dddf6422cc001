// When a change to a schedule reaches the valves. check_schedules.sql has the same rule, and still
// gives its old name, since a migration can't be edited.

// A call that plans has to end in this time, so that its plan is saved before `takes_effect`.
pub const time_limit = 60s

// A change that's made now takes effect at a whole minute that's over 60 seconds away,
// so whatever works them has time to hear of it.
pub fn takes_effect(now: Moment) -> Moment {
  claim result.micros() % 60_000_000 == 0
  claim if now >= Moment.epoch() { time_limit < result - now <= 120s }

  Moment.from_seconds((now.seconds() / 60 + 2) * 60)
}
