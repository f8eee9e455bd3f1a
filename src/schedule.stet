// Divides a contract into cycles, each of which has its own holding fee.
import time { Date }

// Days are counted from January 1, 1970.
pub type Day = time.DayNumber

pub fn date_of(day: Day) -> Date {
  claim result.day_number() == day

  Date.from_day_number(day)
}

// Cycles are numbered from 1, as they are on a pay stub. The last one may be cut short.
pub data Schedule { first_day: Day, last_day: Day, cycle_days: Int, grace_days: Int }
  where first_day <= last_day, 0 <= grace_days < cycle_days

pub fn Schedule.covers(self, day: Day) -> Bool { @first_day <= day <= @last_day }

pub fn Schedule.cycle_count(self) -> Int { (@last_day - @first_day) / @cycle_days + 1 }

pub fn Schedule.has_cycle(self, cycle: Int) -> Bool { 1 <= cycle <= @cycle_count() }

// Says whether two schedules differ only in their last days.
pub spec fn Schedule.has_calendar_of(self, other: Schedule) -> Bool {
  @first_day == other.first_day
    and @cycle_days == other.cycle_days
    and @grace_days == other.grace_days
}

// Returns the cycle that a day is in.
pub fn Schedule.cycle_on(self, day: Day) -> Int {
  require @covers(day)

  // Each day of the contract is in exactly one cycle.
  claim @has_cycle(result) and @start_of(result) <= day <= @end_of(result)
  claim every cycle in 1..=@cycle_count() {
    if cycle < result { @end_of(cycle) < day } else if cycle > result { day < @start_of(cycle) }
  }

  (day - @first_day) / @cycle_days + 1
}

// Counts the cycles that are over before this day.
pub fn Schedule.cycles_ended_before(self, day: Day) -> Int {
  claim 0 <= result <= @cycle_count()
  claim every cycle in 1..=@cycle_count() { (cycle <= result) == (@end_of(cycle) < day) }

  if day < @first_day { return 0 }
  if day > @last_day { @cycle_count() } else { @cycle_on(day) - 1 }
}

// Counts the cycles that start on or before this day.
pub fn Schedule.cycles_started_by(self, day: Day) -> Int {
  claim 0 <= result <= @cycle_count()
  claim every cycle in 1..=@cycle_count() { (cycle <= result) == (@start_of(cycle) <= day) }

  if day < @first_day { 0 } else { @cycle_on(min(day, @last_day)) }
}

// Counts the cycles that start before this day.
pub fn Schedule.cycles_started_before(self, day: Day) -> Int {
  claim 0 <= result <= @cycle_count()
  claim every cycle in 1..=@cycle_count() { (cycle <= result) == (@start_of(cycle) < day) }

  if day <= @first_day { 0 } else { @cycles_started_by(day - 1) }
}

// Counts the cycles whose deadlines are on or before this day.
pub fn Schedule.cycles_due_by(self, day: Day) -> Int {
  claim 0 <= result <= @cycle_count()
  claim every cycle in 1..=@cycle_count() { (cycle <= result) == (@deadline_of(cycle) <= day) }

  // The contract's end cuts the last cycle's grace short.
  if day >= @last_day { return @cycle_count() }
  if day - @first_day < @grace_days { 0 } else { @cycles_started_by(day - @grace_days) }
}

pub fn Schedule.start_of(self, cycle: Int) -> Day {
  require @has_cycle(cycle)

  claim @covers(result)

  @first_day + (cycle - 1) * @cycle_days
}

pub fn Schedule.end_of(self, cycle: Int) -> Day {
  require @has_cycle(cycle)

  claim result == if cycle == @cycle_count() { @last_day } else { @start_of(cycle + 1) - 1 }

  @days_into(cycle, @cycle_days - 1)
}

// Returns the last day on which a cycle's holding fee is on time.
pub fn Schedule.deadline_of(self, cycle: Int) -> Day {
  require @has_cycle(cycle)

  claim result == min(@start_of(cycle) + @grace_days, @last_day)
  claim @start_of(cycle) <= result <= @end_of(cycle)

  @days_into(cycle, @grace_days)
}

// The other modules' claims all use this calendar, so here it's tied to the contract's own terms.
pub proof fn cycles_have_their_length(schedule: Schedule, cycle: Int) {
  require schedule.has_cycle(cycle)

  spec days = schedule.end_of(cycle) - schedule.start_of(cycle) + 1
  claim schedule.start_of(1) == schedule.first_day
  claim if cycle < schedule.cycle_count() {
    days == schedule.cycle_days
  } else {
    1 <= days <= schedule.cycle_days
  }
}

// Counts on from the start of a cycle, and stops at the end of the contract.
fn Schedule.days_into(self, cycle: Int, days: Int) -> Day {
  start = @start_of(cycle)
  start + min(days, @last_day - start)
}
