// Where a car is going, and how its driver means to get there.
import ../land/towns { Town }
import ./planner { Plan, Stage }

// Why a driver ends a leg early.
pub type Trouble = wind | oasis_erased

// `stage` is the one that's being driven, or that comes next if the car has stopped. The plan was
// made at the tick `planned_at`. One that was made at home has `seconds_saved`, as against the best
// plan that fills right up at every stop. One that was made on pulling in early has the `trouble`
// that led to it.
pub data Trip {
  from: Town,
  to: Town,
  plan: Plan,
  planned_at: Size,
  stage: Size = 0,
  has_turned_back: Bool = false,
  seconds_saved: Int? = none,
  trouble: Trouble? = none,
}

pub fn Trip.destination(self) -> Town {
  if @has_turned_back { @from } else { @to }
}

pub fn Trip.stages_left(self) -> [Stage] { @plan.stages[@stage..] }

pub fn Trip.replan(edit self, take plan: Plan, now: Size, trouble: Trouble?) {
  (@plan, @planned_at, @stage, @seconds_saved, @trouble) = (plan, now, 0, none, trouble)
}
