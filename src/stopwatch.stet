// A rehearsal's own time. It follows the machine's clock forward, and never back, since that would
// bring superseded figures back with it.
import error
import server/store

pub type Stage = ready | running | finished

pub type Stopwatch {
  pub readonly stage: Stage = :ready,
  pub readonly elapsed: Duration = 0s,
  // the machine's time when `elapsed` was last brought up to date
  read_at: Moment = Moment.epoch(),
}

pub Stopwatch is store.Row

pub fn Stopwatch.new() -> Stopwatch { Stopwatch {} }

pub fn Stopwatch.time_at(self, now: Moment) -> Duration {
  claim result >= @elapsed

  if @stage is :running and now > @read_at { @elapsed + (now - @read_at) } else { @elapsed }
}

// Brings `elapsed` up to date, and starts the stopwatch if it hasn't started.
pub fn Stopwatch.run(edit self, now: Moment) {
  claim @elapsed >= old @elapsed
  claim if old @stage is :finished { fails } else { succeeds and @stage is :running }

  if @stage is :finished {
    fail error.conflict("the rehearsal has finished", code: "finished")
  }

  @elapsed = @time_at(now)
  @read_at = now
  @stage = :running
}

pub fn Stopwatch.finish(edit self, now: Moment) {
  claim @elapsed >= old @elapsed

  @require_started()
  @elapsed = @time_at(now)
  @stage = :finished
}

pub fn Stopwatch.require_started(self) {
  if @stage is :ready {
    fail error.conflict("the rehearsal hasn't started", code: "not_started")
  }
}

test "it goes on from where it was when the clock is set back, and stops for good" {
  noon = Moment.from_seconds(43_200)
  var stopwatch = Stopwatch()
  expect stopwatch.time_at(noon) == 0s
  expect stopwatch.finish(noon) fails error.Error { status: 409, .. }

  stopwatch.run(noon)
  stopwatch.run(noon + 10s)
  stopwatch.run(noon - 1h)
  expect stopwatch.elapsed == 10s and stopwatch.time_at(noon - 1h + 5s) == 15s

  for _ in 0..2 { stopwatch.finish(noon - 1h + 7s) }
  expect stopwatch.time_at(noon + 1h) == 17s
  expect stopwatch.run(noon + 1h) fails error.Error { status: 409, .. }
}
