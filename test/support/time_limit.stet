// Stops a script whose work has become far slower than it should be.

pub type TimeLimit { name: Text, limit: Duration, began: MonotonicTime }

pub fn TimeLimit.start(name: Str, limit: Duration) -> TimeLimit {
  TimeLimit { name, limit, began: Clock.monotonic() }
}

pub fn TimeLimit.spent(self) -> Duration { Clock.monotonic() - @began }

// Call it in a long loop as well as at the end, so that slow work is stopped early.
pub fn TimeLimit.check(self) {
  if @spent() > @limit {
    panic("{@name} is over its limit of {@limit}, after {@spent()}")
  }
}
