// The time, for screens that may be left open for hours.
pub var now = Clock.now()

// A phone's timers stop while it sleeps, so this looks often, to be right soon after it wakes.
task keep_time {
  loop {
    await sleep(1s)
    @now = Clock.now()
  }
}
