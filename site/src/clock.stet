// When the day's clock runs. What a tick does is in progress.stet.
import ./day
import ./game { Game }

const tick = 100ms

task run_clock {
  run while day.is_on_the_clock and not day.is_paused and not day.is_over

  // Time alone never sends anyone, or takes the tower down.
  claim never uses Game.send
  claim never uses day.start_over

  loop {
    await sleep(tick)
    day.pass_time(tick)
  }
}

task pause_on_leaving {
  run while day.is_on_the_clock

  loop {
    await Window.wait_for(["blur", "visibilitychange"])
    day.pause()
  }
}
