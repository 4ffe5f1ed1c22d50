// What's on the stage: the player's tube, or the master's while it's being demonstrated.
import ./bench

const pace = 160ms

// How many of the master's stretches are showing. It's none while the player is at work.
var progress: Size? = none

pub live is_watching = @progress is not none

pub live on_stage = match (@progress, bench.masters_tube) {
  (some(count), some(tube)) => tube.cut_to(count)
  else => bench.work
}

task stop_at_another_sign {
  restart on bench.chosen

  stop_watching()
}

pub action watch_master() {
  restart if running

  for count in 0..=(bench.masters_tube?.stretches.size else 0) {
    @progress = count
    await sleep(pace)
  }
}

pub fn stop_watching() {
  watch_master.stop()
  @progress = none
}
