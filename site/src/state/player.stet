// Plays the cycle over and over.
import ./outcomes
import ./workspace

pub var is_playing = false
pub var speed = 5

// In tenths of a second. It's none until the cycle is first played.
var clock: F64? = none

// A move can shorten the cycle to less than the clock reads, which then starts over.
pub live time: F64? = if @clock is some(now) and outcomes.current is :planned(found) {
  if now < F64(found.ordinary.cycle.time) { now } else { 0.0 }
} else {
  none
}

pub fn toggle() {
  @is_playing = not @is_playing
  @clock = @clock else 0.0
}

pub fn set_speed(chosen: Int) { @speed = chosen }

pub fn pause_at(tenths: Int) {
  @is_playing = false
  @clock = F64(tenths)
}

task play {
  run while @is_playing and workspace.screen != :sheet

  var last_frame = await Window.next_frame()
  loop {
    now = await Window.next_frame()

    // A hidden tab gets no frames, so the gap is limited.
    milliseconds = min(now - last_frame, 250.0)
    last_frame = now
    @clock = (@time else 0.0) + milliseconds / 100.0 * F64(@speed)
  }
}
