// The night that's being shown, and how far it has got.
import ./rules/film { end_time, prelude }
import ./rules/night { Night, play_night }
import ./rules/walker { ticks_per_second }
import ./workshop

// This is none while the player is planning.
pub var night: Frozen<Night>? = none
pub var time = 0.0
pub var is_playing = false

pub live is_planning = @night is none
pub live is_over = @night is some(it) and @time >= end_time(it)

pub fn start() {
  workshop.let_go()
  @night = Frozen.of(play_night(workshop.plan))
  @time = -prelude
  @is_playing = true
}

pub fn stop() {
  @night = none
  @is_playing = false
}

// Moves the film on, as far as its end.
pub fn advance(ticks: F64) {
  showing = @night else return
  @time = min(@time + ticks, end_time(showing))
  if @time == end_time(showing) { @is_playing = false }
}

pub fn skip_to_end() { advance(F64.infinity()) }

task roll {
  run while @is_playing

  var last_frame = await Window.next_frame()
  loop {
    now = await Window.next_frame()

    // A hidden tab gets no frames, so a long gap counts as a short one.
    advance(min(now - last_frame, 250.0) / 1000.0 * F64(ticks_per_second))
    last_frame = now
  }
}
