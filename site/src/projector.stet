// The night that's being shown, and how far it has got.
import ./carrying
import ./refusals
import ./rules/cues { cues_between }
import ./rules/film { end_time, prelude }
import ./rules/night { Night, play_night }
import ./rules/pacing { pacing_start, time_after }
import ./rules/replay { replay_speed, replay_start }
import ./rules/walker { ticks_per_second }
import ./rules/work { Work }
import ./sound
import ./viewfinder
import ./workshop

// This is none while the player is planning.
pub var night: Frozen<Night>? = none
pub var time = 0.0
pub var is_playing = false

// A night is first shown at its true speed. Its slow replay stops at his last step.
pub var is_replay = false

pub live is_planning = @night is none

live stop_time = match @night {
  some(it) => if @is_replay { F64(it.last_tick()) } else { end_time(it) }
  none => F64.infinity()
}

pub live is_over = @time >= @stop_time

live pacing_from = if @night is some(it) { pacing_start(workshop.plan.site, it) } else { none }
pub live is_pacing = @pacing_from is some(tick) and @time >= F64(tick)

pub fn start() {
  carrying.put_back()
  refusals.forget_change()
  viewfinder.leave_plan()
  sound.wake()
  @night = Frozen.of(play_night(workshop.plan))
  @time = -prelude
  @is_playing = true
}

pub fn stop() {
  viewfinder.return_to_plan()
  @night = none
  @is_playing = false
  @is_replay = false
}

pub fn open(take work: Work) {
  stop()
  workshop.open(work)
}

// A night is drawn and scored from the plan, so another tab's change has to wait for it.
task follow_other_tabs {
  run while @is_planning
  restart on workshop.saved_work

  workshop.catch_up()
}

pub fn replay() {
  showing = @night else return
  @time = F64(replay_start(showing))
  @is_replay = true
  @is_playing = true
}

pub fn play_or_pause() {
  if @is_over { replay() } else { @is_playing = not @is_playing }
}

pub fn seek(tick: Int) {
  @time = F64(tick)
  @is_playing = false
}

pub fn skip_to_end() { advance_to(F64.infinity()) }

// Moves the film on, as far as its end. A win counts once he's at the bed, and a fall goes straight
// into its replay.
fn advance_to(wanted: F64) {
  showing = copy @night else return
  (before, last_step) = (@time, F64(showing.last_tick()))
  @time = min(wanted, @stop_time)
  if showing.ending == :in_bed and before <= last_step < @time { workshop.note_win() }

  if not @is_over { return }
  if showing.ending is :in_net(_) and not @is_replay { replay() } else { @is_playing = false }
}

fn play_sounds(until: F64) {
  showing = @night else return
  for cue in cues_between(showing, @time, until) { sound.play(cue) }
}

task roll {
  run while @is_playing

  var last_frame = await Window.next_frame()
  loop {
    now = await Window.next_frame()

    // A hidden tab gets no frames, so a long gap counts as a short one.
    ticks = min(now - last_frame, 250.0) / 1000.0 * F64(ticks_per_second)
    next = if @is_replay {
      @time + ticks * replay_speed
    } else {
      time_after(@time, ticks, @pacing_from)
    }

    if not @is_replay { play_sounds(next) }
    advance_to(next)
    last_frame = now
  }
}
