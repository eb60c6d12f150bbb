// What's around the canvas while a night is being shown.
import icons { Icon }
import ./balances { Balances }
import ./library
import ./projector
import ./rules/levels { levels }
import ./rules/night { Night, gap_in_centimeters }
import ./words { against_par, clock, cm_to_text, explanation, headline, stride_length }
import ./workshop

pub view WatchingBar(night: Frozen<Night>) {
  if projector.is_replay {
    <ReplayControls night={night}/>
  } else if projector.is_over {
    <p role="status">{headline(night.ending)}</p>
    <button on.click={projector.replay()}>"Slow replay"</button>
  } else {
    <p role="status">
      if projector.time > F64(night.last_tick()) {
        {headline(night.ending)}
      } else if projector.is_pacing {
        "He's pacing, so the rest is shown four times as fast."
      } else {
        "Shh. He's walking."
      }
    </p>
    <button on.click={projector.skip_to_end()}>"Skip to the end"</button>
  }
}

view ReplayControls(night: Frozen<Night>) {
  live tick = projector.time.floor().to_int_clamped(0, night.last_tick())

  <div class="transport">
    <button
      class="icon"
      aria-label={if projector.is_playing { "Pause" } else { "Play" }}
      on.click={projector.play_or_pause()}
    >
      <Icon name={if projector.is_playing { icons.pause } else { icons.play }}/>
    </button>
    <span>"Slow replay"</span>
    <input
      type="range"
      aria-label="Time"
      aria-valuetext={clock(@tick)}
      min="0"
      max={night.last_tick()}
      value={@tick}
      on.input={projector.seek(value)}
    />
    <span class="clock">{clock(@tick)}</span>
  </div>
}

pub view WatchingPanel(night: Frozen<Night>) {
  <div role="status">
    if projector.is_replay or projector.is_over { <Verdict night={night}/> }
  </div>
  <Balances night={night}/>
}

view Verdict(night: Frozen<Night>) {
  <section class="verdict" class.won={night.ending == :in_bed}>
    <h3>{headline(night.ending)}</h3>
    if night.ending is :in_net(misstep) and gap_in_centimeters(misstep) is some(gap) {
      <dl>
        <div><dt>"The gap"</dt><dd>{cm_to_text(gap)}</dd></div>
        <div><dt>"His stride"</dt><dd>{stride_length()}</dd></div>
      </dl>
    }
    <p>{explanation(workshop.plan.site, night)}</p>
    if night.ending == :in_bed { <Reward/> }
  </section>
}

view Reward() {
  live bricks = workshop.plan.bricks_used()

  <p>
    match workshop.work {
      :puzzle(_, design) if design.is_borrowed => {
        "This plan was borrowed from the foreman, so it earns no star. For that, clear the site and build your own."
      }
      :puzzle(level, _) => "{against_par(@bricks, level.par())}"
      :site(
        _, _,
      ) => "You used {@bricks.with_noun("brick", "bricks")}. Your own sites earn no ticks or stars."
    }
  </p>

  index = workshop.night_index else return

  if levels.get(index + 1) is some(next) {
    <button class="primary" autofocus on.click={projector.open(library.puzzle(next))}>
      "Next night"
    </button>
  } else {
    <p>"That was the last night. Sleep well."</p>
  }
}
