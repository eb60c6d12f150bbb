// Girders for a Sleepwalker: a puzzle in which a man's own weight swings his path into place.
import icons { Icon }
import widgets/dialog { ConfirmDialog }
import widgets/shortcuts { Command }
import ./handling
import ./library
import ./planning { PlanningBar, PlanningPanel }
import ./progress
import ./projector
import ./refusals { RefusalNote }
import ./rules/levels { levels }
import ./sharing { LinkComplaint, Share }
import ./site_list { SiteButtons }
import ./sound
import ./stage { Stage }
import ./viewfinder { ZoomButtons }
import ./watching { WatchingBar, WatchingPanel }
import ./workshop

type Shortcut = undo | redo | put_down | back

live commands: List<Command<Shortcut>> = if projector.is_planning {
  [
    Command { id: :undo, label: "Undo", keys: "mod+z" },
    Command { id: :redo, label: "Redo", keys: "mod+shift+z" },
    Command { id: :put_down, label: "Put down what's in your hand", keys: "escape" },
  ]
} else {
  [Command { id: :back, label: "Back to the plan", keys: "escape" }]
}

fn run(shortcut: Shortcut) {
  match shortcut {
    :undo => workshop.undo_change()
    :redo => workshop.redo_change()
    :put_down => handling.let_go()
    :back => projector.stop()
  }
}

live caption = match workshop.work {
  :puzzle(_, _) if workshop.night_index is some(index) => "Night {index + 1}"
  :puzzle(_, _) => "Received night"
  :site(number, _) => "Your site {number}"
}

view Page() {
  var keys = shortcuts.Listener()

  <main
    class="game dark"
    class.watching={not projector.is_planning}
    on.keydown={if @keys.press(event, @commands) is some(it) { run(it) }}
  >
    <header>
      <h1>"Girders " <em>"for a"</em> " Sleepwalker"</h1>
      <Nights/>
      <div class="tools"><SiteButtons/><ZoomButtons/></div>
      <button
        class="icon"
        aria-label={if sound.is_muted { "Turn sound on" } else { "Turn sound off" }}
        on.click={sound.toggle()}
      >
        <Icon name={if sound.is_muted { icons.volume_x } else { icons.volume_2 }}/>
      </button>
      <LinkComplaint/>
    </header>
    <div id="site" class="site"><Stage/></div>
    <div id="bar" class="bar">
      if projector.night is some(night) { <WatchingBar night={night}/> } else { <PlanningBar/> }
      <button
        class="primary"
        on.click={if projector.is_planning { projector.start() } else { projector.stop() }}
      >
        if projector.is_planning { "Let him walk" } else { "Back to the plan" }
      </button>
    </div>
    <aside>
      <hgroup>
        <p>{@caption}</p>
        <h2>{workshop.work.title()}</h2>
      </hgroup>
      if workshop.project is some(project) { <Share key={workshop.id} project={project}/> }
      if projector.night is some(night) { <WatchingPanel night={night}/> } else { <PlanningPanel/> }
    </aside>
    <RefusalNote/>
    <ConfirmDialog/>
  </main>
}

view Nights() {
  <nav aria-label="Nights">
    for number, level in levels key level.id {
      award = progress.award(level)
      <button
        title={level.title}
        aria-label="Night {number + 1}: {level.title}{award.words}"
        aria-pressed={level.id == workshop.id}
        on.click={projector.open(library.puzzle(level))}
      >
        "{number + 1}"
        if award != :unsolved { <i class="award {award.name}">{award.mark}</i> }
      </button>
    }
  </nav>
}
