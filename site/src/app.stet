// Girders for a Sleepwalker: a puzzle in which a man's own weight swings his path into place.
import widgets/shortcuts { Command }
import ./planning { PlanningBar, PlanningPanel }
import ./rules/levels { levels }
import ./stage { Stage }
import ./workshop

type Shortcut = undo | redo | escape

live commands = [
  Command { id: Shortcut.undo, label: "Undo", keys: "mod+z" },
  Command { id: Shortcut.redo, label: "Redo", keys: "mod+shift+z" },
  Command { id: Shortcut.escape, label: "Put down what's in your hand", keys: "escape" },
]

fn run(shortcut: Shortcut) {
  match shortcut {
    :undo => workshop.undo_change()
    :redo => workshop.redo_change()
    :escape => workshop.let_go()
  }
}

view Page() {
  var keys = shortcuts.Listener()

  <main class="game dark" on.keydown={if @keys.press(event, @commands) is some(it) { run(it) }}>
    <header>
      <h1>"Girders " <em>"for a"</em> " Sleepwalker"</h1>
      <Nights/>
    </header>
    <div class="site"><Stage/></div>
    <div class="bar"><PlanningBar/></div>
    <aside>
      <hgroup>
        <p>"Night {workshop.level_number + 1}"</p>
        <h2>{workshop.level.title}</h2>
      </hgroup>
      <PlanningPanel/>
    </aside>
  </main>
}

view Nights() {
  <nav aria-label="Nights">
    for number, level in levels key level.id {
      <button
        aria-label="Night {number + 1}: {level.title}"
        aria-pressed={number == workshop.level_number}
        on.click={workshop.open_level(number)}
      >
        "{number + 1}"
      </button>
    }
  </nav>
}
