// Girders for a Sleepwalker: a puzzle in which a man's own weight swings his path into place.
import ./rules/levels { levels }
import ./stage { Stage }
import ./workshop

view Page() {
  <main class="game dark">
    <header>
      <h1>"Girders " <em>"for a"</em> " Sleepwalker"</h1>
      <Nights/>
    </header>
    <div class="site"><Stage/></div>
    <aside>
      <hgroup>
        <p>"Night {workshop.level_number + 1}"</p>
        <h2>{workshop.level.title}</h2>
      </hgroup>
      <p>{workshop.level.brief}</p>
    </aside>
  </main>
}

view Nights() {
  <nav aria-label="Nights">
    for number, level in levels key level.id {
      <button
        aria-label="Night {number + 1}: {level.title}"
        aria-pressed={number == workshop.level_number}
        on.click={workshop.open_level(number)}
      >
        "{number + 1}"
      </button>
    }
  </nav>
}
