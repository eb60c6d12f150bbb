// What's around the canvas while a night is being shown.
import ./projector
import ./rules/night { Night }
import ./words { headline }

pub view WatchingBar(night: Frozen<Night>) {
  <p role="status">
    if projector.is_over { {headline(night.ending)} } else { "Shh. He's walking." }
  </p>
  if not projector.is_over {
    <button on.click={projector.skip_to_end()}>"Skip to the end"</button>
  }
}
