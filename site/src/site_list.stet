// Starting a site, and the list of those that there are.
import icons { Icon }
import widgets/dialog { Dialog }
import ./drawing_board
import ./library
import ./progress
import ./projector
import ./rules/blueprint { Blueprint, blueprint_of, starting_blueprint }
import ./rules/levels { levels }
import ./rules/project { Project }
import ./rules/work { site_id }
import ./workshop

pub view SiteButtons() {
  var is_starting = false
  var is_listing = false

  <button on.click={@is_starting = true}>"Make a site"</button>
  <button on.click={@is_listing = true}>"Sites"</button>
  if @is_starting { <Starter on.close={@is_starting = false}/> }
  if @is_listing { <SiteList on.close={@is_listing = false}/> }
}

data Source { label: Text, title: Text, blueprint: Blueprint }

fn sources() -> List<Source> {
  var found: List<Source> = [
    Source { label: "Two bare floors", title: "My site", blueprint: starting_blueprint() },
  ]
  for index, level in levels {
    label = "Night {index + 1}: {level.title}"
    found.push(Source { label, title: level.title, blueprint: blueprint_of(level.site) })
  }

  for index, level in library.received {
    label = "Received {index + 1}: {level.title}"
    found.push(Source { label, title: level.title, blueprint: blueprint_of(level.site) })
  }

  for it in library.sites {
    (title, blueprint) = (it.project.title, it.project.blueprint)
    found.push(Source { label: "Site {it.number}: {title}", title, blueprint })
  }

  found
}

view Starter(on.close) {
  // These stay as they were when it opened, so that another tab can't shift the choice.
  var offered = sources()
  var chosen = 0

  fn start() {
    source = copy @offered[@chosen]
    project = Project(source.title, source.blueprint) catch _ { panic("it keeps the limits") }
    projector.open(library.add_site(project))
    drawing_board.switch_to(:site)
    on.close()
  }

  <Dialog aria-label="Make a site" on.close={on.close()}>
    <form on.submit={start()}>
      <h3>"Make a site"</h3>
      <label>
        "Start from"
        <select value={edit @chosen}>
          for index, source in @offered key index {
            <option value="{index}">{source.label}</option>
          }
        </select>
      </label>
      <p class="facts">"A copy has the same site and delivery, and an empty plan."</p>
      <footer>
        <button type="button" on.click={on.close()}>"Cancel"</button>
        <button class="primary">"Start"</button>
      </footer>
    </form>
  </Dialog>
}

view SiteList(on.close) {
  fn open(id: Str) {
    projector.open(library.find(id) else return)
    on.close()
  }

  <Dialog aria-label="Sites" class="sites" on.close={on.close()}>
    <h3>"Your sites"</h3>
    if library.sites.is_empty() { <p class="facts">"You haven't made any yet."</p> }
    <ul aria-label="Your sites" tabindex="-1">
      for it in library.sites {
        name = "Site {it.number}: {it.project.title}"
        <li>
          <button
            aria-pressed={workshop.id == site_id(it.number)}
            on.click={open(site_id(it.number))}
          >
            {name}
          </button>
          <button class="icon" aria-label="Delete {name}" on.click={await delete(it.number, name)}>
            <Icon name={icons.trash_2}/>
          </button>
        </li>
      }
    </ul>
    <h3>"Received nights"</h3>
    if library.received.is_empty() {
      <p class="facts">"Open a friend's link, and it will be kept here."</p>
    }
    <ul aria-label="Received nights">
      for index, level in library.received key level.id {
        (name, award) = ("Received {index + 1}: {level.title}", progress.award(level))
        <li>
          <button
            aria-label="{name}{award.words}"
            aria-pressed={workshop.id == level.id}
            on.click={open(level.id)}
          >
            {name}
            if award != :unsolved { <i class="award {award.name}">{award.mark}</i> }
          </button>
        </li>
      }
    </ul>
    <footer><button on.click={on.close()}>"Close"</button></footer>
  </Dialog>
}

fn delete(number: Int, name: Str) {
  detail =
    "Its plan goes with it, and this can't be undone. Links that you've sent will still work."
  is_sure =
    await dialog.confirm("Delete {name}?", detail: detail, accept: "Delete", is_destructive: true)
  if not is_sure { return }
  if workshop.id == site_id(number) { projector.stop() }
  library.delete_site(number)
}
