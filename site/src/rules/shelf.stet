// The sites that the player has made and the nights that they've received, as they're saved.
import json { Json }
import ./blueprint { Blueprint }
import ./change { Change, build, recipe }
import ./letter { Letter }
import ./plan { Plan }
import ./project { Project }

pub data SavedSite is Json {
  title: Text,
  blueprint: Blueprint,
  plan: List<Change> = [],
  best: List<Change>? = none,
}

fn saved_site(project: Project) -> SavedSite {
  SavedSite {
    title: project.title,
    blueprint: project.blueprint,
    plan: recipe(project.plan),
    best: project.best.map(it => recipe(it)),
  }
}

// It's none if it has been tampered with, and breaks a limit.
pub fn SavedSite.project(self) -> Project? {
  var project = (Project(@title, @blueprint) catch _ { return none }).planned(@plan)
  if @best is some(changes) { project.note_win(build(project.plan.site, changes)) }
  project
}

// Each key of `received` is a level's id, under which its plan and its award are kept with the
// nine's.
pub type Shelf {
  pub readonly sites: Map<Int, SavedSite> = Map(),
  sites_made: Int = 0,
  pub readonly received: Map<Text, Letter> = Map(),
}
  // A number is never used twice, so a tab that's behind can't mistake one site for another.
  claim every number, _ in @sites { number <= @sites_made }
  // Nothing alters or removes a night once it has been received.
  claim every method {
    every id, letter in old @received { @received.get(id) == letter }
  }

pub Shelf is Json

pub fn Shelf.new() -> Shelf { Shelf {} }

pub fn Shelf.project(self, number: Int) -> Project? { (try @sites.get(number)).project() }

spec fn spares_other_sites(before: Shelf, after: Shelf, number: Int) -> Bool {
  every other: Int {
    other == number or after.sites.get(other) == before.sites.get(other)
  }
}

// Returns the new site's number.
pub fn Shelf.add_site(edit self, project: Project) -> Int {
  claim not (old @sites).has(result) and @sites.has(result)
  claim spares_other_sites(old self, self, result)

  @sites_made += 1
  @sites[@sites_made] = saved_site(project)
  @sites_made
}

// Saves a change, and returns the project with any better win that was saved for the same site. So
// neither Undo nor another tab loses a win. A site that has been deleted stays so.
pub fn Shelf.keep(edit self, number: Int, project: Project) -> Project {
  claim @sites.has(number) == (old @sites).has(number)
  claim spares_other_sites(old self, self, number)

  kept = project.recalling(@project(number) else return project)
  @sites[number] = saved_site(kept)
  kept
}

// It counts only if the saved site is still the one that he walked on.
pub fn Shelf.note_win(edit self, number: Int, win: Plan) {
  claim @sites.has(number) == (old @sites).has(number)
  claim spares_other_sites(old self, self, number)

  var project = @project(number) else return
  project.note_win(win)
  @sites[number] = saved_site(project)
}

pub fn Shelf.remove_site(edit self, number: Int) {
  claim not @sites.has(number) and spares_other_sites(old self, self, number)

  @sites.retain((other, _) => other != number)
}

// A night that's here already keeps the title that it first came with.
pub fn Shelf.receive(edit self, letter: Letter) {
  claim identical(@sites, old @sites)
  claim (old @received).has(letter.id()) or @received.get(letter.id()) == letter
  claim every id, _ in @received { id == letter.id() or (old @received).has(id) }

  id = letter.id()
  if not @received.has(id) { @received[id] = letter }
}
