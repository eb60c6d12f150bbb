// Every night and site that can be opened, and where each is saved. Made and received sites have a
// slot of their own, so that a tab that's still running an older page can't drop them.
import storage
import ./progress
import ./rules/letter { Letter }
import ./rules/levels { Level, levels }
import ./rules/project { Project }
import ./rules/shelf { Shelf }
import ./rules/work { Work }

live saved = storage.slot("shelf", Shelf())

pub data OwnSite { key number: Int, project: Project }

pub live sites = @saved.value.sites.keys().filter_map(number => {
  OwnSite { number, project: try @saved.value.project(number) }
})

// One that has been tampered with, and breaks a limit, is left out.
pub live received =
  @saved.value.received.values().filter(it => it.flaw() is none).map(it => it.level())

pub fn puzzle(level: Level) -> Work { :puzzle(level, progress.design_for(level)) }

// It's none for a site that has been deleted.
pub fn find(id: Str) -> Work? {
  if id.strip_prefix("site:") is some(digits) {
    number = try digits.to_int()
    return :site(number, try @saved.value.project(number))
  }

  puzzle(try (levels + @received).first_where(level => level.id == id))
}

// Returns it as it was saved, which may be with a better win.
pub fn save(take work: Work) -> Work {
  match work {
    :puzzle(level, design) => progress.save_design(level, design)
    :site(number, project) => return :site(number, @saved.change(it => it.keep(number, project)))
  }

  work
}

pub fn note_win(work: Work) {
  match work {
    :puzzle(level, design) => progress.note_win(level, design)
    :site(number, project) => @saved.change(it => it.note_win(number, project.plan))
  }
}

pub fn add_site(project: Project) -> Work {
  :site(@saved.change(it => it.add_site(project)), project)
}

pub fn receive(letter: Letter) -> Work {
  @saved.change(it => it.receive(letter))
  find(letter.id()) else puzzle(letter.level())
}

pub fn delete_site(number: Int) { @saved.change(it => it.remove_site(number)) }
