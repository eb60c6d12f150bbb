import ./samples { copy_of_night }

fn best_bricks(shelf: Shelf, number: Int) -> Int? {
  (try shelf.project(number)).best.map(it => it.bricks_used())
}

test "a site comes back as it was saved, with its plan and its win" {
  var (shelf, project) = (Shelf(), copy_of_night(1))
  project.note_win(project.after(:fill(0, 4)).plan)
  number = shelf.add_site(project)
  expect json.decode<Shelf>(json.encode(shelf)).project(number) == project
}

test "saving a plan that knows of no win, or of a worse one, doesn't lose the best" {
  var (shelf, project) = (Shelf(), copy_of_night(1))
  number = shelf.add_site(project)
  shelf.note_win(number, project.plan)
  expect shelf.keep(number, project.after(:fill(0, 5))).best == project.plan
  project.note_win(project.after(:fill(0, 4)).plan)
  _ = shelf.keep(number, project)
  expect best_bricks(shelf, number) == 3
}

test "a win doesn't count for a site that has changed, or bring back one that's deleted" {
  var shelf = Shelf()
  (project, number) = (copy_of_night(1), shelf.add_site(copy_of_night(1)))
  _ = shelf.keep(number, project.revised(:deliver(:bricks, 15)))
  shelf.note_win(number, project.plan)
  expect shelf.project(number) is not none and best_bricks(shelf, number) is none

  shelf.remove_site(number)
  shelf.note_win(number, project.plan)
  _ = shelf.keep(number, project)
  expect shelf.sites.is_empty() and shelf.add_site(project) != number
}

test "a saved site that breaks a limit doesn't open, and doesn't take the others with it" {
  var shelf = Shelf()
  (first, second) = (shelf.add_site(copy_of_night(1)), shelf.add_site(copy_of_night(1)))
  shelf.sites[first].blueprint.delivery.bricks = 21
  read_back = json.decode<Shelf>(json.encode(shelf))
  expect read_back.project(first) is none and read_back.project(second) == copy_of_night(1)
}
