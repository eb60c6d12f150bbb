import random
import ./blueprint { blueprint_of }
import ./change { build }
import ./levels { levels }
import ./plan { Hole, Hook, Mount }
import ./samples { drawn_blueprint, drawn_rigging, letter_of_night, letter_with_bricks }

test "a copy of any night can be shared once it's won, and arrives as it was sent" {
  level = levels[each(0..levels.size)]
  var project = Project("Nuit à 3 € #1 🌙", blueprint_of(level.site)).planned(level.answer)
  expect letter_for(project) is none
  project.note_win(copy project.plan)
  sent = letter_for(project.planned([])) else panic("it was won")
  arrived = read_letter(sent.fragment()).level()
  expect arrived.title == project.title and arrived.site == level.site and arrived.hint is none
  expect arrived.foremans_plan() == level.foremans_plan() and arrived.par() == level.par()
  expect levels.all(it => it.id != arrived.id)
}

fn opened(letter: Letter) -> Letter { read_letter(letter.fragment()) }

test "a link that breaks a limit, can't be built or doesn't win is refused" {
  expect opened(letter_with_bricks(in_bucket: 13)) fails BadLink.losing
  expect opened(letter_with_bricks(delivered: 21)) fails BadLink.flawed(:bad_bricks)
  expect opened(letter_with_bricks(delivered: 2)) fails BadLink.unbuildable(:no_bricks)
  expect opened(Letter { ..letter_of_night(1), title: "" }) fails BadLink.flawed(:bad_title)
}

test "a link that's cut off anywhere can't be read" {
  whole = letter_of_night(1).fragment()
  for size in 0..whole.size { expect read_letter(whole[..size]) fails BadLink.unreadable }
}

test "the site and the finished plan say which night it is, and the title doesn't" {
  id = opened(letter_of_night(1)).id()
  roundabout = Letter { ..letter_with_bricks(in_bucket: 9), title: "Other" }
  expect opened(Letter { ..roundabout, plan: roundabout.plan + [Change.fill(0, 3)] }).id() == id
  other = each(letter_with_bricks(delivered: 15), letter_with_bricks(in_bucket: 4))
  expect opened(other).id() != id
}

// People have this in their links and in their saved games, so neither may change.
test "a link from the first release still opens, as the same night" {
  site = `{"pieces":[{"floor":[0,600,500]},{"floor":[670,2000,500]},{"pivot":[1000,800]}],"door":{"floor":0,"x":200},"bed":{"floor":1,"x":1700},"delivery":{"girders":[2],"buckets":1,"ropes":0,"bricks":1}}`
  plan = `[{"hang":[0,{"hanger":0,"notch":2}]},{"add_bucket":{"hole":{"girder":0,"notch":2}}},{"fill":[0,1]}]`
  contents = `{"title":"Old","blueprint":` + site + `,"plan":` + plan + `}`
  level = read_letter("night={codec.base64_url(contents)}").level()
  expect level.id == "link:{site}{plan}" and level.par() == 1
}

test "no plan in a link can cause a panic" (more: List<Change>) {
  letter = letter_of_night(9)
  _ = opened(Letter { ..letter, plan: letter.plan + more }) catch _ { return }
}

// Returns whether it opened.
fn expect_opens_just_if_won(seed: u32) -> Bool {
  var dice = random.new(seed)
  var blueprint = drawn_blueprint(edit dice)

  // Few drawn plans would win without a floor all the way.
  if blueprint.pieces[0] is :floor(_, _, top) and seed % 2 == 0 {
    blueprint.pieces[0] = :floor(0, 1500, top)
    blueprint.bed = blueprint.stand_on(0, :bed)
    if blueprint.flaw() is not none { return false }
  }

  bare = Plan(blueprint.site())
  built = drawn_rigging(edit dice, bare)
  has_won = play_night(built).ending == :in_bed
  letter = read_letter(
    Letter { title: "Drawn", blueprint, plan: recipe(built) }.fragment()
  ) catch e {
    expect e == :losing and not has_won
    return false
  }

  expect has_won and letter.level().foremans_plan() == built
  true
}

test "on any site, a link opens just if its plan wins" (seed: u32) {
  _ = expect_opens_just_if_won(seed)
}

test "some of the drawn links do open" {
  expect List.filled_by(60, seed => expect_opens_just_if_won(u32(seed))).count(it => it) >= 5
}
