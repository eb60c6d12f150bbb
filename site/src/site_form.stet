// A player's site as a form. Whatever can be done by dragging can be done here, with a keyboard.
import icons { Icon }
import unicode
import ./drawing_board
import ./parts_list { GirderBadge }
import ./refusals
import ./rules/blueprint {
  Blueprint, Fixture, Kind, Piece, Stand, Stock, floors_among, meters_to_grid,
}
import ./rules/grips { all_choices }
import ./rules/project { Project }
import ./rules/revision { Revision }
import ./rules/units { cm_to_meters }
import ./typing
import ./words { girder_letter, piece_name }
import ./workshop { revise }

// A girder that's added to the delivery is this long, until it's changed.
const usual_length = 5

// What's typed goes this way, and not by `revise`, so that its reason outlasts the next click.
fn submit(revision: Revision) { typing.submit(:site(revision)) }

pub view SiteForm(project: Project) {
  <label class="field">
    "Title"
    <input value={project.title} on.change={typing.submit(:title(unicode.trim(value)))}/>
  </label>
  <div class="adders kinds">
    for kind in Kind.all {
      <button class="small" aria-label="Add a {kind.name}" on.click={drawing_board.add(kind)}>
        "+ {kind.title}"
      </button>
    }
  </div>
  <Pieces blueprint={project.blueprint}/>
  <h3>"Delivery"</h3>
  <DeliveryForm blueprint={project.blueprint}/>
}

view Pieces(blueprint: Blueprint) {
  live choices = all_choices(blueprint)

  <div class="piece" tabindex="-1">
    <select
      aria-label="Piece"
      value={@choices.find(drawing_board.choice) else 0}
      on.change={drawing_board.choose(@choices[value])}
    >
      for index, choice in @choices key index {
        <option value="{index}">
          match choice {
            :piece(at) => "{piece_name(blueprint, at)}"
            :fixture(fixture) => "{fixture.title}"
          }
        </option>
      }
    </select>
    match drawing_board.choice {
      :piece(index) => <PieceFields key={index} index={index} piece={blueprint.pieces[index]}/>
      :fixture(fixture) => <FixtureFields key={fixture} fixture={fixture} blueprint={blueprint}/>
    }
  </div>
}

view PieceFields(index: Size, piece: Piece) {
  (x, y) = piece.position()

  <button class="small" aria-label="Remove this piece" on.click={revise(:remove(index))}>
    "Remove"
  </button>
  <div class="fields" role="group" aria-label="Move">
    <span>"Move"</span>
    <Meters name="Across" length={x} on.enter={submit(:shift(index, value - x, 0))}/>
    <Meters name="Height" length={y} on.enter={submit(:shift(index, 0, value - y))}/>
  </div>
  if not piece.edges().is_empty() {
    <div class="fields" role="group" aria-label="Resize">
      <span>"Resize"</span>
      for (edge, at) in piece.edges() key edge {
        <Meters name={edge.title} length={at} on.enter={submit(:stretch(index, edge, value))}/>
      }
    </div>
  }
}

view FixtureFields(fixture: Fixture, blueprint: Blueprint) {
  stand = blueprint.stand(fixture)

  <div class="fields">
    <label>
      "Stands on"
      <select
        value={Int(stand.floor)}
        on.change={revise(:place(fixture, blueprint.stand_on(value, fixture)))}
      >
        for floor in floors_among(blueprint.pieces) {
          <option value="{floor}">{piece_name(blueprint, floor)}</option>
        }
      </select>
    </label>
    <Meters
      name="Across"
      length={stand.x}
      on.enter={submit(:place(fixture, Stand { ..stand, x: value }))}
    />
  </div>
}

// A length that's typed in meters, and goes to the nearest line of the grid.
view Meters(name: Str, length: Int, on.enter: Int) {
  <label>
    {name}
    <input
      type="number"
      step="0.05"
      value="{cm_to_meters(length)}"
      on.change={
        meters = value.to_float() else return refusals.refuse_entry("{name} has to be a number.")
        on.enter(meters_to_grid(meters))
      }
    />
  </label>
}

// A whole number. One that's far too large for any delivery stays so.
view Count(name: Str, count: Int, on.enter: Int) {
  <input
    type="number"
    aria-label={name}
    value="{count}"
    on.change={
      if value.to_float() is some(number) and number == number.floor() {
        on.enter(number.to_int_clamped())
      } else {
        refusals.refuse_entry("{name} has to be a whole number.")
      }
    }
  />
}

view DeliveryForm(blueprint: Blueprint) {
  <ul class="parts" tabindex="-1" aria-label="Girders">
    for number, length in blueprint.delivery.girders key number {
      name = "girder {girder_letter(number)}"
      <li>
        <span><GirderBadge number={number}/> "Length in meters"</span>
        <Count
          name="Length of {name}"
          count={length}
          on.enter={submit(:resize_girder(number, value))}
        />
        <button
          class="small icon"
          aria-label="Remove {name}"
          on.click={revise(:remove_girder(number))}
        >
          <Icon name={icons.x}/>
        </button>
      </li>
    }
  </ul>
  <div class="adders">
    <button class="small" aria-label="Add a girder" on.click={revise(:add_girder(usual_length))}>
      "+ Girder"
    </button>
  </div>
  <div class="fields">
    for stock in Stock.all {
      <label>
        {stock.title}
        <Count
          name={stock.title}
          count={blueprint.stock(stock)}
          on.enter={submit(:deliver(stock, value))}
        />
      </label>
    }
  </div>
}
