// The plan as a list. Whatever can be done by dragging can be done here, with a keyboard.
import icons { Icon }
import ./paint/parts { girder_color }
import ./rules/change { Change }
import ./rules/choices { mounts_for, new_bucket, new_counterweight, new_tie }
import ./rules/plan { Bucket, Hole, Hook, Tie }
import ./rules/rig { bucket_weight, girder_kg_per_meter }
import ./words { girder_letter, hole_name, mount_name }
import ./workshop { make }

pub view PartsList() {
  live supplies = workshop.plan.site.supplies

  <ul class="parts" tabindex="-1" aria-label="Parts">
    for number, length in @supplies.girders key number {
      <GirderRow number={number} length={length}/>
    }
    for index, tie in workshop.plan.ties key index { <TieRow index={index} tie={tie}/> }
    for index, bucket in workshop.plan.buckets key index {
      <BucketRow index={index} bucket={bucket}/>
    }
  </ul>
  <div class="adders">
    <Adder name="Bucket" change={new_bucket(workshop.plan)}/>
    if @supplies.ropes > 0 {
      <Adder name="Counterweight" change={new_counterweight(workshop.plan)}/>
    }
    if @supplies.ropes > 0 and @supplies.girders.size > 1 {
      <Adder name="Rope" change={new_tie(workshop.plan)}/>
    }
  </div>
}

view Adder(name: Str, change: Change?) {
  <button
    class="small"
    aria-label="Add a {name.lower_ascii()}"
    disabled={change is none}
    on.click={make(change else return)}
  >
    "+ {name}"
  </button>
}

pub view GirderBadge(number: Size) {
  <b class="girder-badge" style.background-color={girder_color(number)}>{girder_letter(number)}</b>
}

view GirderRow(number: Size, length: Int) {
  live mounts = mounts_for(workshop.plan, number)
  live chosen = @mounts.find_where(mount => workshop.plan.mounts[number] == mount) else -1

  <li>
    <span><GirderBadge number={number}/> "{length} m, {length * girder_kg_per_meter} kg"</span>
    <select
      aria-label="Where girder {girder_letter(number)} hangs"
      value={@chosen}
      on.change={make(if value < 0 { :take_down(number) } else { :hang(number, @mounts[value]) })}
    >
      <option value="-1">"In the yard"</option>
      for index, mount in @mounts key index {
        <option value="{index}">{mount_name(workshop.plan.site, mount)}</option>
      }
    </select>
  </li>
}

view TieRow(index: Size, tie: Tie) {
  <li>
    <span>"Rope"</span>
    <HolePicker
      name="Start of rope {index + 1}"
      hole={tie.from}
      on.pick={make(:move_tie(index, Tie { ..tie, from: value }))}
    />
    <HolePicker
      name="End of rope {index + 1}"
      hole={tie.to}
      on.pick={make(:move_tie(index, Tie { ..tie, to: value }))}
    />
    <Remover name="rope {index + 1}" change={:remove_tie(index)}/>
  </li>
}

view BucketRow(index: Size, bucket: Bucket) {
  live name = "bucket {index + 1}"

  <li>
    <span>
      if bucket.hook.column is none { "Bucket" } else { "Counterweight" }
    </span>
    <HolePicker
      name="Hole for {@name}"
      hole={bucket.hook.hole}
      on.pick={make(:move_bucket(index, Hook { ..bucket.hook, hole: value }))}
    />
    <Remover name={@name} change={:remove_bucket(index)}/>
    <div class="bricks">
      <button
        class="small icon"
        aria-label="Take a brick from {@name}"
        on.click={make(:fill(index, bucket.bricks - 1))}
      >
        <Icon name={icons.minus}/>
      </button>
      <output>
        "{bucket.bricks.with_noun("brick", "bricks")}, {bucket_weight(bucket.bricks)} kg in all"
      </output>
      <button
        class="small icon"
        aria-label="Add a brick to {@name}"
        on.click={make(:fill(index, bucket.bricks + 1))}
      >
        <Icon name={icons.plus}/>
      </button>
    </div>
  </li>
}

view HolePicker(name: Str, hole: Hole, on.pick: Hole) {
  live holes = workshop.plan.holes()

  <select aria-label={name} value={@holes.find(hole) else -1} on.change={on.pick(@holes[value])}>
    for index, choice in @holes key index { <option value="{index}">{hole_name(choice)}</option> }
  </select>
}

view Remover(name: Str, change: Change) {
  <button class="small icon" aria-label="Remove {name}" on.click={make(change)}>
    <Icon name={icons.x}/>
  </button>
}
