// Each girder's balance, as two figures and as a chart of the whole night.
import ./parts_list { GirderBadge }
import ./projector
import ./rules/film { frame_at }
import ./rules/night { Night }
import ./rules/replay { balance_history }
import ./words { balance_words, girder_letter }

// A chart is 100 units wide, with a sample at each unit.
const chart_width = 100
const chart_height = 16.0

pub view Balances(night: Frozen<Night>) {
  if night.rig.girders.is_empty() {
    <p class="facts">"No girders were hung, so there's nothing to balance."</p>
  } else {
    <ul class="balances" aria-label="Balances">
      for body, girder in night.rig.girders key girder.number {
        <BalanceRow night={night} body={body}/>
      }
    </ul>
    <p class="facts">
      "A girder moves toward its larger figure, unless something is in its way. On a pivot, each load counts for its weight times its distance."
    </p>
  }
}

view BalanceRow(night: Frozen<Night>, body: Size) {
  live balance = frame_at(night, projector.time).balances[body]
  live words = balance_words(@balance, night.rig.bodies[body].turns)

  <li>
    <p>
      <GirderBadge number={night.rig.girders[body].number}/>
      <span class="forward">{@words.0}</span>
      <span class="backward">{@words.1}</span>
    </p>
    <Chart night={night} body={body}/>
  </li>
}

// The chart is drawn only as far as he has got, until the night is over.
view Chart(night: Frozen<Night>, body: Size) {
  live history = balance_history(night, body, chart_width)
  live peak = (@history.map(it => max(it.forward, it.backward)).max_by(it => it) else 0.0) + 1.0
  live now = F64(chart_width) * (projector.time / F64(max(night.last_tick(), 1))).clamp(0.0, 1.0)
  live known = if projector.is_replay {
    chart_width
  } else {
    @now.floor().to_int_clamped(0, chart_width)
  }

  <svg
    viewBox="-1 -1 {chart_width + 2} {chart_height + 2.0}"
    role="img"
    aria-label="Girder {girder_letter(night.rig.girders[body].number)}'s balance through the night"
  >
    <path class="forward" d={curve(@history[..=@known].map(it => it.forward / @peak))}/>
    <path class="backward" d={curve(@history[..=@known].map(it => it.backward / @peak))}/>
    <line x1={@now} x2={@now} y1="0" y2={chart_height}/>
  </svg>
}

fn curve(fractions: [F64]) -> Text {
  var path = ""
  for x, fraction in fractions {
    path.add("{if x == 0 { "M" } else { " L" }}{x},{((1.0 - fraction) * chart_height).to_fixed(1)}")
  }

  path
}
