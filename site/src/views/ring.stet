// Draws a loop as a ring. Its steps go clockwise from the top, and each item travels from the step
// that makes it to the step that spends it.
import math
import ../rules/exchange { ItemId }
import ../rules/planning { Plan }
import ../rules/replay { Step }
import ./chips { icon_of, name_of }
import ./words { listed, signed }

const width = 560.0
const height = 440.0
const radius = 148.0

// A flow stops this far short of a step, as a share of a turn, which leaves room for its arrow.
const clearance = 0.026

// Items that leave the step `from` for the one that's `span` places further round.
data Flow { from: Int, span: Int, items: List<ItemId> }

fn flows(steps: [Step]) -> List<Flow> {
  var found = List<Flow>()
  for from, step in steps {
    for span in 1..steps.size {
      next = steps[(from + span) % steps.size]
      items = step.exchange.products().filter(item => next.exchange.change(item) < 0)
      if not items.is_empty() { found.push(Flow { from, span, items }) }
    }
  }

  // A lone exchange feeds itself. If it needs nothing, what it gives goes round.
  if steps is [only] {
    carried = if only.exchange.pays.is_empty() { only.exchange.gets } else { only.exchange.pays }
    found.push(Flow { from: 0, span: 1, items: carried.keys() })
  }

  found
}

fn point(turn: F64, distance: F64) -> (F64, F64) {
  angle = turn * 2.0 * math.pi
  (width / 2.0 + distance * angle.sin(), height / 2.0 - distance * angle.cos())
}

// A flow that passes other steps dips inside the ring, and further the more of them it passes.
fn Flow.point_at(self, progress: F64, step_count: Int) -> (F64, F64) {
  start = F64(@from) / F64(step_count) + clearance
  length = F64(@span) / F64(step_count) - 2.0 * clearance
  dip = if @span == 1 { 0.0 } else { 10.0 + 72.0 * F64(@span) / F64(step_count) }
  point(start + length * progress, radius - dip * (progress * math.pi).sin())
}

fn Flow.points(self, step_count: Int) -> Text {
  points = List.filled_by(49, i => @point_at(F64(i) / 48.0, step_count))
  points.map(((x, y)) => "{x.to_fixed(1)},{y.to_fixed(1)}").join(" ")
}

test "a flow runs clockwise from beside its maker to beside its spender" {
  points = Flow { from: 3, span: 2, items: [] }.points(4)
  expect points.starts_with("134.0,195.9 ") and points.ends_with(" 426.0,195.9")
  expect points.contains(" 280.0,118.0 ")
}

pub view Ring(plan: Plan) {
  live steps = plan.round.steps

  <figure class="ring" class.endless={plan.round.pace is :endless}>
    <svg viewBox="0 0 {width} {height}" role="group" aria-label="How items pass round the loop">
      <marker
        id="arrow"
        viewBox="0 0 6 6"
        refX="4"
        refY="3"
        markerWidth="4"
        markerHeight="4"
        orient="auto"
      >
        <path d="M0 0 6 3 0 6z"/>
      </marker>
      for i, flow in flows(@steps) key i {
        <FlowArrow flow={flow} step_count={@steps.size} is_prize={flow.items.has(plan.prize)}/>
      }
      for i in 0..@steps.size {
        (x, y) = point(F64(i) / F64(@steps.size), radius)
        <circle class="station" cx={x} cy={y} r="17"/>
        <text class="station-number" x={x} y={y}>"{i + 1}"</text>
      }
    </svg>
    for i, step in @steps key i {
      turn = F64(i) / F64(@steps.size)

      // A name is wider than it's high, so it needs more room at the sides.
      (x, y) = point(turn, radius + 44.0 + 32.0 * (turn * 2.0 * math.pi).sin().abs())
      <span
        class="station-name"
        style.left="{100.0 * x / width}%"
        style.top="{100.0 * y / height}%"
      >
        {step.exchange.name}
      </span>
    }
    <figcaption>
      gain = replay.total_of(@steps, plan.prize).net()
      <b class.long={gain >= 100_000}>{signed(gain)}</b>
      " {name_of(plan.prize)}"
    </figcaption>
  </figure>
}

view FlowArrow(flow: Flow, step_count: Int, is_prize: Bool) {
  (x, y) = flow.point_at(0.5, step_count)
  label_width = 12.0 + 24.0 * F64(flow.items.size)
  to = (flow.from + flow.span) % step_count

  <g
    class="passage"
    class.prize={is_prize}
    role="img"
    aria-label="{listed(flow.items.map(name_of))} from step {flow.from + 1} to step {to + 1}"
  >
    <polyline points={flow.points(step_count)} marker-end="url(#arrow)"/>
    <polyline class="beads" points={flow.points(step_count)}/>
    <rect x={x - label_width / 2.0} y={y - 18.0} width={label_width} height="36" rx="18"/>
    <text x={x} y={y}>{flow.items.map(icon_of).join("")}</text>
  </g>
}
