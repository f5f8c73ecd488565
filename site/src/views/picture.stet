// A cord's signal drawn straight, with time from left to right.
import ../scope/sight { Line, Sight }

// The drawing is stretched to fit its box. The scale takes up this much of each half of its height.
const width = 10_000.0
const half_height = 1000.0
const scale_height = 920.0

pub view Picture(sight: Sight) {
  live levels = levels_of(sight.scale)

  <figure class="picture">
    <span class="axis size">"Size"</span>
    <div class="levels">
      for at, level in @levels key at {
        <span style.top="{50.0 + 50.0 * y_of(level, sight.scale) / half_height}%">{level}</span>
      }
    </div>
    <svg
      viewBox="0 {-half_height} {width} {2.0 * half_height}"
      preserveAspectRatio="none"
      role="img"
      aria-label="The signal over time"
    >
      <path d={@levels.map(level => "M0 {y_of(level, sight.scale)}H{width}").join("")}/>
      if sight.before is some(line) {
        <polyline class="before" points={plot(line, sight.scale)}/>
      }
      <polyline class="signal" points={plot(sight.signal, sight.scale)}/>
    </svg>
    <div class="times">
      if sight.motion is :steady(_) | :slow {
        <span>"{sight.seconds.to_fixed(0)} s ago"</span>
        <span class="axis">"Time →"</span>
        <span>"now"</span>
      } else {
        <span>"0"</span>
        <span class="axis">"Time →"</span>
        <span>
          "{(1000.0 * sight.seconds).to_fixed(if sight.seconds < 0.002 { 2 } else { 1 })} ms"
        </span>
      }
    </div>
  </figure>
}

// Full size is marked on every scale.
fn levels_of(scale: F64) -> List<F64> {
  if scale > 1.0 { [scale, 1.0, 0.0, -1.0, -scale] } else { [1.0, 0.0, -1.0] }
}

fn y_of(level: F64, scale: F64) -> F64 { (-level / scale * scale_height).round() }

// The line goes through both ends of each column, starting with the nearer, so no peak is missed.
fn plot(line: Line, scale: F64) -> Text {
  var points = "", last = 0.0
  for at, column in line.columns {
    middle = line.start + line.step * F64(at)
    is_falling = last > (column.low + column.high) / 2.0
    first = if is_falling { column.high } else { column.low }
    last = if is_falling { column.low } else { column.high }
    if first == last {
      points.add(point(middle, first, scale))
    } else {
      points.add(point(middle - 0.45 * line.step, first, scale))
      points.add(point(middle + 0.45 * line.step, last, scale))
    }
  }

  points
}

fn point(across: F64, level: F64, scale: F64) -> Text {
  "{(width * across).round().to_int_clamped()},{y_of(level, scale).to_int_clamped()} "
}
