// The size of a tone at each multiple of its pitch.
import ../scope/motion { two_decimals }
import ../scope/sight { Sight }

// No wave has an overtone that's more than this many times its own peak.
const tallest = 1.28

pub view Bars(sight: Sight) {
  <figure class="bars">
    if sight.signal.bars.is_empty() {
      <p>"Overtones show here when there's a pitch."</p>
    } else {
      <figcaption>"Overtones"</figcaption>
      <ol>
        for at, size in sight.signal.bars key at {
          before = sight.before?.bars.get(at)
          <li>
            <div class="well">
              if before is some(it) {
                <div class="before" style.height="{percent(it, sight)}%"></div>
              }
              <div class="signal" style.height="{percent(size, sight)}%"></div>
            </div>
            <b>{at + 1}</b>
            <span class="signal">{two_decimals(size)}</span>
            if before is some(it) {
              <span class="sr-only">"before"</span>
              <span class="before">{two_decimals(it)}</span>
            }
          </li>
        }
      </ol>
    }
  </figure>
}

fn percent(size: F64, sight: Sight) -> F64 { (100.0 * size / sight.scale / tallest).round_to(1) }
