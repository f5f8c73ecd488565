// The speaker's screen, which shows what it's playing between the two lines of the volume limit.
import ../state/player
import ../synth/report { speaker_outlet }
import ../synth/speaker { volume_limit }

const width = 152
const limit_height = 24.0

pub view Screen() {
  <svg
    class="screen"
    viewBox="0 -32 {width} 64"
    role="img"
    aria-label="What the speaker is playing"
  >
    <path d="M0 {-limit_height}H{width}M0 {limit_height}H{width}"/>
    <text x={width - 4} y="-14">"limit"</text>
    if player.overheard is some(reading) {
      <polyline points={plot(reading.trace)}/>
    } else if player.signals.readings.get(speaker_outlet) is some(reading) {
      <polyline points={plot(reading.trace)}/>
    }
  </svg>
}

fn plot(trace: [F64]) -> Text {
  List
    .filled_by(width + 1, x => "{x},{(-trace[x] / volume_limit * limit_height).to_fixed(1)}")
    .join(" ")
}
