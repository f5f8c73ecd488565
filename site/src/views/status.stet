// Says whether the patch is sounding, and if it isn't, why.
import ../board/layout { Jack }
import ../explain/silence { Finding }
import ../explain/wording { explain, may_click }
import ../patch/patch { Cord, speaker_id }
import ../state/diagnosis
import ../state/looking
import ../state/player
import ../state/plugging

pub view Status() {
  <section
    class="verdict"
    class.sounding={diagnosis.verdict is some(:sounding)}
    class.faulty={diagnosis.fault is not none}
    class.one-cord={looking.heard is not none and not player.is_paused}
    role="status"
  >
    match diagnosis.verdict {
      none if looking.heard is some(cord) and not player.is_paused => <OneCord cord={cord}/>
      none => <Paused/>
      some(:sounding) => <Sounding/>
      some(:listening) => <h2>"Listening…"</h2>
      some(:silent(finding)) => <Silent finding={finding}/>
    }
  </section>
}

view Paused() {
  <h2>"Paused"</h2>
  <p class="problem">"The browser has paused the sound."</p>
  <p class="remedy">
    if player.switch == :muted {
      "It's muted too. Press “Turn sound on” to hear it."
    } else {
      "Press “Turn sound on”, or play a key."
    }
  </p>
}

view OneCord(cord: Cord) {
  patch = plugging.patch

  <h2>"One cord"</h2>
  <p class="problem">"Listening to {Jack.outlet(cord.from).name(patch)}, not the whole patch"</p>
  <p class="remedy">
    if diagnosis.has_no_tone(cord) { "This cord has no tone. " }
    if patch.modules.get(speaker_id)?.value(:volume) == some(0.0) { "The Volume is at zero. " }
    if player.switch == :muted { "The sound is muted." }
    if player.switch == :unavailable { "This browser can't play the sound." }
  </p>
}

view Sounding() {
  <h2>"Signal at the speaker"</h2>
  <p class="problem">
    match player.switch {
      :untouched => "Turn the sound on, or play a key, to hear it."
      :on => "Your patch is playing."
      :muted => "The sound is muted."
      :unavailable => "This browser can't play the sound, but the cords still show it."
    }
  </p>
  if not diagnosis.has_keyboard {
    <p class="remedy">"No Keyboard is plugged in, so the keys won't change it."</p>
  }
  if diagnosis.is_at_limit {
    <p class="remedy">"Its peaks are being held under the volume limit."</p>
  }
}

view Silent(finding: Finding) {
  patch = plugging.patch
  module = patch.modules.get(finding.module) else return
  words = explain(module, finding.cause)
  passed = [speaker_id] + finding.trail.map(cord => cord.from.module)

  <h2>
    if may_click(finding.cause) { "No tone" } else { "Silent" }
  </h2>
  <p class="trail">{passed.map(id => patch.name_of(id)).join(" ← ")}</p>
  <p class="problem">{words.problem}</p>
  <p class="remedy">
    {words.remedy}
    if may_click(finding.cause) { " You may hear clicks." }
  </p>
}
