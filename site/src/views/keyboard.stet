// The piano, and the buttons beside it.
import icons { Icon }
import ../board/piano { PianoKey, black_length, key_at, note_name, piano_keys, white_key_count }
import ../state/keys
import ../state/player
import ../synth/hands { Finger }

pub view Keyboard() {
  <section class="keyboard" aria-label="Piano">
    <div class="controls">
      <button
        aria-pressed={keys.hands.is_holding}
        data-tip="Keep the last note down while you patch"
        data-tip-keys="C"
        on.click={keys.toggle_hold()}
      >
        "Hold"
      </button>
      <div class="octave">
        <button
          class="ghost icon small"
          aria-label="Octave down"
          disabled={keys.octave == keys.lowest_octave}
          on.click={keys.shift_octave(-1)}
        >
          <Icon name={icons.chevron_left}/>
        </button>
        <span>{note_name(keys.note_of(0))}</span>
        <button
          class="ghost icon small"
          aria-label="Octave up"
          disabled={keys.octave == keys.highest_octave}
          on.click={keys.shift_octave(1)}
        >
          <Icon name={icons.chevron_right}/>
        </button>
      </div>
    </div>
    <Keys/>
  </section>
}

// The pointer is followed over the whole piano, so that it can slide from key to key.
view Keys() {
  fn touch(event: PointerEvent) {
    number = key_at(event.x / event.width, event.y / event.height) else return
    keys.press(:pointer(event.id), number)
  }

  // On a touch screen, the browser allows sound only once a finger has been lifted.
  fn let_go(event: PointerEvent) {
    if keys.hands.is_pressing(:pointer(event.id)) { player.wake() }
    keys.lift(:pointer(event.id))
  }

  <div
    class="keys"
    on.pointerdown={if event.button == 0 { touch(event) }}
    on.pointermove={if keys.hands.is_pressing(:pointer(event.id)) { touch(event) }}
    on.pointerup={let_go(event)}
    on.pointercancel={keys.lift(:pointer(event.id))}
    on.contextmenu={event.prevent_default()}
  >
    for shape in piano_keys { <KeyButton shape={shape}/> }
  </div>
}

view KeyButton(shape: PianoKey) {
  // A click from Enter or a screen reader comes with no pointer, so it plays a short note by
  // itself.
  action tap() {
    restart if running

    finger = Finger.button(shape.number)
    keys.press(finger, shape.number)
    await sleep(300ms)
    keys.lift(finger)
  }

  note = keys.note_of(shape.number)

  <button
    class="plain key"
    class.black={shape.is_black}
    tabindex={if shape.letter.is_empty() { 0 } else { -1 }}
    aria-label={note_name(note)}
    aria-pressed={keys.playing.is_down and keys.playing.note == note}
    style.left="{100.0 * shape.left / F64(white_key_count)}%"
    style.width="{100.0 * shape.width / F64(white_key_count)}%"
    style.height="{if shape.is_black { 100.0 * black_length } else { 100.0 }}%"
    on.click={if event.click_count == 0 { tap() }}
  >
    {shape.letter}
  </button>
}
