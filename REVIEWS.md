# Reviews

## 2027-01-08, at 87e622f

I played the built page in Chromium, by mouse, keyboard and emulated touch, and measured its output. I found six bugs, and none of them loses a saved patch or breaks a proved rule.

These held up:
- The ticket's cases 1, 2 and 6, and taps on and around a Bypass switch at 390 by 844.
- 2,700 random steps of plugging, removing, bypassing, turning, listening and undoing, with up to 24 modules. No input had two cords, a removal took only its own cords, a bypass changed no cord or knob, the marks agreed with the run order, and the output stayed under 0.5. A reload gave the same patch.
- Two tabs on one entry, a full browser, links that are cut short or break a rule, typing piano letters in a name, and letting go of a key after the focus has moved.

I didn't try a real phone, a killed browser, or two tabs writing within the same few milliseconds.

### Bugs, worst first

1. **On a touch screen, most taps do nothing while a finger holds a note.**
   - Input: at 390 by 844, keep one finger on A4. With another, tap the Keyboard's "gate" and then the Oscillator's "wobble". Tap Hold, the Oscillator's square, Noise in the drawer, Octave up and Undo.
   - Right: each works. SPEC.md has her plug in cords while holding notes, and README.md says that clicking each jack does that, and that Hold keeps a note down.
   - Seen: every one of those taps is ignored, with no sign. The jacks, Hold, the square and Noise all worked once the finger was off the piano. Dragging a cord works either way.

2. **A loop that nobody can hear is said to be playing.**
   - Input: in the first patch, put a Folder between the Oscillator and the Speaker, and play a key. Plug the Folder's "out" into its own "in", and turn Fold down to 17%, 16% or 15%.
   - Right: the page says that there's nothing to hear, and why. README.md calls a patch silent once the speaker has had nothing audible for about a second.
   - Seen: "Signal at the speaker. Your patch is playing", with no explanation. The output is a pure 24,000 Hz wave, and everything from 20 to 20,000 Hz is at -190 dB or less. At 14% the silence is explained.

3. **A working voice is called faulty between notes, if the Amplifier's two cords are the other way round.**
   - Input: add an Amplifier and an Envelope to the first patch. Plug the Keyboard's "gate" into the Envelope, the Envelope into the Amplifier's "in", the Oscillator into its "level", and the Amplifier into the Speaker. Hold H, which plays at 440 Hz with a peak of 0.09. Let go, and wait three seconds.
   - Right: "Keyboard is waiting for a note", since that's where the signal dies, and a key is all that it takes. README.md says that dead cords are followed as far back as they go.
   - Seen: the Envelope is marked as the fault, with "No tone. Envelope moves too slowly to be heard as a tone. Use it to control another module, and take the sound from an Oscillator. You may hear clicks." The output is exactly zero.

4. **The first note is lost if it's short.**
   - Input: on a fresh page, open Rubber mallets, whose caption says "Play some keys". Tap A4 for a tenth of a second at 390 by 844, or press H for a twentieth.
   - Right: the note sounds. The same tap, made again, peaks at 0.13.
   - Seen: the output stays at zero, and the page goes on saying "Keyboard is waiting for a note". That happened in all three such taps and all three such presses. A first tap of 0.2 s, or press of 0.1 s, was heard.

5. **An example loses its caption when a cord is taken out and plugged in again.**
   - Input: open Brass lead. Press Delete on the Filter's "sweep", and then drag a cord there from the Envelope's "out".
   - Right: "Your patch", with Brass lead's caption. It has the same ten cords, and README.md says that an entry keeps the caption while it has the example's wiring.
   - Seen: the bar shows the tour's first lesson, "Take the Slow wave from the drawer."

6. **Resetting a knob that was never turned counts as an edit.**
   - Input: open Rubber mallets, and double-click the Echo's Blend. Or remove the Echo, press Undo, and double-click the Amplifier's Depth.
   - Right: nothing happens, since no value changes. README.md says that it takes a change to make an entry.
   - Seen: in the first case, My patches gains an entry that's the same as the example. In the second, the step that Redo held is lost.

### For the owner to decide

README.md names the first three as limits. I tried each.

- **Should a quiet, low tone on a slow wave count as sound?** Mix a 65 Hz triangle at 10% with a 16 Hz triangle at 100%. The page says "Silent. Mixer has its Level A knob at 10%", though the tone reaches the speaker.
- **Should a random Oscillator at its lowest Tune be called too low?** It runs at 33 Hz, but in 6 of 200 looks over 20 seconds the page said "too low to hear, at under 20 cycles a second".
- **Should Bypass fade?** Switching a low Filter on a sine made the output jump by up to 0.25 in one sample, which is half the volume limit. The ticket allows a twentieth of a second, and the switch is meant to be pressed while playing.
- **Is Undo's limit of 1,000 steps enough?** README.md says that every change can be undone. After removing a module and pressing Bypass 1,200 times, Undo ran out before the module came back.
- **Should opening a patch clear the last one's echoes?** Open Rubber mallets while Acid line plays, and Acid line's notes go on repeating in its Echo for over a second.
