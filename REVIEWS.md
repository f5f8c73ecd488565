# Reviews

Since these were written, the first review's bugs 1 and 2 and the second's 1 and 2 have been fixed, and the warning of an unsaved patch now comes back. The owner has left the rest as they are, and README.md gives them as limits.

## 2027-01-08, at 87e622f

I played the built page in Chromium, by mouse, keyboard and emulated touch, and measured its output. I found six bugs, and none of them loses a saved patch or breaks a proved rule.

These held up:
- The ticket's cases 1, 2 and 6, and taps on and around a Bypass switch at 390 by 844.
- 2,700 random steps of plugging, removing, bypassing, turning, listening and undoing, with up to 24 modules. No input had two cords, a removal took only its own cords, a bypass changed no cord or knob, the marks agreed with the run order, and the output stayed under 0.5. A reload gave the same patch.
- Two tabs on one entry, a full browser, links that are cut short or break a rule, typing piano letters in a name, and letting go of a key after the focus has moved.

I didn't try a real phone, a killed browser, or two tabs writing within the same few milliseconds.

### Bugs, worst first

1. **On a touch screen, most taps do nothing while a finger holds a note.**
   - Input: at 390 by 844, keep one finger on A4. With another, tap the Keyboard's "gate" and then the Oscillator's "wobble". Tap Hold, the Oscillator's square, Noise in the drawer, Octave up and Undo.
   - Right: each works. SPEC.md has her plug in cords while holding notes, and README.md says that clicking each jack does that, and that Hold keeps a note down.
   - Seen: every one of those taps is ignored, with no sign. The jacks, Hold, the square and Noise all worked once the finger was off the piano. Dragging a cord works either way.

2. **A loop that nobody can hear is said to be playing.**
   - Input: in the first patch, put a Folder between the Oscillator and the Speaker, and play a key. Plug the Folder's "out" into its own "in", and turn Fold down to 17%, 16% or 15%.
   - Right: the page says that there's nothing to hear, and why. README.md calls a patch silent once the speaker has had nothing audible for about a second.
   - Seen: "Signal at the speaker. Your patch is playing", with no explanation. The output is a pure 24,000 Hz wave, and everything from 20 to 20,000 Hz is at -190 dB or less. At 14% the silence is explained.

3. **A working voice is called faulty between notes, if the Amplifier's two cords are the other way round.**
   - Input: add an Amplifier and an Envelope to the first patch. Plug the Keyboard's "gate" into the Envelope, the Envelope into the Amplifier's "in", the Oscillator into its "level", and the Amplifier into the Speaker. Hold H, which plays at 440 Hz with a peak of 0.09. Let go, and wait three seconds.
   - Right: "Keyboard is waiting for a note", since that's where the signal dies, and a key is all that it takes. README.md says that dead cords are followed as far back as they go.
   - Seen: the Envelope is marked as the fault, with "No tone. Envelope moves too slowly to be heard as a tone. Use it to control another module, and take the sound from an Oscillator. You may hear clicks." The output is exactly zero.

4. **The first note is lost if it's short.**
   - Input: on a fresh page, open Rubber mallets, whose caption says "Play some keys". Tap A4 for a tenth of a second at 390 by 844, or press H for a twentieth.
   - Right: the note sounds. The same tap, made again, peaks at 0.13.
   - Seen: the output stays at zero, and the page goes on saying "Keyboard is waiting for a note". That happened in all three such taps and all three such presses. A first tap of 0.2 s, or press of 0.1 s, was heard.

5. **An example loses its caption when a cord is taken out and plugged in again.**
   - Input: open Brass lead. Press Delete on the Filter's "sweep", and then drag a cord there from the Envelope's "out".
   - Right: "Your patch", with Brass lead's caption. It has the same ten cords, and README.md says that an entry keeps the caption while it has the example's wiring.
   - Seen: the bar shows the tour's first lesson, "Take the Slow wave from the drawer."

6. **Resetting a knob that was never turned counts as an edit.**
   - Input: open Rubber mallets, and double-click the Echo's Blend. Or remove the Echo, press Undo, and double-click the Amplifier's Depth.
   - Right: nothing happens, since no value changes. README.md says that it takes a change to make an entry.
   - Seen: in the first case, My patches gains an entry that's the same as the example. In the second, the step that Redo held is lost.

### For the owner to decide

README.md names the first three as limits. I tried each.

- **Should a quiet, low tone on a slow wave count as sound?** Mix a 65 Hz triangle at 10% with a 16 Hz triangle at 100%. The page says "Silent. Mixer has its Level A knob at 10%", though the tone reaches the speaker.
- **Should a random Oscillator at its lowest Tune be called too low?** It runs at 33 Hz, but in 6 of 200 looks over 20 seconds the page said "too low to hear, at under 20 cycles a second".
- **Should Bypass fade?** Switching a low Filter on a sine made the output jump by up to 0.25 in one sample, which is half the volume limit. The ticket allows a twentieth of a second, and the switch is meant to be pressed while playing.
- **Is Undo's limit of 1,000 steps enough?** README.md says that every change can be undone. After removing a module and pressing Bypass 1,200 times, Undo ran out before the module came back.
- **Should opening a patch clear the last one's echoes?** Open Rubber mallets while Acid line plays, and Acid line's notes go on repeating in its Echo for over a second.

## 2027-01-08, second review, at aed7fc3

The code is as it was for the review above, so its six bugs are still open. I played the built page in Chromium where that review hadn't, and found three more. Positions are in pixels from the window's top left.

These held up:
- The tour from start to finish by mouse, Tab through a zoomed-in Brass lead, and letting go of a key while a dialog or a menu is open.
- Odd and very long names, Ctrl+Z inside My patches, and a double click on a Delete button, which doesn't confirm it.
- Five full racks, with up to 67 cords. The audio clock kept up, the page drew about 60 frames a second even with a close look open, and Tidy left no overlap.
- Blocked storage, plain http, leaving the page and coming Back, and links with knobs out of range.
- The close look's pitch, for about 27,000 random filtered waves from 31 to 3,951 Hz, tried outside the browser. Each was within 5 cents. I left out triangles above the Cutoff, which README.md names as a limit.

I didn't try a real phone, another browser, or listening by ear.

### Bugs, worst first

1. **On a phone, tapping a cord can remove a module.**
   - Input: at 390 by 844 with emulated touch, open Brass lead. Tap the middle of the cord from the Envelope to the Filter's "sweep", at (229, 402). That's on the cord, over bare background, and 9 pixels from the Envelope's ×.
   - Right: the cord's close look opens, and the patch is unchanged. README.md says that a tap opens the nearest cord unless it lands on a jack, a knob or a button, and that looking changes nothing.
   - Seen: the Envelope and its three cords are removed, and that's saved in My patches. No close look opens.
   - I tapped the middle of all 39 cords in the six examples, and 12 opened no close look, though each of those taps was over bare background. Six removed a module, from up to 11 pixels away, and four picked up a cord. In Acid line, (109, 395) removes the Sequencer, and (322, 398) the Echo.

2. **A double click on a saved patch's name, or on a cord, can reset a knob and save that.**
   - Input: at 1400 by 900 in a fresh browser, open Brass lead, turn its Volume, and reload. Open My patches, and double-click the start of the name "Brass lead", at (540, 474). Reload again.
   - Right: the patch opens as it was saved. README.md says that a saved patch changes only when she edits it.
   - Seen: Oscillator 2's Fine has gone from -8 ct to 0 ct in the saved entry. Nothing draws her attention to it, and after the reload Undo can't bring it back. With six entries, double-clicking Rubber mallets took its Envelope's Sustain from 10% to 60%, or its Release from 1.2 s to 500 ms, depending on the spot.
   - A cord does it too. Open Acid line, and double-click the cord from the Sequencer's "pitch" to the Oscillator, at (545, 395). The close look opens, but Tempo goes from 200 to 120 bpm, and My patches gains an entry.
   - Both happened every time, with 80, 150 or 250 ms between the clicks. Of 117 double clicks along the examples' cords, four made an entry, and ten ended on another cord's close look.

3. **A Folder is said to let almost nothing out, while its cord holds half of full size.**
   - Input: in the first patch, put an Amplifier between the Oscillator and the Speaker. Add a Folder, plug the Keyboard's "gate" into its "in", and plug its "out" into the Amplifier's "level". Hold H.
   - Right: the page says that the Folder's signal is too low to open the Amplifier, since it's below zero. It has such words for a Keyboard or a Slow wave.
   - Seen: "A signal goes into Folder, but almost none comes out. What's in its inputs cancels out, or comes at different times." The Folder has one cord going in, so nothing cancels, and the close look at its "out" says "Steady at -0.53".

### For the owner to decide

- **Should the warning that a patch can't be saved come back?** In a full browser, add Noise, and press the warning's "Copy a link". The warning goes. Then add a Filter and an Echo. Neither is saved or in that link, the page says nothing more, and a reload loses them.
- **Should a hard-folded square keep its note in the close look?** Put a square through a Folder with Fold at 85% or 100%, and hold H. The panel says "40.0 Hz, D♯1, +48 cents", with no bar over 0.02, for a full-size A4. There is a stray tone at 40 Hz, but it's about 34 dB under the note. With J held at 100%, it says "No steady pitch". At 80%, H reads 440 Hz.
- **Should a Filter that an Envelope opens be blamed between notes?** Put a Filter after the first patch's Oscillator, made a sine, with Cutoff at 20 Hz and Sweep at 100%. Plug the Keyboard's "gate" into an Envelope, and that into "sweep". Each key plays, but between notes the page says "Filter is removing all that goes into it. Turn up Cutoff.", and not that the Keyboard is waiting.
- **Should Octave down have a key on German and French keyboards?** The help says Z, but there Z plays a note, and the key beside X does nothing. I sent those layouts' key events, and didn't use a real one.
- **Should README.md give the Oscillator's top pitch?** It stops at 12,000 Hz. With Tune at +36 and Octave up, the keys G6, A6 and C7 all play that one pitch.
