# Patch Cord Playground

This is a modular synthesizer for someone who has never used one. You join modules with cords, and every cord is drawn as the signal that's running through it. When a patch is silent, the page traces back from the speaker, points to where the signal dies, and says what to do.

## Running it

The page is written in Stet, whose web pages are experimental. You need Stet, Node 22.15 or later, and Chromium.

    stet run --watch                 # serves it at http://127.0.0.1:8080
    stet prove --thorough            # proves the claims
    stet test --thorough --scripts   # runs all the tests
    stet release                     # writes site/dist, which needs https to make sound

## A first patch

The page starts with a Keyboard, an Oscillator and a Speaker, already wired together.

1. Press **Turn sound on**. You hear a steady tone.
2. Click **Amplifier** in the drawer of modules. Click the Amplifier's "out", and then the Speaker's "in". The tone stops, and the page says "Amplifier has nothing in its “in”."
3. Click the Oscillator's "out", and then the Amplifier's "in". It's still silent, and now the page says "A signal reaches Amplifier, but nothing opens it."
4. Drag the Amplifier's **Open** knob upward. The tone comes back, and the page says "Your patch is playing."

Now play it on the piano, or with the letters from A to L. The bar above the rack leads on to a whole synthesizer, **Examples** has six finished patches, and **Help** explains the rest.

## What's proved, and what's only tested

The proofs cover every patch that you could build, and they're about four things.

- **The patch** always keeps its rules, such as one cord to an input, and a change touches only what it should.
- **The engine** runs each module once a sample, in the right order, and never goes over the volume limit.
- **The explanation of a silence** fits the patch and what the meters measured in its cords.
- **The plan for a save** writes over nothing but the patch that you were editing.

What joins those to the page is only tested: that a click, a tap or a key makes the change that you meant, that the engine is given the patch that's shown, and that the page draws the results. So are how the modules sound, whether the meters agree with your ear, and reading and writing the browser's storage.

## The rules

A rule is proved only if it's listed as proved. All the others are only tested. Their exceptions are gathered under [Known limits](#known-limits).

### Modules and cords

These are proved:

- An input holds at most one cord, and no cord goes to a jack that isn't there. Plugging in replaces only that input's cord.
- Removing a module removes it and its own cords, and leaves every other module and cord unchanged. The one Speaker can't be removed.
- Adding a module is refused only for a second Speaker, or if the rack has its full 24. An adjustment changes one setting of one module. Neither touches a cord or another module.
- No two modules in a patch have the same name, and their numbers run from 1 to 24.

These are only tested:

- You add a module by clicking it in the drawer, or dragging it out. You turn a knob by dragging it, and a double click or Delete resets it.
- You plug in a cord by dragging between two jacks, or clicking each. An input that has a cord gives you its plug. Put that on another input to move the cord there, on an output to plug that output in instead, or on the background, away from any jack, to remove it. Enter and Delete do the same without a pointer.
- The last 1,000 changes to the patch can be undone.

### The engine

These are proved:

- Each module runs once a sample, after every module that feeds it by an unmarked cord. Each input gets its own cord's signal, or zero if it's empty. No module writes to another's outputs.
- Every loop has a marked cord. A marked cord brings the previous sample, and any other brings this one.
- A cord is marked exactly when it makes a loop with older cords that aren't marked, even a loop through an Echo. A new cord counts as the newest, and the rest keep their order. Plugging into an empty input never moves another cord's mark.
- Every sample that's handed to the browser is from -0.5 to 0.5, which is half of what the browser allows. This volume limit holds while you listen to one cord, too.
- Every output is always a number from -4 to 4, where full size is 1. What a module keeps inside it, such as an Echo's tape, isn't covered.
- Making the sound never panics, short of thousands of years of playing.

These are only tested:

- Each module makes the right thing of its inputs, sends it to the right output, and plays on undisturbed while the patch is rewired.
- What's handed to the browser is the Speaker's sound, and nothing after the engine makes it louder.
- A plug that's lifted and put back keeps its age.

### Playing

- The page plays one note at a time, which is the newest key that's held. **Hold** keeps a note down while you patch.
- The piano's letters go by where the keys are, and win over a shortcut.
- The first note turns the sound on, unless you've muted it. The cords are live either way.
- If the browser pauses the sound, as for a phone call, or won't start it, the page says so within a second, in place of any other status, and the cords stand still. **Turn sound on** or a note brings it back. If you had muted it, it stays muted until you press **Turn sound on**.

### Taps and clicks

A tap or a double click changes the patch only through the control that you aimed at.

- A tap goes to the jack, knob or button that it lands on. If there's none, it goes to the nearest cord within 14 pixels or control within 12, and a cord's own wave always wins.
- A module's × has to be hit. From outside a module, only its jacks are within reach.
- The second click of a double click does nothing unless it's on the first one's control or cord. Two taps count as a double one if they're within 0.4 seconds and 6 pixels, or 20 pixels if the first has changed what's there. If the system allows a slower double click, its second click works no other button or knob, but may choose another cord or play a key.
- Every control takes a tap while another finger is down, as on the piano. Such a tap has to end within two seconds and 15 pixels of where it began. It doesn't count if the other finger is on the background or a cord, since that's a pinch.

### Layout

- You drag the background or a cord to pan, and pinch to zoom. Without a pointer, the view follows Tab. **Tidy** lines the modules up.
- When a patch is opened, and after **Show all** or **Tidy**, the zoom buttons cover no jack or control. If they would, the patch is fitted above or beside them, whichever leaves it larger. Until you pan or zoom, that's also done after Undo, Redo or plugging in a cord.
- A module's place in the run order is on a strip along its foot, as in "runs 3rd".
- The page scrolls if the window is too short for it.
- The close look opens between the rack and the piano. On a phone or in a short window the bar above the rack makes way for it, and if the page still doesn't fit, it scrolls to show the panel and the piano together.

### Silence

These are proved, going by what the meters find:

- A patch is playing just when the speaker has an audible swing of 0.015 or more. That's a peak of 0.0075, or the first tone at a Volume of 1.5%. Otherwise there's an explanation once the wiring has settled. The tracing always ends, and never panics.
- The trail runs unbroken from the speaker along dead cords. A cord is dead if its sound swings by under a tenth of a full-size wave, or if it should open something and is too low to. The trail never follows a faint sound back past a Volume or Level knob at zero, or a shut Amplifier.
- A jack that's called empty is empty, and a loop that's blamed exists. A loop is called empty only if no live sound goes into a module on its trail.
- A knob that's blamed is at 15% or less, though for Noise's Size that's only tested.
- A wave that's called too high is there, and less than half of it can be heard.
- You're never told to wait for a Keyboard or a "pitch" to rise.
- A bypassed module is traced only through its "in", and its knobs and "level" are never blamed.

These are only tested:

- A patch is silent once the speaker has had nothing audible for about a second, or for 0.4 seconds after its cords change.
- Steady levels, waves under 20 Hz and clicks don't count as sound. Nor does a wave of 20,000 Hz or more. Up to 12,000 Hz a wave counts in full, and in between for less and less, down to a quarter at 16,000.
- The page follows dead cords as far back as they go, and explains the place where a live signal stops, or where none starts. Causes such as "moves too slowly", "is waiting for a note" and "is removing all that goes into it" are inferred from a module's dead output.
- At a Mixer with a live input, a jam comes first, which is when too much feedback has stuck it at four times full size. Next comes an input that's turned down. Otherwise the page follows a wave that's too high, or else the dead input that's turned up most.
- A wave that's too high is blamed on the module farthest back that sends it, or in a loop on a Folder, if there's one.
- A dead loop is blamed only if every way back ends in one. If an Amplifier or an Envelope is waiting for a loop to open it, that module is blamed instead.
- If a Keyboard's or a Sequencer's "pitch" is too low to open an Envelope or an Amplifier, you're told to use its "gate".
- When something moves too slowly or is too low to hear, the heading is "No tone", and the page adds that you may hear clicks. Every other explanation is headed "Silent".

### The close look

Click a cord, or reach it by Tab and press Enter, for a close look at its signal.

These are proved:

- Listening to a cord leaves every signal, meter and mark, and the run order, just as they'd have been. Looking can only read them.
- A sample that's taken from a cord for listening is the very one that its input got, whether or not the cord is marked.
- The picture's scale is tall enough for both its lines, to within 0.005.

These are only tested:

- Looking and listening leave the patch, Undo, My patches and links alone. All that's shown and heard comes from the samples that are really in the cord that you chose.
- No look opens while you have a plug in your hand. The panel closes by its button or Escape, when its cord is gone, or when another patch opens, even by Undo or Redo. While its own plug is in your hand it stays, and shows the signal in the loose cord.
- A tone is drawn as three cycles that stand still, or two under 24 Hz. A sound with no steady pitch is drawn as its last 40 ms. Anything slower is drawn as its last three seconds, or what there is since the cord was plugged in, its mark changed or the sound was first turned on. The scale is 1, 1.5, 2, 3 or 4, whichever holds those three seconds.
- The lowest and highest values are those of the cord's own line. It's "Steady" once it has moved by no more than 0.0005 for half a second, and into a "pitch" input it adds the semitones. Otherwise it's "Moving slowly" under 20 Hz, or has a pitch, or has "No steady pitch". A cord that has been still for all of its first half second has "No steady pitch", since it's too soon to tell.
- One unwobbled sine, triangle, saw or square from 30 to 4,000 Hz, filtered or not, gets its pitch to within 5 cents.
- A mixture has the pitch of its lowest tone, provided that the wave repeats at that rate. So an octave has one, and Brass lead's two saws do, but a chord doesn't, nor does a tune with its echoes.
- With a pitch, eight bars give the size of the wave at 1 to 8 times that pitch, where a full-size sine is 1.00. A bar at 24,000 Hz or more is zero.
- A cord from a Filter, Amplifier, Folder or Echo also shows what's going into that module's "in", over the same instants, on the same scale and at the same pitch.
- **Freeze** holds all of that until you press it again, or choose another cord.
- **Listen here** plays the cord through the Speaker's Volume, and on its screen, in place of the patch. It moves with the panel and ends with it, and turns the sound on unless you've muted it.
- While you listen, the status names the cord's output and marks no trail. It adds if the cord has no tone, the Volume is at zero or the sound is muted, and noise counts as something to hear. Afterward it goes back to the patch, which is never judged by what you were listening to.

### Bypass

The switch between a module's "in" and "out" lets you hear the patch without that module.

These are proved:

- At every sample, a bypassed module's "out" has just what its "in" got.
- The switch sets that one module's bypass, and leaves its knobs, every other module and every cord as they were.
- Only a Filter, Amplifier, Folder or Echo is ever bypassed, and a new module isn't.

These are only tested:

- The switch works from one sample to the next, either way. A bypassed module is dimmed, and shows "Bypassed".
- The module goes on working unheard, so an Echo that's switched back in has the repeats of what was just played. Its knobs, its buttons and its "sweep" or "level" cord can still be changed, and count once it's switched back in.
- It keeps its place in the run order, and its cords keep their marks, even one that closes a loop through its "sweep" or "level".
- Each press is one step of Undo, and is kept in My patches and in links. Older saves and links open with nothing bypassed.

### My patches and links

A saved patch changes only when you edit that very patch, and goes only when you delete it, however many tabs are open.

These are proved, going by the entries as they were just read:

- A save writes over nothing but the entry that the patch came from, and only if that still holds what this tab last saw. Then it makes no second entry. Otherwise it makes one, under a name that's free. Either way the entry holds your patch exactly, and goes to the top of the list.
- Renaming changes only the name, and is refused only for a blank or taken name or a missing entry.
- The code for deleting runs only after you've confirmed. The only other code that writes to the browser is that for saving, renaming, moving the old save and hiding the tour.

These are only tested:

- Every edit is saved at once, and just opening a patch saves nothing. Your first change to an example, a link or the starting tone makes a new entry, and later changes go to it.
- A new entry is named after the example, or "From a link" or "One tone", with the lowest free number from 2 if that's taken. Names that differ only in case count as the same.
- A reload without a link opens the entry that was changed last, or the starting tone if there's none. The one patch that earlier versions saved becomes "My patch", and its modules are renumbered if their names clash.
- While an entry has an example's wiring it keeps that caption, under your own name for it and the label "Your patch".
- Choosing an entry opens it, as a step of Undo. Undoing or redoing an edit is saved in that patch's entry, and undoing or redoing an opening saves nothing. An entry stays even if all its edits are undone.
- Renaming and deleting aren't steps of Undo. Other tabs go on saving to a renamed entry. Only the entry that you were asked about is deleted, and nothing is dropped to make room. An unreadable entry isn't listed, and is left in the browser as it is.
- If your entry has been deleted, or changed by another tab, the new one that your next change makes takes over your earlier edits, so undoing those alters it. It's named after the old one's whole name, so a copy of "Take 5" is "Take 5 2".
- If your latest change isn't saved, one warning says so, and offers a link to that patch as it is now. Each later change tries again, and the warning goes once a save works. It stays when you copy its link or open another patch. If you dismiss it, it's back at your next change that isn't saved.
- The link button copies the patch for a friend. If the browser refuses that, the link is put in the address bar until your next change.
- A saved or linked patch is checked as it's read against the rules for cords, names, bypasses and the Speaker. A link that breaks one is refused.

## Known limits

The page has only been tried in Chromium, and touch only by emulation. The sound has been measured, but nobody has yet listened to it. Outside the engine's playing and the tracing of a silence, the proofs don't rule out a panic, as in changing, saving or loading a patch, or drawing the close look.

### In playing

- Starting the sound takes up to a fifth of a second, and a first note that's shorter may be lost.
- An Oscillator goes no higher than 12,000 Hz, so at a high Tune the top keys all play that pitch.
- On a German or French keyboard Z plays a note, so Octave down has only its button.
- Bypass has no fade, so in the middle of a note it can make a tick. One was measured at half the volume limit. Plugging in a cord can tick too.
- A square or saw Slow wave in the Speaker makes clicks of nearly 80% of the volume limit.
- Opening a patch doesn't clear an Echo that carries over, which may repeat the last patch's notes for a second or more.

### In explaining a silence

- Between notes, two working patches are explained wrongly, though both only wait for a key. An Envelope that goes into an Amplifier's "in" is called too slow, and a shut Filter that an Envelope opens is blamed.
- A Folder whose steady output is below zero, and so can't open an Amplifier, is wrongly said to let almost nothing out.
- At the very end of a quiet note, its Amplifier or Filter may be blamed for a moment. As a note fades with the Volume at 10%, the Volume too may be blamed for a moment, as it is in Rubber mallets.
- A sound that's sent through an Envelope is called playing for its first second, since it buzzes as the Envelope first rises. After that it's usually too faint to count, but a very low or random sound, or a quick Release, leaves a buzz that goes on counting.
- The meters can miss a quiet, low tone on a steep slow wave, such as 65 Hz at 10% on a full-size 16 Hz triangle. Now and then they miss a random Oscillator at its lowest Tune.
- A tone under a wave that's too high counts as up to four times its size, and the click of such a wave's sudden start may count for a second.
- For a second after you bypass a module, the page may say that nothing has come through it yet.

### In the close look

- Finding a pitch takes a sixth of a second of the wave, so a new note shows about a tenth of a second late.
- The pitch can be another tone's, if the cord really holds more of that. A Filter rings for a few seconds at a very low Cutoff with Ring right up. The Oscillator's triangle has faint stray tones, which can outweigh a high note that a Filter has all but removed.
- No pitch is promised after a Folder. A square that's folded by 85% or more may be given a faint stray tone's pitch, or none.
- In a mixture, a much fainter tone is overlooked, and so is one far above the lowest. A pitch is kept for as long as the wave repeats at it, though that tone may have gone.
- Noise through a hard-ringing Filter can have a pitch for a moment, mostly under 200 Hz.

### In saving

- Resetting a knob that was never turned counts as a change, though its value stays the same. So it can make an entry, and it ends what Redo held.
- An example's cords have to be in their first order, so taking one out and plugging it in again may lose the caption.
- The warning of an unsaved change lies over the bar above the rack, or over the top of the rack if there's no bar.
- A browser has no lock on its storage, so if two tabs wrote one entry within a few milliseconds, the later would win. A browser that's killed may lose its last minute of saves. Neither has been tried.

### In speed

These were measured on one machine.

- The rack holds 24 modules so that the sound can keep up. With that many, a press of Bypass reached the engine in about a hundredth of a second.
- With the close look open, each frame takes about 6 ms longer. Recording the cords for it makes the engine about 5% slower, open or not.
- Each save looks at every entry, and with 500 that adds about 4 ms to a knob's step. The browser is full at about 7,000 small ones, where a step takes a tenth of a second and the list takes five seconds to open.

## The code

| In site/src | What's there |
|-|-|
| patch/ | Modules, cords, their rules and their schedule, and the rules for entries and links |
| synth/ | The engine, its circuits, the meters, probes and tracks that record each output, and the monitor that chooses what's heard |
| scope/ | The close look's pitch, bars and picture |
| explain/ | Tracing a silence, its words, and the tour |
| board/ | The geometry of the rack, the cords and the piano |
| */proofs/ | Lemmas and invariants, which never run |
| state/, views/ | The page's vars and views. The folders above have neither |

**A press** goes through `state/presses.stet` before any control sees it, so a control only needs `on.click`. Beside that, `aim.stet` finds what it was meant for, `double_clicks.stet` relates it to the click before, and `taps.stet` has the rules for a finger.

**An edit** is made by `state/editor.stet`, which hands it to `saving.stet`. `patch/entries.stet` plans the save, `state/entry_store.stet` writes it, and `warning.stet` tells you if that failed. A patch gets onto the rack by `starting.stet`, `opening.stet` or `links.stet`, and `patch/old_save.stet` reads what earlier versions kept.

**The claims** are in `patch/patch.stet`, `schedule.stet`, `loops.stet` and `entries.stet`, in `synth/engine.stet`, `monitor.stet`, `unit.stet` and `panel.stet`, in `scope/sight.stet`, in `explain/silence.stet` and `high_wave.stet`, and in `app.stet`. `explain/truth.stet` says just what's proved of each cause of silence. It and the tests' slow models are kept apart from the code that they check, so that one slip can't change both.

**The tests** are beside the code that they test, and share the `helpers.tests` in patch/, synth/ and views/. These go on where the proofs stop:

- `synth/engine.tests` rewires drawn patches in mid-note, and compares every output with a slow, plain engine, and each cord's recording with what its input got.
- `explain/samples.tests` holds each explanation up against the samples that were really in the cords.
- `scope/pitch.tests` finds the pitch of drawn waves through drawn filters.
- `state/entry_store.tests` edits, opens, undoes, renames and deletes in two tabs, and compares what's saved with a plain list.
- `state/warning.tests` holds the warning up against what the browser really has.

Page tests have no audio thread, so the scripts in test/ play the built page in Chromium. They measure what reaches its output, pause the sound, listen to single cords, double-click and tap at a person's pace, refuse the clipboard, and follow the first patch above.

**Of Stet's own parts,** the page uses the look, icons, dialog, menus, shortcuts, toasts, tooltips, extra/undo, extra/gestures, and the dragging helper of extra/sortable. It leaves out these:

- extra/zoomable is for a picture with fixed edges, and sortable lists are for things that have an order. Modules go anywhere.
- Panes and tabs aren't needed, since the drawer is one short list of a fixed width, and the close look has a fixed height.
- extra/data_table isn't needed, since My patches is a list of names in one fixed order.
- A dialog's sheet or a floating panel would block or cover the rack, and you have to go on playing and patching during a close look.
- The look's checkbox switch doesn't fit between a module's jacks, so Bypass is a toggle button, like Freeze.
