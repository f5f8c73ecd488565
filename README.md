# Patch Cord Playground

A modular synthesizer for someone who has never used one. Every cord is drawn as the signal that's running through it. When a patch is silent, the page traces back from the speaker, points to where the signal dies, and says what to do.

It's written in Stet, whose web pages are experimental, and it has only been tried in Chromium.

    stet run --watch                 # serves it at http://127.0.0.1:8080
    stet prove --thorough            # proves the claims
    stet test --thorough --scripts   # needs Node 22.15 or later, and Chromium
    stet release                     # writes site/dist, which needs https to make sound

## Using it

You start with one tone wired to a speaker. The bar above the rack leads from there to a whole synthesizer, and **Examples** has six finished patches.

- **Play** the piano, or the letters from A to L. **Hold** keeps a note down while you patch.
- **Add a module** by clicking it in the drawer, or dragging it out. Drag its knobs to turn them. A double click or Delete resets one.
- **Plug in a cord** by dragging between two jacks, or clicking each. An input that has a cord gives you its plug. Put that on another input to move the cord there, or on an output to plug that output in instead. To remove a cord, drop its plug on the background, away from any jack. Enter and Delete do the same without a pointer.
- **Click a cord**, or use Tab and Enter, for a **Close look** at its signal. There you can **Freeze** it, or **Listen here**.
- **Bypass** a Filter, Amplifier, Folder or Echo by the switch between its "in" and "out", to hear the patch without it.
- **Drag the background** or a cord to pan, and pinch to zoom. Without a pointer, the view follows Tab. **Tidy** lines the modules up.
- The last 1,000 changes to the patch can be undone. Each is saved at once in **My patches**, and the link button copies it for a friend.

## The rules

The proofs are about the patch, the engine that plays it, the tracing of a silence and the plan for each save. What joins those to the page is only tested, for every rule: that a click, a tap or a key makes the change that was meant, that the engine is given the patch that's shown, and that the page draws the results, such as the marks and the run order.

| Rule | Proved | Only tested |
|-|-|-|
| An input holds at most one cord. | No patch has two cords in an input, or a cord to a jack that isn't there. Plugging in replaces only that input's cord. | |
| Removing a module removes exactly its own cords. | The module and its cords go, and every other module and cord is unchanged. The one speaker can't be removed. | |
| Adding or adjusting a module changes nothing else. | Adding is refused only for a second speaker or a full rack. An adjustment changes one setting of one module. Neither touches a cord or another module. | |
| A bypassed module passes on what goes into its "in", unchanged. | At every sample, its "out" has just what its "in" got. | That it goes on working unheard, and sounds as usual once it's switched back in. That a press takes effect at once. |
| The Bypass switch changes nothing else. | It sets that one module's bypass, and leaves its knobs, every other module and every cord as they were. Only a Filter, Amplifier, Folder or Echo is ever bypassed, and a new module isn't. | That a press can be undone, and is kept in saves and links. |
| A name means one module. | No two modules in a patch have the same name, and their numbers run from 1 to 24. | That an old save whose names clash is renumbered. |
| Each module runs once per sample, after whatever feeds it. | Each runs once a sample, after every module that feeds it by an unmarked cord. Each input gets its own cord's signal, or zero if it's empty. No module writes to another's outputs. | What a module makes of its inputs, and which of its own outputs gets what. That it plays on undisturbed while the patch is rewired. |
| A marked one-sample delay breaks every loop. | Every loop has a marked cord. A marked cord brings the previous sample, and any other brings this one. | |
| The marked cord is the one that closed its loop. | A cord is marked exactly when it makes a loop with older cords that aren't marked. A new cord counts as the newest, and the rest keep their order. Plugging into an empty input never moves another cord's mark. | That a plug that's lifted and put back keeps its age. |
| No patch can exceed the volume limit. | Every sample that's handed to the browser is from -0.5 to 0.5, which is half of what the browser allows. That holds while she listens to one cord, too. | That those samples are the Speaker's sound. That nothing after the engine makes them louder. |
| Looking and listening change nothing. | Listening to a cord leaves every signal, meter and mark, and the run order, just as they'd have been. Looking can only read them. | That the patch, Undo, My patches and links are left alone, and that the status goes back to the patch. |
| What's shown and heard comes from the samples really in the cord. | A sample that's taken from a cord for listening is the very one that its input got, whether or not it's marked. The close look's scale is tall enough for both its lines, to within 0.005. | That what she hears is those samples, from the cord that she chose, through the Volume. The rest of what's shown: the recording, the waveforms, the pitch, the numbers and the bars. |
| No signal goes past four times full size. | Every output is always a number from -4 to 4. What a module keeps inside it, such as an Echo's tape, isn't covered. | |
| A silence is traced back to where the signal dies. | A patch is found to be playing just when the meters find an audible swing of 0.015 at the speaker. Otherwise there's an explanation once the wiring has settled. Its trail runs unbroken from the speaker, along cords that the meters find dead, which allows a faint sound. It never follows a faint sound back past a Volume or Level knob at zero, or a shut Amplifier. A jack that's called empty is empty, and a loop that's blamed exists. A knob that's blamed is low, except perhaps Noise's Size. She's never told to wait for a Keyboard or a "pitch" to rise. A wave that's called too high is there, and the meters can hear less than half of it. A loop is called empty only if no live sound goes into a module on its trail. A bypassed module is traced only through its "in", and its knobs and "level" are never blamed. | That the meters agree with the ear: they leave out what's too high to hear, and find the rest, apart from the limits that are named below. That the trail ends at the real fault: causes such as "moves too slowly", "is waiting for a note" or "is removing all that goes into it" are inferred from a module's dead output. Which of several causes comes first, the settling time, the words and the remedy. |
| A saved patch changes only when she edits it. | Going by the entries as they were just read, a save writes over nothing but the entry that the patch came from, and only if that still holds what this tab last saw. Then it makes no second entry. Otherwise it makes one, under a name that's free. Either way the entry holds her patch exactly, and goes to the top of the list. Renaming changes only the name, and is refused only for a blank or taken name or a missing entry. | That only an edit causes a save, and just opening a patch doesn't. Which entry a patch came from, through opening, Undo and Redo. Reading and writing the browser's storage. That a name's number is the lowest free one. |
| A saved patch goes only when she deletes it. | The page runs its code for deleting only after she has confirmed. The only other code that writes to the browser is that for saving, renaming, moving the old save and hiding the tour. | That it deletes the entry that she was asked about, and that the other code deletes no entry. |
| If her latest change isn't saved, the page tells her. | | All of it. |
| A tap or a double click changes the patch only through the control that she aimed at. | | All of it. |
| The page never goes on saying that a patch is playing while the browser has paused it. | | All of it. |

A saved or linked patch is checked at run time, as it's read, against the rules for cords, names, bypasses and the speaker. A link that breaks one is refused.

The claims are under site/src, in `patch/patch.stet`, `schedule.stet`, `loops.stet` and `entries.stet`, in `app.stet`, in `synth/engine.stet`, `monitor.stet`, `unit.stet` and `panel.stet`, in `scope/sight.stet`, and in `explain/silence.stet`. `explain/truth.stet` says just what's proved of each cause of silence. The tracing is also proved to end and never to panic. Nor can making the sound panic, short of thousands of years of playing. The other proofs don't rule out a panic, as in changing or saving a patch, loading it into the engine or drawing the close look.

Six tests go on where the proofs stop. One rewires and bypasses drawn patches while a note is held, and compares every output with a slow, plain engine. Another holds each explanation up against the samples that were really in the cords. The third edits, opens, undoes, renames and deletes in two tabs, and compares what's saved with a plain list. The fourth compares each cord's recording with what its input got, the fifth finds the pitch of drawn waves through drawn filters, and the sixth holds the warning of an unsaved change up against what the browser has.

How the modules sound, the drawn waveforms, the tour, the view's framing and the gestures are only tested. Page tests have no audio thread, so test/sound.mjs plays the built page in Chromium, and measures what reaches its output. test/pause.mjs suspends the audio there, and reads what the page says, test/listen.mjs listens to single cords, and test/double.mjs and test/touch.mjs double-click and tap at a person's pace. Touch has only been tried by emulation. The sound has been measured, but nobody has yet listened to it.

## Taps and clicks

A tap or a double click changes the patch only through the control that she aimed at, whether or not she's holding a note.

- A tap goes to the jack, knob or button that it lands on. If there's none, it goes to the nearest cord within 14 pixels or control within 12, and a cord's own wave always wins.
- A module's × has to be hit. From outside a module, only its jacks are within reach.
- The second click of a double click does nothing unless it's on the first one's control or cord. Two taps count as a double one if they're within 0.4 seconds and 6 pixels, or 20 pixels if the first has changed what's there. If the system allows a slower double click, its second click works no other button or knob, but may choose another cord or play a key.
- Every control takes a tap while another finger is down, as on the piano. Such a tap has to end within two seconds and 15 pixels of where it began. It doesn't count if the other finger is on the background or a cord, since that's a pinch.

## The close look

Looking and listening change nothing: not the patch, its marks or run order, any cord's signal, Undo, My patches or a link. What's shown and heard comes from the samples that are really in the cord, and no cord can be heard above the volume limit.

- A click or a tap opens the nearest cord, unless it goes to a jack, a knob or a button, or she has a plug in her hand. The panel closes by its button or Escape, when its cord is gone, or when another patch opens, even by Undo or Redo. While its own plug is in her hand it stays, and goes on with the signal in the loose cord.
- A tone is drawn as three cycles that stand still, or two under 24 Hz. A sound with no steady pitch is drawn as its last 40 ms, and anything slower as its last three seconds, or what there is since the cord was plugged in or its mark changed. The scale is 1, 1.5, 2, 3 or 4, whichever holds those three seconds.
- The lowest and highest values are those of the cord's own line. It's "Steady" once it has moved by no more than 0.0005 for half a second, and into a "pitch" input it adds the semitones. Otherwise it's "Moving slowly" under 20 Hz, or has a pitch, or has "No steady pitch".
- A cord that has been still for all of its first half second has "No steady pitch", since it's too soon to tell. Every cord's recording starts again when the sound is first turned on.
- One unwobbled sine, triangle, saw or square from 30 to 4,000 Hz, filtered or not, gets its pitch to within 5 cents. That takes a sixth of a second of it, so a new note shows about a tenth of a second late. The exception is when the cord really holds more of another tone. A Filter rings for a few seconds at a very low Cutoff with Ring right up. And the Oscillator's triangle comes with faint stray tones, which can outweigh a high note that a Filter has all but removed. After a Folder there's no such promise: a square that's folded by 85% or more may be given a faint stray tone's pitch, or none.
- **A mixture has the pitch of its lowest tone, provided that the wave repeats at that rate.** So an octave has one, and Brass lead's two saws do, but a chord doesn't, nor does a tune with its echoes. The limit of this rule is that a much fainter tone is overlooked, and so is one far above the lowest. A pitch is kept for as long as the wave repeats at it, though that tone may have gone. Noise through a hard-ringing Filter can have a pitch for a moment, mostly under 200 Hz.
- With a pitch, eight bars give the size of the wave at 1 to 8 times that pitch, where a full-size sine is 1.00. One at 24,000 Hz or more is zero.
- A cord from a Filter, Amplifier, Folder or Echo also shows what's going into that module's "in", over the same instants, on the same scale and at the same pitch.
- Freeze holds all of that until it's pressed again, or another cord is chosen.
- Listen here plays the cord through the Speaker's Volume, and on its screen, in place of the patch. It moves with the panel and ends with it, and turns the sound on unless she has muted it. The status names the cord's output, marks no trail, and adds if the cord has no tone, the Volume is at zero or the sound is muted. Noise counts as something to hear. "Paused" comes first. The patch goes on being measured unheard, so it's never judged by what she was listening to.
- The panel opens between the rack and the piano. On a phone or in a short window the bar above the rack makes way for it, and if the page still doesn't fit, it scrolls to show the panel and the piano together.
- With the panel open, each frame takes about 6 ms longer on the machine that it was measured on. Recording the cords makes the engine about 5% slower, open or not.

## Bypass

A bypassed module passes on what goes into its "in", unchanged. The switch changes nothing else: no cord, no knob and no other module.

- The Filter, Amplifier, Folder and Echo have the switch, and a new module starts with it off.
- It works from one sample to the next, either way, with no fade. So in the middle of a note it can make a tick, as plugging in a cord can. In Chromium a press reached the engine in about a hundredth of a second, even with 24 modules.
- The module goes on working unheard, so an Echo that's switched back in has the repeats of what was just played. Its knobs, its buttons and its "sweep" or "level" cord can still be changed, and count once it's switched back in.
- It keeps its turn in the run order, and its cords keep their marks, even one that closes a loop through its "sweep" or "level".
- A silence is traced through a bypassed module to its "in", and is never blamed on its knobs or its "level". The meters remember a second, so for that long the page may say that nothing has come through it yet.
- It's dimmed and shows "Bypassed". Each press is one step of Undo, and is saved in My patches and in links. Older saves and links open with nothing bypassed.

## My patches

A saved patch changes only when she edits that very patch, and goes only when she deletes it, however many tabs are open.

- The list has the last changed first. A reload without a link opens that one, or the starting tone if there's none. The one patch that earlier versions saved becomes "My patch".
- Her first change to an example, a link or the starting tone makes a new entry, and later changes go to it. Just looking makes none. Resetting a knob that was never turned counts as a change, though its value stays the same.
- It's named after the example, or "From a link" or "One tone", with the lowest free number from 2 if that's taken. Names that differ only in case count as the same.
- While an entry has an example's wiring it keeps that caption, under her own name for it and the label "Your patch". The cords have to be in their first order, so taking one out and plugging it in again may lose the caption.
- She can rename an entry, though not to a blank or a taken name, and delete one after confirming. Neither is a step of Undo. Renaming isn't a change to the patch, so the entry keeps its place, and other tabs go on saving to it.
- Choosing an entry opens it, as a step of Undo. Undoing or redoing an edit is saved in that patch's entry, and undoing or redoing an opening saves nothing. An entry stays even if all its edits are undone.
- If her entry has been deleted, or changed by another tab, her next change makes a new one, and Undo and Redo count as changes. The new entry takes over her earlier edits, so undoing those alters it. It's named after the old one's whole name, so a copy of "Take 5" is "Take 5 2".
- If her latest change isn't saved, one warning says so, and offers a link to that patch as it is now. Each later change tries again, and the warning goes once a save works. It stays when its link is copied, and when she opens another patch. If she dismisses it, it's back at her next change that isn't saved. It lies over the bar above the rack, or over the top of the rack if there's no bar.
- Nothing is dropped to make room. An unreadable entry isn't listed, and is left in the browser as it is.
- Each save looks at every entry. With 500 that adds about 4 ms to a knob's step. The browser is full at about 7,000 small ones, where a step takes a tenth of a second and the list takes five seconds to open.
- A browser has no lock on its storage, so if two tabs wrote one entry within a few milliseconds, the later would win. One that's killed may lose its last minute of saves.

## Choices where the brief is silent

- It plays one note at a time, which is the newest key that's held.
- An Oscillator goes no higher than 12,000 Hz, so at a high Tune the top keys all play that pitch.
- The piano's letters go by where the keys are, and win over a shortcut. So on a German or French keyboard Z plays a note, and Octave down has only its button.
- Opening a patch doesn't clear an Echo that carries over, which may repeat the last patch's notes for a second or more.
- A module's turn in the run order is on a strip along its foot, as in "runs 3rd".
- The page scrolls if the window is too short for it.
- When a patch is opened, and after Show all or Tidy, the zoom buttons cover no jack or control. If they would, the patch is fitted above or beside them, whichever leaves it larger. Until she pans or zooms, that's also done after Undo, Redo or plugging in a cord.
- The rack holds 24 modules, so that the sound can keep up.
- A cord that closes a loop needs no mark if that loop has one already. A loop through an Echo is marked too.
- Too much feedback can jam a loop at four times full size, which the page explains.
- A patch is silent once the speaker has had nothing audible for about a second, or for 0.4 seconds after its cords change. Steady levels and waves under 20 Hz don't count as sound.
- **A sound is too faint to hear if it swings by less than 0.015 at the output,** which is a peak of 0.0075, or the first tone at a Volume of 1.5%. A sound that's sent through an Envelope is usually under that, after a second's buzz as the Envelope first rises. But a very low or random one, or a quick Release, leaves a buzz that does count. At the very end of a quiet note, its Amplifier or Filter may be blamed for a moment. As a note fades with the Volume at 10%, the Volume too is blamed for a moment.
- **A wave is too high to hear from 20,000 Hz up.** Up to 12,000 Hz it counts in full, and in between for less and less, down to a quarter at 16,000. It's blamed on the module farthest back that sends it, or in a loop on a Folder, if there's one. The limit of this measure is that a tone under such a wave counts as up to four times its size, and that the click of a sudden start may count for a second.
- Clicks don't count as a tone, since the page goes by the time between a wave's peaks. When the explanation is that something moves too slowly or is too low to hear, the heading is "No tone", and the page adds that she may hear clicks. A square or saw Slow wave's are nearly 80% of the limit. Every other explanation is headed "Silent". The limit of this measure is that it can miss a quiet, low tone on a steep slow wave, such as 65 Hz at 10% on a full-size 16 Hz triangle, and now and then a random Oscillator at its lowest Tune.
- With several faults, the page follows dead cords as far back as they go. It explains the place where a live signal stops, or where none starts. A cord is live if it swings by a tenth of a full-size wave, but a fainter sound is enough to blame a knob at zero or a shut Amplifier that it runs into. At a mixer with a live input, a jam comes first, and then an input that's turned down. Otherwise it follows a wave that's too high, or else the dead input that's turned up most.
- Three patches are explained wrongly. Between notes, an Envelope that goes into an Amplifier's "in" is called too slow, and a shut Filter that an Envelope opens is blamed, though both only wait for a key. And a Folder whose steady output is below zero, and so can't open an Amplifier, is said to let almost nothing out.
- If a Keyboard's or a Sequencer's "pitch" is too low to open an Envelope or an Amplifier, she's told to use its "gate".
- A dead loop is blamed only if every way back ends in one. If an Amplifier or an Envelope is waiting for a loop to open it, that module is blamed instead.
- The first note turns the sound on, unless it has been muted. The cords are live either way. Starting the sound takes up to a fifth of a second, and a first note that's shorter may be lost.
- If the browser pauses the sound, as for a phone call, or won't start it, the page says so within a second, in place of any other status, and the cords stand still. "Turn sound on" or a note brings it back. If she had muted it, it stays muted through a note or the browser's own resuming, until she presses "Turn sound on".

## The code

| In site/src | |
|-|-|
| patch/ | Modules, cords, their rules and their schedule, and the rules for saved patches |
| synth/ | The engine, its circuits, the probes and tracks that record each output, and the monitor that chooses what's heard |
| scope/ | The close look's pitch, bars and picture |
| explain/ | Tracing a silence, and the tour |
| */proofs/ | Lemmas, which never run |
| board/ | The geometry of the rack, the cords and the piano |
| state/, views/ | The page's vars and views. The folders above have neither. Every press goes through `state/presses.stet` first, so a control only needs `on.click` |

Of Stet's own parts, it uses the look, icons, dialog, menus, shortcuts, toasts, tooltips, extra/undo, extra/gestures, and the dragging helper of extra/sortable. It leaves out extra/zoomable, which is for a picture with fixed edges, and sortable lists, since modules go anywhere and have no order to arrange. It leaves out panes and tabs, since the drawer is one short list of a fixed width and the close look has a fixed height, and extra/data_table, since My patches is a list of names in one fixed order. The close look isn't a dialog's sheet or a floating panel, since she has to go on playing and patching, and those would block or cover the rack. Bypass is a toggle button, like Freeze, and not the look's checkbox switch, since it's drawn to fit between a module's jacks.
