# Patch Cord Playground

A modular synthesizer for someone who has never used one. Every cord is drawn as the signal that's running through it. When a patch is silent, the page traces back from the speaker, points to where the signal dies, and says what to do.

It's written in Stet, whose web pages are experimental, and it has only been tried in Chromium.

    stet run --watch                 # serves it at http://127.0.0.1:8080
    stet prove --thorough            # proves the claims
    stet test --thorough --scripts   # needs Node 22.15 or later, and Chromium
    stet release                     # writes site/dist, which needs https to make sound

## Using it

You start with one tone wired to a speaker. The bar above the rack leads from there to a whole synthesizer, and **Examples** has six finished patches.

- **Play** the piano, or the letters from A to L. **Hold** keeps a note down while you patch.
- **Add a module** by clicking it in the drawer, or dragging it out. Drag its knobs to turn them.
- **Plug in a cord** by dragging between two jacks, or clicking each. To remove one, pull it from its input and drop it. Enter and Delete do the same without a pointer.
- **Drag the background** to pan, and pinch to zoom. **Tidy** lines the modules up.
- Every change to the patch can be undone. It's saved in the browser, and the link button copies it for a friend.

## The rules

| Rule | Proved | Only tested |
|-|-|-|
| An input holds at most one cord. | No patch has two cords in an input, or a cord to a jack that isn't there. Plugging in replaces only that input's cord. A saved or linked patch is checked as it's read. | That each gesture plugs in the cord that was meant. |
| Removing a module removes exactly its own cords. | The module and its cords go, and every other module and cord is unchanged. The one speaker can't be removed. | That a module's button removes that module. |
| Each module runs once per sample, after whatever feeds it. | The schedule has each module once, with the source of every unmarked cord before its target. Loading a patch puts the engine's modules in that order. | That the engine runs that list once a sample, and that each input reads the right output. |
| A marked one-sample delay breaks every loop. | Every loop has a marked cord, and only cords in loops are marked. A cord is marked exactly when its source doesn't run before its target. | That a marked cord carries the previous sample, and that its mark is drawn. |
| No patch can exceed the volume limit. | Every sample in a block that the engine has filled is a number from -0.5 to 0.5, where the browser allows 1. | That nothing after the engine makes it louder. |

The claims are in `patch/patch.stet`, `patch/schedule.stet`, `patch/loops.stet` and `synth/engine.stet`, under site/src.

How the modules sound, the drawn waveforms, the explanations of silence, the tour, saving and the gestures are only tested. Page tests have no audio thread, so test/sound.mjs plays the built page in Chromium, and measures what reaches its output. The sound has been measured, but nobody has yet listened to it.

## Choices where the brief is silent

- It plays one note at a time, which is the newest key that's held.
- The rack holds 24 modules, so that the sound can keep up.
- The marked cord is the one that closed its loop. A loop through an Echo is marked too.
- No signal goes past four times full size. Too much feedback can jam a loop there, which the page explains.
- A patch is silent once the speaker has had nothing audible for about a second, or for 0.4 seconds after its cords change. Steady levels and waves under 20 Hz don't count as sound.
- With several faults, the page follows dead cords as far back as they go. It explains the place where a live signal stops, or where none starts. At a mixer, a live input that's turned down comes first, and then the dead input that's turned up most.
- The first note turns the sound on, unless it has been muted. The cords are live either way.
- Opening a link doesn't replace the saved patch until the linked one is changed. Each tab has its own patch, and the one that was changed last is saved.

## The code

| In site/src | |
|-|-|
| patch/ | Modules, cords, their rules and their schedule |
| synth/ | The engine, its circuits, and the probes that record each output |
| explain/ | Tracing a silence, and the tour |
| board/ | The geometry of the rack, the cords and the piano |
| state/, views/ | The page's vars and views. The folders above have neither |

Of Stet's own parts, it uses the look, icons, dialog, menus, shortcuts, toasts, tooltips, extra/undo, extra/gestures, and the dragging helper of extra/sortable. It leaves out extra/zoomable, which is for a picture with fixed edges, and sortable lists, since modules go anywhere and have no order to arrange. It leaves out panes and tabs, since the drawer is one short list of a fixed width.
