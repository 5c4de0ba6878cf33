# Orbits Within Orbits

An FM synthesizer whose oscillators are planets and moons. Planets are heard, moons wobble whatever
they orbit, and each can rise and fall. The page predicts the overtones, decides whether they
make a clear note or a bell-like cluster, and retunes clear notes to the keys. A pitch finder listens
to the real sound, whose spectrum glows behind the predicted bars.

It's written in Stet, whose pages are experimental, and it has only been tried in Chromium.

    stet run --watch                  # serves the page, and needs Node 22.15 or later
    stet prove --thorough
    stet test --thorough --scripts

## Playing it

- **Play** with the row from A to ; and the row above it, or on the piano. Z and X change the
  octave, and Q holds the note so that both hands are free. Enter, or a screen reader's click, strikes
  a focused key anew each time, for 0.6 seconds or until the next. Holding Enter strikes just once.
- **Drag** a body, or its ring, in or out to size its orbit. That's a planet's loudness, or a moon's
  modulation index. **Wind** it round to change its speed, or type one, such as 7/5 or 1.41.
- **Shape** a body by opening the small curve in its row, which shows its first 4 seconds. If any body
  is heard to rise or fall, a held note is struck every 2.5 seconds, as a struck one is.
- **Mute** a body with the speaker in its row, to hear what it adds.
- **Point** at a bar to see what it's made of, or list them all. The chart shows full orbits, freezes a
  moment, or follows the newest note.
- The tour has eleven lessons, from a pure tone to a marimba. Edits can be undone, and the address
  keeps the sound, so it can be shared. The browser's Back returns from a lesson to what it replaced.

## The rules that it keeps

The proofs stop at the figures that are handed to the chart, and at the synthesizer's settings, which
are called its *patch*. The controls, Undo, the address, all that's drawn, the sound and the pitch finder
are only tested. No proof says that a calculation finishes. That the arithmetic doesn't overflow is
checked as it runs, and tested on systems with six large denominators.

**Speeds are exact fractions, and so is their fundamental.**
- Proved: a fraction is always in its lowest terms. A speed's text is read exactly, and is refused
  only if it's malformed or outside the limits below. Setting a speed changes just that body.
- Proved: a body sounds unless it, or something that carries it, is muted or has an orbit of zero. A
  tone's fundamental goes into the speed of each body that sounds a whole number of times, and no larger
  fraction does. There's a tone whenever a planet sounds.
- Only tested: that a field passes on what's typed, and how a speed is written out again. Every
  possible speed is read back.

**Overtones on one frequency make one bar.** Before they merge, they're called *sidebands*.
- Proved: no two bars share a frequency. Merging loses no sideband but the silent one at zero, and
  each bar is just the sum of those that land on it, with the folded ones upside down.
- Proved: a bar is left out just when its sum is under a thousandth of full loudness, and the chart is
  given each of the others once.
- Only tested: where the sidebands fall and how strong they are, which comes from Bessel functions. So
  every bar's height, and every verdict below, rests on those tests. The bars are compared with a
  Fourier analysis of the plain formula, and of the synthesizer's samples. Which bars are too high or
  too crowded to draw is only tested too.

**Only a fundamental that's heard as the pitch is retuned.** The brief doesn't say how close that
is, so this page uses a rule of thumb. It judges the same system with every moon's index counted as
1.5 at most, and that goes for moons of moons too. The sound, the bars, the list and the drawn wave
use the real indexes. A harmonic is *strong* if it's at least an eighth of the tallest bar. A tone is
a clear note if, in the system that's judged, its fundamental is
1. strong, and at most two octaves under the slowest planet, or
2. at most three octaves under it, with three or more strong harmonics among the first eight, which
   don't all share a factor.

Anything else is a cluster. A planet's loudness, or an index under 1.5, can still change the verdict,
and so the tuning.
- Proved: a tone is a clear note exactly when it meets one of those two cases, measured from the
  slowest planet that sounds. So a clear note always has a planet at most three octaves above its
  fundamental and, in the system that's judged, a strong harmonic among the first eight.
- Proved: moving any moon's index between 1.5 and 5.0 never changes the verdict or the tuning. With
  the switch on, a clear note's tuning puts its fundamental exactly on the key. Nothing else is
  retuned.
- Only tested: with one planet and one sounding moon, pulling the moon outward never turns a clear
  note into a cluster. That's tried at every index, for every pair of speeds on the dial.
- The rule hasn't been tried on listeners.

**What's played is in tune with what's charted.**
- Proved: for any one system, the patch and the chart have the same tuning. Each body that sounds, and
  each bar, is at its predicted multiple of the same fundamental.
- Only tested: turning those exact fractions into hertz, and that each edit reaches both the chart and
  the synthesizer. A page test listens for each listed overtone while the tuning changes under a held key.
- Only tested: on all 53 keys, a random clear note sounds its bars and no stray tone, within the limit
  below.
- Only tested: the pitch finder hears a steady, retuned note on its key, with the exceptions under
  Limits. It listens on all 53 keys, to the lessons and to 1,590 random clear notes of two to six
  bodies. The few with overtones past 1.5 MHz are played a few cents off the key, which hides their
  stray tones. It also listens to simple ratios at the first index that's retuned, to notes that
  aren't retuned, and to random tunes with each touch.

**A struck clear note keeps its pitch.** A struck note's indexes fade with its loudness, so it mellows
toward its planets alone. But a clear note *leans on its moons* unless its planets alone would be a
clear note with the same fundamental. In a note that leans on its moons, each index stops fading at
1.5, and one of 1.5 or less doesn't fade, so the note ends as the system that was judged. That goes
for moons of moons too, with the key down or up, and with retuning on or off. An edit brings a ringing
note under the rule for the edited system. Fading never changes the verdict, the tuning or the full
bars. The line under the touches says whether the note on screen mellows, keeps its moons, has none, or
follows its shapes.
- Proved: the indexes that a struck clear note is meant to end on still make a clear note with the same
  fundamental, if its planets are at full orbits.
- Only tested: which notes lean on their moons, and that the sound fades to those indexes and stops
  there. With each touch, the samples of random systems are compared with the plain formula. An edit
  under a ringing note doesn't click.
- Only tested: the pitch finder hears a struck note on its key until it's gone, with the exceptions
  under Limits. It follows 265 random clear notes, held or tapped, over all 53 keys.

**Each body rises and falls by its own shape.** A shape has a *rise* of 0 to 1 second, a *half-life*
of 0.02 to 2 seconds and a *rest* of 0 to 100%, which by default are 0, 0.5 and 100%. From the strike,
the orbit grows evenly from nothing to full over the rise. Its *fall*, the share that's left, then
sinks toward the rest, halving the gap every half-life. Both multiply what the touch does, with the key
down or up. Each note keeps its own time, and an edit reaches it at its present age, without a click.
With default shapes, a system sounds as it did before there were any. The verdict, its reason, the
tuning, the drawn wave and the turning down of loud planets go by full orbits. In the address, a shape
follows its orbit, as in `rose-moon-1-40-20-30-25`. A body with none gets the default, and an impossible
one makes the link damaged.
- Proved: setting a shape changes just that body.
- Only tested: all the rest. With each touch, the samples of random shaped systems are compared with the
  plain formula, and with default shapes a short tune is compared with what the earlier program made.

**Once every body has risen, a clear note keeps its pitch.** Rises are always obeyed, and so are a
cluster's falls. A clear note's falls have two limits:
1. If it leans on its moons, no fall takes an index below 1.5, or lowers one that's already less. With
   Struck, that floor is for the fall and the touch together.
2. Its *root* is the slowest planet that sounds, with ties going to the loudest and then the first. If
   the root's speed is the fundamental, each faster planet takes the lower of its own fall and the
   root's, at each moment. Otherwise every planet takes the root's fall.

A limited body keeps its settings, but its row says so, and its curve shows the shape that's played.
It counts as limited if its fall ever differs from its own. The curves leave out the touch, so a moon
that only reaches its floor with Struck's help isn't marked. A fall that's limited to nothing doesn't
make a held note strike again.
- Proved: the right planet is the root, each body that sounds is given the limit that these rules call
  for, and a cluster is given none. The fall that's worked out for a limited moon never goes below its
  floor, and that for a limited planet never goes above its root's.
- Only tested: which notes lean on their moons, and so get a floor. So are each fall's exact curve, that
  the sound follows it with each touch, and which rows say that they're limited.
- Only tested: that the limits keep the pitch. The pitch finder listens to 265 random shaped clear notes
  over all 53 keys, from a fifth of a second after the last rise. It reads about 1 in 70 high, as it does
  for steady notes.

**The bars for a moment are the overtones heard at that moment.** *Moment* freezes a held note at up to
4 seconds, touch included. *Follow* tracks the newest note through its release, and shows full orbits
between notes, or if the system is too tangled to follow. In both, the full bars stay as outlines and
the axis holds still. The view isn't an edit, and isn't in the address. If the newest note ends while
an older one still sounds, Follow goes back to that.
- Proved: a moment's bars fold, merge and drop out by the same rule as the full ones, and are on the
  same axis.
- Only tested: each body's loudness or index at that moment, and so that the bars are what is heard. They
  agree to half a percentage point, for random shapes with each touch. Follow is only tested too, and
  goes by the page's clock and not by the audio thread's.

**Muting takes a body out of the sound, and loses nothing.** A muted planet isn't heard, and a muted
moon wobbles nothing. All that it carries goes quiet and is dimmed with it, but keeps its own button.
Speeds, orbits and shapes stay, and can be edited, so unmuting brings back the system that was there,
with those edits. A muted planet still counts when loud planets are turned down. All else goes by the
bodies that still sound: the bars, the list, the drawn wave, the verdict, the tuning, the limits on falls
and whether a held note is struck again. A ringing note carries on at its present age, without a click.
The page says so when muting is why there's nothing to hear. Muting is an edit, and in the address it
ends a body, as in `rose-moon-1-40-muted`. Old links, lessons and new bodies start unmuted, and with
nothing muted a system sounds as it did before.
- Proved: muting changes no setting but that body's button. Unmuting gives back the very same system,
  with any speed, orbit or shape that was set meanwhile.
- Proved: muting never changes how far loud planets are turned down. Another planet can still get louder,
  since a muted root no longer limits its fall.
- Proved: the patch switches off just the muted bodies and what they carry. Muting counts as the reason
  for silence just when unmuting would make a planet sound again.
- Only tested: the sound and the bars that are left, their loudness included, and adding and removing
  bodies meanwhile. Random muted systems are compared with the plain formula and with their bars, and
  heard on their keys. Editing a muted moon's speed, orbit or shape changes no sample of a held note. With
  nothing muted, a short tune is compared with what the earlier program made.

**The verdict, the tuning and the limits on falls go by what's left after muting,** even where another
planet then moves or gets louder. So on lesson 7, muting Rose moves Azure from ×6 to ×1, and the note
stays on its key. Of two planets at 1 and 2, either one alone is played at ×1. With retuning off, muting
moves no frequency. The proofs above cover muted systems too, and these examples are tested.

**The reason for a verdict agrees with the bars on screen.** It names only harmonics whose real bars
are strong. If those bars alone would make a clear note a cluster, or a cluster a clear note, it says
why the verdict stays. This is only tested.

**A lesson never loses your own sound.** Opening one is one step in the browser's history, and no other
edit is. Back restores the system, touch, retuning switch and place on the tour that it replaced, and
Forward returns to the lesson as it was left, even after a reload. Each is one more edit for Undo, and
a held note takes on the restored sound. The screen, the sound and the address then agree. A link or a
reload only gives the sound, so there an edited lesson is called "Your own system". This is only
tested, with random runs of edits, lessons, Back, Forward, reloads and Undo.

**A tap does the same thing, once, whether or not another finger holds a key,** and whichever of them
lands or lifts first. The key stays down as long as its finger does. A finger that slides more than 15
pixels, or scrolls the page, presses nothing. This is only tested, with emulated touches, by comparing
each control's answer with the one that it gives a lone finger.

**A drag never overwrites another edit.** It goes on from the body as it now is, including a typed speed,
which is accepted as the body is taken hold of. Undo, Redo, Back, Forward or opening a lesson ends a drag,
in the sky or on a body's slider, and that pointer changes nothing more until it's pressed again. Removing
the body ends it too. This is only tested, by mouse and by finger.

**Once a speed is accepted or undone, its field shows the speed that sounds.** Enter or leaving the field
accepts it. In the field, the shortcuts for Undo and Redo do what their buttons do, unless it holds text
that hasn't been accepted. Then Undo's drops that text, as Escape does, and Redo's does nothing. This is
only tested, against a plain model.

**With no key down and "Hold the note" off, every note ends.** This is only tested, for each way of
playing a key, and with a key that comes up in a dialog, in another window or in an open list. Dragging
text hasn't been tried, and nor has a Mac, where the arrow keys open a list too.

**With a contrast theme, the bars, the legend, the needle and the keys are plain to see.** The bars keep
their hues, made darker or lighter to suit the theme, and a folded one is dashed. The keys are black and
white, and orange when they're down. This is only tested, from pictures of an emulated light theme and a
dark one, in all three views.

It's also proved that every moon has something to orbit, and that no two bodies share a name.
test/real_sound.mjs plays the built site through Chromium's real audio thread. No real screen reader
has been tried, only a click with no pointer.

## Limits

- A system has up to six bodies. A planet carries up to three moons, counting moons of moons, which
  have none of their own. A speed is from 1/8 to 16, with a denominator of up to 100. A typed number
  has up to nine digits, and up to eight after its point.
- Overtones under a thousandth of full loudness are left out. Those above 20 kHz, or hidden by a
  taller one within about a pixel, are listed but not drawn. Nor is a moment's bar that's past the
  end of the full bars' axis, though none was in 1,500 random tries.
- There are just two verdicts, so a nearly pure tone can be a cluster. So can two nearly equal planets
  that an ear would take for one beating note.
- Every planet that sounds counts in full, however quiet, because the fundamental has to be exact. One
  at 7/5 and 2% turns a retuned note into a cluster. One at 1/8 and 12% has a loud one at 16 retuned
  past hearing.
- The verdict counts an index as 1.5 at most, which keeps the tuning from leaping during a drag. So
  about 1 random clear note in 70 stays retuned while the pitch finder reads it above the key.
- A faint root doesn't hold up the planets above it. Planets at speeds 1, 2, 3 and 4, with loudnesses of
  2%, 40%, 20% and 20%, are a clear note. But if the third falls away, what's left all but repeats an
  octave up, and the pitch finder reads it there.
- The full bars leave out the shapes and the touch, so a shaped note may never match them. A key counts
  as down for at least 30 ms.
- Follow redraws up to 40 times a second. A system is too tangled for it if its full orbits have over
  10,000 sidebands before they merge, whatever the device. The gong has about 2,700.
- Eight notes sound at once, at 48 kHz. A bright sound is made at up to 32 times that rate, and notes
  that overlap share the work. Overtones make stray tones, which aren't predicted, if they're past
  1.5 MHz in one note, 740 kHz in two, 350 kHz in three or four, or 160 kHz in more. Played alone,
  about 1 in 400 random clear notes of six bodies goes that high on C4, and 1 in 10 on E6. Strays can
  make the pitch finder read below the key, or find no pitch.
- The pitch finder follows one note at a time, from 27 Hz to 16 kHz. It names no pitch while struck
  notes overlap, and each rings for up to three seconds after its key comes up. It reads above the
  key if a clear note's wave all but repeats sooner, as when a wide moon leaves mostly even harmonics.
  A struck note that fades through such a wave reads high, or has no pitch, for a moment. About 1
  random clear note in 250 ends on such a wave, and reads high until it's gone. A very quick fall
  isn't a steady wave, so it can have no pitch while it lasts.
- The most tangled systems are slow to drag, at about 5 frames a second in headless Chromium, or 3 in
  Moment.
- If the octave changes under a finger, its note carries on until the finger next moves, and then becomes
  the key that's now under it.
- The page can't know which keys come up while the Lesson list is open, so opening it releases the
  computer's keys. So does the overtones' list of page sizes, the browser's own menu, or dragging selected
  text. A key that's still down has to be pressed again. "Hold the note" and fingers carry on.
- The sky, the drawn wave and the shapes' curves keep their own colors in a contrast theme, so they're
  pale in a light one.
- After some fifty edits in quick succession, the address can lag by half a second. Back in that time
  misses the latest edits, though Undo has them, and lessons opened in that time share one step. A reload
  in that time loses the last of them.
- The click that leaves a refused or a mended speed can be lost, as the rows move.
- On a touch screen, 141/100 is cut off in its field.
- Scrolling a phone from a slider changes that orbit.
- Playing the held key again doesn't restart its 2.5 seconds.
- If a finger holds a key before anything else has been pressed on the page, that first note is silent.

## The code

In site/src, rules/ has the proved arithmetic and the prediction, and audio/ has the synthesizer and
the pitch finder. sky/, spectrum/, pitch/ and keys/ are the parts of the screen, and workbench.stet
holds the instrument that they share, which is the system with its tone and its tuning. taps.stet makes
the clicks that a browser leaves out when there are several fingers on the screen.

It uses Stet's look, icons, dialog, tabs, toasts, tooltips, shortcuts, undo and data table. It leaves out
extra/gestures, which pans and zooms a whole picture, where this turns one body about another. The
piano doesn't use widgets/shortcuts, since it needs each key's position and its release. A shape
opens in its row and not in a popover from widgets/menus, which would close whenever the other hand
touched the piano or the chart.
