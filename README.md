# Orbits Within Orbits

This web page teaches frequency modulation (FM), which makes rich sounds by letting one fast wave
wobble another. You drag planets and moons with one hand, and play keys with the other. The page
predicts the overtones, decides whether they make a clear note or a bell-like cluster, and retunes
clear notes to the keys. A pitch finder listens to the real sound, as a second opinion.

## Try it

You need Stet, whose pages are experimental, and Node 22.15 or later. The page has only been tried
in Chromium. Run this in the project's folder:

    stet run --watch

Then open this address. It has a planet named Azure, whose wave is as fast as the key's, and a moon
named Rose, which wobbles that wave at 3/2 of its speed.

    http://127.0.0.1:8080/?system=azure-planet-1-45_rose-moon-3/2-20

Hold the A key, which plays middle C. The page says:

    A clear note
    Speeds 1 and 3/2 are 2 and 3 times a shared fundamental of 1/2. It sounds strongly, so you hear it as the pitch.
    Every speed is multiplied by 2.
    C4 261.6 Hz, on the key

The fundamental is how often the two waves repeat together. Here that would be an octave under the
key, so the page has doubled both speeds. Switch off "Retune clear notes to the keys", and the last
line becomes "C3 130.8 Hz, 12 semitones below the key". Type `7/5` as Rose's speed and press Enter,
and the first becomes "A bell-like cluster".

## Its terms

- A **planet** is a sine wave that's heard, and a **moon** is one that wobbles whatever it orbits.
  Each is a **body**, and together they're a **system**.
- A body's **speed** is its frequency, as a multiple of the key's.
- A planet's **orbit** is its loudness. A moon's is its **index**, from 0 to 5, which is how hard it
  wobbles. A body **sounds** unless it, or something that carries it, is muted or has an orbit of
  zero.
- Wobbling makes **sidebands**, which are sine waves on both sides of the planet. Those below zero
  **fold** back, upside down. Those on one frequency add up to an **overtone**, which the chart
  draws as a **bar**. The real sound's spectrum glows behind the bars.
- The **fundamental** is the largest fraction that goes into the speed of every body that sounds.
  Its whole multiples are its **harmonics**.
- The **verdict** is a **clear note** if the fundamental is heard as the pitch, and otherwise a
  **cluster**. **Retuning** multiplies every speed by the **tuning**, which puts the fundamental on
  the key.
- The **touch** is how a whole note comes and goes, from its **strike**, when the key goes down. A
  Steady note holds still, a Blown one swells, and a Struck one fades.
- A body's **shape** is how its own orbit grows and sinks during a note. **Full orbits** are the
  sizes that you set, before any shape or touch.

## Playing it

- **Play** with the row from A to ; and the row above it, or on the piano. Z and X change the
  octave, and Q holds the note, to free both hands. It's then struck again every 2.5 seconds if the
  touch is Struck, or if any body is heard to rise or fall.
- Enter, or a screen reader's click, strikes a focused key anew each time, for 0.6 seconds or until
  the next. Holding Enter strikes just once.
- **Drag** a body, or its ring, in or out to size its orbit. **Wind** it round like a dial to change
  its speed, or type one, such as 7/5 or 1.41.
- **Shape** a body with the small curve in its row, which shows its first 4 seconds. **Mute** it
  with the speaker there, to hear what it adds.
- **Point** at a bar to see what it's made of, or list them all.
- **Take the tour** of eleven lessons, from a pure tone to a marimba.
- **Undo** any edit, or share the address, which keeps the sound. In
  `rose-moon-1-40-20-30-25-muted`, a body has its name, kind, speed, orbit (0 to 50), the three
  numbers of its shape, and a mute. It's unmuted and has the default shape unless it says otherwise.
  An impossible shape makes the link damaged.

## Its rules, and how they're checked

What's *proved* holds for every input, and what's *only tested* has been tried on examples. These
commands run the proofs and the tests:

    stet prove --thorough
    stet test --thorough --scripts

The proofs stop at the figures that are handed to the chart and the synthesizer. The controls, Undo,
the address, all that's drawn, the sound and the pitch finder are only tested. No proof says that a
calculation finishes. Overflow is checked as the page runs, and tested with six large denominators.

### Speeds and their fundamental are exact

It's proved that a fraction is in its lowest terms, and that a speed's text is read exactly, and
refused only if it's malformed or outside the Limits. It's proved that the page finds just the
bodies that sound, and finds their fundamental whenever a planet is among them. It's also proved
that every moon has something to orbit, that no two bodies share a name, and that setting a speed, a
shape or a mute changes no other setting.

It's only tested that a field passes on what's typed, and that every speed reads back as it's
written.

### Overtones on one frequency make one bar

It's proved that no two bars share a frequency, that each is the sum of the sidebands that land or
fold on it, and that merging loses only the silent one at zero. It's also proved that a bar is
left out just when it's under a thousandth of full loudness, and that the chart is given each of the
others once.

The sidebands' places and strengths are only tested, against a Fourier analysis of the plain formula
for FM and of the sound. Every bar's height, and every verdict, rests on those tests. Which bars are
too high or too crowded to draw is only tested too.

### Only a fundamental that's heard as the pitch is retuned

This is a rule of thumb, and hasn't been tried on listeners. It judges the system at full orbits,
with the index of each moon, or moon of a moon, counted as 1.5 at most. That keeps the tuning from
leaping during a drag. The sound, the bars, the list and the drawn wave use the real indexes. A
harmonic is *strong* if it's at least an eighth of the tallest bar. The verdict is a clear note if,
as it's judged, the fundamental is

1. strong, and at most two octaves under the slowest planet that sounds, or
2. at most three octaves under it, with three or more strong harmonics among the first eight, which
   don't all share a factor.

It's proved that just these are clear notes, so each has a strong harmonic among its first eight.
With retuning on, their fundamental is put exactly on the key, and nothing else is retuned. It's
also proved that moving an index between 1.5 and 5 changes neither the verdict nor the tuning,
though a smaller index or a planet's loudness can.

It's only tested that pulling a lone planet's lone moon outward never turns a clear note into a
cluster, for every pair of speeds on the dial. The reason that the page gives is only tested too. It
names only harmonics whose real bars are strong, and says why the verdict stays if those bars alone
would give the other.

### What's played is what's charted

The chart has three views. *Full orbits* leaves out the shapes and the touch. *Moment* freezes a
held note at up to 4 seconds, with both. *Follow* tracks the newest note that still sounds, through
its release, by the page's clock. It shows full orbits between notes, or if there are too many
sidebands to follow. In Moment and Follow, the full bars stay as outlines and the axis holds still.
The view isn't an edit, and isn't in the address.

It's proved that the synthesizer and the chart have the same tuning for any one system, with each
body that sounds and each bar at its multiple of the same fundamental. It's also proved that a
moment's bars fold, merge and drop out as the full ones do, on the same axis.

The rest is only tested, including Follow and turning fractions into hertz. Each edit reaches both
the chart and the sound, and a moment's bars are within half a percentage point of what's heard. On
all 53 keys, random clear notes sound their bars and nothing else. The pitch finder hears the
lessons' clear notes and 1,590 random ones on their keys, with the exceptions under Limits.

### Each body rises and falls by its own shape

A shape has a *rise* of 0 to 1 second, a *half-life* of 0.02 to 2 seconds and a *rest* of 0 to 100%,
which by default are 0, 0.5 and 100%. From the strike, the orbit grows evenly from nothing to full
over the rise. Its *fall*, the share that's left, then sinks toward the rest, halving the gap every
half-life. Both multiply what the touch does, with the key down or up. A Struck note's indexes fade
with its loudness, so it mellows toward its planets alone.

Each note keeps its own time, and an edit or a mute reaches it at its present age, under the rules
for the edited system, without a click. Loud planets are turned down together. That goes by full
orbits, as do the verdict, its reason, the tuning, the full bars and the drawn wave.

All this is only tested. With each touch, the sound of random systems is compared with the plain
formula.

### Once every body has risen, a clear note keeps its pitch

Rises are always obeyed, and so are a cluster's falls. A clear note has two limits, with the key
down or up, and with retuning on or off:

1. It *leans on its moons* unless its planets alone would be a clear note with the same fundamental.
   If it does, each moon, or moon's moon, has a *floor* at index 1.5, or at its own if that's less.
   No fall takes it lower. With Struck, nor do the fall and the touch together, so it ends at the
   index that was judged.
2. Its *root* is the slowest planet that sounds, with ties going to the loudest and then the first.
   If the root's speed is the fundamental, each faster planet takes the lower of its own fall and
   the root's, at each moment. Otherwise every planet takes the root's fall.

A body whose fall ever differs from its own keeps its settings, but its row says that it's limited,
and its curve shows what's played. Curves leave out the touch, so a moon that only reaches its floor
with Struck's help isn't marked. A fall that's limited to nothing doesn't make a held note strike
again. The line under the touches says whether the note mellows, keeps its moons, has none, or
follows its shapes.

It's proved that the right planet is the root, that each body that sounds is given the limit above,
and that a cluster is given none. A limited moon's fall never goes below its floor, which is the
same one that Struck is given, and a limited planet's never goes above its root's. It's also proved
that the indexes that a Struck clear note is meant to end on make a clear note with the same
fundamental, with its planets at full orbits.

Which notes lean on their moons, each fall's exact curve, that the sound follows it, and what the
rows say are only tested. It's also only tested that the limits keep the pitch. The pitch finder
follows 265 random Struck notes until they're gone, and 265 shaped ones from a fifth of a second
after the last rise.

### Muting takes a body out of the sound, and loses nothing

A muted planet isn't heard, and a muted moon wobbles nothing. All that it carries goes quiet and is
dimmed, but keeps its own button. Their settings stay, and can still be edited. Muting is an edit,
and lessons and new bodies start unmuted. The page says so when muting is why there's nothing to
hear.

A muted planet still counts when loud planets are turned down. All else goes by the bodies that
still sound: the bars, the list, the drawn wave, the verdict, the tuning, the limits on falls and
whether a held note is struck again. So another planet can move, or get louder once a muted root no
longer limits it. On lesson 7, muting Rose moves Azure from ×6 to ×1, and the note stays on its key.
Of two planets at 1 and 2, either one alone is played at ×1. With retuning off, muting moves no
frequency.

The proofs above cover muted systems. It's also proved that unmuting gives back the very same
system, with any speed, orbit or shape that was set meanwhile, and that muting never changes how far
loud planets are turned down. It's proved that the synthesizer is told to switch off just the muted
bodies and what they carry, and that muting counts as the reason for silence just when unmuting
would make a planet sound.

The sound and the bars that are left are only tested, as are adding and removing bodies meanwhile.
It's also only tested that editing a muted moon changes no sample of a held note.

### The controls lose nothing

These are all only tested. Touch screens and contrast themes were emulated, and no real screen
reader has been tried.

- **A lesson never loses your own sound.** Opening one is a step in the browser's history, and no
  other edit is. Back restores the system, touch, retuning switch and place on the tour that it
  replaced, and Forward returns to the lesson as it was left, even after a reload. Each is one more
  edit for Undo, and the screen, the address and a held note then agree. A link or a reload only
  gives the sound, so there an edited lesson is called "Your own system".
- **A drag never overwrites another edit.** It goes on from the body as it now is, and taking hold
  accepts a typed speed. Undo, Redo, Back, Forward, a lesson or removing the body ends a drag, in
  the sky or on a body's slider. That pointer then changes nothing until it's pressed again.
- **Once a speed is accepted or undone, its field shows the speed that sounds.** Enter or leaving
  the field accepts it. The shortcuts for Undo and Redo work there, unless it holds text that hasn't
  been accepted. Then Undo's drops that text, as Escape does, and Redo's does nothing.
- **A tap does the same thing, once, whether or not another finger holds a key,** and whichever
  lands or lifts first. The key stays down as long as its finger does. A finger that slides more
  than 15 pixels, or scrolls the page, presses nothing.
- **With no key down and "Hold the note" off, every note ends,** even if its key came up in a
  dialog, in another window or in an open list. Dragging text hasn't been tried, and nor has a Mac.
- **With a contrast theme, the bars, the legend, the pitch finder's needle and the keys are plain to
  see.** The bars keep their hues, made darker or lighter, and a folded one is dashed. The keys are
  black and white, and orange when they're down.

## Limits

**Systems and verdicts**
- A system has up to six bodies. A planet carries up to three moons, counting moons of moons, which
  have none of their own. A speed is from 1/8 to 16, with a denominator of up to 100. A typed number
  has up to nine digits, and up to eight after its point.
- There are just two verdicts, so a nearly pure tone can be a cluster. So can two nearly equal
  planets that an ear would take for one beating note.
- Every planet that sounds counts in full, however quiet. One at 7/5 and 2% turns a retuned note
  into a cluster. One at 1/8 and 12% has a loud one at 16 retuned past hearing.

**The chart**
- Overtones above 20 kHz, or hidden by a taller one within about a pixel, are listed but not drawn.
  Nor is a moment's bar that's past the end of the axis. A shaped note may never match its full
  bars.
- Follow redraws up to 40 times a second. A system is too tangled for it if its full orbits have
  over 10,000 sidebands, and the gong has about 2,700. The most tangled are slow to drag, at 3 to 5
  frames a second in headless Chromium.

**The sound and the pitch finder**
- Eight notes sound at once, and a key counts as down for at least 30 ms.
- The sound is played at 48 kHz, and made at up to 32 times that, which overlapping notes share.
  Overtones make stray tones if they're past 1.5 MHz in one note, 740 kHz in two, 350 kHz in three
  or four, or 160 kHz in more. Played alone, about 1 in 400 random clear notes of six bodies goes
  that high on C4, and 1 in 10 on E6. Strays can make the pitch finder read low or find no pitch, so
  its tests play such notes a few cents off the key, which hides them.
- The pitch finder follows one note, from 27 Hz to 16 kHz. It names no pitch while Struck notes
  overlap, and each rings for up to three seconds after its key comes up. A very quick fall can have
  no pitch too.
- It reads high if a wave all but repeats sooner, as when a wide moon leaves mostly even harmonics.
  About 1 random clear note in 70, steady or shaped, does that and stays retuned. A Struck note that
  fades through such a wave reads high, or has no pitch, for a moment, and about 1 in 250 ends on
  one.
- A faint root doesn't hold up the pitch. Planets at 1, 2, 3 and 4, at 2%, 40%, 20% and 20%, are a
  clear note, but it's read an octave up if the third falls away.

**The controls**
- The page can't tell which keys come up while one of the browser's lists or menus is open, or while
  text is dragged. So each of those releases the computer's keys, which have to be pressed again.
  "Hold the note" and fingers carry on.
- If the octave changes under a finger, its note carries on until the finger moves, and then becomes
  the key that's now under it.
- Playing the held key again doesn't restart its 2.5 seconds.
- If a finger holds a key before anything else has been pressed on the page, that first note is
  silent.
- The click that leaves a refused or a mended speed can be lost, as the rows move.
- On a touch screen, 141/100 is cut off in its field.
- Scrolling a phone from a slider changes that orbit.
- After a burst of some fifty edits, the address can lag by half a second. A reload in that time
  loses the last of them. Back misses them too, though Undo has them, and lessons opened then share
  one step.
- The sky, the drawn wave and the shapes' curves keep their own colors in a contrast theme, so
  they're pale in a light one.

## The code

In site/src, rules/ has the proved arithmetic and the prediction, and audio/ has the synthesizer and
the pitch finder. sky/, spectrum/, pitch/ and keys/ are the parts of the screen. workbench.stet
holds the system that they share, and makes every edit to it. The tests share the helpers in
page_steps.tests, pointers.tests and audio/recording.tests. The scripts in test/ try what needs a
real browser, such as its audio thread.

The page uses Stet's look, icons, dialog, tabs, toasts, tooltips, shortcuts, undo and data table. It
leaves out extra/gestures, which pans and zooms a whole picture, where this turns one body about
another. The piano doesn't use widgets/shortcuts, since it needs each key's position and its
release. A shape opens in its row, since a popover from widgets/menus would close whenever the other
hand touched the piano or the chart.
