# Orbits Within Orbits

An FM synthesizer whose oscillators are planets and moons. Planets are heard, and moons wobble
whatever they orbit. The page predicts the overtones, decides whether they make a clear note or a
bell-like cluster, and retunes clear notes to the keys. A pitch finder listens to the real sound,
whose spectrum glows behind the predicted bars.

It's written in Stet, whose pages are experimental, and it has only been tried in Chromium.

    stet run --watch                  # serves the page, and needs Node 22.15 or later
    stet prove --thorough
    stet test --thorough --scripts

## Playing it

- **Play** with the row from A to ; and the row above it, or on the piano. Z and X change the
  octave, and Q holds the note so that both hands are free.
- **Drag** a body, or its ring, in or out to size its orbit. That's a planet's loudness, or a moon's
  modulation index. **Wind** it round to change its speed, or type one, such as 7/5 or 1.41.
- **Point** at a bar to see what it's made of, or list them all.
- The tour has ten lessons, from a pure tone to a gong. Edits can be undone, and the address keeps
  the sound, so it can be shared.

## The rules that it keeps

Each proof is about calls that return. That the arithmetic doesn't overflow is checked as it runs,
and tested on systems with six large denominators.

**Speeds are exact fractions, and so is their fundamental.**
- Proved: a fraction is always in its lowest terms. A speed's text is read exactly, and is refused
  only if it's malformed or outside the limits below. Setting a speed changes just that body.
- Proved: a body sounds unless its orbit is zero, or that of something that carries it is. A tone's
  fundamental goes into the speed of each body that sounds a whole number of times, and no larger
  fraction does. There's a tone whenever a planet sounds.
- Only tested: that a field passes on what's typed, and how a speed is written out again. Every
  possible speed is read back.

**Overtones on one frequency make one bar.**
- Proved: no two bars share a frequency. Merging loses no sideband but the silent one at zero, and
  each bar is just the sum of those that land on it, with the folded ones upside down.
- Proved: a tone's bars are merged from the sidebands of the real indexes. A bar is left out just when
  its sum is under a thousandth of full loudness, and the chart is given each of the others once.
- Only tested: the sidebands themselves, which come from Bessel functions, and which bars are too
  high or too crowded to draw. The bars are compared with a Fourier analysis of the plain formula,
  and of the synthesizer's samples.

**Only a fundamental that's heard as the pitch is retuned.** The brief doesn't say how close that
is, so this page uses a rule of thumb. It judges the same system with every moon's index counted as
1.5 at most, and that goes for moons of moons too. The sound, the bars, the list and the drawn wave
use the real indexes. A harmonic is *strong* if it's at least an eighth of the tallest bar. A tone is
a clear note if, in the system that's judged, its fundamental is
1. strong, and at most two octaves under the slowest planet, or
2. at most three octaves under it, with three or more strong harmonics among the first eight, which
   don't all share a factor.

Anything else is called a cluster, even two nearly equal planets that an ear would take for one
beating note. A planet's loudness, or an index under 1.5, can still change the verdict, and so the
tuning.
- Proved: a tone is a clear note exactly when it meets one of those two cases, measured from the
  slowest planet that sounds. So a clear note always has a planet at most three octaves above its
  fundamental and, in the system that's judged, a strong harmonic among the first eight.
- Proved: moving any moon's index between 1.5 and 5.0 never changes the verdict or the tuning. With
  the switch on, a clear note's tuning puts its fundamental exactly on the key. Nothing else is
  retuned.
- Only tested: with one planet and one sounding moon, pulling the moon outward never turns a clear
  note into a cluster. That's tried at every index, for every pair of speeds on the dial.
- The rule hasn't been tried on listeners.

**What's played is in tune with what's charted.**
- Proved: the synthesizer's patch has each body that sounds at its predicted harmonic of the chart's
  fundamental, and the chart has each bar at its own. The compiler checks that only the workbench
  makes the instrument that both come from.
- Only tested: all that follows those exact fractions, which is rounding them to floats, a key's
  frequency, sending each new patch to the synthesizer, and the sound itself. A page test listens for
  each listed overtone while the tuning changes under a held key.
- Only tested: the pitch finder hears a retuned note on its key, with the exceptions under Limits. It
  listens on all 53 keys, to the lessons and to 1,590 random clear notes of two to six bodies. Those
  that would make stray tones are played a few cents off the key, where they don't. It also listens
  to simple ratios at the first index that's retuned.

**The reason for a verdict agrees with the bars on screen.** It names only harmonics whose real bars
are strong. If those bars alone would make a clear note a cluster, or a cluster a clear note, it says
why the verdict stays. This is only tested.

It's also proved that every moon has something to orbit, and that no two bodies share a name. The
synthesizer, the pitch finder, the gestures and all that's drawn are only tested.
test/real_sound.mjs plays the built site through Chromium's real audio thread.

## Limits

- A system has up to six bodies. A planet carries up to three moons, counting moons of moons, which
  have none of their own. A speed is from 1/8 to 16, with a denominator of up to 100. A typed number
  has up to nine digits, and up to eight after its point.
- Overtones under a thousandth of full loudness are left out. Those above 20 kHz, or hidden by a
  taller one within about a pixel, are listed but not drawn.
- The bars are for a note at its peak. A blown note swells up to them, and a struck one mellows.
- Eight notes sound at once. The sound is made at four times the sample rate, so an extreme system
  with overtones past about 155 kHz can make stray tones that aren't predicted. They can make the
  pitch finder read below the key, or find no pitch.
- The pitch finder follows one note at a time, down to 55 Hz. It reads above the key if a clear
  note's wave all but repeats sooner, as when a wide moon leaves mostly even harmonics. That's about
  one random clear note in 75.

## The code

In site/src, rules/ has the proved arithmetic and the prediction, and audio/ has the synthesizer and
the pitch finder. sky/, spectrum/, pitch/ and keys/ are the parts of the screen, and workbench.stet
holds the instrument that they share, which is the system with its tone and its tuning.

It uses Stet's look, icons, dialog, toasts, tooltips, shortcuts, undo and data table. It leaves out
extra/gestures, which pans and zooms a whole picture, where this turns one body about another. The
piano doesn't use widgets/shortcuts, since it needs each key's position and its release.
