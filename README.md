# Orbits Within Orbits

An FM synthesizer whose oscillators are planets and moons. Planets are heard, and moons wobble
whatever they orbit. The page predicts the overtones, decides whether they make a clear note or a
bell-like cluster, and retunes clear notes to the keys. A pitch finder listens to the real sound,
whose spectrum glows behind the predicted bars.

It's written in Stet, whose pages are experimental, and it has only been tried in Chromium.

    stet run --watch                  # serves the page, and needs Node 22.15 or later
    stet prove --thorough
    stet test --thorough --scripts

## Playing it

- **Play** with the row from A to ; and the row above it, or on the piano. Z and X change the
  octave, and Q holds the note so that both hands are free.
- **Drag** a body, or its ring, in or out to size its orbit. That's a planet's loudness, or a moon's
  modulation index. **Wind** it round to change its speed, or type one, such as 7/5 or 1.41.
- **Point** at a bar to see what it's made of, or list them all.
- The tour has ten lessons, from a pure tone to a gong. Edits can be undone, and the address keeps
  the sound, so it can be shared.

## The rules that it keeps

Each proof is about calls that return. That the arithmetic doesn't overflow is checked as it runs,
and tested on systems with six large denominators.

**Speeds are exact fractions, and so is their fundamental.**
- Proved: a fraction is always in its lowest terms. The fundamental goes into each speed a whole
  number of times, and no larger fraction does.
- Only tested: reading a typed speed, and which speeds count. A body whose orbit is zero is left
  out, and so are its moons.

**Overtones on one frequency make one bar.**
- Proved: no two bars share a frequency. Merging loses no sideband but the silent one at zero, and
  each bar is just the sum of those that land on it, with the folded ones upside down.
- Only tested: the sidebands themselves, which come from Bessel functions. The bars are compared with
  a Fourier analysis of the plain formula, and of the synthesizer's samples.

**Only a fundamental that's heard as the pitch is retuned.** The brief doesn't say how close that
is, so this page uses a rule of thumb. It judges the same system with every moon's index counted as
1.5 at most, and that goes for moons of moons too. The sound, the bars, the list and the drawn wave
use the real indexes. A harmonic is *strong* if it's at least an eighth of the tallest bar. A tone is
a clear note if, in the system that's judged, its fundamental is
1. strong, and at most two octaves under the slowest planet, or
2. at most three octaves under it, with three or more strong harmonics among the first eight, which
   don't all share a factor.

Anything else is called a cluster, even two nearly equal planets that an ear would take for one
beating note. A planet's loudness, or an index under 1.5, can still change the verdict, and so the
tuning.
- Proved: moving any moon's index between 1.5 and 5.0 never changes the verdict or the tuning. A
  cluster is never retuned. With the switch on, a clear note's tuning puts its fundamental exactly on
  the key. A clear note has a planet at most three octaves above its fundamental and, in the system
  that's judged, a strong harmonic among the first eight.
- Only tested: with one planet and one sounding moon, pulling the moon outward never turns a clear
  note into a cluster. That's tried at every index, for every pair of speeds on the dial.
- Also only tested: the rest of the second case, picking the slowest planet, and that the sound is
  played with that tuning, which the pitch finder confirms. It also listens to simple ratios at the
  first index that's retuned. The rule hasn't been tried on listeners.

**The reason for a verdict agrees with the bars on screen.** It names only harmonics whose real bars
are strong. If those bars alone would make a clear note a cluster, or a cluster a clear note, it says
why the verdict stays. This is only tested.

It's also proved that every moon has something to orbit. The synthesizer, the pitch finder, the
gestures and all that's drawn are only tested. test/real_sound.mjs plays the built site through
Chromium's real audio thread.

## Limits

- A system has up to six bodies. A planet carries up to three moons, counting moons of moons, which
  have none of their own. A speed is from 1/8 to 16, with a denominator of up to 100.
- Overtones under a thousandth of full loudness are left out. Those above 20 kHz, or hidden by a
  taller one within about a pixel, are listed but not drawn.
- The bars are for a note at its peak. A blown note swells up to them, and a struck one mellows.
- Eight notes sound at once. The sound is made at four times the sample rate, so an extreme system
  with overtones past about 155 kHz can make stray tones that aren't predicted.
- The pitch finder follows one note at a time, down to 55 Hz.

## The code

In site/src, rules/ has the proved arithmetic and the prediction, and audio/ has the synthesizer and
the pitch finder. sky/, spectrum/, pitch/ and keys/ are the parts of the screen, and workbench.stet
holds the system that they share.

It uses Stet's look, icons, dialog, toasts, tooltips, shortcuts, undo and data table. It leaves out
extra/gestures, which pans and zooms a whole picture, where this turns one body about another. The
piano doesn't use widgets/shortcuts, since it needs each key's position and its release.
