# Reviews

## 2027-01-08, of commit 8a8332f

I played the built page in headless Chromium, with mouse, key and emulated touch events, and read its
real audio output. Nobody listened, and no real touch screen or screen reader was tried.

- For 300 random systems, with mutes and shapes, the verdict, the full bars and one moment's bars
  matched a separate Fourier analysis written from README.md's rules, to 0.01 of a percentage point.
  The sound of 51 of them matched to 0.1.
- I also tried 24 edge and malformed speeds, 8 damaged links, the most tangled systems, eight notes at
  once, five screen sizes, and mutes and lessons mixed with Back, Forward, Undo and a reload.

### Bugs, worst first

1. **Dragging a body throws away the speed that was just typed for it.**
   - Input: on lesson 3, type `7/5` in Rose's speed field, without Enter. Then pull Rose straight
     outward in the sky with the mouse, as the lesson says to.
   - Right: speed 7/5 with a wider orbit. Pulling only sizes an orbit, and the page had accepted the
     speed: once the mouse is down, the field and the address both have 7/5.
   - Seen: the speed goes back to 1 as the mouse moves, with no warning, and the address ends with
     `rose-moon-1-22`. One pixel is enough. Undo brings back 7/5, but takes away the new orbit. With
     Enter before the drag, the speed is kept.
2. **A note sticks if its key comes up while the list of lessons is open.**
   - Input: hold A, click the Lesson list open, let go of A, and then choose a lesson or press Escape.
   - Right: the note ends, since no key is down and "Hold the note" is off. It does end if the key comes
     up while the list of overtones is open.
   - Seen: C4 stays lit, and was still at full loudness 10 seconds later. Turning the hold on and off
     doesn't end it. With just G down, the pitch finder says "That's a chord. Play one key at a time."
     Pressing A again ends it.
3. **On a touch screen, buttons ignore a tap while another finger holds a key.**
   - Input: at 1180 by 820, keep one finger on G4, and tap "Speed Rose up" with another.
   - Right: Rose goes from 3/2 to 8/5. The brief has one hand change speeds while the other plays, and
     Mute and Rose's orbit slider both answer that finger. Limits doesn't mention this.
   - Seen: nothing happens. It's the same for "Hold the note", the retuning switch, Struck, "Octave
     up", Undo, "Next lesson", "Add a moon to Azure" and "Rose's shape". Each works once the key is up.
4. **A refused speed stays in its field in the next lesson.** This one is small.
   - Input: on lesson 1, type `20` in Azure's speed field, press Enter, and click "Next lesson".
   - Right: the field shows 1, which is lesson 2's speed, with no error. The lesson replaced the system.
   - Seen: it still shows 20 and the error, while the sound and the address have 1.

### For the owner to decide

README.md allows each of these. I tried them, and each could mislead a learner.

- **Muting a planet can make another swell, even from silence.** Open
  `?system=azure-planet-1-25-0-10-0_rose-planet-2-25`, and hold A. The note is silent within two seconds.
  Mute Azure, and Rose sounds at 50%, with retuning on or off. The limits on falls go by what's left,
  but the ticket wanted muting to disturb the rest as little as it can, "so the others don't swell".
- **Muting a moon can move its planet by octaves,** which hides what the moon adds. This is README.md's
  open question, and it isn't rare. Muting Rose drops Azure from ×2 to ×1 on lesson 1, from ×4 on
  lesson 3, from ×3 on lesson 6, and from ×6 on lesson 7.
- **A barely audible planet can move a held note by an octave.** Open
  `?system=azure-planet-1-40_rose-moon-1/2-20_jade-planet-7/5-0`, hold A, and raise Jade to 2%. The
  note becomes a cluster, and drops from 261.6 Hz to 130.8 Hz.
- **Retuning can put most of a sound past hearing.** With `?system=azure-planet-1/8-6_rose-planet-16-44`,
  C4 puts Rose, which is 88% of the sound, at 33,488 Hz. The chart does count it as too high to hear.
- **A clear note with a faint root can end an octave up.** With
  `?system=azure-planet-1-1_rose-planet-2-20_jade-planet-3-10-0-10-0_violet-planet-4-10`, a held C4 reads
  as C5 beside "It's already on the key." The last ticket accepted this.
