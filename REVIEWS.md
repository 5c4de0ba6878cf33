# Reviews

## 2027-01-08, of commit 8a8332f

I played the built page in headless Chromium, with mouse, key and emulated touch events, and read its
real audio output. Nobody listened, and no real touch screen or screen reader was tried.

- For 300 random systems, with mutes and shapes, the verdict, the full bars and one moment's bars
  matched a separate Fourier analysis written from README.md's rules, to 0.01 of a percentage point.
  The sound of 51 of them matched to 0.1.
- I also tried 24 edge and malformed speeds, 8 damaged links, the most tangled systems, eight notes at
  once, five screen sizes, and mutes and lessons mixed with Back, Forward, Undo and a reload.

### Bugs, worst first

1. **Dragging a body throws away the speed that was just typed for it.**
   - Input: on lesson 3, type `7/5` in Rose's speed field, without Enter. Then pull Rose straight
     outward in the sky with the mouse, as the lesson says to.
   - Right: speed 7/5 with a wider orbit. Pulling only sizes an orbit, and the page had accepted the
     speed: once the mouse is down, the field and the address both have 7/5.
   - Seen: the speed goes back to 1 as the mouse moves, with no warning, and the address ends with
     `rose-moon-1-22`. One pixel is enough. Undo brings back 7/5, but takes away the new orbit. With
     Enter before the drag, the speed is kept.
2. **A note sticks if its key comes up while the list of lessons is open.**
   - Input: hold A, click the Lesson list open, let go of A, and then choose a lesson or press Escape.
   - Right: the note ends, since no key is down and "Hold the note" is off. It does end if the key comes
     up while the list of overtones is open.
   - Seen: C4 stays lit, and was still at full loudness 10 seconds later. Turning the hold on and off
     doesn't end it. With just G down, the pitch finder says "That's a chord. Play one key at a time."
     Pressing A again ends it.
3. **On a touch screen, buttons ignore a tap while another finger holds a key.**
   - Input: at 1180 by 820, keep one finger on G4, and tap "Speed Rose up" with another.
   - Right: Rose goes from 3/2 to 8/5. The brief has one hand change speeds while the other plays, and
     Mute and Rose's orbit slider both answer that finger. Limits doesn't mention this.
   - Seen: nothing happens. It's the same for "Hold the note", the retuning switch, Struck, "Octave
     up", Undo, "Next lesson", "Add a moon to Azure" and "Rose's shape". Each works once the key is up.
4. **A refused speed stays in its field in the next lesson.** This one is small.
   - Input: on lesson 1, type `20` in Azure's speed field, press Enter, and click "Next lesson".
   - Right: the field shows 1, which is lesson 2's speed, with no error. The lesson replaced the system.
   - Seen: it still shows 20 and the error, while the sound and the address have 1.

### For the owner to decide

README.md allows each of these. I tried them, and each could mislead a learner.

- **Muting a planet can make another swell, even from silence.** Open
  `?system=azure-planet-1-25-0-10-0_rose-planet-2-25`, and hold A. The note is silent within two seconds.
  Mute Azure, and Rose sounds at 50%, with retuning on or off. The limits on falls go by what's left,
  but the ticket wanted muting to disturb the rest as little as it can, "so the others don't swell".
- **Muting a moon can move its planet by octaves,** which hides what the moon adds. This is README.md's
  open question, and it isn't rare. Muting Rose drops Azure from ×2 to ×1 on lesson 1, from ×4 on
  lesson 3, from ×3 on lesson 6, and from ×6 on lesson 7.
- **A barely audible planet can move a held note by an octave.** Open
  `?system=azure-planet-1-40_rose-moon-1/2-20_jade-planet-7/5-0`, hold A, and raise Jade to 2%. The
  note becomes a cluster, and drops from 261.6 Hz to 130.8 Hz.
- **Retuning can put most of a sound past hearing.** With `?system=azure-planet-1/8-6_rose-planet-16-44`,
  C4 puts Rose, which is 88% of the sound, at 33,488 Hz. The chart does count it as too high to hear.
- **A clear note with a faint root can end an octave up.** With
  `?system=azure-planet-1-1_rose-planet-2-20_jade-planet-3-10-0-10-0_violet-planet-4-10`, a held C4 reads
  as C5 beside "It's already on the key." The last ticket accepted this.

## 2027-01-08, second review, of commit e75f16b

The code is the same as above, so those bugs stand, and I looked elsewhere. I played the built page in
headless Chromium. Touches and high contrast were emulated, and nobody listened.

I found nothing wrong in these:
- 1,300 random clicks, drags, keys, Backs and Forwards. The rows agreed with the address at every tenth
  step, no note stuck, and nothing panicked.
- Letting go of a key after the focused button was removed or disabled, and opening the help in a drag.
- Leaving for another page and coming back, with and without the browser's cache of the page.
- The real sound through 18 mutes, edits, Undos and changes of touch or lesson, which had no clicks.
- The pitch finder at both ends of its range, with retuning off.
- Listing and sorting 14,396 overtones, which took a quarter of a second each.
- Tapping Mute over and over on a phone and a tablet. The button stays under the finger.

### Bugs, worst first

1. **Ctrl+Z in a speed's field shows the old speed, but doesn't bring it back.**
   - Input: on lesson 8, type `3/2` in Rose's speed field, press Enter, and press Ctrl+Z. Then click Undo.
   - Right: Rose is at 7/5 after Ctrl+Z, in the field and in the sound, and the bell is a cluster again.
     The edit was accepted, and the help gives Ctrl+Z as Undo.
   - Seen: the field says 7/5, with no error, but the verdict, the tuning and the address are those of
     3/2. The click on Undo then sets the field back to 3/2, so two Undos have undone nothing. After a
     step with the Up arrow in that field, Ctrl+Z does nothing at all.
2. **With a high contrast theme, the chart has no bars.**
   - Input: emulate `forced-colors: active`, which Windows' contrast themes set, and open lesson 3.
   - Right: seven bars, as the caption says. Showing the overtones is what the page is for.
   - Seen: an empty grid under "7 overtones, 0 with a folded part". The legend's marks are gone too. On
     another system, with a dark theme, the bars and the pitch finder's needle were missing, though the
     dotted overtones below zero and the glow of the real sound were drawn.
3. **Back in the middle of a drag writes the lesson's body into your own sound.**
   - Input: open `?system=azure-planet-2-33_rose-moon-5/4-17`, and click "Next lesson". Pull Rose outward
     in the sky, go Back with the mouse still down, move it one pixel, and let go.
   - Right: Rose keeps its speed of 5/4. Back restores what the lesson replaced, and nothing was wound.
   - Seen: 5/4 comes back, and then Rose jumps to the lesson's 3/2, at the dragged index of 3.0. That's
     saved over your own step in the history. Ctrl+Z in a drag is lost at the next pixel too. This may
     share a cause with the first review's bug 1.
4. **A tap on Mute is lost if the finger on the key lifts first.**
   - Input: at 1180 by 820, hold G4 with one finger, and put another on "Mute Rose". Lift the first, and
     30 ms later the second.
   - Right: Rose is muted, as it is when the fingers lift in the other order.
   - Seen: nothing happens. The other way round, a second finger that lands on Mute, slides 140 pixels
     away and lifts there does mute Rose.
5. **The click that leaves a refused or a mended speed is lost.** This one is small.
   - Input: on lesson 1, type `20` in Rose's speed field, without Enter, and click "Mute Jade". Or type
     `20`, press Enter, change it to `2`, and click "Mute Jade".
   - Right: Jade is muted, as it is after typing just `2`.
   - Seen: Jade's row moves by 39 pixels as the error comes or goes, and Jade isn't muted. After `20`,
     clicks on Jade's stepper and Remove were lost too.
6. **On a touch screen, the gong's speed is cut off in its field.** This one is small.
   - Input: open lesson 10's system at 390 by 800, or at 1024 by 690, with touch.
   - Right: Rose's field reads 141/100, as it does on a laptop. That's 1.41, the page's own example.
   - Seen: it reads "141/1…".

### For the owner to decide

- **Scrolling a phone can change the sound.** At 390 by 800 on lesson 1, scroll to the rows, and swipe
  straight down from the left end of Azure's slider. The page scrolls, and Azure goes from 90% to 0%,
  with Undo far off the screen. A plain slider does the same in Chromium, but here each row has one.
- **A reload just after a burst of edits loses the last of them for good.** Limits gives the address's
  lag, but names only Back, where Undo still has them. Hold Left and then Right on Azure's slider for a
  second each, press Home, and reload at once. Azure was at 0%, and came back at 76% to 90%.
- **In a bright chord, half of what's heard can be unpredicted.** Limits allows this, but the page gives
  no warning. Open `?system=azure-planet-1-50_rose-moon-16-50_jade-moonlet-16-50`, and press X. A alone
  has no strays. With A, D, G, J and K down, 51% of the power under 20 kHz is on no harmonic of any key.
- **Playing the held key again can strike it twice.** On lesson 11, press Q, wait 2.1 seconds, and press
  A. The note is struck again 0.4 seconds later. Any other key starts the 2.5 seconds anew.
