# Reviews

## 2027-01-09, at 870c79a

I played the built page in Chromium:

- About 2,300 random stops, practices and handovers with all five crews, beside a model written from the README. Every time, total, verdict, par, cost and "Coach" mark agreed. Nothing panicked, and no practice or handover won anything.
- Shouts at −0.60 and 10.00, a stop of 15 shouts, double clicks, a held Enter, and the keys with the focus on each kind of control.
- Two tabs, a reload, and storage that's full, blocked or damaged.
- Thirty-five sizes of window, some of them again by touch.

I found no wrong time or chart in a finished stop. I didn't try sound, a screen reader, another browser or a real phone.

### Bugs, worst first

**1. On a phone on its side, the last stop's toast covers the next stop, and takes its shouts.**

- Input: in a touch window of 667 by 331, with nothing saved, choose 3× slower and call Metronome at −0.16, 0.10, 0.37, 0.99, 1.33. Tap "Run it again" as soon as it appears. At about −0.16, tap the upper left of the box, at (290, 75).
- Right answer: the whole box shows, and the tap is shout 1. The README says that a press on the box shouts, and that a stop starts with the whole box in view.
- What it did: the toast about the stars hid the clock and three mechanics, including Chen, who was poised. The tap made no shout. Left alone, the toast stayed until the clock read about 0.50, which is past the first three shouts. After the tap it stayed until about 1.50. Taps are lost in the same way at 844 by 390 and 932 by 380.

**2. The coach can shout at 10.00 and the player can't, so the same shouts turn out differently.**

- Input: with Metronome, shout at −0.16, 8.77, 9.04, 9.66 and 10.00. These are the shouts of the ticket's case 4, where handing over at 8.76 takes 10.39.
- Right answer: 10.39. The ticket says that a stop that's handed over "turns out exactly as the same shouts would if I had made them".
- What it did: as soon as the clock showed 10.00, it gave the stop up with "The car is still in the box". A practice from shout 5 of that 10.39 is given up in the same way.

**3. "Go!" moves during a stop on a narrow phone.**

- Input: in a window that's 320 pixels wide, with Metronome, shout at −0.20 and then 0.60. In another stop, shout at −0.16, 0.10, 0.37, 0.99, 1.33.
- Right answer: the button stays put. The ticket says that it "mustn't move while I'm calling".
- What it did: in the first stop it dropped 2 pixels at "Shout 1: 0.04 too early", and came back at the next shout. In the second it dropped 72 pixels at the last shout, as it turned to "That's everyone". That happens at widths from 316 to 348. Neither lost a shout.

### For the owner to decide

- **Should the box shrink further in a very short window?** At 915 by 300, a practice ends with the bottom 16 pixels of "Practice again" below the window, though the README says that it's in view wherever the board is beside the box. It fits from a height of 316.
- **Is it enough to trace one straggler?** The README names this gap. With Hare & Hound at −0.30, 0.21, 0.45, 0.57, 1.60, 1.76, the page gives Held up 0.02 and Fumbles 0.59. Following others who were just as slow gives 0.08 and 0.53. In my model a tie changed the totals in 33 of 1,575 stops, by 0.06 at most.
- **Should par be a time that can't be beaten?** The README names this too, and its 1.94 against a par of 2.01 does happen. So a shout that's shown as costing nothing may still not have been the best one.
- **Should a damaged logbook be reported?** With one bad entry, as in `{"records":{"metronome":{"best":172,"best_clean":172},"hare":{"best":"x"}}}`, every crew shows as "new". The next finished stop starts a fresh logbook, and the old text is kept only under another key in the browser's storage. I could only cause this by editing the storage.
