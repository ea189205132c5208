# Reviews

## 2027-01-09, at 870c79a

I played the built page in Chromium:

- About 2,300 random stops, practices and handovers with all five crews, beside a model written from the README. Every time, total, verdict, par, cost and "Coach" mark agreed. Nothing panicked, and no practice or handover won anything.
- Shouts at −0.60 and 10.00, a stop of 15 shouts, double clicks, a held Enter, and the keys with the focus on each kind of control.
- Two tabs, a reload, and storage that's full, blocked or damaged.
- Thirty-five sizes of window, some of them again by touch.

I found no wrong time or chart in a finished stop. I didn't try sound, a screen reader, another browser or a real phone.

### Bugs, worst first

**1. On a phone on its side, the last stop's toast covers the next stop, and takes its shouts.**

- Input: in a touch window of 667 by 331, with nothing saved, choose 3× slower and call Metronome at −0.16, 0.10, 0.37, 0.99, 1.33. Tap "Run it again" as soon as it appears. At about −0.16, tap the upper left of the box, at (290, 75).
- Right answer: the whole box shows, and the tap is shout 1. The README says that a press on the box shouts, and that a stop starts with the whole box in view.
- What it did: the toast about the stars hid the clock and three mechanics, including Chen, who was poised. The tap made no shout. Left alone, the toast stayed until the clock read about 0.50, which is past the first three shouts. After the tap it stayed until about 1.50. Taps are lost in the same way at 844 by 390 and 932 by 380.

**2. The coach can shout at 10.00 and the player can't, so the same shouts turn out differently.**

- Input: with Metronome, shout at −0.16, 8.77, 9.04, 9.66 and 10.00. These are the shouts of the ticket's case 4, where handing over at 8.76 takes 10.39.
- Right answer: 10.39. The ticket says that a stop that's handed over "turns out exactly as the same shouts would if I had made them".
- What it did: as soon as the clock showed 10.00, it gave the stop up with "The car is still in the box". A practice from shout 5 of that 10.39 is given up in the same way.

**3. "Go!" moves during a stop on a narrow phone.**

- Input: in a window that's 320 pixels wide, with Metronome, shout at −0.20 and then 0.60. In another stop, shout at −0.16, 0.10, 0.37, 0.99, 1.33.
- Right answer: the button stays put. The ticket says that it "mustn't move while I'm calling".
- What it did: in the first stop it dropped 2 pixels at "Shout 1: 0.04 too early", and came back at the next shout. In the second it dropped 72 pixels at the last shout, as it turned to "That's everyone". That happens at widths from 316 to 348. Neither lost a shout.

### For the owner to decide

- **Should the box shrink further in a very short window?** At 915 by 300, a practice ends with the bottom 16 pixels of "Practice again" below the window, though the README says that it's in view wherever the board is beside the box. It fits from a height of 316.
- **Is it enough to trace one straggler?** The README names this gap. With Hare & Hound at −0.30, 0.21, 0.45, 0.57, 1.60, 1.76, the page gives Held up 0.02 and Fumbles 0.59. Following others who were just as slow gives 0.08 and 0.53. In my model a tie changed the totals in 33 of 1,575 stops, by 0.06 at most.
- **Should par be a time that can't be beaten?** The README names this too, and its 1.94 against a par of 2.01 does happen. So a shout that's shown as costing nothing may still not have been the best one.
- **Should a damaged logbook be reported?** With one bad entry, as in `{"records":{"metronome":{"best":172,"best_clean":172},"hare":{"best":"x"}}}`, every crew shows as "new". The next finished stop starts a fresh logbook, and the old text is kept only under another key in the browser's storage. I could only cause this by editing the storage.

## 2027-01-09, a second look, at 49dddf9

The code is the same as above, so that review's bugs and questions still stand. I played the built page in Chromium, and looked where it hadn't:

- The picture as it moves. In about 52,000 frames of 192 random stops, live, replayed and on the slider, each mechanic's stage, the rings, the wheel lights and the standing car agreed with a model of my own. So did the chart's bars, and its chain had no gaps.
- A search of my own for quicker stops, fumbles allowed. None beats the coach, and five shouts can't get Crosswind under two seconds, as its card says.
- Real time and real audio, with the processor slowed by up to eight times. Tones are made and don't clip. The pace holds at four times, and at eight the replay takes about a third too long.
- Leaving in the middle of a stop, setting best times in a fresh copy of the page, and coming back with Back. Nothing was lost.
- Caps Lock, the tab order, the controls' accessible names, turning a phone, larger text and high contrast.
- Practices with 2, 9 and 12 kept shouts in about 125 sizes of window, and a practice's end in 72 that have the board beside the box. With text of the usual size, "Go!" kept its place under the box as the turn passed, and each result was in view.

I found no wrong time, total or star. I didn't listen to the sound, or try a screen reader, another browser or a real phone.

### Bugs, worst first

**1. With larger text on a phone, "Go!" jumps as a practice becomes yours, and a tap meant for it hands the stop over.**

- Input: set the browser's font size to 24 pixels, in a touch window of 375 by 700. Call Metronome at −0.16, 0.10, 0.37, 0.99, 1.33, and practice from shout 3. Keep a thumb over the middle of "Wait for shout 2", and tap there at 0.37.
- Right answer: the tap is shout 3. The ticket says that "Go!" "mustn't move while I'm calling", and the README that no button moves as the turn passes from the kept shouts to you.
- What it did: at 0.10 the button jumped up 75 pixels, and "Coach, finish it" took its place. The tap gave the practice to the coach. The button jumps at widths from 346 to 414, and with a font size of 20, from 334 to 356.

**2. In a light high-contrast theme, the chart's names and most of its chain can't be seen.**

- Input: turn on forced colors with a light scheme, which I emulated in Chromium's developer tools. Call Metronome at −0.16, 0.09, 0.63, 1.25, 1.59.
- Right answer: a chart that shows who was waiting for whom. The spec says that it "identifies the actual chain of waits".
- What it did: the twelve names, the chain's work and the lines that join its links were nearly white on white, so the work that's off the chain stood out more. In a dark theme the chart can be read, but the chosen crew's name is black on dark blue. In both, the totals lose their colors, which are the chart's only key, and the four wheel lights are gone.

### For the owner to decide

- **Should one fumble or shout be blamed for more than it lost?** The words put all of a wait's traced time down to the latest fumble or late shout on the trail, as the README says, even where the time came from several. Crosswind at −0.13, 0.14, 0.40, 0.63, 1.68, 2.06 says "0.60 is put down to Ines's fumble", though a fumble loses 0.30. Esme's fumble is the other half, and it isn't named. Scratch at −0.18, 0.04, 0.32, 0.38, 0.64, 1.37, 1.66, 1.94 says "0.20 is put down to shout 5 being late", while the list has shout 5 as 0.03 late and shout 3 as 0.17. In my model that happened in about 3% of the random stops that had any tracing.
- **Should "Coach, finish it" appear where "Run it again" was?** At 1366 by 650, 390 by 664 and 320 by 568, I pressed the middle of "Run it again", and pressed the same spot at −0.16 to shout. Each time that handed the stop over, so it could win nothing. The middle of "Bring the car in" does become "Go!", which teaches the habit.
- **Should a phone show the replay and the chart together?** The spec has the replay "beside a chart". At 390 by 664, a stop ends with the box in view, but the verdict starts just below the window, and the chart 200 pixels below it. The box and the chart never fit in the window at once.
