# The Two-Second Stop

This is a game of timing that runs in a web page. You call a pit crew through a tire change with one shout, over and over, and try to send the car away in under two seconds. Each of the twelve mechanics takes their own time to react, so a good shout comes before their wheel is free, but not so early that they fumble. You call the stop in slow motion, and then watch it at full speed beside a chart of where the time went.

## Run it

You need Stet, and Node 22.15 or later. Run this command in the project's folder, and then open http://127.0.0.1:8080.

    stet run --watch

## Call your first stop

1. Leave the crew as **Metronome**, and press **Bring the car in**. The clock starts at −0.60, and the four jacks glow yellow, which means that they're poised to hear you.
2. Press **Space** to shout "go" when the clock shows **−0.16**. That calls the jacks, who lift the car.
3. Shout again at **0.10** to loosen the wheels, at **0.37** to swap the tires, at **0.99** to tighten them, and at **1.33** to lower the car.

The car leaves, and the page shows **1.72**, with "Under two seconds!" and "That's as quick as the coach." Above the chart it gives Work 1.60, Late shouts 0.00, Held up 0.12 and Fumbles 0.00.

Those are the best times, and a hundredth sooner makes somebody fumble. If one of your shouts is late, make the next ones at least as late. Choosing **10× slower** under the box makes it easier. You can press **R** to start over, or **C** to watch the coach finish the stop.

## What's proved and what's tested

These things are proved, for any crew and any shouts:

- No task starts before the work ahead of it is done, and the car leaves only on four tight wheels.
- Each mechanic always reacts after exactly their own delay.
- The chain is the run of waits that set the stop's time, and the totals add up to that time.
- No fumble or shout is blamed for more than it lost.
- The coach makes nobody fumble, and a practice or a handover turns out as the same shouts would in any stop.
- Only a stop that you called from start to end wins a best time or a star.

**No proof covers the page itself.** It's only tested that the page gives the rules the right crew, stop, clock and key presses, and that it draws, words and saves their answers correctly. How much of a wait is traced and to whom, and the times behind each par, are only tested too. Each group of rules below ends by saying just how far its proofs go.

    stet prove           # proves the claims
    stet test            # checks the code and runs its tests
    stet test --scripts  # also plays the built site in Chromium
    stet release         # writes the site to site/dist

## The rules

### The work

- A stop has twenty tasks, and none starts before those that it depends on are done. A wheel is loosened, swapped and tightened in that order, and both of its jacks are up all the while.
- A mechanic is **poised** once all the work just ahead of theirs has started, and the jacks are poised as the car rolls in. A shout calls everyone who's poised, and changes nothing for anyone else, so one that nobody hears costs nothing.
- Each mechanic arrives exactly their own delay after the shout, and no shout changes a delay. They start at once, unless their wheel isn't free yet. Then they **fumble**, and start 0.30 s after it comes free.
- Once all who were called have started, either everyone has been called or someone is poised.
- The car stays on its marks until the last jack comes down, and then leaves. By then exactly four wheels are tight, and all twenty tasks are done.
- The clock runs from the car stopping to the last jack coming down. The work takes 1.60 s with any crew, so you have less than 0.40 s to lose.
- A stop that isn't fully called within 10 s on that clock is given up.

*These are proved. Which mechanic has which task, who was poised at each moment of a replay, and giving a stop up are only tested. The finishing time also agrees with a separate model that steps a hundredth at a time, and a test keeps the five crews' delays as they are.*

### Verdicts, the chain and the totals

- Every shout that somebody heard is listed once, in order. It's judged against the first moment at which all who heard it could have been called without a fumble. If it was too early, that moment also spares anyone else who'd be poised by then.
- Every finished stop has a **chain** of five links, unbroken from the car stopping to the car leaving. It runs back from the last jack to come down, each time to the work that freed that task last. Where two finished together, it follows one of them.
- Each wait on the chain is a fumble of 0.30, or else a **late shout** and a **hold-up**. It's late by as much as that shout could have come sooner, with the same people hearing it and none fumbling. The rest is held up, from sharing a shout or from a long reaction.
- After tracing, each total is the sum of its own kind of loss. No loss is negative, and with the work they add up to the stop's time.
- A stop that's more than 0.05 behind the coach gets a tip. If Fumbles is above zero, the tip is about fumbles, unless Late shouts is larger, when it's to shout sooner. If Fumbles is zero, it's to shout sooner if Late shouts is at least half of the gap to the coach, and otherwise to try an extra shout.

*These are proved, apart from the tip. That a late shout would have reached nobody new at its earlier moment is only tested.*

### Tracing and blame

A hold-up from a shared shout is traced. Of those who heard that shout, the **straggler** is the one who was last to be safe to call, and is named after "shared a shout with". The straggler's **trail** is the work that they waited for, and so on back to the car, found just as the chain is. The chain's links are taken in order, from the lift:

1. The trail's fumbles are added up, and so are its late shouts, with no further tracing.
2. If the trail lost more to fumbles than the chain's earlier links have been charged for fumbles, traced time included, the difference moves from the hold-up to Fumbles, up to the whole hold-up. The same is then done for late shouts, with what's left of the hold-up.
3. The time that moved is shared among the trail's fumbles, or its late shouts, latest first. Each takes up to what it lost, which is 0.30 or as much as it was late, less what earlier waits have put down to it. The chain's own take nothing, and a shout is the chain's own if it called any of the five links.

The totals and the colors of the chain's bars follow, but the chain keeps its links, and each wait its length. The words for a wait give every share above zero: fumbles, earliest first, then shouts, earliest first, then what's held up. The chart picks out the trail as a dashed branch, from the earliest one that's named to where it joins the chain at that wait. The branch has the color of what it starts with.

*It's proved that tracing only moves time out of a hold-up, and that each wait's shares add up to what moved. It's also proved that over a whole stop, the chain's own waits included, no fumble or shout is blamed for more than it lost, so neither total is more than all the stop's fumbles or shouts lost. Within those limits, the amounts, who gets them, their order and the branch are only tested, against a plain model.*

### The coach, pars and costs

- The coach shouts whenever somebody is poised and nobody who's poised would fumble. That gets under two seconds with each of the five crews, and with them no stop is faster.
- The coach can **take over** in place of any shout. The earlier shouts stand, and the coach goes on from the hundredth after the last of them. A takeover that isn't fully called within the 10 s is left out.
- After a stop, each shout in the list shows a par and a cost beside its verdict. Its **par** is the quickest of these: the stop as it was called, and a takeover in place of this shout or of any later one.
- Its **cost** is the next shout's par less its own, and for the last shout it's the stop's time less its par. No cost is negative, and the costs add up to the stop's time less its first shout's par.
- The costliest is marked, the earliest on a tie, unless all cost nothing. A sentence says when the coach would have made that shout, and who would have heard it.

A cost isn't one of the chart's totals, which split up all the time beyond the work, so that even the coach has hold-ups. A shout can be spot on for those who heard it and still cost time, if an earlier one would have sent some of them off sooner. A late one can cost nothing, if nothing was waiting on it.

*It's proved that the coach makes nobody fumble, and changes nothing for those who've been called. Given each takeover's time, so are the pars, the costs and the choice of the costliest. That the coach shouts as soon as it's safe and finishes, the takeovers' times and the sentence are only tested, the last two against a plain model. A search of every way to shout finds no faster stop.*

### Practice

- Every shout but the first has a **Practice** button, in your stop, the coach's or a finished practice. It starts a stop that keeps the shouts before that one, and leaves the rest to you.
- The clock starts 0.30 before the last kept shout, but never before −0.60, with the box and the chart as they stood then.
- Kept shouts make themselves at their exact times, fumbles and all, however far the clock jumps. You can't shout until the last has been made, and the big button says which one it's waiting for.
- From there it's like any stop, with the same pace, rings, controls and 10 s limit, and it turns out as the same shouts would in a whole stop.
- Throughout a practice and its review, the box says which shout it's from, and the par which that shout had.
- Its review marks the kept shouts. In place of the headline and the tip, its time is set beside that par and the time of the stop that it came from. The coach's tab still shows the coach's whole stop.
- **Practice again** repeats it, with the same two times to compare. So do R and Restart, and Space wherever it would start a stop.
- Once a practice has finished or been given up, **Whole stop** starts an ordinary stop. Choosing another crew or reloading also ends the practice.

*The kept shouts, the two times, when you can shout and how it turns out are proved. The rest is only tested.*

### Handing over to the coach

- You can hand a stop or a practice over once, after any kept shouts and before everyone has been called. You can't shout afterward, and the big button says that the coach has it.
- The shouts so far stand. The coach goes on from the hundredth after the one that the clock shows, until 10.00, with each shout at its exact time whatever the pace. The stop turns out as the same shouts would from anyone.
- The clock runs on at the chosen pace. R, Restart and the 10 s limit work as in any stop, so one that's handed over too late is given up.
- It has the usual replay and review, with the coach's shouts marked "Coach". In place of the tip, or under a practice's two times, a sentence says which was the coach's first. That shout can be late, and can cost time, since the moment for it may have passed before you handed over.
- The next stop or practice is yours to call again. A practice keeps the coach's shouts as it would yours, and marks them only as kept.

*When you can hand over or shout, when the coach shouts and how it turns out are proved. The coach's shouts also agree with a plain model, and with the coach who sets the pars. The rest is only tested.*

### Best times, stars and rings

- Each of the five crews has three stars: for no fumbles, for under two seconds, and for under two without the timing rings. Any pace counts, and any fumble, on the chain or off it, rules out the first.
- Only a finished stop that you called from start to end can win a best time or a star, and never a practice or a handover. The list of crews says "new" until you have a time of your own.
- A stop wins just the stars that it earned. It never worsens a best time, takes a star away or changes another crew's record.
- Once the car has left, a whole stop reveals that crew's delays for good, even if the coach finished it. Later stops then have timing rings, which turn green when it's safe to shout, unless you switch them off.
- A toast tells of new stars and best times as the car leaves, so a practice or a handover has none. It's dismissed when the next stop or practice starts, since it would cover the box.
- Best times and settings are kept in the browser.

*What a stop wins, and that it reveals its crew, are proved. It's only tested that the page knows whether the rings were on, logs a stop once the car has left, shows the delays, the rings and the toast, and can read a logbook that's already saved.*

### The controls and the page

- **Space**, the big button or a press on the pit box shouts. **R** or Restart starts over, and **C** or "Coach, finish it" hands over.
- For the first half second of real time after a stop starts or restarts, at any of the three paces, a click or a tap doesn't shout or hand over, so that a double click doesn't ruin the stop. The keyboard works at once.
- A stop or a practice starts with the whole box and the big button in view. Wherever the board stands beside the box, it also ends with its result, the box and the big button in view, even if it's given up.
- From its start until its review, the big button keeps its place and size, whatever it or the box says, and the buttons by it fit the window and stay put too. That goes for windows from 320 pixels wide, and text from 16 to 24 pixels.
- Unless you've scrolled since a stop ended, the middle of "Run it again" or "Practice again" becomes "Go!", and no part of its place becomes "Coach, finish it" or Restart. Those two are beside the big button, or under it on a phone.
- A long list of shouts fits a phone that's 320 pixels wide.
- Each shout has a line on the chart at its true time, and a number that's tied to the top of that line. The numbers stay in order and a fixed gap apart, and within the chart's edges if there's room. If none is crowded, none is moved.
- In a high-contrast theme, whatever is usually plain to see still is. The chart and its keys keep their usual colors, on their usual dark ground, and a wheel light is a ring that fills when it's lit.

*Only the spacing of the numbers is proved, and not that the gap is wide enough or that there's room. The rest is tested: the start of a stop in 13 sizes of window, its end in 7, the big button in 32, and forced colors, light and dark, by the pixels.*

## Limits

- Tracing follows one straggler, even where others were as slow or nearly so. It isn't a promise of what another try would save.
- Par can sometimes be beaten, since the coach's rule isn't always the best way on from someone else's shouts. With Metronome, after a first shout at −0.17 makes Chen fumble, a practice with a par of 2.01 can be called in 1.94.
- Only the coach can shout at 10.00 itself. For you, the stop is given up as the clock shows it.
- A damaged logbook is set aside without a word, and every crew then shows as "new".
- A phone shows the chart under the box, so the replay and the chart aren't in view together.
- A practice's end needn't fit a window that's less than 316 pixels high.
- With 24-pixel text at 320 wide, the review is wider than the window.
- A crew's first stop may scroll as it starts.
- "Coach, finish it" may take part of the place of "Whole stop".
- In a very short window beside the board, the Sound switch is out of reach during a stop.
- The game is played by eye, so a screen reader gets the results but not enough to time a shout.
- Stet's pages are experimental, and this one has been tried only in Chromium, with larger text and forced colors as that emulates them. The moments of the sounds and their switch are tested, but nobody has listened to them.

## The code

It's all in site/src. Times are whole hundredths of a second.

| Part | Files |
|-|-|
| The work | tasks, crew, stop |
| Where the time went | shouts, chain, losses, trace, blame, debrief, and proofs/blame for the lemmas |
| The coach, practices and prizes | coach, costs, review, practice, run, logbook |
| From a stop and a moment to positions, words and sounds | stages, choreography, spacing, commentary, words, cues |
| The state, and the browser | game, clock, records, settings, scrolling, sound |
| The views | app, pit, scene, drawings, controls, board, shout_list, chart, crews |

A file's tests are beside it, and layout.tests has those about windows. The tests of the rules share helpers.tests, and try the plain models on generated crews and shouts. The page tests share playing.tests, and play whole stops against answers that were worked out by hand. The scripts in test/ try what a page test can't: larger text, colors, and a press on a spot of the window.

After every event of every page test, the five `tested claim`s in game.stet are checked. The stop in the box is the chosen crew's, only a finished stop is reviewed or replayed, only an unfinished one is given up, at 10.00, and no practice or handover outlasts a change of crew.

A few things are checked at run time. The page panics if a shout or a handover comes from outside −0.60 to 10.00, if a replayed stop or the coach's has no end, if a sentence asks what a task waited for and that task isn't in the stop, if the coach has no shout in place of the costliest, or if a practice is asked for from the first shout or one that isn't there.

It uses Stet's look, icons, tabs, toasts and shortcuts, and extra/data_table for the list of shouts. Space is handled by hand and not by widgets/shortcuts, since what it does depends on the focus. The crew's delays aren't a data table, since they're three short lists of bars with nothing to sort or search.
