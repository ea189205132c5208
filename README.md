# The Two-Second Stop

A game in a web page. You call a pit crew through a tire change with one shout, over and over. Twelve mechanics lift, loosen, swap, tighten and lower in slow motion, and each takes their own time to react, so a good shout comes before the wheel is free. Afterward the stop plays at full speed beside a chart of where the time went.

    stet run --watch    # serves it at http://127.0.0.1:8080
    stet test           # checks the code and runs its tests
    stet test --scripts # also plays the built site in Chromium
    stet prove          # proves the claims
    stet release        # writes the site to site/dist

It's written in Stet, whose pages are experimental, and has been tried only in Chromium. Running it needs Node 22.15 or later.

## How to play

- **Space**, the big button or a press on the pit box shouts "go". **R** starts over, and **C** hands the stop to the coach.
- Everyone who's poised hears it. A mechanic is poised once all the work just ahead of theirs has started, and the jacks are poised as the car rolls in.
- For the first half second of real time after a stop starts or restarts, at any pace, a click or a tap doesn't shout or hand the stop over, so that a double click doesn't ruin it. The keyboard works at once.
- Whoever arrives before their wheel is free fumbles, and starts 0.30 s after it comes free. A shout that nobody hears costs nothing.
- The work takes 1.60 s with any crew, so you have less than 0.40 s to lose. The clock runs from the car stopping to the last jack coming down. A stop that isn't fully called within 10 s on that clock is given up.
- One finished stop reveals a crew's delays, and brings timing rings that turn green when it's safe to shout. Each of the five crews has three stars: for no fumbles, for under two seconds, and for under two without the rings. Any pace counts. Best times and settings are kept in the browser.
- A toast tells of new stars and best times as the car leaves. It's dismissed when the next stop or practice starts, since it would cover the box.
- The coach shouts whenever nobody who's poised would fumble. With these five crews, no stop is faster.
- From the start of a stop or a practice until its review, the big button keeps its place and size, whatever it or the box says. That goes for windows from 320 pixels wide, and text from 16 to 24 pixels.
- Unless you've scrolled since a stop ended, the middle of "Run it again" or "Practice again" becomes "Go!", and no part of its place becomes "Coach, finish it" or Restart. Those two are beside the big button, or under it on a phone.
- In a high-contrast theme, the chart and its keys keep their usual colors, on their usual dark ground. A wheel light is a ring that fills when it's lit.
- Wherever the board stands beside the box, a stop or a practice ends with its result, the box and the big button in view. That goes for one that's given up too.

The chart's chain runs back from the last jack to come down, each time to the work that freed that task last. Where two finished together, it shows one of them. Each wait on it is a **fumble**, a **late shout** (as much as that shout could have come sooner, with the same people hearing it and none fumbling), or a **hold-up** (the rest, from sharing a shout or from a long reaction).

A hold-up from a shared shout is then traced. Of those who heard that shout, the **straggler** is the one who was last to be safe to call, and is named after "shared a shout with". The straggler's **trail** is the work that they waited for, and so on back to the car, found just as the chain is. The chain's links are taken in order, from the lift:

- The trail's fumbles are added up, and so are its late shouts, with no further tracing.
- If the trail lost more to fumbles than the chain's earlier links have been charged for fumbles, traced time included, the difference moves from the hold-up to Fumbles, up to the whole hold-up. The same is then done for late shouts, with what's left of the hold-up.
- The totals and the colors of the chain's bars follow. The chain keeps its five links, and each wait keeps its length.
- A wait's traced fumble time is shared among the trail's fumbles that aren't the chain's own, latest first. Each takes up to 0.30, less what earlier waits have put down to it.
- Traced lateness is shared in the same way, each shout taking up to as much as it was late. A shout is the chain's own if it called any of the five links.
- The words for that wait give every share above zero: fumbles, earliest first, then shouts, earliest first, then what's held up.
- The chart picks out the trail from the earliest one that's named, as a dashed branch that joins the chain at that wait.

Tracing follows one straggler, even where others were as slow or nearly so. It isn't a promise of what another try would save.

Each shout has a line on the chart at its true time. Where shouts are close, their numbers stand aside for each other, and each is tied to the top of its own line.

A stop that's more than 0.05 behind the coach gets a tip, chosen by the totals. If Fumbles is above zero, the tip is about fumbles, unless Late shouts is larger, when it's to shout sooner. If Fumbles is zero, it's to shout sooner if Late shouts is at least half of the gap to the coach, and otherwise to try an extra shout.

### What each shout cost

After a stop, each shout that somebody heard shows a par and a cost beside its verdict.

- The coach can **take over** in place of any shout. The earlier shouts stand, and the coach goes on by the usual rule, from the hundredth after the last of them. A takeover that isn't fully called within the 10 s is left out.
- A shout's **par** is the quickest of these: the stop as it was called, and a takeover in place of this shout or of any later one.
- Its **cost** is the next shout's par less its own. For the last shout, it's the stop's time less its par.
- The costliest is marked, the earliest on a tie, unless all cost nothing. A sentence says when the coach would have made that shout, and who would have heard it.

Par can sometimes be beaten, since the coach's rule isn't always the best way on from someone else's shouts. With Metronome, after a first shout at −0.17 makes Chen fumble, a practice with a par of 2.01 can be called in 1.94.

A cost isn't one of the chart's totals. The totals split up all the time beyond the 1.60 s of work by what the chain was waiting for, and even the coach has hold-ups. A cost is what one shout gave up against the best of those ways to go on, so the costs add up to the stop's time less its first shout's par. A shout can be spot on for those who heard it and still cost time, if an earlier one would have sent some of them off sooner. A late one can cost nothing, if nothing was waiting on it.

### Practice

- Every shout but the first has a **Practice** button, in your stop, the coach's or a finished practice. It starts a stop that keeps the shouts before that one, and leaves the rest to you.
- The clock starts 0.30 before the last kept shout, but never before −0.60, with the box and the chart as they stood then. Kept shouts make themselves at their exact times, fumbles and all. Until the last has been made you can't shout, and the big button says which one it's waiting for.
- The pace, the rings, the half second for clicks and taps, and the 10 s limit work as in any stop.
- Throughout a practice and its review, the box says which shout it's from, and the par which that shout had.
- A finished practice is reviewed like any stop, with the kept shouts marked in its list. In place of the headline and the tip, its time is set beside that par and the time of the stop that it came from. The coach's tab still shows the coach's whole stop.
- **Practice again** repeats it, with the same two times to compare. So do R and Restart, and Space wherever it would start a stop.
- Once a practice has finished or been given up, **Whole stop** starts an ordinary stop. Choosing another crew or reloading also ends the practice.
- A practice wins nothing and has no toast. Best times and stars come only from stops that you called from start to end.

### Handing over to the coach

- During a stop or a practice, **Coach, finish it** or **C** hands it over. It does nothing while kept shouts are still to come, or once everyone has been called.
- The shouts so far stand. The coach goes on by the usual rule, from the hundredth after the one that the clock shows.
- The clock runs on at the chosen pace, and the coach's shouts make themselves at their exact times. You can't shout any more, and the big button says that the coach has it. R, Restart and the 10 s limit work as in any stop, so a stop that's handed over too late is given up.
- It has the usual replay and review, with the coach's shouts marked "Coach" in its list. In place of the tip, a sentence says which was the coach's first. A practice has that sentence under its two times.
- The coach's first shout can be late, and can cost time, since the moment for it may have passed before you handed over.
- Once the car has left, the crew's delays and rings are revealed for good. But you didn't call it from start to end, so it wins no best time or star, and has no toast. The list of crews says "new" until you have a time of your own.
- The next stop or practice is yours to call again. A practice keeps the coach's shouts as it would yours, and marks them only as kept.

## Limits

- Tracing follows one straggler, and par can sometimes be beaten, as is said above.
- A damaged logbook is set aside without a word, and every crew then shows as "new".
- A phone shows the chart under the box, so the replay and the chart aren't in view together.
- Only the coach can shout at 10.00 itself. For you, the stop is given up as the clock shows it.
- A practice's end needn't fit a window that's less than 316 pixels high.
- With 24-pixel text at 320 wide, the review is wider than the window.
- A crew's first stop may scroll as it starts.
- "Coach, finish it" may take part of the place of "Whole stop".
- In a very short window beside the board, the Sound switch is out of reach during a stop.

## The rules that it keeps

The rules below are proved, for any crew and any shouts. **No proof covers the page itself.** So for every rule, it's only tested that the page passes in the right crew, stop, clock and key presses, and that it draws, words and saves the answer correctly.

- **The order of work** (tasks.stet, stop.stet). No task starts before the tasks that it depends on are done. A wheel is loosened, swapped and tightened in that order, and both of its jacks are up all the while.
- **Leaving** (stop.stet, choreography.stet). The car stays on its marks until the last jack comes down, and then leaves. By then exactly four wheels are tight, and all twenty tasks are done.
- **Delays** (stop.stet). Each mechanic arrives exactly their own delay after the shout, and no shout changes a delay. They start at once, unless they're early and fumble. Which mechanic has which task is only tested.
- **Who hears a shout** (stop.stet, stages.stet). A shout calls everyone who's poised, and changes nothing for anyone else. Who was poised at each moment of a replay is only tested.
- **No dead ends** (stop.stet). Once all who were called have started, either everyone has been called or someone is poised. The 10 s can still run out.
- **The chain** (chain.stet, debrief.stet). Every finished stop has one, unbroken from the car stopping to the car leaving. Each link is the work that the next was last waiting for.
- **Early and late shouts** (shouts.stet). Every shout that somebody heard is listed once, in order. It's judged against the first moment at which all who heard it could have been called without a fumble. If it was too early, that moment also spares anyone else who'd be poised by then. That a late shout would have reached nobody new at that moment is only tested.
- **The totals** (losses.stet, debrief.stet). Each wait on the chain is a fumble of 0.30, or else it's a late shout for as much as that shout could have come sooner, and a hold-up for the rest. After tracing, each total is the sum of its own kind of loss. No loss is negative, and with the 1.60 s of work they add up to the stop's time.
- **Tracing** (trace.stet, debrief.stet). It only moves time out of a hold-up, into Fumbles or Late shouts. Fumbles never comes to more than 0.30 for each fumble in the stop, nor Late shouts to more than the lateness of all its shouts together. Within those limits, it's only tested that the right amount is traced.
- **Blame** (blame.stet, debrief.stet). Over all of a stop's waits, no fumble is blamed for more than 0.30, and no shout for more than it was late. That counts the chain's own fumbles and shouts too. Each wait's shares add up to what was traced, for fumbles and for late shouts. It's only tested that the shares go to those on the trail, latest first, and that they're listed in order.
- **The shouts' numbers** (spacing.stet). On the chart they stay in order and a fixed gap apart, and within its edges if there's room. If none is crowded, none is moved. That the gap is wide enough, and that there's room, are only tested.
- **The coach** (coach.stet). In the coach's own stop, nobody fumbles. In a takeover that sets a par, the coach changes nothing for those who've been called, and makes nobody else fumble. In both, it's only tested that the coach shouts as soon as it's safe, and finishes.
- **Pars and costs** (costs.stet). Given each takeover's time, every shout's par and cost are as described above, and so is the choice of the costliest. No cost is negative, and the costs add up to the stop's time less its first shout's par. The takeovers' times are only tested.
- **Practice** (practice.stet, run.stet). It takes its kept shouts and its two times from the stop that it came from. Each kept shout is made at its exact time, however far the clock jumps. You can't shout until they've all been made, and then you can, until you hand over. It turns out as the same shouts would in a whole stop. Where its clock starts is only tested.
- **Handing over** (run.stet, coach.stet). You can hand over once, after any kept shouts and before everyone has been called, and can't shout afterward. From the next hundredth until 10.00, the coach shouts just when somebody is poised and nobody who's poised would fumble, whatever the pace. The coach changes no shout that's been made, and makes nobody fumble. The stop turns out as the same shouts would from anyone, though the page lets only the coach shout at 10.00 itself.
- **Best times and stars** (logbook.stet). Only a finished stop can win them, and never a practice or a stop that was handed over. A stop wins just the stars that it earned, and any fumble, on the chain or off it, rules out the first. It never worsens a best time, takes a star away or changes another crew's record. A stop that the coach finished reveals that crew, and changes nothing else. That the page knows whether the rings were on, and logs a stop only once the car has left, is only tested.

These are only tested:

- The finishing time agrees with a separate model that steps a hundredth at a time, on generated crews and shouts.
- Each wait's causes, its shares and the branch agree with a plain model of the tracing rule, on generated crews and shouts. The tip fits the totals in those stops too.
- The pars, the costs, and when and to whom the coach would have shouted agree with a plain model, on generated crews and shouts.
- The coach's shouts after a handover agree with a plain model, and with the coach who sets the pars, on generated crews, shouts and jumps of the clock.
- In a stop of the coach's own, the coach finishes and never shouts late, on generated crews, and gets under two seconds with each of the five. A search of every way to shout finds nothing faster with any of them.
- The five crews' delays stay as they are, and a logbook in today's format can be read.
- The sentences about each wait, including, on generated crews, whom a hold-up is put down to, and that the words give each share.
- The three paces, the 10 s limit, the half second in which a press doesn't shout or hand over, and when the rings and the delays show.
- After every event of every page test, the stop in the box is the chosen crew's, only a finished stop is reviewed or replayed, only an unfinished one is given up, at 10.00, and no practice or handover outlasts a change of crew. These are the five `tested claim`s in game.stet.
- A stop or a practice starts with the whole box and its button in view, in thirteen sizes of window, including phones on their sides. In each, the coach's button fits, and no button moves as the turn passes from the kept shouts to you and on to the coach. A long list of shouts fits a phone that's 320 pixels wide.
- A practice ends with its result, the box and its button in view, in six sizes of window that have the board beside the box. So does a whole stop in two of them, and a stop that's given up in a seventh.
- No toast outlasts the start of the next stop or practice, whichever way that starts.
- The big button keeps its place and size, and the one that starts a stop becomes only "Go!", in 32 windows with text from 16 to 24 pixels.
- With forced colors, light and dark, the chart's names and chain, the totals' colors, the wheel lights and the chosen crew are plain to see, going by the pixels. So is whatever else usually is, on three screens. Larger text and forced colors are as Chromium emulates them.
- All that's drawn and pressed. Page tests play whole stops, and compare the clock, the car, its tires, the chart's bars, the totals and the words with answers that were worked out by hand.

These are checked at run time: the page panics if a shout or a handover comes from outside −0.60 to 10.00, if a replayed stop or the coach's has no end, if a sentence asks what a task waited for and that task isn't in the stop, if the coach has no shout in place of the costliest, or if a practice is asked for from the first shout or one that isn't there.

The moments at which sounds come are tested, and so is the switch that silences them, but nobody has listened to them. The game is played by eye, so a screen reader gets the results but not enough to time a shout.

## The code

It's all in site/src. Times are whole hundredths of a second. The scripts in test/ try what a page test can't: larger text, forced colors, and a press on a spot of the window.

| Part | Files |
|-|-|
| The rules | tasks, crew, stop, chain, shouts, losses, trace, blame, debrief, coach, costs, practice, run, review, logbook, and proofs/blame for the lemmas about blame |
| From a stop and a moment to positions, words and sounds | stages, choreography, spacing, commentary, words, cues |
| The state | game, clock, records, scrolling, settings, sound |
| The views | app, pit, scene, drawings, controls, board, shout_list, chart, crews |

It uses Stet's look, icons, tabs, toasts and shortcuts, and extra/data_table for the list of shouts. Space is handled by hand and not by widgets/shortcuts, since what it does depends on the focus. The crew's delays aren't a data table, since they're three short lists of bars with nothing to sort or search.
