# The Two-Second Stop

A game in a web page. You call a pit crew through a tire change with one shout, over and over. Twelve mechanics lift, loosen, swap, tighten and lower in slow motion, and each takes their own time to react, so a good shout comes before the wheel is free. Afterward the stop plays at full speed beside a chart of where the time went.

    stet run --watch    # serves it at http://127.0.0.1:8080
    stet test           # checks the code and runs its tests
    stet prove          # proves the claims
    stet release        # writes the site to site/dist

It's written in Stet, whose pages are experimental, and has been tried only in Chromium. Running it needs Node 22.15 or later.

## How to play

- **Space**, the big button or a press on the pit box shouts "go". **R** starts over.
- Everyone who's poised hears it. A mechanic is poised once all the work just ahead of theirs has started, and the jacks are poised as the car rolls in.
- Whoever arrives before their wheel is free fumbles, and starts 0.30 s after it comes free. A shout that nobody hears costs nothing.
- The work takes 1.60 s with any crew, so you have less than 0.40 s to lose. The clock runs from the car stopping to the last jack coming down. A stop that isn't fully called within 10 s on that clock is given up.
- One finished stop reveals a crew's delays, and brings timing rings that turn green when it's safe to shout. Each of the five crews has three stars: for no fumbles, for under two seconds, and for under two without the rings. Any pace counts. Best times and settings are kept in the browser.
- The coach shouts whenever nobody who's poised would fumble. That's a good stop to study, but isn't known to be the fastest.

The chart's chain runs back from the last jack to come down, each time to the work that freed that task last. Where two finished together, it shows one of them. Each wait on it is a **fumble**, a **late shout** (as much as that shout could have come sooner, with the same people hearing it and none fumbling), or a **hold-up** (the rest, from sharing a shout or from a long reaction).

## The rules that it keeps

These are proved, for any crew and any shouts, in stop.stet, chain.stet, debrief.stet and logbook.stet:

- No task starts, let alone completes, before the tasks that it depends on are done. A wheel is loosened, swapped and tightened in that order, and both of its jacks are up all the while.
- The car leaves just as the last jack comes down. By then exactly four wheels are tight, and all twenty tasks are done.
- Each mechanic arrives exactly their own delay after the shout, and no shout changes the crew. They start at once unless they're early, in which case they pay for a fumble.
- A shout calls everyone who's poised, and changes nothing for anyone else. Who counts as poised is only tested.
- The chain is unbroken from the car stopping to the car leaving, and each link is a task that the next was last waiting for. The work and the three kinds of loss add up to the time on the clock.
- Adding a stop to a crew's record never worsens its best time or takes a star away, and gives just the stars that the stop earned. What the page passes in is only tested.

These are only tested:

- The finishing time agrees with a separate model that steps a hundredth at a time, on generated crews and shouts.
- How each wait is shared between a late shout and a hold-up, and the sentences about it.
- The coach never fumbles, and gets under two seconds with each of the five crews.
- All that's drawn and pressed. Page tests play whole stops, and compare the clock, the chart's bars, the totals and the words with answers that were worked out by hand.

The moments at which sounds come are tested, but nobody has listened to them. The game is played by eye, so a screen reader gets the results but not enough to time a shout.

## The code

It's all in site/src. Times are whole hundredths of a second.

| Part | Files |
|-|-|
| The rules | tasks, crew, stop, chain, shouts, debrief, logbook |
| From a stop and a moment to positions, words and sounds | stages, choreography, commentary, words, cues |
| The state | game, settings, sound |
| The views | app, pit, scene, drawings, controls, board, chart, crews |

It uses Stet's look, icons, tabs, toasts and shortcuts. Space is handled by hand and not by widgets/shortcuts, since what it does depends on the focus. extra/data_table is left out, since the crew's delays are three short lists of bars with nothing to sort or search.
