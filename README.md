# Late Departure Report

A stepped form that traces a late aircraft turnaround backward from the pushback, and assigns every minute of the delay to a cause. It runs in the browser with no server, and keeps its answers there. It's written in Stet, whose pages are experimental. The airport, flights, plans and cause codes are all invented.

Choose a sample flight and answer from its ramp log, or enter a flight of your own. Type each time as four digits and press Enter. The striped bar of unexplained minutes shrinks as you name causes, and the last page has a statement to copy. Select any earlier answer to change it.

    stet run        # serves the page, with Node 22.15 or later
    stet test       # runs the tests, a few of which need Chromium
    stet prove      # proves the claims
    stet release    # writes the site to site/dist

## How the minutes are shared out

The form follows one chain of jobs. Each keeps the minutes by which it overran its plan, and those in which it could have started and didn't. The rest go back to whatever it was waiting for. The questions stop when no minutes are left.

The brief left these open, and the form settles them as follows.

- Only minutes that held up the flight count. Slack in the plan is used up first, and a job stops being charged once the one waiting for it has started. If a job makes up time, that comes off the nearest losses before it.
- If a job waited for several others, the form asks for the one that was ready last.
- Times have no dates. Each is read as lying from 4 hours before the scheduled departure to under 20 hours after it, so a longer delay can't be reported.
- Anything but the pushback time may be "not known". An unknown cause leaves just its own minutes unexplained. An unknown time or job ends the trail.
- An answer belongs to its job, and not to a branch. It comes back whenever the form reaches that question again, so a cause stays when the number of minutes under it changes. Remarks stay until they're edited or the report is started over.
- A time is refused if it has a job finishing before it started, finishing after the job that waited for it, or starting before the aircraft arrived. So is a pushback that isn't late.

## What's proved

These hold for every flight and every set of answers. They're about the report that site/src/rules works out, and not about how it's drawn, and they assume that this code doesn't panic.

- **The minutes add up.** Once a late pushback is given, assigned and unexplained minutes equal the time from the scheduled departure to the pushback, whether or not midnight comes between (clock.stet, ledger.stet, fairness.stet).
- **No minute is claimed twice.** No minute on the clock is in two losses, however the jobs overlap (ledger.stet).
- **An abandoned branch has no effect.** Adding, changing or deleting answers to questions that the report doesn't reach leaves it exactly as it was (tracing.stet).
- **Answers that still apply are kept.** The report uses answers as they were given, and stops at an answered question only if it refuses that answer. Which answers it refuses is only tested (tracing.stet).
- **A job is charged only for its own minutes.** An overrun lies after the job has had all its planned time, and before it finished. A late start lies between its planned and real start, and after the job that it was said to wait for was done (fairness.stet).
- **The questions end,** and a finished report has unexplained minutes only if something was answered as not known (tracing.stet, fairness.stet).

## What's only tested

- Reading typed times, and refusing impossible ones.
- That tracing backward finds only the mishaps that were planted in a turnaround that was played forward, that nothing is asked twice, and that answering the next question never makes the bar grow.
- The wording of the questions and the statement, and the figures in the bar, the timeline and the table.
- Going back, copying, saving, two tabs at once, full or damaged storage, the keyboard, and fitting a phone.

Printing isn't tested, and the page has been looked at only in Chromium.

## The code

In site/src, rules/ has the rules and their proofs, words/ turns a report into English, views/ draws it, and desk.stet saves the answers.

The page uses Stet's look, icons, dialog, toasts, tooltips and data table. It leaves out widgets/tabs, since the steps depend on the answers and aren't a fixed set of panels, and extra/undo, since choosing an earlier answer again already brings its branch back.
