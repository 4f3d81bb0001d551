# Late Departure Report

A stepped form that traces a late aircraft turnaround backward from the pushback, and assigns every minute of the delay to a cause. It runs in the browser with no server, and keeps its answers there. It's written in Stet, whose pages are experimental. The airport, flights, plans and cause codes are all invented.

Choose a sample flight and answer from its ramp log, or enter a flight of your own. Type each time as four digits and press Enter. The striped bar of unexplained minutes shrinks as you name causes, and the last page has a statement and a line of delay codes to copy. Select any earlier answer to change it.

    stet run        # serves the page, with Node 22.15 or later
    stet test       # runs the tests, a few of which need Chromium
    stet prove      # proves the claims
    stet release    # writes the site to site/dist

## How the minutes are shared out

The form follows one chain of jobs. Each keeps the minutes by which it overran its plan, and those in which it could have started and didn't. The rest go back to whatever it was waiting for. If a job stopped partway to wait, that divides its overrun, as described below. The questions stop when no minutes are left.

The brief left these open, and the form settles them as follows.

- Only minutes that held up the flight count. Slack in the plan is used up first, and a job stops being charged once the one waiting for it has started. If a job makes up time, that comes off the nearest losses before it.
- Pushback needs 5 minutes after the last job. A job that waited for the aircraft itself is allowed all the time that the plan puts between the two, so bag loading isn't charged for unloading.
- If a job waited for several others, the form asks for the one that was ready last. Boarding's start can wait for the technical check, which is traced like any other job.
- Times have no dates. Each is read as lying from 4 hours before the scheduled departure to under 20 hours after it, so a longer delay can't be reported. If a time reads as 4 hours late or more, the form offers to take it as 24 hours earlier, as for a repair that began the evening before.
- Anything but the pushback time may be "not known". An unknown cause leaves just its own minutes unexplained. An unknown time or job ends the trail, unless it's a stop's. The statement sums up the last job's share only if no unexplained minute could be that job's.
- An answer belongs to its job, and not to a branch. It comes back whenever the form reaches that question again.
- A cause is good for the minutes that its question showed when it was last given or confirmed, or fewer. If a change to an answer or to the flight puts more under it, the form stops there and says how many it was given for. It's unanswered until Continue is pressed, or the minutes fit again. Continue confirms a cause on the way through earlier answers too, even for fewer minutes. "Not known" is kept at any size.
- Remarks belong to the jobs that were in the report when they were last edited or kept. While any of those is out of it, they're left out of the statement, whether it's shown, copied or printed. They stay in their box, with a notice, and editing them or pressing "Keep these remarks" puts them back. A job is in the report once it's named, even if it has no minutes.
- In a report that was saved before causes had their minutes, the causes and remarks count as given for the report as it stood. A cause that it had set aside has to be confirmed when it comes back, with no number quoted.
- A time is refused if it has a job finishing before it started, finishing after the job that waited for it, or starting before the aircraft arrived. So is a pushback that isn't late. Only the times in the report are compared, and two may be the same minute.
- The one exception is the connecting luggage, which may arrive after bag loading finished, or even after the pushback. It's still charged only until loading started, and the statement says that it came too late to be loaded. Since no time is refused for it, one from the evening before reads as late unless the offer of the other day is taken.

### A job that stopped partway

The question on why bag loading or boarding took so long has a button, "It stopped to wait for something". It leads to what the job stopped for, when it stopped and when it could go on. The form then asks why it was kept waiting and why it took so long, each only if it has minutes, and goes on to the job's start.

- Bag loading can stop for the loaders or the connecting luggage. Boarding can stop for cleaning, fueling, catering, the technical check or the crew. The wait is offered every cause that the form has for that thing being late or slow.
- A stop only divides the job's overrun, and every other share stays as it was. The job uses its planned time on its first working minutes. Any work beyond that, before or after the stop, is its own overrun, with one cause and one figure. The stopped minutes go to what it waited for, in the bar, the table and the statement's summing up. Slack and time made up come off as above, so a stop may cost less than it lasted, or nothing.
- Start, stop, going on and finish come in that order, though they may share a minute. Any other time for the stop is refused, naming the one that it clashes with.
- If what it stopped for or either time isn't known, the whole overrun is unexplained and could be the job's own. The trail still goes on to its start.
- The stop's answers are set aside while the job has no overrun. Its times belong to the job, and its cause to that job's wait for that one thing. For remarks, the awaited thing is a job in the report.
- "It didn't stop" sets the stop's times and cause aside, and stays in the list of answers so that it can be changed back. Pressing the button saves nothing, so Back or a reload leaves the report as it was.

## The line of delay codes

Under the statement is one line for the operations log, with its own button, "Copy codes". It's printed with the report, and never has remarks.

    TN 412, 37 min late: I2 19, C2 11, R7 4, P2 3. Unexplained 0.

- Each code comes once, with all the minutes that the table gives it, whichever jobs lost them. X1 is a code like any other. If no minutes are assigned, the list is "no codes".
- The code with the most minutes comes first, and ties go in alphabetical order of code. The first four are given.
- The line is worked out from the report as it stands, and isn't saved. Like the statement, it isn't there while a question is open.

**A question for the owner: how should the log take a report with five or more codes?** The ticket doesn't say where the minutes of the rest go. Assigned and unexplained minutes must always equal the delay, so they can't be dropped. They aren't unexplained, and adding them to X1 or another code would disagree with the table. So in that case alone the line gives their sum, with no code:

    TN 412, 37 min late: I2 19, C2 8, R7 4, C1 3. Other codes 3. Unexplained 0.

## Limits

- **A job has one stop at most.** The minutes of a second one count as work. The button isn't offered while the job has a stop.
- **What a job stopped for isn't traced further.** It gets all the stop's minutes, even if it was held up itself, and the stop's times aren't compared with any that it has elsewhere in the chain.
- **Jobs that are late side by side don't share the delay.** A technical check that's 30 minutes late gets all 30, even if boarding would have cost 20 by itself.
- **The trail ends at an unknown start.** If nobody noted when boarding began, the minutes can't be put down to an aircraft that's known to have been late.
- **There are no dates.** A delay of 20 to 24 hours is refused, and one of 25 hours is reported as 1 hour.
- **Reports are kept only in the browser.** A killed browser can lose the last minute of answers, one unreadable answer sets every report aside, and there's no export. If two tabs correct one flight at once, the later save wins. Once a stop has been answered, an earlier version of the page can't read the saved reports.

## What's proved

These hold for every flight and every set of answers. They're about the report that site/src/rules works out, and not about how it's worded or drawn. They take the plan's numbers as given, and each time as being on the day that it was read or said to be. Any time from 20 hours before the scheduled departure to under 20 hours after it has a reading that's right (clock.stet).

- **The minutes add up.** Once a late pushback is given, assigned and unexplained minutes equal the time from the scheduled departure to the pushback, whether or not midnight comes between (clock.stet, flight.stet, ledger.stet, fairness.stet).
- **No minute is claimed twice.** No minute on the clock is in two losses, however the jobs overlap (ledger.stet).
- **Each job keeps exactly its share.** Of the minutes that reach a job, all are its overrun but those by which it started too late. Of those, it passes back the ones by which the job that it waited for finished too late, and keeps the rest, or all if it waited for nothing. Too late means too late for the flight to leave on time, with the rest of the chain at its planned pace, so slack is used up first (shares.stet).
- **A job is charged only for its own minutes.** An overrun lies after the job has worked for all its planned time, and before it finished. A late start lies between its planned and real start, and after the job that it was said to wait for was done (fairness.stet). Nothing is charged to it once the job waiting for it has started (shares.stet).
- **No job is charged for a minute in which it's known to have stood waiting.** A stop is known once the form has what it was for and both times. Its minutes lie within it, and are recorded with what it was for (fairness.stet). That the bar, the table and the statement then name that thing is only tested.
- **A stop only divides its job's overrun.** Its minutes and the job's own add up to the overrun above, and no share depends on the stop (shares.stet, ledger.stet). Beyond these bounds, how many go to each of the two is only tested.
- **Each loss has the cause that was given for it.** It has none only if that was answered as not known, or is still to be given for a divided overrun, or the job has a stop that isn't fully known, when none of its overrun has a cause (fairness.stet). With each further answer the unexplained minutes stay the same, unless it names a cause, when they go down by the minutes at stake (inquiry.stet).
- **No cause has more minutes than are saved with it,** counting an overrun on both sides of a stop together (fairness.stet, shares.stet). That the page saves the minutes that its question showed is only tested.
- **The figures for the line of codes are right.** A code comes once, with all the minutes of the losses that have its cause. There are four at most, in the order above, and one is left out only for four that come before it. The other codes' figure is just the minutes of those left out, and with the listed and unexplained minutes it adds up to the delay (codes.stet). That the line is written from those figures, and agrees with the table's rows, is only tested.
- **An abandoned branch has no effect.** Adding, changing or deleting answers to questions that the report doesn't reach leaves it exactly as it was. Reaching the overrun of bag loading or boarding counts as reaching what it stopped for (tracing.stet).
- **Remarks go with their jobs.** Remarks that aren't blank are given to the statement just while the report names every job that it named when they were written or kept (remarks.stet). That the page shows, copies and prints that statement is only tested.
- **Answers that still apply are kept.** The report uses answers as they were given, can go back to any of them, and stops at an answered question only if it refuses that answer, or it's a cause that was saved with fewer minutes than are now at stake, or with none (tracing.stet).
- **A time is refused for just the reasons above,** and every other time is accepted. So is every choice that a question offers, and "not known" for anything but the pushback time (refusals.stet).
- **The questions end,** just when no minutes are left to trace or to ask the cause of, or a time or job other than a stop's isn't known, and none is asked twice. A finished report has unexplained minutes only if something was answered as not known (tracing.stet, fairness.stet, trail.stet).
- **The plan has the branches that the brief names.** A job that finishes on time holds nothing up, and one that waited for the aircraft is allowed time for the jobs in between (plan.stet).

These are about what's kept in the browser.

- **A change to one flight or answer leaves all the others alone,** no two flights of one's own share an id, and a new one starts with nothing answered (filing.stet). That the page makes the right change, and that the browser stores it, is only tested.
- **Working out the minutes and jobs of an old report changes no answer and no remark's text,** and a newer report is left alone (draft.stet, filing.stet). That it then opens as it stood is only tested.
- **Remove and Start over erase only after a yes** (app.stet). This relies on Stet's experimental model of a page.

The proofs are about calls that return. Working out a report is also proved not to panic, leaving aside the depth of the stack and overflow in the ledger's 64-bit minutes.

## What's checked at run time

- Saved text is checked as it's read. If it's malformed, has a field that this version doesn't know, or gives two flights one id, the page says so and starts empty. At the next save, the old text is kept in the browser's local storage, under `late-departure-reports.unread`.
- That overflow is guarded, and the wording panics if a time that it needs is missing.

## What's only tested

- The plan's times, leads and other branches, against a second copy in handbook.tests, what a job can stop for, and the causes that each question offers. A deliberate change has to be made in the tests too.
- Reading typed times, offering the other day, and which earlier time a refusal names.
- That tracing backward gives each job the minutes that were planted in a turnaround played forward from the handbook, with overlaps, stops and time made up.
- That the page asks again for a cause, and sets remarks aside, just when it should, under random corrections to the answers and the flight (corrections.tests).
- The wording of the questions and the statement, including a stop and luggage that came too late, and the figures in the list, the bar, the timeline and the table.
- The wording of the line of codes, against one worked out from the table's rows (cause_table.tests), and that the same line is shown, copied and printed, and follows each correction (delay_codes.tests, corrections.tests).
- That the timeline draws a stop and the minutes around it where they happened, measured in Chromium at a phone's width and in print.
- That the samples have ids of their own.
- The buttons for a stop, going back, copying, saving, what's left off a printed report, two tabs at once, full or damaged storage, the keyboard, and fitting a phone.

How a printout is split into sheets and a browser's refusal to copy aren't tested, and the page has been looked at only in Chromium.

## The code

In site/src, rules/ has the rules and their proofs, words/ turns a report into English, views/ draws it, and desk.stet saves the answers.

The page uses Stet's look, icons, dialog, toasts, tooltips and data table. It leaves out widgets/tabs, since the steps depend on the answers and aren't a fixed set of panels, and extra/undo, since choosing an earlier answer again already brings its branch back. The line of codes doesn't use extra/code_view, which is for source code and has its own copy button, since "Copy codes" has to behave as "Copy statement" does.
