# Late Departure Report

A stepped form that traces a late aircraft turnaround backward from the pushback, and assigns every minute of the delay to a cause. It runs in the browser with no server, and keeps its answers there. It's written in Stet, whose pages are experimental. The airport, flights, plans and cause codes are all invented.

Choose a sample flight and answer from its ramp log, or enter a flight of your own. Type each time as four digits and press Enter. The striped bar of unexplained minutes shrinks as you name causes, and the last page has a statement and a line of delay codes to copy. Select any earlier answer to change it.

    stet run              # serves the page, with Node 22.15 or later
    stet test             # runs the tests, a few of which need Chromium
    stet test --scripts   # also prints reports to PDF and reads them, with Python 3
    stet prove            # proves the claims
    stet release          # writes the site to site/dist

## How the minutes are shared out

The form follows one chain of jobs. Each keeps the minutes by which it overran its plan, and those in which it could have started and didn't. The rest go back to whatever it was waiting for. If a job stopped partway to wait, that divides its overrun, as described below. The questions stop when no minutes are left.

The brief left these open, and the form settles them as follows.

- Only minutes that held up the flight count. Slack in the plan is used up first, and a job stops being charged once the one waiting for it has started. If a job makes up time, that comes off the nearest losses before it.
- Pushback needs 5 minutes after the last job. A job that waited for the aircraft itself is allowed all the time that the plan puts between the two, so bag loading isn't charged for unloading.
- If a job waited for several others, the form asks for the one that was ready last. Boarding's start can wait for the technical check, which is traced like any other job.
- Times have no dates. Each is read as lying from 4 hours before the scheduled departure to under 20 hours after it, so a longer delay can't be reported. If a time reads as 4 hours late or more, the form offers to take it as 24 hours earlier, as for a repair that began the evening before. Reopening a time that was taken that way offers the later day again, if the form would accept it. That also puts right a time that an earlier version moved to the wrong day.
- Correcting the scheduled departure leaves all of a report's times as far apart as they were, even those that are set aside. The pushback is read afresh, and the others keep their distance from it. If that puts one over 24 hours before the scheduled departure, or 20 or more after it, the form stops there, says why and asks again. Until it's answered, correcting the flight back restores it.
- Anything but the pushback time may be "not known". An unknown cause leaves just its own minutes unexplained. An unknown time or job ends the trail, unless it's a stop's. The statement sums up the last job's share only if no unexplained minute could be that job's.
- An answer belongs to its job, and not to a branch. It comes back whenever the form reaches that question again.
- A cause is good for the minutes that its question showed when it was last given or confirmed, or fewer. If a change to an answer or to the flight puts more under it, the form stops there and says how many it was given for. It's unanswered until Continue is pressed, or the minutes fit again. Continue confirms a cause on the way through earlier answers too, even for fewer minutes. "Not known" is kept at any size.
- Remarks belong to the jobs that were in the report when they were last edited or kept. While any of those is out of it, they're left out of the statement, whether it's shown, copied or printed. They stay in their box, with a notice, and editing them or pressing "Keep these remarks" puts them back. A job is in the report once it's named, even if it has no minutes.
- In a report that was saved before causes had their minutes, the causes and remarks count as given for the report as it stood. A cause that it had set aside has to be confirmed when it comes back, with no number quoted.
- A time is refused if it has a job finishing before it started, finishing after the job that waited for it, or starting before the aircraft arrived. So is a pushback that isn't late. Only the times in the report are compared, and two may be the same minute.
- The one exception is the connecting luggage, which may arrive after bag loading finished, or even after the pushback. It's still charged only until loading started, and the statement says that it came too late to be loaded.
- If the luggage's time reads as after loading finished, and as 4 hours late or more, it may really have come early. Both days are offered, and Continue saves neither. If it's on the later one, and that isn't the flight's own day, the next question and the statement say "the next day". A time that's saved already stands, and Continue confirms it.

### A job that stopped partway

The question on why bag loading or boarding took so long has a button, "It stopped to wait for something". It leads to what the job stopped for, when it stopped and when it could go on. The form then asks why it was kept waiting and why it took so long, each only if it has minutes, and goes on to the job's start.

- Bag loading can stop for the loaders or the connecting luggage. Boarding can stop for cleaning, fueling, catering, the technical check or the crew. The wait is offered every cause that the form has for that thing being late or slow.
- A stop only divides the job's overrun, and every other share stays as it was. The job uses its planned time on its first working minutes. Any work beyond that, before or after the stop, is its own overrun, with one cause and one figure. The stopped minutes go to what it waited for, in the bar, the table and the statement's summing up. Slack and time made up come off as above, so a stop may cost less than it lasted, or nothing.
- Start, stop, going on and finish come in that order, though they may share a minute. Any other time for the stop is refused, naming the one that it clashes with.
- If what it stopped for or either time isn't known, the whole overrun is unexplained and could be the job's own. The trail still goes on to its start.
- The stop's answers are set aside while the job has no overrun. Its times belong to the job, and its cause to that job's wait for that one thing. For remarks, the awaited thing is a job in the report.
- "It didn't stop" sets the stop's times and cause aside, and stays in the list of answers so that it can be changed back. Pressing the button saves nothing, so Back or a reload leaves the report as it was.

## The line of delay codes

Under the statement is one line for the operations log, with its own button, "Copy codes". It's printed with the report, and never has remarks.

    TN 412, 37 min late: I2 19, C2 11, R7 4, P2 3. Unexplained 0.
    TN 412, 37 min late: I2 19, C2 8, R7 4, C1 3. Other codes 3. Unexplained 0.

- Each code comes once, with all the minutes that the table gives it, whichever jobs lost them. X1 is a code like any other. If no minutes are assigned, the list is "no codes".
- The code with the most minutes comes first, and ties go in alphabetical order of code. The first four are given.
- With five or more codes, the log takes the sum of the rest as "Other codes N.", so the line still adds up to the delay.
- The line is worked out from the report as it stands, and isn't saved. Like the statement, it isn't there while a question is open.

## On the screen and on paper

- **All of a printed report can be read,** at any length, on A4 or US Letter, upright or sideways. The statement begins on the first sheet and runs on, and no sheet is empty. The line of codes, the timeline and the table are each kept on one sheet, and a run of blank lines in the remarks is printed as one.
- **The bar stays inside the page's margins,** from 320 px up and on paper, with each part in proportion to its minutes. A part leaves out a name or a number that doesn't fit.
- **The page never looks saved when it isn't.** While the latest save has failed, the list and every page of a report say that the changes aren't saved, and that a reload will lose them. That stays at the top of the window in place of the bar, can't be dismissed, goes once a save succeeds, and isn't printed. The report can still be finished and copied.

## Limits

- **A job has one stop at most.** The minutes of a second one count as work. The button isn't offered while the job has a stop.
- **What a job stopped for isn't traced further.** It gets all the stop's minutes, even if it was held up itself, and the stop's times aren't compared with any that it has elsewhere in the chain.
- **Jobs that are late side by side don't share the delay.** A technical check that's 30 minutes late gets all 30, even if boarding would have cost 20 by itself.
- **The trail ends at an unknown start.** If nobody noted when boarding began, the minutes can't be put down to an aircraft that's known to have been late.
- **There are no dates.** A delay of 20 to 24 hours is refused, and one of 25 hours is reported as 1 hour. A time from 20 to 24 hours before the scheduled departure is kept if a correction puts it there, but can't be typed.
- **On the night that the clocks change, all of a report's times must be on one clock,** such as UTC. That includes the scheduled departure.
- **Remarks follow jobs, and not causes.** So one about the tug can outlast that cause.
- **Reports are kept only in the browser.** A killed browser can lose the last minute of answers, one unreadable answer sets every report aside, and there's no export. If two tabs correct one flight at once, the later save wins. If another tab saves while this one has changes that it couldn't save, this one keeps its warning, and saves nothing more until it's reloaded. An earlier version of the page can't read the saved reports once a stop has been answered, or while a correction has left a time out of reach.

## What's proved

These hold for every flight and every set of answers. They're about the report that site/src/rules works out, and they share three gaps.

- **The page itself is only tested:** that it saves the right answers, minutes and remarks, and that it words, draws, copies and prints the report rightly.
- **The plan's numbers are taken as given.**
- **Nothing proves that a time is on the day that was meant.** Any time from 20 hours before the scheduled departure to under 20 hours after it can be read rightly (clock.stet), but she has to choose that reading. That the form makes her choose the luggage's day is only tested.

About the minutes:

- **The minutes add up.** Once a late pushback is given, assigned and unexplained minutes equal the time from the scheduled departure to the pushback, even across midnight (clock.stet, flight.stet, ledger.stet, fairness.stet).
- **No minute is claimed twice,** however the jobs overlap (ledger.stet).
- **Each job keeps exactly its share.** It keeps the minutes that it lost by running long, and those in which it could have started and didn't. It passes the rest back to the job that it waited for, or keeps them if it waited for nothing. Only minutes that held up the flight count, so slack is used up first (shares.stet).
- **A job is charged only for its own minutes.** An overrun comes after it has worked for all its planned time, and before it finished. A late start lies between its planned and real start, and after the job that it waited for was done (fairness.stet). Nothing is charged to it once the job waiting for it has started (shares.stet).
- **A job isn't charged for the minutes of its stop,** once the form has what it stopped for and both times. What it stopped for is charged only with minutes inside the stop (fairness.stet).
- **A stop only divides its job's overrun,** and changes no other share (shares.stet, ledger.stet). Exactly how many minutes go to the stop, and how many stay with the job, is only tested.
- **The plan has the branches that the brief names.** A job that finishes on time holds nothing up, and one that waited for the aircraft is allowed time for the jobs in between (plan.stet).

About the causes:

- **Lost minutes have the cause that was given for them.** They have none only if the cause isn't known or is still being asked for, or if they're the overrun of a job whose stop isn't fully known (fairness.stet).
- **The unexplained minutes go down only when a cause is named,** and by just the minutes that its question is about. This is about each next answer, and not about corrections (inquiry.stet).
- **A cause never has more minutes than it was saved for.** An overrun on both sides of a stop counts as one (fairness.stet, shares.stet).
- **The figures for the line of codes are right.** Each code comes once, with all its minutes. The line has the first four in the order above, or all if there are fewer. "Other codes" is just the minutes of the rest, and the figures add up to the delay (codes.stet). That they agree with the table's rows is only tested.

About the questions:

- **An abandoned branch has no effect.** Answers to questions that the report doesn't reach can't change it. A stop counts as reached whenever its job's overrun is (tracing.stet).
- **Answers that still apply are kept,** and any answer in the report can be reopened. The form stops at an answered question only if it now refuses the answer, or the cause wasn't given for that many minutes (tracing.stet).
- **Remarks go with their jobs.** They're given to the statement just while the report names every job that it named when they were written or kept (remarks.stet).
- **A time is refused for just the reasons above,** on the day that it's read as being. Every choice that a question offers is accepted, and so is "not known" for anything but the pushback time (refusals.stet).
- **A time that's a day out can be put right.** Its other reading is the true one, if the form would accept that, and it's no more than 20 hours before the scheduled departure (days.stet). That the question shows a button for it is only tested.
- **The questions end,** and none comes twice in one report. They end just when every minute has been asked about, or when a time or a job isn't known, unless it's a stop's. A finished report has unexplained minutes only if something was answered as not known (tracing.stet, fairness.stet, trail.stet).

About what's kept in the browser:

- **A change to one flight or answer leaves all the others alone.** No two flights of one's own share an id, and a new one starts with nothing answered (filing.stet). That the browser stores the change, and that two tabs keep each other's, is only tested.
- **Correcting a flight moves none of its times against the others.** Each shows the same on the clock, and the other answers, the causes' minutes and the remarks are untouched. A time is out of reach, and refused, just if it's now over 24 hours before the scheduled departure, or 20 or more after it (filing.stet, refusals.stet). That the pushback is read as if it had just been typed is only tested.
- **Bringing an old report up to date changes none of its answers, nor its remarks' text,** and a newer report is left alone (draft.stet, filing.stet). That's proved only of the step that works out its minutes and jobs. That the old report is read in whole, is kept, and opens as it stood is only tested.
- **Remove and Start over erase only after a yes** (app.stet). This relies on Stet's experimental model of a page.

Working out a report's minutes is also proved not to panic, apart from running out of stack or overflowing its 64-bit numbers. The other proofs say nothing of a call that panics.

## What's checked at run time

- Saved text is checked as it's read. If it's malformed, has a field that this version doesn't know, or gives two flights one id, the page says so and starts empty. At the next save, the old text is kept in the browser's local storage, under `late-departure-reports.unread`.
- That overflow is guarded, and the wording panics if a time that it needs is missing.

## What's only tested

- The plan's times, leads and other branches, against a second copy in handbook.tests, what a job can stop for, and the causes that each question offers. A deliberate change has to be made in the tests too.
- Reading typed times, when the other day isn't offered, asking for the luggage's day and naming it (luggage.tests), and which earlier time a refusal names.
- That tracing backward gives each job the minutes that were planted in a turnaround played forward from the handbook, with overlaps, stops and time made up.
- That the page asks again for a cause, and sets remarks aside, just when it should, under random corrections to the answers and the flight (corrections.tests).
- The wording of the questions and the statement, including a stop and luggage that came too late, and the figures in the list, the bar, the timeline and the table.
- The wording of the line of codes, against one worked out from the table's rows (cause_table.tests), and that the same line is shown, copied and printed, and follows each correction (delay_codes.tests, corrections.tests).
- That the timeline draws a stop and the minutes around it where they happened, measured in Chromium at a phone's width and in print.
- That the samples have ids of their own.
- The buttons for a stop, going back, copying, saving, what's left off a printed report, two tabs at once, damaged storage and the keyboard.
- That a report fits a screen from 320 px up, with its bar in proportion, for random reports in Chromium (minute_bar.tests).
- That the page warns unless a reload would bring everything back, for every pair of changes with storage full or freed (saving.tests).
- That a printout has nothing covered or cut off, and no empty sheet. test/printouts.py has Chromium print 48 PDFs, and reads back the text that can be seen. slow/every_printout.py, which the gate doesn't run, tries every length up to 60 lines of remarks.

A browser's refusal to copy and a real printer aren't tested, and the page has been looked at only in Chromium.

## The code

In site/src, rules/ has the rules and their proofs, words/ turns a report into English, views/ draws it, and desk.stet saves the answers. test/ and slow/ have the scripts that print reports.

The page uses Stet's look, icons, dialog, toasts, tooltips and data table. It leaves out widgets/tabs, since the steps depend on the answers and aren't a fixed set of panels, and extra/undo, since choosing an earlier answer again already brings its branch back. The line of codes doesn't use extra/code_view, which is for source code and has its own copy button, since "Copy codes" has to behave as "Copy statement" does. The warning that changes aren't saved isn't a toast or the storage library's notice, since those can be dismissed.
