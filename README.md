# Late Departure Report

When an aircraft leaves late, the turnaround coordinator has a few minutes to explain why, and whoever finished last tends to get the blame. This form questions her backward from the pushback, and assigns every minute of the delay to a cause. It ends with a statement and a line of delay codes, both ready to copy.

It's a web page with no server, and it keeps its answers in the browser. It's written in Stet, whose pages are experimental. The airport, flights, plans and cause codes are all invented.

## Running it

    stet run              # serves the page, with Node 22.15 or later
    stet test             # runs the tests, a few of which need Chromium
    stet test --scripts   # also prints reports to PDF and reads them, with Python 3
    stet prove            # proves the claims
    stet release          # writes the site to site/dist

## Making a report

Choose a sample flight and answer from its ramp log, or press "Report another flight" to enter your own. Type each time as four digits, or pick an answer, and press Continue. The striped bar of unexplained minutes shrinks as you name causes. Select any earlier answer to change it.

For example, choose "TN 412 to Lisbon", which was due out at 23:45, and give these answers.

| Question | Answer |
|-|-|
| When did the aircraft push back? | 0022 |
| What finished last? | Boarding |
| When did boarding finish? | 0013 |
| Why didn't pushback start sooner? | No tug at the stand |
| When did boarding start? | 2350 |
| Why did boarding take so long? | Too many cabin bags |
| What was boarding waiting for? | Cleaning |
| When did cleaning finish? | 2350 |
| When did cleaning start? | 2326 |
| Why did cleaning take so long? | Cabin needed a deep clean |
| What was cleaning waiting for? | Inbound aircraft |
| When did the inbound aircraft arrive? | 2314 |
| Why did the inbound aircraft arrive late? | Weather on the way in |

The last page then has this statement. A job's **overrun** is the time that it took beyond what the plan allows it.

    TN 412 to Lisbon was due out at 23:45 and pushed back at 00:22 the next day, 37 minutes late.

    1. The inbound aircraft arrived at 23:14. Late arrival cost 19 minutes: weather on the way in (I2).
    2. Cleaning waited for the inbound aircraft and ran from 23:26 to 23:50. Overrun cost 11 minutes: cabin needed a deep clean (C2).
    3. Boarding waited for cleaning and ran from 23:50 to 00:13. Overrun cost 3 minutes: too many cabin bags (P2).
    4. Pushback waited for boarding and began at 00:22. Late start cost 4 minutes: no tug at the stand (R7).

    Boarding finished last, but accounts for only 3 of the 37 minutes. Assigned: 37 minutes. Unexplained: 0 minutes.

Under it is the line of codes.

    TN 412, 37 min late: I2 19, C2 11, R7 4, P2 3. Unexplained 0.

## The rules

These settle what the brief in SPEC.md leaves open. A job's **slack** is how late it can be without holding up the flight. An answer is **set aside** when it's still saved, but is left out of the report.

### Sharing out the minutes

The form follows one chain of jobs. Each job keeps its overrun, and the minutes in which it could have started and didn't. The rest go back to whatever it was waiting for, and the questions end when no minutes are left.

- Only minutes that held up the flight count. Slack is used up first, and a job stops being charged once the one waiting for it has started. If a job makes up time, that comes off the nearest losses before it.
- Pushback needs 5 minutes after the last job. A job that waited for the aircraft itself is allowed all the time that the plan puts between the two, so bag loading isn't charged for unloading.
- If a job waited for several others, the form asks for the one that was ready last. Boarding's start can wait for the technical check, which is traced like any other job.
- Anything but the pushback time may be "not known". An unknown cause leaves just its own minutes unexplained. An unknown time or job ends the trail, unless it's a stop's.
- The statement sums up the last job's share only if no unexplained minute could be that job's.

### A job that stopped partway

The question on why bag loading or boarding took so long has a button, "It stopped to wait for something". It leads to what the job stopped for, when it stopped and when it could go on. The form then asks why it was kept waiting and why it took so long, each only if it has minutes, and goes on to the job's start.

- Bag loading can stop for the loaders or the connecting luggage. Boarding can stop for cleaning, fueling, catering, the technical check or the crew. The wait is offered every cause that the form has for that thing being late or slow.
- A stop only divides the job's overrun. The job uses its planned time on its first working minutes, and any work beyond that, before or after the stop, is its own overrun, with one cause and one figure. The stopped minutes go to what it waited for, in the bar, the table and the statement's summing up. Slack and time made up still come off, so a stop may cost less than it lasted, or nothing.
- If what it stopped for or either time isn't known, the whole overrun is unexplained and could be the job's own. The trail still goes on to its start.
- A stop's times belong to the job, and its cause to that job's wait for that one thing. They're set aside while the job has no overrun, or if the answer is "It didn't stop". That answer stays in the list, so that it can be changed back.
- Pressing the button saves nothing, so Back or a reload leaves the report as it was.

### Times and their days

- Times have no dates. Each is read as lying from 4 hours before the scheduled departure to under 20 hours after it.
- If a time reads as 4 hours late or more, the form offers to take it as 24 hours earlier, as for a repair that began the evening before. Reopening such a time offers the later day again. A day is offered only if the form would accept it.
- A time is refused if it has a job finishing before it started, finishing after the job that waited for it, or starting before the aircraft arrived. So is a pushback that isn't late, and a stop that ends before it begins or lies outside its job. The refusal names any time that it clashes with. Only the times in the report are compared, and two may be the same minute.
- The one exception is the connecting luggage, which may arrive after bag loading finished, or even after the pushback. The statement then says that it came too late to be loaded.
- If the luggage's time reads as after loading finished, and as 4 hours late or more, it may really have come early. Both days are offered, and Continue saves neither, though it confirms a time that's saved already. If it came on the later day, and that isn't the flight's own, the next question and the statement say "the next day".
- Correcting the scheduled departure leaves all of a report's times as far apart as they were, even those that are set aside. The pushback is read afresh, and the others keep their distance from it.
- If that puts a time over 24 hours before the scheduled departure, or 20 or more after it, the time is out of reach. The form stops there, says why and asks again. Until it's answered, correcting the flight back restores it.

### Changing an answer

- An answer belongs to its job, and not to a branch. It's set aside when its branch is abandoned, and comes back whenever the form reaches its question again.
- A cause is good for the minutes that its question showed when it was last given or confirmed, or fewer. If a change to an answer or to the flight puts more under it, the form stops there and says how many it was given for. It's unanswered until Continue is pressed, or the minutes fit again. Continue confirms a cause on the way through earlier answers too, even for fewer minutes. "Not known" is kept at any size.
- Remarks belong to the jobs that were in the report when they were last edited or kept. A job is in the report once it's named, even if it has no minutes, or is only what another stopped for. While any of those jobs is missing, the remarks are left out of the statement, whether it's shown, copied or printed. They stay in their box with a notice, and editing them or pressing "Keep these remarks" puts them back.

### The line of codes

The line is for the operations log, and has its own button, "Copy codes". It's printed with the report, and never has remarks. It's worked out from the report as it stands, and like the statement, it isn't there while a question is open.

- Each code comes once, with all the minutes that the table gives it, whichever jobs lost them. X1 is a code like any other. If no minutes are assigned, the list is "no codes".
- The code with the most minutes comes first, and ties go in alphabetical order of code.
- The first four codes are given. Any more are summed up, so that the line still adds up to the delay, as in "TN 412, 37 min late: I2 19, C2 8, R7 4, C1 3. Other codes 3. Unexplained 0."

### On the screen and on paper

- All of a printed report can be read, at any length, on A4 or US Letter, upright or sideways. The statement begins on the first sheet and runs on, and no sheet is empty. The line of codes, the timeline and the table are each kept on one sheet, and a run of blank lines in the remarks is printed as one.
- The bar stays inside the page's margins, from 320 px up and on paper, with each part in proportion to its minutes. A part leaves out a name or a number that doesn't fit.

### Saving

- While the latest save has failed, the list and every page of a report say that the changes aren't saved, and that a reload will lose them. The warning stays at the top of the window in place of the bar, can't be dismissed, goes once a save succeeds, and isn't printed. The report can still be finished and copied.
- Saved text is checked as it's read. If any of it is malformed, has a field that this version doesn't know, or gives two flights one id, the page says so and starts empty. At the next save, the old text is kept in the browser's local storage, under `late-departure-reports.unread`.

## Limits

- **A job has one stop at most.** The minutes of a second one count as work, and the button isn't offered while the job has a stop. If only one of a stop's times is known, the statement gives neither.
- **What a job stopped for isn't traced further.** It gets all the stop's minutes, even if it was held up itself, and the stop's times aren't compared with any that it has elsewhere in the chain.
- **Jobs that are late side by side don't share the delay.** A technical check that's 30 minutes late gets all 30, even if boarding would have cost 20 by itself.
- **The trail ends at an unknown start.** If nobody noted when boarding began, the minutes can't be put down to an aircraft that's known to have been late.
- **A delay has to be under 20 hours.** One of 20 to 24 hours is refused, and one of 25 hours is reported as 1 hour. A time from 20 to 24 hours before the scheduled departure is kept if a correction puts it there, but can't be typed.
- **The form doesn't know when the clocks change.** On that night, all of a report's times must be on one clock, such as UTC, including the scheduled departure.
- **A hurried key can save a wrong answer.** Enter alone confirms a cause that has grown, by however much. The offer of another day comes before Continue, so Tab and Enter take that day when it's offered.
- **Remarks follow jobs, and not causes.** So one about the tug can outlast that cause.
- **Reports are kept only in the browser.** A killed browser can lose the last minute of answers, there's no export, and the page can't bring back reports that it couldn't read.
- **Two tabs can clash.** If both correct one flight at once, the later save wins. If another tab saves while this one has changes that it couldn't save, this one keeps its warning, and saves nothing more until it's reloaded.

## Reports from earlier versions

- In a report that was saved before causes had their minutes, the causes and remarks count as given for the report as it stood. A cause that it had set aside has to be confirmed when it comes back, with no number quoted.
- A time that an earlier version moved to the wrong day stands until it's reopened. Its question then offers the other day, unless that's over 20 hours before the scheduled departure.
- An earlier version may be unable to read the saved reports once a stop has been answered, or while a time is out of reach.

It's proved that the step which works out an old report's minutes and jobs changes none of its answers, nor its remarks' text, and leaves a newer report alone (draft.stet, filing.stet). That an old report is read in whole and opens as it stood is only tested.

## What's proved

These hold for every flight and every set of answers. They're about the report that site/src/rules works out, and take the plan's numbers as given. Nothing proves that a time is on the day that the coordinator meant.

- **The minutes add up.** Once a late pushback is given, assigned and unexplained minutes equal the delay, even across midnight. No minute is claimed twice, however the jobs overlap (days.stet, ledger.stet, fairness.stet).
- **Each job keeps exactly its share,** with slack used up first, and is charged only for minutes in which it was running long, or was late with nothing holding it up (shares.stet, fairness.stet). A job that finishes on time holds nothing up, and the plan has the branches that the brief names (plan.stet).
- **A stop changes no other share.** Once it's fully known, the job isn't charged for its minutes, and what it stopped for is charged only with minutes inside it (shares.stet, fairness.stet). Exactly how many go to the stop is only tested.
- **Lost minutes have the cause that was given for them,** and never more than it was saved for. They have none only if it isn't known or is still being asked for, or their job's stop isn't fully known (fairness.stet, shares.stet).
- **The unexplained minutes go down only when a cause is named,** and by just the minutes that its question is about. This is about each next answer, and not about corrections (inquiry.stet).
- **The figures for the line of codes follow the rules above** (codes.stet).
- **A time is refused for just the reasons above,** on the day that it's read as being. Every choice on offer is accepted, and so is "not known" for anything but the pushback time (refusals.stet).
- **A time that's a day out can be put right.** Its other reading is the true one, if the form would accept that, and it's no more than 20 hours before the scheduled departure (days.stet, refusals.stet).
- **Correcting a flight moves none of its times against the others,** and touches no other answer or remark. A time goes out of reach just when the rules say (filing.stet). That the pushback is read afresh is only tested.
- **An abandoned branch has no effect, and answers that still apply are kept.** The form stops at an answered question only if it now refuses the answer, or the cause wasn't given for that many minutes. Any answer in the report can be reopened (revising.stet, tracing.stet).
- **Remarks go to the statement just while the report names all their jobs** (remarks.stet).
- **The questions end just when the rules say, and none comes twice.** A finished report has unexplained minutes only if something was answered as not known (tracing.stet, fairness.stet, trail.stet).
- **A change to one flight or answer leaves all the others alone.** No two flights of one's own share an id, and a new one starts with nothing answered (filing.stet).
- **Remove and Start over erase only after a yes** (app.stet). This one relies on Stet's experimental model of a page.

Working out a report's minutes is also proved not to panic, apart from running out of stack or overflowing its 64-bit numbers, which is checked as it runs. The other proofs say nothing of a call that panics, as the wording does if a time that it needs is missing.

## What's only tested

- **The page itself is only tested.** That covers what it saves, words, draws, copies and prints, its buttons and keys, two tabs at once, and storage that's damaged or full. It includes reading a typed time, offering its other day and asking for the luggage's. corrections.tests compares the page with a plain model, under random corrections.
- **The plan is checked against a second copy** in handbook.tests, and what a job can stop for and each question's causes are written out too. So a deliberate change has to be made in the tests as well. Turnarounds are played forward from that copy, and tracing backward has to find the minutes that were planted.
- **The layout is measured in Chromium.** test/printouts.py prints 48 PDFs and reads back the text that can be seen. slow/every_printout.py, which the gate doesn't run, tries every length up to 60 lines of remarks.

A browser's refusal to copy, a screen reader and a real printer aren't tested, and the page has been looked at only in Chromium.

## The code

In site/src, rules/ has the rules and their proofs, words/ turns a report into English, views/ draws it, and desk.stet saves the answers. A time's day is settled in rules/days.stet, and worded in words/times.stet. Tests sit beside what they test, or in site/src under their subject's name, and share the helpers in steps.tests and rules/examples.tests.

The page uses Stet's look, icons, dialog, toasts, tooltips and data table. It leaves out widgets/tabs, since the steps depend on the answers and aren't a fixed set of panels, and extra/undo, since choosing an earlier answer again already brings its branch back. The line of codes doesn't use extra/code_view, which is for source code and has its own copy button, since "Copy codes" has to behave as "Copy statement" does. The warning that changes aren't saved isn't a toast or the storage library's notice, since those can be dismissed.
