# Reviews

## 2027-01-08, at a9e4385

Two bugs, both seen in the built page in Chromium. Flights are short haul, and "Noon" is ZX 9, due out at 12:00. STOP means pressing "It stopped to wait for something".

### Bugs

**1. Correcting the scheduled time can move a time to the wrong day, and typing it again doesn't bring it back.**

- Input: add ZX 9, due out at 1800 (its revised time, entered by mistake). Answer 1830, Technical check, 1825. For the start, type 1300 and press "It was 13:00 the same day". Answer A defect had to be repaired. Press Edit, correct the scheduled departure to 1245, and press Continue to confirm the cause.
- Right answer: the check ran from 13:00 to 18:25 on the same day, as she said. The defect gets 305 minutes, and the form asks about the late start for the other 40. A new flight due out at 1245 with the same times gives the defect 305. SPEC.md keeps every answer that still applies, and README.md takes a time as being on the day that it was said to be.
- What it did: it asks to confirm the cause, saying "It took 1765 minutes". The statement then has "The technical check ran from 13:00 the day before to 18:25. Overrun cost 345 minutes", and the line is "ZX 9, 345 min late: T2 345. Unexplained 0." The late start is never asked about. Reopening the start and typing 1300 still gives "13:00 the day before", also after a reload, and no other day is offered. I got the true time in only by saving a false one (1301) first.

**2. On a phone, the bar of minutes can be much wider than the screen.**

- Input, at 360 or 390 px: Noon, 1240, Bag loading, 1230, No tug at the stand, 1155, STOP, Connecting luggage, 1200, 1210, Connecting flight was late, Too few loaders, Connecting luggage, 1150, Loaders were on another flight, Baggage sorter jammed.
- Right answer: the whole bar fits the screen, as it does for the samples. It stands for the whole delay, and README.md says that the page fits a phone.
- What it did: the bar of these five causes makes the page 489 px wide. The phone's browser zooms out, leaving the form at about three quarters of its size beside an empty strip. At full size, the bar's end is off the screen. With nine causes, the page is 606 px wide.

### For the owner to decide

README.md gives the rule behind each of these, so they aren't counted as bugs. I saw each one, and each could hurt a user. The worst come first.

1. **Should luggage that came over 4 hours early be blamed unless she notices the offer of the other day?** Noon: 1230, Bag loading, 1225, 1205, Connecting luggage, 0750, Connecting flight was late. It was there that morning, but gets all 30 minutes: "The connecting luggage arrived at 07:50. It came too late to be loaded." Only the hint beside the time field says "the next day". The next question and the statement don't.
2. **Does the log take "Other codes"?** Bug 2's report gives "ZX 9, 40 min late: R6 15, I4 10, R1 5, R2 5. Other codes 5. Unexplained 0." The ticket's format has no such sentence. With nine causes, it held 60 of 120 minutes.
3. **Should a delay of 20 hours or more be reportable?** Noon with a pushback at 13:00 the next day gives "60 min late", and no day is offered. One at 09:00 the next day is refused.
4. **Is the browser a safe enough place for reports?** Killing Chromium a second after finishing Lisbon lost all 13 answers. One damaged cause in storage hid every flight of my own, with a notice but no way to get them back from the page.
5. **Should one tab undo another's correction without a word?** With Edit open in two tabs, I corrected the scheduled time in one and then the flight number in the other. The time went back to what it had been.
6. **Should a stop be checked against the rest of the chain?** Noon: 1230, Bag loading, 1225, 1145, STOP, Connecting luggage, 1155, 1215, Connecting flight was late, Connecting luggage, 1240, Baggage sorter jammed. The statement has loading go on at 12:15 after waiting for luggage that "came too late to be loaded".
7. **Is one chain with one stop fair enough?** A job's second stop counts as its own overrun. What it stopped for gets the whole stop, and can't pass any back. The last of two late jobs gets every minute. An unknown start leaves the rest unexplained, with no way to name a late aircraft.
8. **Should Enter alone confirm a cause that has grown?** On Lisbon, change the pushback to 1222 and press Enter twice. The second press confirms the tug for 724 minutes, in place of 4.

### What else I tried, and found right

- All five samples from their logs, and a 1,199-minute delay with a repair from 20 hours before.
- 16,800 random steps and corrections on the page, on both plans and on both sides of midnight. The figures always added up. Each of the 4,632 times that the last page came up, the statement's minutes matched a separate minute-by-minute model, and the line of codes matched the table. That included 740 stops.
- Copying the line and the statement, a refused copy, and printing, in dark mode too.
- Remarks with several lines, markup, emoji and Arabic, and of 200 KB.
- A double click on "Save flight", canceling Start over, and changing, erasing or removing a report from a second tab.
- Storage that's full or cut short. The page says so in both cases.

I didn't try other browsers, or reports saved by earlier versions.

## 2027-01-08, second review, at 74ceddd

One new bug, seen in the released page in Chromium. The code hasn't changed since the review above, so its findings stand, and the numbers here go on from its own.

### Bugs

**3. When the statement is about a sheet long, the timeline and the table can be printed on top of it.**

- Input: answer the Lisbon sample from its log. Give it 19 lines of remarks, "Note 1" to "Note 19". Print to PDF on A4, upright, with the default margins.
- A second input, on US Letter, with 10 such lines: Noon, 1400, Loadsheet, 1350, No tug at the stand, 1335, Computer system was down, Bag loading, 1325, Late change to the load, 1235, STOP, Connecting luggage, 1245, 1300, Baggage sorter jammed, A bag had to be taken off, Unloading, 1225, Loaders were on another flight, 1200, Belt loader broke down, Inbound aircraft, 1145, Ramp closed for weather, Weather on the way in.
- Right answer: the whole statement, the remarks and the line of codes can be read on paper, as they can for Lisbon with 18 or 20 lines. README.md says that the line is printed with the report, and the ticket that the same line is shown, copied and printed.
- What it did: it printed four sheets. The first has only the heading and the bar, the second an empty box, and the fourth nothing. On the third, the timeline and the table cover the statement. Lisbon loses the whole chain of causes and Notes 1 to 10. The second report loses the chain, all its remarks and the line of codes. The page on screen is right, and gives no warning.
- It depends on the length, so other fonts may move it by a line or two. I also saw it for Lisbon with 16 or 21 lines on Letter and with one paragraph of about 1,700 characters on A4, and for the second report with 13 lines on A4 and 15 on Letter.

### For the owner to decide

An owner could fairly accept each of these, so they aren't counted as bugs. I saw each one. The worst come first.

9. **Should the form allow for the night that the clocks change?** Where they go from 01:00 to 02:00, a flight due out at 0050 that leaves at 0210 is 20 minutes late. The form says 80, and gives all 80 to the cause. On the night that they go back, one due out at 0150 that leaves 20 minutes later, at 0110, is refused as not late. README.md says that there are no dates, but nothing tells her to keep to one clock, such as UTC.
10. **Should a remark outlive the cause that it's about?** Noon: 1230, Everything was ready in time, No tug at the stand, with the remark "The tug driver was on a break." Change what finished last to Boarding, 1225, 1135, Too many cabin bags. The statement gives boarding all 30 minutes, and still ends with the tug driver, with no notice. Remarks go only with jobs, and the pushback is in every report.
11. **Should the page keep saying that it can't save?** With storage full, I dismissed "Your changes couldn't be saved on this device" and wrote two reports. The notice never came back, both were listed as "Statement ready", and a reload lost both.
12. **Should the offer of the other day come before Continue?** Noon: 1700, Technical check. Type 1655, and press Tab and Enter, which on a shorter delay presses Continue. Here it saves "16:55 the day before", and the form asks for a cause of the pushback's for all 300 minutes. The next question does name the day.
13. **Should the statement keep the half of a stop that's known?** Noon: 1230, Bag loading, 1225, 1145, STOP, Loaders, 1155, Time not known, None of these, Belt loader broke down. It says "It stopped for the loaders, at times not known", though she gave 11:55.
14. **Is a nearly empty first sheet acceptable?** Lisbon printed sideways, or upright on A4 with 18 lines of remarks, has only the heading and the bar on its first sheet.

### What else I tried, and found right

- Reports saved by earlier versions. I built a149d2c and a173838, and made 60 random reports in each, with corrections and remarks. All 120 opened with the same figures, question, answers, statement, table and remarks, before and after the next save. An older version left open in another tab didn't overwrite a newer report.
- 3,500 finished reports in one browser. The list and a new flight each took under a second, and a key in the remarks under a tenth.
- The browser's Back and Forward, also with "Remove" or "Start over" waiting for a yes, and coming back to a cached page after another tab had changed the report. Odd flight ids in the address.
- Storage that's blocked, full and then freed, or damaged twice, which keeps both old copies.
- Editing remarks in the middle, undo, a Japanese input method, and control characters. Odd ways to type a time, and editing a long-haul flight.
- Naples by keyboard alone, sorting the table, the five samples at 320 px, and copying the line from a page served by plain HTTP.

I didn't try other browsers, a screen reader or a real printer.
