# Reviews

## 2027-01-09, at fb96988

One small bug. No saved data was lost, nothing panicked, and no proved rule broke. The first question for the owner matters more than the bug. Each case starts from a fresh sample unless it says otherwise.

### Bug: the Jobs screen leaves a job by itself, and drops its typed note and repair time

- **Input.** Pick 3B's Wet ceiling, and press "Add to job 103". Open Jobs, which shows job 103, and don't click its row. Type "Resealed the bath." and Fri Jan 8, 9:00 AM. Press "Take off" beside 3B's report, since it came in after that repair.
- **Right answer.** Job 103 stays on the screen, with what was typed. The clerk hasn't left it, and it still has 4B's report. It does stay if its row was clicked first.
- **What it did.** It showed job 102 instead, with an empty form and its own "Mark finished". Back on job 103, the typing was gone.
- **Also seen with two tabs.** Open Jobs in one, and type a note on job 102 without clicking its row. Open job 105 for the cold homes in the other. The first tab jumps to job 105, and the note is gone.

### For the owner to decide

README.md names each of these, so none is counted as a bug.

1. **Should an earlier repair time close a later report without a warning, even an Emergency?** Reopen job 101. Log "Sparks from the outlet in 2C", and take its first option, job 101, which is then due today at 1:01 PM. Finish the job with Fri Jan 8, 4:00 PM. That's accepted, so Monday's sparks are closed by Friday's repair, with no deadline and no crew. 2C only gets the usual check that the trouble has gone. The ticket's own story ends the same way if Monday's messages are settled before the crew's sheet comes back: add 1A's Slow drain to job 102 as a Duplicate, and finish that with Friday, 3:00 PM. It's never called a failed repair, though it would have been had it still been waiting.
2. **Should a repair in its report's own minute count as before that report?** In your own building, log "No power in 2C", open its job, and finish it with the minute that the report shows. Reopen it, and 2C gets no apology, because of seconds that the page doesn't show. The ticket's case 2 counts the same minute as repaired after the report.
3. **Should a missed visit lead to a call?** Book job 104 for 10:00 to 11:00 AM, mark 4A Agreed, and skip to the next morning. The job says Visit passed, but nobody is on the call list, though 4A may have waited in.

These are as README.md has already decided, and could still hurt a tenant:

- "No heat since 3a.m., and I can smell gas" is filled in as apartment 3A, No heat, Urgent.
- An Urgent report from before a repair has Already repaired as its first option, which sends no crew.
- Clearing a home's Agreed and then canceling the visit gives no line to say that it's off.
- A backup with a repair dated next year is restored, and 2D's Dead outlet then reads Already repaired.

### What was tried

All of it was on the built page, in Chromium.

- **Repair times:** real keystrokes, half-typed and impossible dates, the minute either side of each limit, seven time zones with skipped and repeated times, and finishing during or after a visit.
- **The proved rules:** 18 random runs of 90 steps, mixing logging, settling, booking, calls, dated repairs, reopening, taking off, new names, Undo and reloads. A separate model checked the refusals, access list, standings, apologies, calls about visits that are off, deadlines after a join and the Finished list's order against the saved data. Suggestions were only checked by hand.
- **Losing work:** double clicks, shortcuts inside forms, typing across a tick of the clock, two tabs, a backup cut short, replacing a building and undoing that, full storage (the page warns), and odd or very long text.
- **Size:** a job that needs all 96 homes has them all on the crew's sheet, and in the access list when it's printed. With 5,096 reports, 96 of them waiting, and 2,500 jobs, loading took about 5 s and settling a report about 2.5 s, in single runs.
