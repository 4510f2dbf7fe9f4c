# Reviews

## 2027-01-09, at fb96988

One small bug. No saved data was lost, nothing panicked, and no proved rule broke. The first question for the owner matters more than the bug. Each case starts from a fresh sample unless it says otherwise.

### Bug: the Jobs screen leaves a job by itself, and drops its typed note and repair time

- **Input.** Pick 3B's Wet ceiling, and press "Add to job 103". Open Jobs, which shows job 103, and don't click its row. Type "Resealed the bath." and Fri Jan 8, 9:00 AM. Press "Take off" beside 3B's report, since it came in after that repair.
- **Right answer.** Job 103 stays on the screen, with what was typed. The clerk hasn't left it, and it still has 4B's report. It does stay if its row was clicked first.
- **What it did.** It showed job 102 instead, with an empty form and its own "Mark finished". Back on job 103, the typing was gone.
- **Also seen with two tabs.** Open Jobs in one, and type a note on job 102 without clicking its row. Open job 105 for the cold homes in the other. The first tab jumps to job 105, and the note is gone.

### For the owner to decide

README.md names each of these, so none is counted as a bug.

1. **Should an earlier repair time close a later report without a warning, even an Emergency?** Reopen job 101. Log "Sparks from the outlet in 2C", and take its first option, job 101, which is then due today at 1:01 PM. Finish the job with Fri Jan 8, 4:00 PM. That's accepted, so Monday's sparks are closed by Friday's repair, with no deadline and no crew. 2C only gets the usual check that the trouble has gone. The ticket's own story ends the same way if Monday's messages are settled before the crew's sheet comes back: add 1A's Slow drain to job 102 as a Duplicate, and finish that with Friday, 3:00 PM. It's never called a failed repair, though it would have been had it still been waiting.
2. **Should a repair in its report's own minute count as before that report?** In your own building, log "No power in 2C", open its job, and finish it with the minute that the report shows. Reopen it, and 2C gets no apology, because of seconds that the page doesn't show. The ticket's case 2 counts the same minute as repaired after the report.
3. **Should a missed visit lead to a call?** Book job 104 for 10:00 to 11:00 AM, mark 4A Agreed, and skip to the next morning. The job says Visit passed, but nobody is on the call list, though 4A may have waited in.

These are as README.md has already decided, and could still hurt a tenant:

- "No heat since 3a.m., and I can smell gas" is filled in as apartment 3A, No heat, Urgent.
- An Urgent report from before a repair has Already repaired as its first option, which sends no crew.
- Clearing a home's Agreed and then canceling the visit gives no line to say that it's off.
- A backup with a repair dated next year is restored, and 2D's Dead outlet then reads Already repaired.

### What was tried

All of it was on the built page, in Chromium.

- **Repair times:** real keystrokes, half-typed and impossible dates, the minute either side of each limit, seven time zones with skipped and repeated times, and finishing during or after a visit.
- **The proved rules:** 18 random runs of 90 steps, mixing logging, settling, booking, calls, dated repairs, reopening, taking off, new names, Undo and reloads. A separate model checked the refusals, access list, standings, apologies, calls about visits that are off, deadlines after a join and the Finished list's order against the saved data. Suggestions were only checked by hand.
- **Losing work:** double clicks, shortcuts inside forms, typing across a tick of the clock, two tabs, a backup cut short, replacing a building and undoing that, full storage (the page warns), and odd or very long text.
- **Size:** a job that needs all 96 homes has them all on the crew's sheet, and in the access list when it's printed. With 5,096 reports, 96 of them waiting, and 2,500 jobs, loading took about 5 s and settling a report about 2.5 s, in single runs.

## 2027-01-09, a second review, at ccff1bf

One more small bug. Nothing panicked, and no proved rule broke. The first two questions for the owner matter more than the bug. The code hasn't changed since the review above, so its findings still stand. Each case starts from a fresh sample.

### Bug: a job that has gone can still be chosen, and comes back

- **Input.** Pick 2B's No heat, press "Choose a job", and choose job 104. In another tab, mark job 104 finished and take off its only report, confirming "The job will go, along with its record of what was repaired." Go back to the first tab, and press the option's button.
- **Right answer.** Job 104 is no longer offered, or taking it is refused. README.md says that a job goes with its last report, and the clerk was told that its repair would go too.
- **What it did.** It still offered job 104. The option warned that the job stays finished, but its button said "Open job 104". Pressing that opened nothing: job 104 came back as finished, with the repair that had gone, and closed 2B's Urgent report with no crew. That was still so after a reload.
- **Also seen after a merge.** Open separate jobs for 4D (105) and 5C (106). Pick 5A's report, and choose job 106. In another tab, pick 2B's No heat and press "Merge into job 105". The first tab now offers "Open job 106", which brings back "Heating fault in 5C" as a second job. 5C is then asked for access for both.
- **One tab is enough** to be offered such a job. Take 4A's report off job 104, Undo, choose job 104 for 2B, and Redo.

### For the owner to decide

1. **Should "You can download a backup of them first" lead to a backup of that building?** Set up Maple House, download a backup, log "Sparks in 1A", and switch to the sample. Restore the backup, and it asks "Replace Maple House?", with those words. Cancel, press "Download one" in the same dialog, restore again and press Replace. The download was of the sample, so after a reload the sparks are in neither the page nor any file. The Backups dialog does name Alder Court, so this isn't counted as a bug. But nothing says to switch buildings first, and both files are named only by a date.
2. **Should an Emergency that's Not clear yet be the last call?** Open job 105 for the cold homes, and add 1A's Slow drain to job 102. Log "I can smell gas in 1C", and choose Emergency. Its main button is "Hold it and call the tenant". That call is sixth of six, below the Routine slow drain, and says only "Ask what is wrong, and where." It doesn't show the urgency, the tenant's words or the deadline of 1:02 PM.
3. **How should saved data be got back once it's mended?** Set up a building, cut the last character off what's saved in the browser, and reload. Backups offers it as a download, and says "It has to be mended by hand." Put that character back, and "Restore one" says "That file isn't a backup from this page". The file's `current` part does restore by itself, but nothing says so.
4. **Should a Failed repair that was taken by mistake be reversible, other than by Undo?** Take "Reopen job 101" for 2D's Dead outlet, and then take that report off again. The job stays open, Thursday's repair is on record as failed, and 2A and 2D are still owed an apology. After a reload there's no Undo.
5. **Should a job say when a correction to the model disconnects one of its reports?** Open job 105 on Riser 2 for the cold homes, and then move 2B to Riser 1. 2B stays on the job with no warning, though choosing that job for it by hand would give one.

These are as README.md has already decided, and could still hurt a tenant:

- The calls don't mark a visit that's after the deadline. Reopen job 101 for 2D, book it for Thursday, and add "Sparks from the outlet in 2C". 2C is told that the job is due today at 1:02 PM, and in the next line is asked for access on Thursday.
- "2C has lost power, the fridge is getting warm and it's cold" is filled in as No heat, Urgent, where No power would be an Emergency. "No heat and no hot water" is filled in as Little or no water, so it isn't traced to the riser or the boiler.

### What was tried

All of it was on the built page, in Chromium.

- **Suggestions:** 843 waiting reports on 250 random desks of up to 20 homes, with odd lines, own supplies, holds, and repairs at the edge of the 30 days. A separate model, written after reading the code, agreed on all 1,697 options: their order, titles, labels and urgencies, and the homes that the drawing marks. One option was taken on each desk, and checked in the saved data. Unticking was only checked by hand.
- **Panics:** 5,400 random clicks and entries, with two tabs taking turns. The counts of waiting reports and open jobs kept matching the saved data.
- **Losing work:** a tab that was frozen, or left and reached by Back, while another made changes. Also a tenant's name or number left by mouse, touch or the drawing, a backup with a byte order mark and Windows line ends, and years from 1 to 9999.
- **Screens and paper:** the drawing at 1 and 84 homes, a phone, four other browser languages, printing from dark mode, ticking a sorted access list, scrolling one of 192 rows, and printing one of 288.
