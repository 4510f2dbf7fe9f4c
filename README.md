# New Reports, Open Repairs

A housing repairs desk in a web page. It follows each tenant's complaint back through the building's pipes and circuits, and suggests whether it's a duplicate, part of a known fault, one sign of a new shared fault, or a repair that failed. It has no server, and keeps everything in the browser.

    stet run --watch    # serves it at http://127.0.0.1:8080
    stet test           # the page's tests need Node 22.15 and Chromium
    stet prove

It's written in Stet, whose pages are experimental. It has only been tried in Chromium.

## Using it

It opens on a sample: Monday morning at Alder Court, with eight messages waiting.

- **Reports.** Pick one, and the drawing traces it to the suggested cause. Each option shows the urgency, deadline and access that it would lead to, or says that its job stays finished. Any other report that it takes in is ticked to begin with, and its line says if it's on hold, and why. Take one, choose a job yourself, or put the report on hold. **Log a message** adds a report, and guesses the apartment and the problem from its words. Once anything in that form or in **Correct** has been changed, even if it's changed back, Escape leaves it open and it says to save or cancel. **The page doesn't judge danger from a message's words, and the clerk has to.** A burst pipe is only a Leaking pipe to it, and a smell of gas is Not clear yet.
- **Jobs.** Book, move or cancel an open job's visit, and see its standing. Finish a job, with the day and time of its repair if that was earlier. It stays open if one of its reports came in after that. Reopen it, or take a report off it. A job goes with its last report, so the page asks first if it has a repair on record.
- **Calls and access.** Who to call and what to say, and which apartments the crew has to enter. A booked job's line takes Agreed, Refused or No answer, and the access list changes or clears that. It can be printed.
- **Building.** Each home's tenant, water stack, heating riser and circuit. Move 2B to Riser 1, and see the suggestions change.
- **Visits.** The crew's sheet for one day. Printing it starts each visit on a new page.

The **⋯** menu sets up a building of your own beside the sample, and makes backups. Yours runs on the real clock. The sample's clock moves a minute for each change, and can skip to the next morning. The last 50 changes can be undone, until the page is reloaded or another tab makes one.

## The rules that it keeps

Several rules share these gaps:
- The proofs cover the clerk's changes to a desk. They don't cover Undo, restoring a backup or replacing a building, which swap the whole desk.
- The drawing, the guesses from a message, saving and Undo are only tested.
- A proof says that an answer is right if there is one, and not that the page can't crash.

**Every report is on exactly one job, or is visibly waiting.**
- Proved: each report is in just one row of the page's four lists (to settle, on hold, open jobs and finished jobs), under the right heading. No change loses a report, and one only moves if the change is to it or its job. Only a correction alters a report, and that's refused if the report has changed meanwhile. A job is only finished when the clerk finishes it. A valid change is accepted, and a refused one leaves everything as it was.
- Only tested: that the page draws those lists in full, and that each button asks for the change that it names. So is the form: that a correction is made from the report as the form found it, apart from its urgency, that a message is only saved in a building of the name that it was begun in, that a refused save keeps its words, and that Escape only closes it while it's untouched.

**A job that has gone only comes back by Undo, Redo or a backup.** A job goes with its last report, or when it's merged into another. If the clerk had chosen it by hand, the report's options are then as if they hadn't, even if it comes back.
- Proved: no change puts a report on a job that has gone, or gives its number to a new one. A choice by hand only gives an option while its job is there.
- Only tested: that the page forgets the choice, and picks the option that it had before.

**Joining reports never lowers their urgency or postpones the earliest deadline.**
- Proved: a report is due 4 hours, 24 hours or 7 days after it came in, and a job has the highest urgency and the earliest deadline of its reports. No change, even a merge of jobs, gives a report a lower urgency or a later deadline, except correcting it or taking a report off its job. Even then, it gets at least its own urgency and deadline. Adding a report to a finished job reopens that job if the report came in after the repair. The urgency, deadline and access worked out for an option are those that taking it leads to, and there are none if its job would stay finished.
- Not ruled out: urgency and deadline count for nothing on a finished job. The clerk can add a report that came in before the repair, which closes it with no visit, however urgent it was. That may be the first option, unless it's an Emergency.
- Only tested: how the page shows those figures.

**A shared cause is suggested only where the building model connects the homes.**
- Proved: the model connects a suggestion's cause to each report that it would put on a job. For a shared fault, that includes the reports of the jobs that it takes in, and at least two homes are involved. All of that still holds when the clerk unticks some of them, and just what's unticked is left out. Two homes are only linked by a line or a source that serves both, by one being directly above the other, or by the roof. For a wet ceiling, the line is that of the home overhead.
- Only tested: the table of which fault each problem points to and how far it's traced, which the proofs take as given. So are the titles and reasons, and that the page passes in what's ticked and carries out what's left.

**A suggestion that should be made is made.** That leaves out two problems: "Something else" only gets a separate job, and "Not clear yet" gets nothing.
- Proved of existing jobs: a waiting report is offered each job for the same fault on a connected part, unless it was finished over 30 days before the report came in. An open job is called Duplicate if it has the same problem from the same home, and otherwise Known fault. A finished job is only called Failed repair if the report came in after the repair, and only Already repaired if it didn't. Those go by the times alone, so Already repaired doesn't mean that the trouble has gone.
- Proved of shared faults: if one part would explain both this report and another home's, a shared fault is offered that takes in all that the part explains. That counts waiting reports, and open jobs that blame something nearer home, if the part explains all of their reports. An existing job may be offered instead, if its part is connected to them all, but not an Already repaired job for an Emergency.
- Proved of repeats: if the same home has the same problem on a job that's open, or was finished no more than 30 days before, that job is suggested. If it's for another fault, or the model doesn't connect it, it's pointed out instead.
- Proved of the order: if an open job would explain the report, the first suggestion is such a job. A separate job isn't first if the fault could be shared through a home, a line or the roof. A new fault at the boiler, water main or switchboard only comes ahead of a nearer one if no single line serves all, or all but one, of its homes, or if the nearer one is an Emergency's Already repaired job.
- Only tested: the rest of the order, that the boiler, main or switchboard does lead when its homes are that spread out, when a repair there is Less likely to have failed, when a separate job is offered beside the others, that it takes in the tenant's repeat messages, that the page shows the jobs that are pointed out and which reports are on hold, and that a picked option stays picked while it's offered.

**If an Emergency report has any options, the first one sends a crew.** Its options are worked out as if its Already repaired jobs weren't there, and those are then listed last. The clerk may still take one.
- Proved: taking the first option leaves the report on an open job, whatever is unticked, and the Already repaired jobs come after all the other options.
- Only tested: that the others are just what they'd be without those jobs, that those jobs keep their order, that the first option is picked to begin with, and that the waiting list shows its label.

**A report only becomes Routine, or less urgent than it was, because the clerk chose that urgency.** A new report gets its problem's usual urgency if that's Urgent or Emergency, and otherwise can't be saved until the clerk chooses one. A correction keeps the report's own urgency, or with another problem takes the higher of that and the problem's usual one. Whatever the clerk chooses in the form stays, even if it's lower.
- Proved: the urgency that's worked out from a problem, the clerk's choice and the report being corrected follows all of that. The sample's own reports aren't covered.
- Only tested: that the form passes in the clerk's choice and the report as it is now, even if another tab has corrected it, and that it saves the answer or refuses to save without one.

**An open job's access list has just the homes that it needs, once each, and a finished job has none.** Those are the home with its stack's valve or its riser's air vent, the home where the fault is likely to be, each home that has a report on it, and the home above each of its wet ceilings. That's so whatever the job's cause, and even if it was chosen by hand. A ceiling on the top floor adds no home, and a home with several reasons is given the first of those.
- Proved: all of that, for the job's own list and for the whole access list, and that each row has the job's present urgency and deadline.
- Only tested: that the page draws the lists.

**A tenant is called until they've heard the latest, and each home that a job needs is asked until it has agreed,** unless it has refused the job's visit or that has passed.
- Proved: each report that's on a job or on hold has a call to its own home, unless that news is marked as told. On a job with no visit, each home on the access list is asked, unless it has agreed to the job's present urgency and deadline. So both happen again when either of those differs from what was said, or the job has been reopened. On a booked job the news is still given, but each home is asked for the visit's time instead, until it agrees or refuses or the visit ends. Agreeing or refusing replaces all that it had said about that job. A home has at most one call, with nothing in it but what's owed. Only the clerk marks anything as told or agreed, and a call only covers what was said on it. A report counts as untold again when it's put on hold or corrected to another home.
- Not ruled out: nobody is called about a visit that the crew missed. Its homes aren't asked again until the clerk moves or cancels it.
- Only tested: the calls' wording, that a tenant who wrote twice hears once, the number and time of the tries, and that each button marks its own line.

**Calls about open jobs and reports on hold go together, by deadline.** If they're due in the same minute, the job comes first. Visits that are off lead, and checks on finished repairs are last. A home's call takes the place of its most pressing line. Each line about a report on hold shows its urgency, its deadline and any words of the tenant's.
- Proved: the open jobs and the reports on hold are sorted into one list, which leaves none out.
- Only tested: that it's sorted by that deadline and tie, that the calls and their lines follow it, where the other calls go, and what each line shows.

**An open job has at most one visit, and booking, moving or canceling it never changes a job's urgency or deadline.** A visit's end is after its start, and is still to come when it's booked. Outside the calls, it's marked After the deadline if it ends after its job's present deadline.
- Proved: a booking is accepted just if the job is open, has a report, and the time's end is still to come. Booking, moving and canceling leave every job's urgency and deadline as they were. A job's visit is only changed by those, or by finishing, reopening or merging that job. A visit counts as After the deadline just if it ends later than that.
- Checked at run time: that a visit ends after it starts, also when it's read from saved data or a backup.
- Only tested: the form, its reasons for refusing, and that each screen shows the mark.

**A job is only Ready if every home that it needs has agreed to that very time, and its tenant's name hasn't changed since.** An open job is the first that applies of Not booked, Visit passed, Blocked, Waiting and Ready.
- Proved: a job is Ready just if its visit hasn't passed, and each home that it needs has an Agreed for that job and time, and no Refused. Not booked and Visit passed are said just where they're true, and Blocked names just the needed homes that refused. Only the clerk's mark makes an answer, and only a merge takes one to another job, for the same home and time. A change of name leaves that home no answer, and the old name doesn't bring any back.
- Only tested: Waiting's two numbers, and that the job, its row and the crew's sheet show the standing.

**A tenant who agreed to a visit that's off stays on the call list until told, or until that time has passed.** A visit is off for a home if it's moved or canceled, if its job goes or stops needing that home, or if the job is finished with a repair from before its start. That line leads its call, and such calls lead the list. A change that's reversed before the home is told or answers again needs no call, and its answer stands.
- Proved: a home has that line just when it's expecting a visit that's off and hasn't passed. A home that agreed goes on expecting the crew through any merge or change of name. It only stops when the line is marked Done, it refuses that time, the clerk takes its Agreed back, or it has had the visit. It has had the visit if that was still on for it when a repair from the visit's start or later was put on record, even as failed. Booking, moving, canceling and taking a report off alter no answer.
- Only tested: that the line and its call come first, its wording and job number, and that taking an Agreed back leaves no line.

**A job keeps its visit when a report joins it, and a finished job that's reopened has none.** Jobs that merge keep the earliest visit that hasn't passed, by start and then end, with the answers for that time. The rest are canceled.
- Proved: all of that, and that the visits worked out for an option as kept and canceled are those that taking it at that moment keeps and cancels.
- Only tested: that the option shows them.

**The crew's sheet has each open job's visit on its day, by start and then job number.**
- Proved: given the open jobs, the list has just their visits, in that order.
- Only tested: picking out the day, what each visit shows, that it fits a phone, and that it's printed without tabs or buttons. The page breaks were only checked by hand, in Chromium.

**A home only gets an apology for a repair that came after its report.** It needs a report on the job that came in no later than the job's latest failed repair. Any other home is just told that its report is on the job. The repairs of a job that was merged into it don't count.
- Proved: just those homes are owed one.
- Only tested: that the call's line follows that.

**Access only counts as agreed if the home's tenant name hasn't changed since.** The page can't tell a new tenant from a spelling, so any change to the name, even from or to a blank, withdraws all of that home's agreements, and each open job that needs the home asks again. Typing the old name back doesn't restore them, though Undo does. What was marked as told stays told.
- Proved: a change of name leaves that home no agreement, and only the clerk's mark makes one. It leaves other homes' agreements alone, and saving the same name, a phone or a line withdraws none.
- Only tested: that the page saves the name that's typed, and Undo.
- Not ruled out: a desk or a backup from before this rule doesn't say whose word an agreement was, so its agreements stand until the name next changes.

**A repair that's given a time is on record with exactly that time, which is never in the future.** With no day and no time, it's dated when it's marked finished. A time is refused if it's still to come, is before the job's first report came in, or isn't after the job's own last failed repair. So is a day with no time, or a time with no day. The Finished list, Already repaired, Failed repair, the 30 days and the apology all go by the repair's time. Giving one doesn't set the sample's clock back.
- Proved: finishing a job records the time that's given, or else the time on the desk's clock, and never a later one than that clock. An open job can be given any time unless it's still to come, is before the minute of the first report, or isn't after the job's own last failed repair. A refusal changes nothing, and a repair moves the sample's clock on a minute. The Finished list has the latest repair first. Suggestions and apologies go by the time on record.
- Only tested: that the typed day and time are read as the right moment in the desk's time zone, and that the job and its row show it. So is that the form refuses one without the other, gives the right reason and keeps what's typed.

**Nothing that the clerk does closes a report with a repair from before it came in.** If a report on the job came in after the repair, finishing the job puts that repair on record as failed, with its time and note, and the job stays open. Its deadline, apologies and calls are those of any reopened job, except that a visit that starts after the repair's time stays booked, with its answers. One that had begun by then is over.
- Proved: no change leaves a report on a finished job whose repair it came after, unless it was so already. Finishing records the repair as failed just if a report on the job came after it, and otherwise finishes the job. Just such a visit is kept, with just the answers for its own time.
- Only tested: that the page says so and names the homes, that it empties the form, and that one Undo takes it all back.
- Not ruled out: a job that was finished over a later report before this rule stays finished, in the browser or in a backup.

**A report from a repair's own minute never counts as after it.** Wherever the two are compared, it's by the minutes that the page shows. That goes for the 30 days too.
- Proved: a report counts as after a time just if its minute is later. The proofs about reopening, the suggestions and the apology all go by that.

**A repair stays on record.**
- Proved: each repair that a job has on record, with its time and note, is still on the job of each of its reports after any change, including a merge. That leaves out a report that's taken off, and so a job that loses its last one.
- Only tested: that the page shows them, and asks before a job's last report takes them with it.

**The job that's showing stays, with all that's typed on it, until the clerk goes elsewhere or the job has gone.** That's so even if its row wasn't clicked, and whatever Undo or another tab does, short of changing buildings. A visit's fields follow its booking until something is typed in them, and again once that's booked.
- Only tested: all of that.

**The question before a building is replaced offers a backup of that building,** whichever one is showing, and stays open after the download. Every backup's file name has its building's name, and the date by that building's clock.
- Only tested: all of that, both for restoring and for setting up.

**A backup is only restored if it's whole.** Its building has just the homes of its grid, on lines that exist, each report is from one of those homes, and each job is on a part of that building. Otherwise nothing changes, and the page says what's wrong.
- Checked at run time, on each restore. That check is proved to accept exactly the files that can be read and are whole. It's also proved that a new building is whole, and that no change spoils one.
- Only tested: that the page uses that check, that the sample is whole, and that a backup reads back as it was written.
- Not checked: a backup's times, urgencies, visits and record of calls, except that a visit has to end after it starts. Nor is a desk that's already in the browser checked for being whole, so one that was restored before this check still opens. Its stray reports and homes have to be corrected before a job can be put on them, or its backup restored.

Saved data is checked as it's read, and is set aside if, say, it has a report on a job that doesn't exist. The page then says so, and Backups offers it as a download.

## What it decides where the brief is silent

- A report is due 4 hours, 24 hours or 7 days after it came in, by its urgency. A hold doesn't stop that clock, and nor does a failed repair, so a reopened job may be overdue at once.
- Whether a job was finished before its visit began goes by the repair's time too. So if Friday's repair finishes it during Monday's visit, the homes that are waiting in hear that the crew won't be coming.
- A repair may be dated in the minute that its first report came in, since the page shows no seconds.
- A time that the clocks skipped, when they went forward, is refused for a repair, since it couldn't be kept exactly. One that they repeated is taken the first time.
- A connected complaint within 30 days of a repair suggests that the repair failed.
- A correction ends a hold.
- Undoing a logged message removes it.
- A new fault at the boiler, the water main or the switchboard is only put ahead of one on a single line when at least two affected homes are off that line, or the line's is an Emergency's Already repaired job.
- The clerk may put a report on a job that the model doesn't connect it to. The page warns of that, and never suggests it, though it points the job out if that tenant reports the same thing again.
- A stack is shut off from its lowest home and a riser is bled from its highest, so those homes need access even if they haven't complained.
- When a job's urgency or deadline changes, or it's reopened, its tenants are called again. Unless it's booked, access has to be agreed again. If its urgency and deadline go back to what a tenant last heard, or last agreed to, that still stands.
- No answer is a try, and not an answer. So it doesn't replace what the home said about another time, or what was said under an earlier name.
- Changing or clearing an answer in the access list corrects the record. A home whose Agreed is taken back that way isn't told if the visit is then called off.
- If merged jobs had the same time, and a home agreed for one and refused for the other, the refusal counts.
- A reopened job asks every home again, even if it's booked for the time that it had before. If a failed repair leaves a visit booked, that goes for every other time.
- A visit that starts after a failed repair stays booked even if it has since passed, and the job then says Visit passed.
- A home that agrees to a new time still has the line about the old one, until that's marked Done.
- A merge cancels a visit that has passed, so if they all have, the job is Not booked. A home that the merge leaves out hears its old job's number.
- An option's title, label and reason follow what's ticked. A shared fault with only one home left becomes Your choice, and can still be taken.
- A building is a grid of up to 12 floors of 8 homes. It has at most a stack for each column, a riser for each pair of columns and a circuit for each floor.

## Limits

- A repair's time can't be changed afterwards, except by Undo.
- Only Undo reverses a repair's being put on record as failed, as when a Failed repair is taken by mistake. Taking the report off again leaves the job open, and its tenants owed an apology. After a reload there's no Undo.
- A job doesn't warn when a correction to the model disconnects one of its reports.
- The calls don't mark a visit that's after the deadline, so one call can give a deadline and ask for a later time.
- A visit starts and ends on one day. The page doesn't know how many crews there are, so visits may overlap.
- The guesses from a message are the clerk's to check, the apartment included. "No heat, and I can smell gas" is filled in as Urgent, and "since 3a.m." is taken for apartment 3A. "2C has lost power, the fridge is getting warm and it's cold" is filled in as No heat, where No power would be an Emergency. "No heat and no hot water" is filled in as Little or no water, so it isn't traced to the riser or the boiler.
- A backup's times aren't checked, so a repair that's dated next year makes each connected complaint Already repaired. A desk that was already restored from a bad backup still opens.
- Saved data that couldn't be read can be downloaded, but once it's mended, that file is refused as not a backup. Its `current` and `put_away` parts can each be restored as a file of their own, though the page doesn't say so.
- Until a report is picked, the Reports screen shows the most pressing one, so another tab's change can move it to another.
- A very large desk is slow. With about 5,000 reports and 2,500 jobs, loading or making a change takes seconds.
- A reload drops unsaved words, and leaving a job drops its unsent note, its repair's time and any time that hasn't been booked. A tenant's name or number is only saved on leaving its field.
- A browser that's killed can lose a minute of saves, and two tabs that save in the same instant can lose one.

## The code

site/src/rules/ has the rules and their claims, with no vars or views. Start with trace.stet, desk.stet and suggest.stet, whose claims are spelled out in suggest_spec.stet. diary.stet has the visits and their answers, standing.stet a job's standing, and dating.stet the times that a repair may be given. Every change goes through `Office.apply`, in office.stet. state.stet has what's saved, screen.stet has what's being looked at, and views/ has the screens.

It uses Stet's look, icons, tabs, menus, dialogs, toasts, tooltips, shortcuts, uploads, undo, data table and zoomable frame. The question about replacing a building isn't `dialog.confirm`, which has no room for a third button. It leaves out extra/panes, since the three columns have to restack on a phone, and the combobox, since a plain select of apartments can already be typed into. It leaves out extra/tree_view because the drawing shows the same tree in the building's own shape.
