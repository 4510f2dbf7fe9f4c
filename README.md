# New Reports, Open Repairs

This page is for the clerk at a housing repairs desk. It follows each tenant's complaint back through the building's pipes and circuits. It then suggests whether the complaint is a duplicate, part of a known fault, one sign of a new shared fault, or a repair that failed. The clerk decides, and the page keeps track of the jobs, the tenants to call, the homes that the crew has to enter and the crew's visits.

It has no server, and keeps everything in the browser. It's written in Stet, whose pages are experimental, and it has only been tried in Chromium.

**The page doesn't judge danger from a message's words, and the clerk has to.** A burst pipe is only a Leaking pipe to it, and a smell of gas is Not clear yet.

## Start it

You need Stet, and Node 22.15 or later. Run this in the project's folder, and open http://127.0.0.1:8080.

    stet run --watch

The page opens on a sample. It's Monday, January 11, 2027, at Alder Court, and eight messages are waiting. If you've used it before, choose **Start the sample over** in the **⋯** menu.

## From a report to a booked visit

1. **Settle a report.** The Reports screen shows the most pressing one, "No heat in 2B". Its first option is "New job: Heating fault on Riser 2", because 4D and 5C are cold too, and that riser serves all three. Press **Open job 105 for 3 reports**.
2. **See who to call.** Open **Calls and access**, which lists 2B, 4D, 5C and 5D. The tenant of 5D hasn't complained, but the riser's air vent is in that apartment.
3. **Book the crew.** Open **Jobs**, which shows job 105, due today at 7:20 PM. Leave the day as it is, set Start to 1:00 PM and End to 3:00 PM, and press **Book visit**. The job says "Waiting, 0 of 4 agreed".
4. **Make the calls.** Go back to **Calls and access**, where each call now has the line "Ask for access for job 105, today 1:00 PM to 3:00 PM." Press **Done** or **Agreed** on every line, until no call is left.
5. **Hand it to the crew.** Open **Visits**. Today's sheet has job 105, marked Ready, with its reports and its four homes. You can print it.

## The screens

- **Reports** lists the reports that are waiting, and the drawing traces the one that's picked to its suggested cause. You can take an option, choose a job yourself, correct the report or put it on hold. **Log a message** adds a report, and guesses the apartment and the problem from its words.
- **Jobs** lets you book, move or cancel an open job's visit, finish or reopen a job, and take a report off it.
- **Calls and access** says who to call and what to say, and lists the homes that the crew has to enter. For a booked job, a call takes Agreed, Refused or No answer, and the access list can change or clear that. The screen can be printed.
- **Building** has each home's tenant, water stack, heating riser and circuit. Move 2B to Riser 1, and see the suggestions change.
- **Visits** is the crew's sheet for one day. Printing it starts each visit on a new page.

The **⋯** menu sets up a building of your own beside the sample, and makes backups. Your building runs on the real clock. The sample's clock moves a minute for each change, and can skip to the next morning.

## What's proved, and what's only tested

Stet proves these for every desk, and for every change that the clerk can make to one:
- Every report is on exactly one job, or is waiting.
- Joining reports never lowers their urgency or postpones the earliest deadline.
- A shared cause is only suggested where the building's model connects the homes.
- Each job's access list has just the homes that it needs, and each tenant is on the call list until they've heard the latest.
- A job is only Ready if every home that it needs has agreed to that very time.
- No change closes a report with a repair from before it came in.

What the page draws is only tested. So are its wording, its forms, its guesses from a message, saving, Undo, and the table of which fault each problem points to.

The proofs don't cover Undo, Redo, restoring a backup or replacing a building, since those swap the whole desk. And a proof says that an answer is right if there is one, and not that the page can't crash.

## The rules

Each rule says what's proved of it, and what's only tested. "Decided" marks a choice that was made where SPEC.md is silent.

### Reports

**Every report is on exactly one job, or is visibly waiting.**
- Proved: each report is in just one row of the page's four lists (to settle, on hold, open jobs and finished jobs), under the right heading. No change loses a report, and one only moves if the change is to it or its job. Only a correction alters a report, and that's refused if the report has changed meanwhile. A valid change is accepted, and a refused one leaves everything as it was.
- Only tested: that the page draws those lists in full, and that each button asks for the change that it names.
- Decided: a correction ends a hold, and undoing a logged message removes it.

**The form for logging or correcting a report keeps what's typed.** Once anything in it has been changed, even if it's changed back, Escape leaves it open, and it says to save or cancel. A refused save keeps its words. A correction is made from the report as the form found it, apart from its urgency. A message is only saved in a building of the name that it was begun in.
- Only tested: all of that.

**A report only becomes Routine, or less urgent than it was, because the clerk chose that urgency.** A new report gets its problem's usual urgency if that's Urgent or Emergency, and otherwise can't be saved until the clerk chooses one. A correction keeps the report's own urgency, or with another problem takes the higher of that and the problem's usual one. Whatever the clerk chooses in the form stays, even if it's lower.
- Proved: the urgency that's worked out from a problem, the clerk's choice and the report being corrected follows all of that. The sample's own reports aren't covered.
- Only tested: that the form passes in the clerk's choice and the report as it is now, even if another tab has corrected it, and that it saves the answer or refuses to save without one.

### Suggestions

**A shared cause is suggested only where the building model connects the homes.**
- Proved: the model connects a suggestion's cause to each report that it would put on a job. For a shared fault, that includes the reports of the jobs that it takes in, and at least two homes are involved. Two homes are only linked by a line or a source that serves both, by one being directly above the other, or by the roof. For a wet ceiling, the line is that of the home overhead.
- Only tested: the titles and reasons, and the table of which fault each problem points to and how far it's traced, which the proofs take as given.
- Decided: the clerk may put a report on a job that the model doesn't connect it to. The page warns of that, and never suggests it.

**A suggestion that should be made is made.** That leaves out two problems: "Something else" only gets a separate job, and "Not clear yet" gets nothing.
- Proved of existing jobs: a waiting report is offered each job for the same fault on a connected part, unless it was finished over 30 days before the report came in. An open job is called Duplicate if it has the same problem from the same home, and otherwise Known fault. A finished job is only called Failed repair if the report came in after the repair, and only Already repaired if it didn't. Those go by the times alone, so Already repaired doesn't mean that the trouble has gone.
- Proved of shared faults: if one part would explain both this report and another home's, a shared fault is offered that takes in all that the part explains. That counts waiting reports, and open jobs that blame something nearer home, if the part explains all of their reports. An existing job may be offered instead, if its part is connected to them all, but not an Already repaired job for an Emergency.
- Proved of repeats: if the same home has the same problem on a job that's open, or was finished no more than 30 days before, that job is suggested. If it's for another fault, or the model doesn't connect it, it's pointed out instead.
- Only tested: when a repair at the boiler, water main or switchboard is Less likely to have failed, when a separate job is offered beside the others, that it takes in the tenant's repeat messages, and that the page shows the jobs that are pointed out.
- Decided: a connected complaint within 30 days of a repair suggests that the repair failed.

**The likeliest option comes first, and an Emergency's first option sends a crew.** An Emergency's options are worked out as if its Already repaired jobs weren't there, and those are then listed last. The clerk may still take one.
- Proved: if an open job would explain the report, the first suggestion is such a job. A separate job isn't first if the fault could be shared through a home, a line or the roof. Taking an Emergency's first option leaves it on an open job, whatever is unticked, and its Already repaired jobs come after all the other options.
- Decided and proved: a new fault at the boiler, water main or switchboard only comes ahead of a nearer one if no single line serves all, or all but one, of its homes, or if the nearer one is an Emergency's Already repaired job.
- Only tested: the rest of the order, and that the boiler, main or switchboard does lead when its homes are that spread out. So is that an Emergency's other options are just what they'd be without its Already repaired jobs, which keep their order. So is that the waiting list shows the first option's label, that it's picked to begin with, and that a picked option stays picked while it's offered.

**An option shows what taking it would do.** It gives the urgency, deadline and access that it would lead to, and the visits that it would keep or cancel, or says that its job stays finished. Any other report that it takes in is ticked to begin with, and its line says if it's on hold, and why.
- Proved: the urgency, deadline and access worked out for an option are those that taking it leads to, and there are none if its job would stay finished. The visits worked out as kept and canceled are those that taking it at that moment keeps and cancels. Just what's unticked is left out, and the model still connects all that's left, which is only called shared while it has two homes.
- Only tested: how the page shows all of that, and that it passes in what's ticked and carries out what's left.
- Decided: an option's title, label and reason follow what's ticked. A shared fault with only one home left becomes Your choice, and can still be taken.

### Jobs

**Joining reports never lowers their urgency or postpones the earliest deadline.**
- Proved: a job has the highest urgency and the earliest deadline of its reports. No change, even a merge of jobs, gives a report a lower urgency or a later deadline, except correcting it or taking a report off its job. Even then, it gets at least its own urgency and deadline.
- Decided and proved: a report is due 4 hours, 24 hours or 7 days after it came in, by its urgency. A hold doesn't stop that clock, and nor does a failed repair, so a reopened job may be overdue at once.
- Only tested: how the page shows those figures.
- Not ruled out: urgency and deadline count for nothing on a finished job. The clerk can add a report that came in before the repair, which closes it with no visit, however urgent it was. That may be the first option, unless it's an Emergency.

**A job that has gone only comes back by Undo, Redo or a backup.** A job goes with its last report, or when it's merged into another. If the clerk had chosen it by hand, the report's options are then as if they hadn't, even if it comes back.
- Proved: no change puts a report on a job that has gone, or gives its number to a new one. A choice by hand only gives an option while its job is there.
- Only tested: that the page forgets the choice, and picks the option that it had before.

**The job that's showing stays, with all that's typed on it, until the clerk goes elsewhere or the job has gone.** That's so even if its row wasn't clicked, and whatever Undo or another tab does, short of changing buildings. A visit's fields follow its booking until something is typed in them, and again once that's booked.
- Only tested: all of that.

### Repairs

**A repair is on record with the time that it was done, and closes no report that came in after that.**

With no day and no time, a repair is dated when it's marked finished. A time that's given is kept exactly, and doesn't set the sample's clock back. It's refused if it's still to come, is before the minute of the job's first report, or isn't after the job's own last failed repair. So is a day with no time, or a time with no day.

If a report on the job came in after the repair, finishing the job puts that repair on record as failed, with its time and note, and the job stays open. Its deadline, apologies and calls are then those of any reopened job, apart from [a visit that's kept](#visits). Adding such a report to a finished job reopens it.

The Finished list, Already repaired, Failed repair, the 30 days and the apology all go by the repair's time. A report and a repair are always compared by the minutes that the page shows, so a report from a repair's own minute never counts as after it.
- Proved of the time: finishing a job records the time that's given, or else the time on the desk's clock, and never a later one than that clock. An open job can be given any time but the three kinds above. A refusal changes nothing, and a repair moves the sample's clock on a minute. The Finished list has the latest repair first.
- Proved of later reports: a job is only finished when the clerk finishes it. That records the repair as failed just if a report on the job came after it, and otherwise finishes the job. Adding a later report reopens a finished job, and no change leaves a report on a finished job whose repair it came after, unless it was so already. A report counts as after a time just if its minute is later, and the proofs about reopening, the suggestions and the apology all go by that, and by the time on record.
- Only tested: that the typed day and time are read as the right moment in the desk's time zone, and that the job and its row show it. So is that the form refuses one without the other, gives the right reason and keeps what's typed. So is that after a failed repair the page says so, names the homes and empties the form, and that one Undo takes it all back.
- Decided: a time that the clocks skipped, when they went forward, is refused, since it couldn't be kept exactly. One that they repeated is taken the first time.
- Not ruled out: an old desk or backup may have a job that's finished over a later report, and it stays finished.

**A repair stays on record.**
- Proved: each repair that a job has on record, with its time and note, is still on the job of each of its reports after any change, including a merge. That leaves out a report that's taken off, and so a job that loses its last one.
- Only tested: that the page shows them, and asks before a job's last report takes them with it.

### Access

**An open job's access list has just the homes that it needs, once each, and a finished job has none.** Those are the home with its stack's valve or its riser's air vent, the home where the fault is likely to be, each home that has a report on it, and the home above each of its wet ceilings. That's so whatever the job's cause, and even if it was chosen by hand. A ceiling on the top floor adds no home, and a home with several reasons is given the first of those.
- Proved: all of that, for the job's own list and for the whole access list, and that each row has the job's present urgency and deadline.
- Only tested: that the page draws the lists, and that a row shows the home's answer to the visit if its job is booked, and otherwise whether it agreed to the deadline.
- Decided: a stack is shut off from its lowest home and a riser is bled from its highest, so those homes need access even if they haven't complained.

**A home's agreements and answers only count if its tenant's name hasn't changed since.** The page can't tell a new tenant from a spelling, so any change to the name, even from or to a blank, withdraws them all, and each open job that needs the home asks again. Typing the old name back doesn't restore them, though Undo does. What was marked as told stays told.
- Proved: a change of name leaves that home no agreement to a deadline and no answer to a visit, and the old name doesn't bring any back. Only the clerk's mark makes one. It leaves other homes' alone, and saving the same name, a phone or a line withdraws none.
- Only tested: that the page saves the name that's typed, and Undo.
- Not ruled out: an old desk or backup may have an agreement from an earlier tenant, and it stands until the name next changes.

### Calls

**A tenant is called until they've heard the latest, and each home that a job needs is asked until it has agreed,** unless it has refused the job's visit or that has passed.
- Proved: each report that's on a job or on hold has a call to its own home, unless that news is marked as told. On a job with no visit, each home on the access list is asked, unless it has agreed to the job's present urgency and deadline. On a booked job the news is still given, but each home is asked for the visit's time instead, until it agrees or refuses or the visit ends. Agreeing or refusing replaces all that it had said about that job. A home has at most one call, with nothing in it but what's owed. Only the clerk marks anything as told or agreed, and a call only covers what was said on it. A report counts as untold again when it's put on hold or corrected to another home.
- Decided and proved: when a job's urgency or deadline changes, or it's reopened, its tenants are called again. Unless it's booked, access has to be agreed again. If its urgency and deadline go back to what a tenant last heard, or last agreed to, that still stands.
- Decided: No answer is a try, and not an answer. So it doesn't replace what the home said about another time, or what was said under an earlier name.
- Only tested: the calls' wording, that a tenant who wrote twice hears once, the number and time of the tries, and that each button marks its own line.
- Not ruled out: nobody is called about a visit that the crew missed. Its homes aren't asked again until the clerk moves or cancels it.

**Visits that are off lead the calls, open jobs and reports on hold follow by deadline, and checks on finished repairs are last.** If a job and a report on hold are due in the same minute, the job comes first. A home's call begins with its most pressing line, and takes that line's place in the list. Each line about a report on hold shows its urgency, its deadline and any words of the tenant's.
- Proved: the open jobs and the reports on hold are sorted into one list, which leaves none out.
- Only tested: that it's sorted by that deadline and tie, that the calls and their lines follow it, where the other calls go, and what each line shows.

**A home only gets an apology for a repair that came after its report.** It needs a report on the job that came in no later than the job's latest failed repair. Any other home is just told that its report is on the job. The repairs of a job that was merged into it don't count.
- Proved: just those homes are owed one.
- Only tested: that the call's line follows that.

**A tenant who agreed to a visit that's off stays on the call list until told, or until that time has passed.** A visit is off for a home if it's moved or canceled, if its job goes or stops needing that home, or if the job is finished with a repair from before its start. So if Friday's repair finishes a job during Monday's visit, the homes that are waiting in hear that the crew won't be coming. A change that's reversed before the home is told or answers again needs no call, and its answer stands.
- Proved: a home has that line just when it's expecting a visit that's off and hasn't passed. A home that agreed goes on expecting the crew through any merge or change of name. It only stops when the line is marked Done, it refuses that time, the clerk takes its Agreed back, or it has had the visit. It has had the visit if that was still on for it when a repair from the visit's start or later was put on record, even as failed. Booking, moving, canceling and taking a report off alter no answer.
- Only tested: the line's wording and job number, and that taking an Agreed back leaves no line.
- Decided: changing or clearing an answer in the access list corrects the record, so a home whose Agreed is taken back that way isn't told if the visit is then called off. A home that agrees to a new time still has the line about the old one, until that's marked Done. A home that a merge leaves out hears its old job's number.

### Visits

**An open job has at most one visit, and booking, moving or canceling it never changes a job's urgency or deadline.** A visit's end is after its start, and is still to come when it's booked. Outside the calls, it's marked After the deadline if it ends after its job's present deadline.
- Proved: a booking is accepted just if the job is open, has a report, and the time's end is still to come. Booking, moving and canceling leave every job's urgency and deadline as they were. A job's visit is only changed by those, or by finishing, reopening or merging that job. A visit counts as After the deadline just if it ends later than that.
- Checked at run time: that a visit ends after it starts, also when it's read from saved data or a backup.
- Only tested: the form, its reasons for refusing, and that each screen shows the mark.

**A job is only Ready if every home that it needs has agreed to that very time.** An open job is the first that applies of Not booked, Visit passed, Blocked, Waiting and Ready.
- Proved: a job is Ready just if its visit hasn't passed, and each home that it needs has an Agreed for that job and time, and no Refused. Not booked and Visit passed are said just where they're true, and Blocked names just the needed homes that refused. Only a merge takes an answer to another job, for the same home and time.
- Only tested: Waiting's two numbers, and that the job, its row and the crew's sheet show the standing.

**A job keeps its visit when a report joins it, and a finished job that's reopened has none.** Jobs that merge keep the earliest visit that hasn't passed, by start and then end, with the answers for that time. The rest are canceled. When finishing a job puts its repair on record as failed, a visit that starts after the repair's time is kept, with just the answers for its own time. One that had begun by then is over.
- Proved: all of that.
- Decided: a merge cancels a visit that has passed, so if they all have, the job is Not booked. If merged jobs had the same time, and a home agreed for one and refused for the other, the refusal counts.
- Decided: a reopened job asks every home again, even if it's booked for the time that it had before. If a failed repair leaves a visit booked, that goes for every other time. Such a visit is kept even if it has since passed, and the job then says Visit passed.

**The crew's sheet has each open job's visit on its day, by start and then job number.**
- Proved: given the open jobs, the list has just their visits, in that order.
- Only tested: picking out the day, what each visit shows, that it fits a phone, and that it's printed without tabs or buttons. The page breaks were only checked by hand, in Chromium.

### Buildings, saving and backups

**A building is a grid of up to 12 floors of 8 homes.** It has at most a stack for each column, a riser for each pair of columns and a circuit for each floor.
- Decided: all of that.

**The last 50 changes can be undone,** until the page is reloaded or another tab makes one.
- Only tested: all of that.

**The question before a building is replaced offers a backup of that building,** whichever one is showing, and stays open after the download. Every backup's file name has its building's name, and the date by that building's clock.
- Only tested: all of that, both for restoring and for setting up.

**A backup is only restored if it's whole.** Its building has just the homes of its grid, on lines that exist, each report is from one of those homes, and each job is on a part of that building. Otherwise nothing changes, and the page says what's wrong.
- Checked at run time, on each restore. That check is proved to accept exactly the files that can be read and are whole. It's also proved that a new building is whole, and that no change spoils one.
- Only tested: that the page uses that check, that the sample is whole, and that a backup reads back as it was written.
- Not checked: a backup's times, urgencies, visits and record of calls, except that a visit has to end after it starts. So a repair that's dated next year makes each connected complaint Already repaired. Nor is a desk that's already in the browser checked for being whole, so one that isn't still opens. Its stray reports and homes have to be corrected before a job can be put on them, or its backup restored.

**Saved data that can't be read is set aside,** as when it has a report on a job that doesn't exist. The page then says so, and Backups offers it as a download.
- Checked at run time, whenever saved data is read.
- Only tested: the notice and the download.

## Limits

- The guesses from a message are the clerk's to check, the apartment included. "No heat, and I can smell gas" is filled in as Urgent, and "since 3a.m." is taken for apartment 3A. "2C has lost power, the fridge is getting warm and it's cold" is filled in as No heat, where No power would be an Emergency. "No heat and no hot water" is filled in as Little or no water, so it isn't traced to the riser or the boiler.
- Until a report is picked, the Reports screen shows the most pressing one, so another tab's change can move it to another.
- A job doesn't warn when a correction to the model disconnects one of its reports.
- A repair's time can't be changed afterwards, except by Undo.
- Only Undo reverses a repair's being put on record as failed, as when a Failed repair is taken by mistake. Taking the report off again leaves the job open, and its tenants owed an apology. After a reload there's no Undo.
- The calls don't mark a visit that's after the deadline, so one call can give a deadline and ask for a later time.
- A visit starts and ends on one day. The page doesn't know how many crews there are, so visits may overlap.
- A reload drops unsaved words, and leaving a job drops its unsent note, its repair's time and any time that hasn't been booked. A tenant's name or number is only saved on leaving its field.
- A browser that's killed can lose a minute of saves, and two tabs that save in the same instant can lose one.
- Saved data that couldn't be read can be downloaded, but once it's mended, that file is refused as not a backup. Its `current` and `put_away` parts can each be restored as a file of their own, though the page doesn't say so.
- A very large desk is slow. With about 5,000 reports and 2,500 jobs, loading or making a change takes seconds.

## The code

    stet test     # the page's tests also need Chromium
    stet prove

**site/src/rules/** has the rules and their claims, with no vars or views. Start with office.stet. An `Office` is all that's kept about one building, and every `Change` to it goes through `Office.apply`, which hands each to one method. What's proved of every change is in rules/claims/, with a file for each subject.

| Subject | Its files in rules/ |
|-|-|
| The building, and tracing a complaint through it | building, trace |
| Reports, and the guesses and urgency for a new one | report, reading, urgency |
| Which report is on which job, and the lists of them | desk, summary, board |
| Suggestions, and the options that the clerk takes | suggest, choice, by_hand, outcome |
| The times that a repair may be given | dating |
| The access list, where each row is an `Access` | access |
| The call list, the saved record of calls, and the apology | calls, contacts, apology |
| The crew's booked time, which is a `Visit`, and the answers to it | diary, standing |
| The sample, the office that's put away, and backups | sample, shelf, backup |
| The names of parts and jobs | wording |

suggest_spec.stet and calls_spec.stet spell out what the claims about suggestions and calls mean. Those, the other spec functions and the tests' own models repeat the code on purpose, so that one slip can't change both.

**site/src/** has the frame of the page in app.stet, what's saved in state.stet, and what's being looked at in screen.stet. In **views/**, the five screens begin in inbox, jobs, calls_and_access, homes and visits. The **⋯** menu is desk_menu, and it leads to building_form, backups and switching. Tests sit beside what they test, and each helpers.tests has the steps that they share. readme.tests follows the example above.

saved/ records the form of what's kept in the browser, which old desks and backups rely on. If you change a saved type, run `stet accept`. proofs/ has the proofs that took a long search.

The page uses Stet's look, icons, tabs, menus, dialogs, toasts, tooltips, shortcuts, uploads, undo, data table and zoomable frame. The question about replacing a building isn't `dialog.confirm`, which has no room for a third button. It leaves out extra/panes, since the three columns have to restack on a phone, and the combobox, since a plain select of apartments can already be typed into. It leaves out extra/tree_view because the drawing shows the same tree in the building's own shape.
