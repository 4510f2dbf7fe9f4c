# New Reports, Open Repairs

A housing repairs desk in a web page. It follows each tenant's complaint back through the building's pipes and circuits, and suggests whether it's a duplicate, part of a known fault, one sign of a new shared fault, or a repair that failed. It has no server, and keeps everything in the browser.

    stet run --watch    # serves it at http://127.0.0.1:8080
    stet test           # the page's tests need Node 22.15 and Chromium
    stet prove

It's written in Stet, whose pages are experimental. It has only been tried in Chromium.

## Using it

It opens on a sample: Monday morning at Alder Court, with eight messages waiting.

- **Reports.** Pick one, and the drawing traces it to the suggested cause. Each option shows the urgency, deadline and access that it would lead to. Take one, choose a job yourself, or put the report on hold. **Log a message** adds a report, and guesses the apartment and the problem from its words. **The page doesn't judge danger from a message's words, and the clerk has to.** A burst pipe is only a Leaking pipe to it, and a smell of gas is Not clear yet.
- **Jobs.** Finish a job, reopen it, or take a report off it.
- **Calls and access.** Who to call and what to say, and which apartments the crew has to enter. It can be printed.
- **Building.** Each home's tenant, water stack, heating riser and circuit. Move 2B to Riser 1, and see the suggestions change.

The **⋯** menu sets up a building of your own beside the sample, and makes backups. Yours runs on the real clock. The sample's clock moves a minute for each change, and can skip to the next morning. The last 50 changes can be undone, until the page is reloaded or another tab makes one.

## The rules that it keeps

**Every report is on exactly one job, or is visibly waiting.**
- Proved: a report that's on a job is on one that exists, and that job is in the list of jobs once. The waiting list has just the reports that are on no job. No change to a desk loses a report, and only a correction alters one. Undo, restoring a backup and replacing a building swap the whole desk, and aren't covered.
- Only tested: that the page draws those lists in full.

**Joining reports never lowers their urgency or postpones the earliest deadline.**
- Proved: a job has the highest urgency and the earliest deadline of its reports. After any join, including a merge of jobs, no report on the desk is handled less urgently or with a later deadline than before. A report that came in after a job's repair can't be joined to that job without reopening it.
- Only tested: a report's own deadline, and the figures that the page shows.

**A shared cause is suggested only where the building model connects the homes.**
- Proved: the model connects a suggestion's cause to each report that it would put on a job. For a shared fault, that includes the reports of the jobs that it takes in, and at least two homes are involved. Two homes are only linked by a line or a source that serves both, by one being directly above the other, or by the roof. For a wet ceiling, the line is that of the home overhead.
- Only tested: that the suggestions which should be made are made, how they're labeled and ranked, and the reasons given for them.

**A report only becomes Routine, or less urgent than it was, because the clerk chose that urgency.** A new report gets its problem's usual urgency if that's Urgent or Emergency, and otherwise can't be saved until the clerk chooses one. A correction keeps the report's own urgency, or with another problem takes the higher of that and the problem's usual one. Whatever the clerk chooses in the form stays, even if it's lower.
- Proved: the urgency that's worked out from a problem, the clerk's choice and the report being corrected follows all of that. Undo, restoring a backup and the sample's own reports aren't covered.
- Only tested: that the form passes in the clerk's choice and the report as it is now, even if another tab has corrected it, and that it saves the answer or refuses to save without one.

**While a job is open, the home above each of its wet ceilings is on its access list, once.** That's so whatever the job's cause, and even if it was chosen by hand. A ceiling on the top floor adds no home, and a home that needs access for another reason keeps that reason.
- Proved: that home is in the job's own list and in the whole access list, once for that job. "Is above a wet ceiling" is only given to a home that is above one on that job, and neither reported to the job nor is its likely cause.
- Only tested: that a valve or an air vent is kept as the reason, that the tenant is called and told why, and that the page draws the lists.

The calls, the rest of the access list, the drawing, the guesses from a message, saving and undo are only tested.

## What it decides where the brief is silent

- A report is due 4 hours, 24 hours or 7 days after it came in, by its urgency. A hold doesn't stop that clock, and nor does a failed repair, so a reopened job may be overdue at once.
- A connected complaint within 30 days of a repair suggests that the repair failed.
- A new fault at the boiler, the water main or the switchboard is only put ahead of one on a single line when at least two affected homes are off that line.
- The clerk may put a report on a job that the model doesn't connect it to. The page warns of that, and never suggests it.
- A stack is shut off from its lowest home and a riser is bled from its highest, so those homes need access even if they haven't complained.
- When a job's urgency or deadline changes, or it's reopened, its tenants are called again and access has to be agreed again.
- A building is a grid of up to 12 floors of 8 homes. It has at most a stack for each column, a riser for each pair of columns and a circuit for each floor.

## The code

site/src/rules/ has the rules and their claims, with no vars or views. Start with trace.stet, desk.stet and suggest.stet. state.stet has what's saved, screen.stet has what's being looked at, and views/ has the screens.

It uses Stet's look, icons, tabs, menus, dialogs, toasts, tooltips, shortcuts, uploads, undo, data table and zoomable frame. It leaves out extra/panes, since the three columns have to restack on a phone, and the combobox, since a plain select of apartments can already be typed into. It leaves out extra/tree_view because the drawing shows the same tree in the building's own shape.
