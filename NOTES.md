# Notes
README.md defines the terms, such as *turn*, *steady* and *new high*. "I" is the announcer.

## Rules that must always hold
1. I'm never offered a figure that a later report has replaced or withdrawn, or one that hasn't been
   reported yet.
2. If listeners heard a figure that has since changed, I'm given a correction that names it. It's
   never replaced silently.
3. A region is named only when the sentence is true of every area in it. That includes its source,
   which is that of each area's latest report on the topic when the line is first offered.
4. A line that was interrupted counts as wholly unheard, even if its figure was said. So does one
   that's still open at the finish.
5. I'm never told that there's nothing to say while an area is still owed news or a repeat, and a
   repeat is offered only when it's due.
6. The gravest news goes first. I'm never started on:
   - an ordinary line, while an area is owed its first warning or a warning at a new high;
   - lifting or lowering a warning, while an area is owed a warning at a new high, or a first warning
     on a topic where it has had no turn; or
   - a milder line of the same kind and topic, while an area is owed a line at a new high, except
     ordinary news for an area mentioned on fewer topics.
7. A line can be delayed, but it's never shut out.
   - Repeats, corrections and other news don't shut each other out, and a warning that only changes
     doesn't shut them out.
   - Graver figures don't shut out a mild area's line or a repeat. Neither they nor first warnings
     shut out a milder urgent line or an all-clear.
   - An area whose figure keeps changing doesn't take every turn of its kind, even if I break off
     each of its lines.
   - An area whose own figure stands still gets to hear it, however its neighbours' figures change,
     so long as I read each first warning to the end. If a steady area leads three turns running on a
     topic, no neighbour spoils the third.
8. I'm told to break off only for a report that has arrived, and if I do at once, my next line is
   urgent.
9. An area's wait runs for exactly as long as what it has heard differs from what's known.
   `understated_seconds` is exactly the part of that in which the known figure was the higher.
10. Only I can say what I read, and that record is never rewritten. Only my trainer and I can see it,
    and only the trainer can see the reports ahead of time.
11. A change of source alone never causes a correction, starts no wait, and supersedes no line. In a
    drill with no `{source}` in its templates, sources make no difference to any line.

## Other rules
### Reports
- Figures are text, and are compared exactly, so "5" and "5.0" differ, in a scale as well. A report
  has to spell its place and its topic exactly too, and two sources are the same only if they're
  spelled the same.
- A null `scale`, `raised` or `lowered` is the same as none.

### Lines
- A figure that changes and changes back before its correction is offered needs none.
- A region's news may include areas that have heard the same figure already, but its correction
  includes only areas that heard the wrong one.
- An area that could share a line with either a steady area or one that has changed goes with
  whichever the line takes in first.
- Among kinds of ordinary line that have had no turn yet, corrections go first, and then reminders.
- A line keeps the source that it was first offered with, on the prompter and in the transcript. If
  it's interrupted, the next line for its areas names the latest.
- A line that's superseded on the prompter isn't shown again unless its figure comes back. If the
  announcer confirms it, it counts as heard, and a correction follows.

### Rehearsals
- A wait ends when a line is confirmed, and not when it's offered. A line that's out of date by then
  doesn't end it.
- A verdict can be sent again, but not changed. None is taken once the rehearsal has finished.
- A rehearsal can't be paused, and its time passes while the server is down. If the machine's clock is
  set back, its time may stand still for a while. If it's set forward, even to undo that, it jumps.
- Showing a running rehearsal's waits saves its time, so that's refused while the disk is full.

### Accounts and limits
- A member who is named as an announcer isn't asked first.
- A drill can't be edited, nor deleted while it has rehearsals.
- Drills and rehearsals belong to the trainer, and go with their account. A rehearsal outlasts its
  announcer's account, with a null name.
- A drill has at most 2 MB of JSON, 2,000 places in 20 levels, 20 topics, and 5,000 reports within 24
  hours. A template has at most 400 characters, and a sentence 20 names.
- A trainer has at most 100 drills and 1,000 rehearsals, and a rehearsal 5,000 lines. A member may
  have 8 requests open at once.
