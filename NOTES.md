# Notes

## Open questions
SPEC.md is a short brief, so these were decided here. The owner may want them otherwise.
- **How are the three demands balanced?** An urgent instruction that's new, changed or withdrawn
  always goes first. After those, corrections, repeats and other news take turns. So urgent reports
  that keep changing faster than they can be read do hold up everything else.
- **What if a figure is superseded while its line is on the prompter?** The line isn't shown again,
  but the announcer may already have read it, so they still have to say whether they did. If they
  confirm it, it counts as heard, and a correction follows.
- **What if a line is interrupted after its figure was said?** It counts as wholly unheard, as
  SPEC.md says, so that figure gets no correction.
- **May a correction say the superseded figure?** Yes, and it has to, as the thing that was wrong.

## Rules that must always hold
1. I'm never offered a figure that a later report has replaced or withdrawn, or one that hasn't been
   reported yet.
2. If listeners heard a figure that has since changed, I'm given a correction that names it. It's
   never replaced silently.
3. A region is named only when the sentence is true of every area in it.
4. A line that was interrupted counts as unheard.
5. A new urgent instruction never waits behind other news, and I'm never told that there's nothing
   to say while an area is still owed news or a repeat.
6. An area's wait runs for exactly as long as what it has heard differs from what's known.
7. Only I can say what I read, and that record is never rewritten. Only my trainer and I can see it,
   and only the trainer can see the reports ahead of time.

## Other rules
