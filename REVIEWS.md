# Reviews

## 2027-01-09, at 3ce23b7: no bug found

Tried on the built server:
- 400 random rehearsals, 100 at a time, with nested places, scales, sources, ties and interruptions.
  A separate checker agreed with the figure, source and template of all 8,430 lines, with when they
  were superseded, and with every wait to the millisecond. It didn't check the order within a kind.
- Odd sources and names (80 and 81 characters, other scripts, braces, look-alikes), `{source}` once
  and twice in each template, deep nesting, bad JSON, and extreme times, pages and line numbers.
- A stranger, the wrong role, repeats, opposite verdicts at once, deleted accounts, a name that's
  taken again, and the quota on rehearsals. 24,000 polls from 14 callers didn't make the clock drift.
- A kill and restart with a line open, a second server on the same data, and a running rehearsal
  saved by the first version (f1e29e0).
- 2,000 places in 20 levels, with 20 topics and 5,000 reports, played for 5,000 lines. A line took
  about 10 to 30 ms.

Not tried: a full or damaged disk, or a clock that's set back.

### For the owner to decide
Each of these was seen, and none is counted as a bug. The places and scales are TICKET.md's.
1. **A change of source alone can delay a first warning.** This is NOTES.md's open question. At 0, the
   Survey gives tsunami 10 for Hilltop and 6 for the coast. With lines of 1.2 seconds, Portsea waits
   2.4. If "a caller" repeats Portsea's 6 at 1, it gets a line of its own, last, and waits 3.6. Does
   that break "a change of source alone never causes a wait"?
2. **A rise can wait for ordinary news because of a line that nobody heard.** Hilltop's shaking is 5 at
   0. Portsea's tsunami is 1 at 0, 10 at 1 and 6 at 2. Confirm the 1 at 1.1, and break off the
   superseded 10 at 2.2. The next line is Hilltop's shaking, with no `is_urgent_waiting`, though Portsea
   has heard only 1 and 6 is coming. The unheard 10 stops 6 from being a new high, as you specified.
3. **One restless first warning stops every repeat** if the announcer keeps breaking it off, as
   README.md warns. With Portsea changing each second, Gull Bay's 2-second repeat never came in 11.
4. **A withdrawal can name someone who only repeated it.** Hilltop has heard 3. The council withdraws
   it at 1, and the police do again at 2. The line at 2.2 says "the police". The ticket asks both for
   the latest report's source and for "whoever withdrew it".
5. **A reminder has `line.is_urgent: true`,** even beside `is_urgent_waiting: true`, though README.md
   calls a reminder ordinary. The field, which README.md doesn't explain, says whether the *topic* is
   urgent. A prompter that takes it to mean "don't break off" would hold up a first warning.
6. **After 5,000 lines, `next` gives a 409 in place of any new line,** even a warning. A 24-hour drill
   with one warning repeated every 15 seconds could get there.
