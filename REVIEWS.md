# Reviews

## 2027-01-09, at 3ce23b7: no bug found

Tried on the built server:
- 400 random rehearsals, 100 at a time, with nested places, scales, sources, ties and interruptions.
  A separate checker agreed with the figure, source and template of all 8,430 lines, with when they
  were superseded, and with every wait to the millisecond. It didn't check the order within a kind.
- Odd sources and names (80 and 81 characters, other scripts, braces, look-alikes), `{source}` once
  and twice in each template, deep nesting, bad JSON, and extreme times, pages and line numbers.
- A stranger, the wrong role, repeats, opposite verdicts at once, deleted accounts, a name that's
  taken again, and the quota on rehearsals. 24,000 polls from 14 callers didn't make the clock drift.
- A kill and restart with a line open, a second server on the same data, and a running rehearsal
  saved by the first version (f1e29e0).
- 2,000 places in 20 levels, with 20 topics and 5,000 reports, played for 5,000 lines. A line took
  about 10 to 30 ms.

Not tried: a full or damaged disk, or a clock that's set back.

### For the owner to decide
Each of these was seen, and none is counted as a bug. The places and scales are TICKET.md's.
1. **A change of source alone can delay a first warning.** This is NOTES.md's open question. At 0, the
   Survey gives tsunami 10 for Hilltop and 6 for the coast. With lines of 1.2 seconds, Portsea waits
   2.4. If "a caller" repeats Portsea's 6 at 1, it gets a line of its own, last, and waits 3.6. Does
   that break "a change of source alone never causes a wait"?
2. **A rise can wait for ordinary news because of a line that nobody heard.** Hilltop's shaking is 5 at
   0. Portsea's tsunami is 1 at 0, 10 at 1 and 6 at 2. Confirm the 1 at 1.1, and break off the
   superseded 10 at 2.2. The next line is Hilltop's shaking, with no `is_urgent_waiting`, though Portsea
   has heard only 1 and 6 is coming. The unheard 10 stops 6 from being a new high, as you specified.
3. **One restless first warning stops every repeat** if the announcer keeps breaking it off, as
   README.md warns. With Portsea changing each second, Gull Bay's 2-second repeat never came in 11.
4. **A withdrawal can name someone who only repeated it.** Hilltop has heard 3. The council withdraws
   it at 1, and the police do again at 2. The line at 2.2 says "the police". The ticket asks both for
   the latest report's source and for "whoever withdrew it".
5. **A reminder has `line.is_urgent: true`,** even beside `is_urgent_waiting: true`, though README.md
   calls a reminder ordinary. The field, which README.md doesn't explain, says whether the *topic* is
   urgent. A prompter that takes it to mean "don't break off" would hold up a first warning.
6. **After 5,000 lines, `next` gives a 409 in place of any new line,** even a warning. A 24-hour drill
   with one warning repeated every 15 seconds could get there.

## 2027-01-09, at 1a4e4ce: no bug found

This one looked where the review above didn't. Tried on the built server, except for the clock:
- **The order within a kind.** A separate model of README.md's "How a line is chosen" predicted the
  exact words of all 20,399 lines of 600 random rehearsals, and every `nothing` and
  `is_urgent_waiting`. 2,990 of those lines were interrupted.
- **Upgrades.** 60 running rehearsals each from before scales (ba8cdff) and before sources (0541187)
  were killed and carried on under this version. The model agreed throughout, and their drills came
  back unchanged.
- **A full disk,** imitated by a limit on file size. The confirmation that didn't fit got a 507, and
  the 80 before it were there after a restart.
- **Damaged data:** files removed, cut short, or with a bit flipped. The server either had every
  confirmation or refused to start, but for one case. A journal that's cut short after a kill opens
  without what was cut, and only the log says so. That's the store library's way.
- **A clock that's set back** by 5, 59 or 61 seconds or an hour, with and without a restart, in a
  simulation. No superseded figure came back, and time stood still for a minute at most.
- **The limits.** 5,000 lines that each cover about 2,000 areas, while 5,000 reports arrived over two
  to four minutes: the slowest took 0.25 seconds. 100 drills of 1.7 MB with 1,000 rehearsals took
  450 MB of memory, and survived a kill. Deleting their trainer removed the rehearsals.
- Misspelled and repeated JSON fields, sending back a fetched drill, paging while rehearsals are
  deleted, another member's cursor, a reused idempotency key, and README.md's example.

Not tried: a real power cut or a really full disk, or a rehearsal of more than six minutes.

### For the owner to decide
Each of these was seen, and none is counted as a bug. The first four follow from rules in README.md or
NOTES.md. Each line takes 1.1 seconds. The places and scales are TICKET.md's unless a case gives others.
1. **Neighbours that change one after another can keep every warning off the air.** The coast is Gull
   Bay and Towns 1 to 20, and its tsunami is 6 at 0. Town *n* becomes 3 at second *n*. Break off each
   superseded line. The first 19 lines are all superseded, since each puts Gull Bay with towns that
   haven't changed *yet*. Gull Bay's 6 never changes, but it waits 22 seconds, and nobody hears a
   warning sooner. Should an area that has lost two or three tries get a line of its own?
2. **A first warning can wait behind all-clears.** Add an urgent topic, fire, with no scale. Gull Bay,
   Cape Wren and Hilltop have heard different figures for it, and all are withdrawn at 4. Portsea's
   tsunami is 10 at 5. The lines at 5.1 and 6.2 lift fire warnings, and Portsea's comes at 7.3.
   `is_urgent_waiting` stays false, since a withdrawal is urgent too. Should first warnings go ahead?
3. **A second source that confirms a warning can send it to the back,** even with no `{source}` in any
   template. With no scale, tsunami at 0 is A for Hilltop, B for Portsea from "a caller", C for Gull
   Bay and D for Cape Wren. Portsea is second, and waits 2.2 seconds. If the Survey repeats its B at 1,
   it's last, and waits 4.4. NOTES.md gives that rule for ties, but the ticket calls a repeat "no
   change", and README.md names only a split line as a way for a new source to lengthen a wait.
4. **The worst-hit area can get its first warning last.** Tsunami at 0 is 10 for Portsea, 3 for Gull
   Bay and 1 for Hilltop, and Portsea is 6 at 1. Break off the superseded 10. Gull Bay's 3 and
   Hilltop's 1 then go ahead of Portsea's 6, though it has heard nothing. As in case 2 of the review
   above, an unheard line stops 6 from being a new high.
5. **A line that's open at the finish never shows its words.** Ask for a line, finish, and fetch the
   transcript. Its `text` is null for good, so the debrief can't show what was on the prompter.
6. **A name with an invisible direction mark is refused, with a puzzling message.** "חיפה" with U+200F
   before it, as pasted text may have, gets "must be one line of 1 to 80 characters". Yet a name that's
   only a zero-width space (U+200B) is accepted.
