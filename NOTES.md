# Notes

## Open questions
SPEC.md and the tickets don't settle these. Each has the answer that the program goes by.

- **Is a target unseen if its poll only lists it after its replacement?** Yes, since a poll's
  entries are taken in order. The `withdrew` line has `status=unseen`, and the target's `first
  carried` line follows, with `status=withdrawn`. The other choice is to look ahead in the poll.

## Rules that must always hold
1. I never see one notice twice because feeds spaced it differently, and notices that differ in
   anything else but their dates are never merged.
2. Tidying a notice's spacing trims its ends, turns each run of whitespace into one space and
   changes nothing else. Tidying it again changes nothing.
3. When a notice is replaced, I see the old issue or its successor: never both, and neither only
   after an end.
4. A notice that was withdrawn or has come off the answers never comes back, whatever late copy
   arrives, even after a restart or an upgrade, or if the clock is set back or `seconds_until_stale`
   changes. Only a later issue shows its words again.
5. A notice stays up until it ends, or a replacement on its own route withdraws it.
6. A slow or broken feed doesn't hold up the other feeds, the readers, or a notice's end.
7. The log tells me which feed first carried each notice, and which copies were dropped.
8. A restart takes back nothing that I've seen.
9. Entries that all have dates, no two the same, leave me the same notices in whatever order they
   arrive.
10. With `seconds_until_stale`, I never see a notice that has no end of its own more than a second
    after it has gone stale.
11. That setting never changes an end that an agency gave.
12. A site that never uses that setting gets the answers and the log that it would get if there were
    no such setting.
13. An end that an agency gave counts whichever copy arrives first, unless the notice has already
    come off the answers or been withdrawn.
14. However slow the disk, no answer has a notice that ended more than a second earlier.

## Other rules
- A notice is its route and its text, so the same text on two routes is two notices. A replacement
  names its target by quoting its text, in any spacing, and any feed may replace any notice.
- A notice doesn't end when its feeds stop listing it, and listing it doesn't keep it from going
  stale.
- A dated copy of an undated notice is a later issue. So the count goes by its date, even one from
  before the notice was first carried, and the notice may be stale at once.
- If one copy gives an end, and another issued at the same time gives none, the end stands,
  whichever came first, unless the notice has come off the answers by then. Only a later issue lifts
  it.
- A poll's entries are taken in order, but its copies of one issue all have the latest end among
  them. A notice that goes up and comes down within one poll was never in the answers.
- A notice that's running when its poll arrives is in the answers from then on, even if it ends
  before a slow save or a restart lets any reader see it. So a later end for that issue is too late.
- A copy whose later end puts a notice up is logged as a dropped copy, with `status=active`.
- A notice that an older version's journal hides stays down until a feed lists its later end again.
- A start goes by the new `seconds_until_stale` alone. So a notice that would have gone stale while
  the program was stopped is still up, if that start raises or removes the setting.
- Once an undated notice has gone stale, its words aren't shown again until a feed gives them a
  date. An `ends` with no `issued` doesn't keep it from going stale.
- Whitespace is Unicode's, so a no-break space counts, and a zero-width space doesn't. A route's
  name is normalized like a text, and case matters in both.
- An answer is sorted by text. An unknown route has no notices, and so has every route until the
  very first poll ends. Anyone who can reach the port may ask.
- A replacement that arrives before its target is active at once.
- If a feed carries a replacement's text without `replaces`, it's an ordinary notice, and is shown
  beside the old one until some feed links the two.
- An undated replacement withdraws every issue of its target that has arrived, even one that's dated
  after the clock because that has been set back.
- Two different replacements of one notice are both active.
- If C replaced B, and B then arrives to replace A, B stays withdrawn and A is withdrawn too.
- If B replaced A, and that same issue of A then replaces B, it's going back, and is refused: A
  can't return, and withdrawing B would leave neither. So is any withdrawn notice from which a chain
  of replacements leads to its target. The chain may use any replacement that a feed has carried,
  whether or not it withdrew anything, so long as each is dated late enough to withdraw the one
  before. An undated replacement can follow any other.
- A replacement that goes back to a notice that's withdrawn already is refused all the same, so it
  doesn't withdraw the issues that arrive afterward. Nothing is logged about that.
- Where a notice has had two replacements or has recurred, and the dates don't settle it, telling a
  late replacement from one that goes back takes a search. A poll's searches follow at most a
  million links, and as many again for targets that are withdrawn already. Once a limit is reached,
  the poll's other replacements that need a search under that limit are refused for good. So only
  the first limit can leave a target up. Some 2,000 versions of one notice, out of order in one
  poll, can be enough.
- A `replaces` that's blank, null or the notice's own text is ignored.
- An entry with no route or text, or one of the wrong type, is skipped, and the poll logs one
  warning for all of those. Unknown fields are ignored.
- A time may also have a space for its `T`, or an offset such as `+0100`. One outside the years 0 to
  9999, or whose field is given twice, is unreadable. Each poll that has unreadable times logs one
  warning. A null isn't warned of, and an entry that's left out until its time isn't logged.
- A poll fails if it takes over 10 s, has over 16 MiB, isn't a JSON object with a list of `notices`,
  or can't be saved. It's logged, changes nothing, and is tried again after the usual pause. One
  byte that isn't UTF-8, or one line break that isn't escaped, fails the whole poll. Its redirects
  count toward the 10 s.
- Some feeds are never read. A `url` with a password, a `#` or a letter such as `é` stops the start.
  Each poll fails if the `url` has `.` or `..` between slashes, or if an HTTPS feed sends no length
  and closes without TLS's `close_notify`, even though its JSON is whole.
- The clock is trusted, so one that's wrong for a moment can do lasting harm. While it's ahead,
  notices end for good, and an undated replacement is dated in the future, which blocks its target's
  real issues until then. An undated notice that's first carried while it's behind goes stale early.
- If a crash or a failing disk leaves a poll in the journal that was never shown, a restart applies
  it.
- A notice whose end comes while the disk is full or failing comes off the answers anyway, and that
  is saved as soon as the disk allows. If the program is restarted before then, *and* the clock is
  set back to before the end, rule 4 gives way, and the notice is up until its end comes again. So
  it is if the notice went stale, and that restart raises or removes `seconds_until_stale`.
- An entry that its feed also listed in its last good poll isn't logged again, except once after a
  restart, as a dropped copy. The log cuts a text off at 1,000 bytes.
- SIGTERM waits until the polls in hand are logged. After a crash, the next start logs each poll
  that was saved but may not have been logged in full. So does a feed's task that was stopped at a
  limit on memory or time, before it polls again. Those lines end in `recovered=true`, may repeat
  earlier ones, and have normalized texts. They may leave out copies of notices from earlier polls.
- The same goes for `ended` lines. A notice that ends while the program is stopped gets its line at
  the next start. One that was never up gets none, and its copies are logged with `status=ended`.
- If the log is a pipe whose reader can't keep up, rule 7 gives way. Up to 1 MB of lines wait in
  memory, where a kill loses them. More are dropped, and one line says how many.
- The log isn't synced to the disk, so a power cut can lose its last lines for good.
- If the log's file can't be written, rule 7 gives way too. The program carries on, those lines are
  lost, and no later start logs them.
- If the log is a socket, as under journald, no line has the time, which is left to whatever reads
  it.
- Readers wait while a poll's changes are saved and applied, and until the ends that are due on
  their route have been. So a stalled disk stalls them too.
- Rule 14 goes by when an answer begins to be sent. If it's too large for the connection to take at
  once, a slow save can hold up the rest of it.
- A route with about a million active notices answers 500. One that's named `.` or `..`, or has one
  of those between slashes, answers 400.
- The journal is never trimmed, since withdrawals are for good. The program won't start if the
  journal is in use or is damaged before its last record, or if there's no room to recover it after
  a crash. One that has lost its end looks like a crash during a write, so the program starts, and
  what was in the lost part is undone until a feed repeats it.
- Nothing limits the notices, and none is ever forgotten. The largest poll takes up to 840 MB. Near
  the memory's limit, polls are stopped and tried again. One that goes far past it ends the program,
  which may then need more memory to start again.
- Withdrawals from before notices had dates count as made at the first start of a version with
  dates, and the notices saved with them count as first carried then. That start has to save its
  time, so it fails on a full disk.
- A journal from the first version, which could withdraw a second replacement by going back, keeps
  those withdrawals.
- No earlier version can start on a journal in which this one has saved a poll.
