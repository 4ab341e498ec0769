# Notes

## Rules that must always hold
1. I never see one notice twice because feeds spaced it differently, and notices that differ in
   anything else but their dates are never merged.
2. Tidying a notice's spacing trims its ends, turns each run of whitespace into one space and
   changes nothing else. Tidying it again changes nothing.
3. When a notice is replaced, I see the old issue or its successor: never both, and neither only
   after an end.
4. A notice that was withdrawn or has come off the answers never comes back, whatever late copy
   arrives, even after a restart or an upgrade, or if the clock is set back or `seconds_until_stale`
   changes. Only a later issue shows its words again.
5. A notice stays up until it ends, or a replacement on its own route withdraws it.
6. A slow or broken feed doesn't hold up the other feeds, the readers, or a notice's end.
7. The log tells me which feed first carried each notice, and which copies were dropped.
8. A restart takes back nothing that I've seen.
9. Entries that all have dates, no two the same, leave me the same notices in whatever order they
   arrive.
10. However slow the disk, I never see a notice more than a second after it has ended or gone stale.
11. `seconds_until_stale` never changes an end that an agency gave, and that end counts whichever
    copy arrives first, unless the notice has already come off the answers or been withdrawn.

## Other rules
SPEC.md and README.md give the main rules. These are the rest, and the program's limits.

### Notices and answers
- A notice is its route and its text, so the same text on two routes is two notices. A route's name
  is normalized like a text.
- Whitespace is Unicode's, so a no-break space counts, and a zero-width space doesn't. Case matters,
  and so does the way that a letter is encoded: `é` isn't `e` with a combining accent.
- Readers wait while a poll's changes are saved and applied, and until the ends that are due on
  their route have been. So a stalled disk stalls them too.
- Rule 10 goes by when an answer begins to be sent. If it's too large for the connection to take at
  once, a slow save can hold up the rest of it.
- A route with about a million active notices answers 500, though 700,000 have been answered. One
  that's named `.` or `..`, or has one of those between slashes, answers 400.

### Reading a feed
- A poll fails if it takes over 10 s with its redirects, has over 16 MiB, isn't a JSON object with a
  list of `notices`, or can't be saved. It's logged, changes nothing, and is tried again after the
  usual pause. One byte that isn't UTF-8, or one unescaped line break, fails the whole poll.
- An entry with no route or text, or one of the wrong type, is skipped, and the poll logs one
  warning for all of those. Unknown fields are ignored, and so is a `replaces` that's blank, null or
  the notice's own text.
- A time may also have a space for its `T`, or an offset such as `+0100`. One outside the years 0 to
  9999, or whose field is given twice, is unreadable. Each poll that has unreadable times logs one
  warning. A null isn't warned of.
- Some feeds are never read. A `url` with a password, a `#` or a letter such as `é` stops the start.
  Each poll fails if the `url` has `.` or `..` between slashes, or if an HTTPS feed sends no length
  and closes without TLS's `close_notify`, even though its JSON is whole.

### Replacements
- A replacement that arrives before its target is active at once. If its text is carried without
  `replaces`, it's an ordinary notice, and is shown beside the old one until a feed links the two.
- Two different replacements of one notice are both active.
- If C replaced B, and B then arrives to replace A, B stays withdrawn and A is withdrawn too.
- An undated replacement withdraws every issue of its target that has arrived, even one that's dated
  after the clock because that has been set back. So a lagging feed with no dates can undo an
  agency's latest word, if it's the first to carry a replacement.
- If B replaced A, and that same issue of A then replaces B, it's going back, and is refused: A
  can't return, and withdrawing B would leave neither. So is any withdrawn notice from which a chain
  of replacements leads to its target. The chain may use any replacement that a feed has carried,
  whether or not it withdrew anything, so long as each is dated late enough to withdraw the one
  before. An undated replacement can follow any other.
- Going back is logged as a warning, unless the target is withdrawn already. It's refused then too,
  so it doesn't withdraw the issues that arrive afterward.
- Where a notice has had two replacements or has recurred, and the dates don't settle it, telling a
  late replacement from one that goes back takes a search. A poll's searches follow at most a
  million links, and as many again for targets that are withdrawn already. Once a limit is reached,
  the poll's other replacements that need a search under that limit are refused for good. So only
  the first limit can leave a target up. Some 2,000 versions of one notice, out of order in one
  poll, can be enough.

### Dates, ends and going stale
- A poll's entries are taken in order, but its copies of one issue all have the latest end among
  them. A copy that gives no end doesn't lift one that another copy of that issue gave.
- A notice that goes up and comes down within one poll was never in the answers. One that's running
  when its poll arrives is in them from then on, even if it ends before a slow save or a restart
  lets any reader see it. So a later end for that issue is too late.
- A dated copy of an undated notice is a later issue. So it goes stale by that date, even one from
  before the notice was first carried, and may be stale at once.
- An `ends` with no `issued` doesn't keep a notice from going stale. Once an undated notice has, its
  words aren't shown again until a feed gives them a date.
- A start goes by the new `seconds_until_stale` alone. So a notice that would have gone stale while
  the program was stopped is still up, if that start raises or removes the setting.
- The clock is trusted, so one that's wrong for a moment can do lasting harm. While it's ahead,
  notices end for good, and an undated replacement is dated in the future, which blocks its target's
  real issues until then. An undated notice that's first carried while it's behind goes stale early.
- An entry that's left out until its time isn't logged. So if a feed stamps its entries with the
  time of each request, and its clock is 2 s ahead, they're never shown, and nothing says so.

### The log
- An entry that its feed also listed in its last good poll isn't logged again, except once after a
  restart, as a dropped copy. The log cuts a text off at 1,000 bytes.
- A target is unseen even if its replacement's own poll lists it further on. The `withdrew` line has
  `status=unseen`, and the target's `first carried` line follows, with `status=withdrawn`.
- A notice that ends while the program is stopped gets its `ended` line at the next start. One that
  was never up gets none, and its copies are logged with `status=ended`. A copy whose later end puts
  it up is logged as a dropped copy, with `status=active`.
- SIGTERM waits until the polls and ends in hand are logged. After a crash, the next start logs
  those that were saved but may not have been logged in full. So does a task that was stopped at a
  limit on memory or time, before it goes on. Those lines end in `recovered=true`, may repeat
  earlier ones, and have normalized texts. They may leave out copies of notices from earlier polls.
- Rule 7 gives way if the log can't take its lines:
  - If it's a pipe whose reader can't keep up, up to 1 MB of lines wait in memory, where a kill
    loses them. More are dropped, and one line says how many.
  - If its file can't be written, the program carries on, and no later start logs the lost lines.
  - It isn't synced to the disk, so a power cut can lose its last lines for good.
- If the log is a socket, as under journald, no line has the time, which is left to whatever reads
  it.

### The journal and memory
- The journal is never trimmed, since withdrawals are for good. The program won't start if the
  journal is in use or is damaged before its last record, or if there's no room to recover it after
  a crash. One that has lost its end looks like a crash during a write, so the program starts, and
  what was in the lost part is undone until a feed repeats it.
- If a crash or a failing disk leaves a poll in the journal that was never shown, a restart applies
  it.
- A notice whose end comes while the disk is full or failing comes off the answers anyway, and that
  is saved as soon as the disk allows. If the program is restarted before then, *and* the clock is
  set back to before the end, rule 4 gives way, and the notice is up until its end comes again. So
  it is if the notice went stale, and that restart raises or removes `seconds_until_stale`.
- Rule 6 gives way if memory is short. Near its limit, polls are stopped and tried again, and one
  feed that keeps growing delays the others' polls. A poll that goes far past the limit ends the
  program, which may then need more memory to start again. One of 200,000 entries did that with
  `STET_MEMORY` at 160M.

### Data from earlier versions
- A journal from the first version, which could withdraw a second replacement by going back, keeps
  those withdrawals.
- Withdrawals from before notices had dates count as made at the first start of a version with
  dates, and the notices saved with them count as first carried then. That start has to save its
  time, so it fails on a full disk.
- Some versions ignored a later end for an issue that had ended or was stale when it arrived. Such a
  notice in their journals stays down until a feed lists its later end again. None of them can start
  on a journal in which this version has saved a poll.
