# Notes

## Open questions
SPEC.md doesn't settle these. Each has the answer that the program goes by.

- **Is the same text on two routes one notice?** No. A notice is its route and its text, so that
  replacing "Service suspended" on one route doesn't take it off another. A feed lists a notice
  once for each route that it affects.
- **How does a replacement name its target?** By quoting its text, in any spacing, since one
  agency's ids mean nothing in another's feed. So any feed may replace any notice.
- **What if a replacement goes back to a withdrawn text?** If B replaced A, and A then replaces B,
  the spec's rules collide: A can't return, and withdrawing B would leave neither active. That
  replacement is refused, and B stays. The agency has to reword it. The same goes whenever a chain
  of replacements leads from the withdrawn text to the target, even if A has other replacements too.
  The chain may use any replacement that a feed has carried, whether or not it withdrew anything.
- **What if a replacement has itself been replaced by the time it arrives?** If C replaced B, and B
  then arrives to replace A, B stays withdrawn and A is withdrawn too. Readers see C.
- **What if the log is a pipe whose reader can't keep up?** Waiting for it would hold up the readers
  and the feeds, so rule 7 gives way. Up to 1 MB of lines wait in memory, where a kill loses them.
  More are dropped, and one line says how many. A file has no such limit.
- **Does a notice end when its feeds stop listing it?** No, only a replacement withdraws it. And
  once withdrawn, the same words can't be used on that route again, even months later.
- **What if an agency reuses withdrawn words for a new disruption?** It looks like a late copy. Say
  "Lift open" replaced "Lift closed", and months later "Lift closed" replaces "Lift works planned".
  Readers then see only "Lift open". Telling the two apart would take a date or an id in the feeds.
- **What if it takes too long to tell a late replacement from one that goes back?** Where a notice
  has had two replacements, that takes a search, and a poll's searches follow at most a million
  links. After that, the poll's other replacements that need a search are refused for good, and
  logged as going back, so their targets stay up. Some 2,000 versions of one notice, out of order in
  one poll, can be enough. With no limit, such a feed could hold up the readers.
- **What if the notices outgrow the memory?** Nothing limits them, and none is ever forgotten. The
  largest poll takes about 500 MB. Near the limit, polls are stopped and tried again. One that goes
  far past it ends the program, which may then need more memory to start again.
- **What if the journal has lost its end,** as in a backup that was cut short? That looks like a
  crash during a write, so the program starts, and the withdrawals in the lost part are undone until
  a feed repeats them. Refusing would take a second record of the journal's length.

## Rules that must always hold
1. I never see one notice twice because feeds spaced it differently, and notices that differ in
   anything else are never merged.
2. Tidying a notice's spacing trims its ends, turns each run of whitespace into one space and
   changes nothing else. Tidying it again changes nothing.
3. When a notice is replaced, I see the old one or the new one: never both, and never neither.
4. A withdrawn notice never comes back, whatever a feed sends later, and even after a restart.
5. A notice stays up until a replacement on its own route withdraws it.
6. A slow or broken feed doesn't hold up the other feeds, or the readers.
7. The log tells me which feed first carried each notice, and which copies were dropped.
8. A restart takes back nothing that I've seen.

## Other rules
- Whitespace is Unicode's, so a no-break space counts, and a zero-width space doesn't. A route's
  name is normalized like a text, and case matters in both.
- An answer is sorted by text. An unknown route has no notices, and so has every route until the
  very first poll ends. Anyone who can reach the port may ask.
- A replacement that arrives before its target is active at once, and the target never will be.
- If a feed carries a replacement's text without `replaces`, it's an ordinary notice, and is shown
  beside the old one until some feed links the two.
- Two different replacements of one notice are both active.
- A `replaces` that's blank, null or the notice's own text is ignored.
- An entry with no route or text, or one of the wrong type, is skipped, and the poll logs one
  warning for all of those. Unknown fields are ignored.
- A poll fails if it takes over 10 s, has over 16 MiB, isn't a JSON object with a list of `notices`,
  or can't be saved. It's logged, changes nothing, and is tried again after the usual pause. Up to
  three redirects are followed, on the feed's own site only. One byte that isn't UTF-8, or one line
  break that isn't escaped, fails the whole poll.
- If a crash or a failing disk leaves a poll in the journal that was never shown, a restart applies
  it.
- An entry that its feed also listed in its last good poll isn't logged again, except once after a
  restart, as a dropped copy. The log cuts a text off at 1,000 bytes.
- SIGTERM waits until the polls in hand are logged. After a crash, the next start logs each poll
  that was saved but may not have been logged in full. So does a feed's task that was stopped at a
  limit on memory or time, before it polls again. Those lines end in `recovered=true`, may repeat
  earlier ones, and have normalized texts. They may leave out copies of notices from earlier polls.
- The log isn't synced to the disk, so a power cut can lose its last lines for good.
- Readers wait while a poll's changes are saved and applied, so a stalled disk stalls them too.
- The journal is never trimmed, since withdrawals are for good. The program won't start if the
  journal is in use or is damaged before its last record, or if there's no room to recover it after
  a crash.
- A journal from the first version, which could withdraw a second replacement by going back, keeps
  those withdrawals. That version can't start on a journal that this one has written to.
