# Reviews

## 2027-01-07, at d8e8706
One bug was found. Everything below was seen in the built program, with real feeds and readers.

### Bug: a feed that moves on its own site is never read again
- **Input:** a feed's `url` is `http://HOST/rail.json`. That answers 301 with
  `Location: /rail-v2.json`, which has `{"notices":[{"route":"12","text":"Lift closed"}]}`.
- **The right answer:** route 12 has "Lift closed". NOTES.md says "Up to three redirects are
  followed, on the feed's own site only", and this is one redirect, to the same scheme, host and
  port.
- **What it did:** it never asks for the new address, and the route has no notices. Every poll logs
  `warn: a poll failed … a redirect that wasn't followed: "it redirects outside the Site's origin or
  path…`. So riders miss all of that agency's notices and replacements until the config is changed.
- It's the same with 302, 307 and 308, with an absolute or a relative `Location`, and from
  `/v1/notices.json` to `/v2/notices.json` or `/feeds/a.json` to `b.json`. A redirect from `/under`
  to `/under/now` was followed.

### For the owner to decide
README.md or NOTES.md allows each of these, but a rider could be hurt. The first four come with
`seconds_until_stale`.

1. **An agency's end is lost if another feed's copy comes first.** The setting is 10. Bus lists
   "Bridge closed", issued an hour ago with no end. A second later rail lists the same issue, ending
   tomorrow. It's never shown, even once the setting is removed, and nothing warns of it. If rail is
   first, it's shown. The ticket says that an agency's end stands. This is NOTES.md's first open
   question, and it can happen at a first start, or whenever a feed is added.
2. **An undated notice can only be used once.** "Signal failure" goes stale, and its feed drops it.
   When the feed lists it again for a new failure, it's logged as a dropped copy and never shown.
   Agencies that give no dates have no way to issue it again, short of rewording it.
3. **An end with no `issued` doesn't keep a notice from going stale.** "Works", with only `ends`
   tomorrow, came down after the setting's 2 s, with no warning. Without the setting it stays up.
4. **A stale notice can come back.** One went stale while the disk refused writes, and was up again
   after a kill and a start without the setting. One that went stale while the program was stopped
   was up after a start with a higher setting. This is NOTES.md's second open question.
5. **A lagging, undated feed can undo an agency's latest word.** Rail has README.md's three dated
   entries for the lift, which end with "Lift closed". Bus has only "Lift open" replacing "Lift
   closed", undated. If bus is polled first, readers see "Lift open". If rail is, "Lift closed".

These are limits that were accepted earlier, and they still behave as described:
- A feed that stamps its entries with the time of each request brought back a withdrawn notice. With
  that feed's clock 2 s ahead, its notice was never shown, and never logged.
- A journal that was cut short started, with one line in the log, and a withdrawn notice came back.
- A poll of 3,803 entries, made to use up the searches, left 100 targets up, each with a warning.
- A log pipe that wasn't read for 3 s lost 38,290 of 50,000 lines, and said so.

Two more are unlikely to matter, and aren't in NOTES.md. A route with about a million active notices
answers 500, at the limit on a request's processor time, while 700,000 were answered. A route named
`.` or `..`, or with one of those between slashes, is stored, but asking for it gives 400.

### What else was tried, and was right
- The ticket's cases 1 to 5 and 7, and turning the setting on over a journal that the version from
  before dates had written.
- 94,000 random entries on two feeds, with dates, ends, replacements and circles, against a separate
  model by the real clock. There were 61 kills and stops, each with a setting drawn afresh. All
  234,000 answers matched, and so did the `first carried` and `ended` lines.
- Feeds that are chunked, gzipped, ended by closing, cut short or too large. A byte order mark, half
  a surrogate pair, deep nesting, repeated keys, control characters, and odd spaces, routes and
  times.
- 16 MiB polls of five shapes, with a restart after each. 300 feeds that hang beside a good one.
  Going stale during a large poll, and with up to 64 readers of a large route.
- A disk that refuses writes and recovers, a data folder that's replaced while in use, and a second
  copy of the program that reaches it through a link.

Not tried: feeds over HTTPS, a power cut, setting the clock back, and running out of memory.

## 2027-01-07, a second look, at 1601743
One more bug was found, and it takes a stalled disk. The code is the same as above, so that bug is
still open. Everything below was seen in the built program.

### Bug: after one slow save, readers are shown notices that ended seconds ago
- **Input:** no data, and one feed, polled every second, that lists "Diverted" on route 12, issued a
  second ago and ending in 2 s. The disk takes 6 s over the journal's second sync, which succeeds. A
  reader connects and asks 3 s after the end. To stall that sync, run the program under
  `strace -f -e trace=fdatasync -e inject=fdatasync:delay_exit=6000000:when=2`.
- **The right answer:** `{"notices":[]}`, however long the reader has to wait for it. README.md says
  that a notice is off the answers within a second of its end, even with the disk failing. NOTES.md
  lets a stalled disk hold readers up, but not give them an ended notice.
- **What it did:** it answered `{"notices":["Diverted"]}`, 4 s after the end, in 8 runs of 8. The
  next answer was right. Stalling the first sync instead gave the right answer.
- It's the same for an undated notice with `seconds_until_stale` 2 and `when=3`, against the ticket's
  must-hold 1. It also happened with no new poll, when the stall came just after another notice had
  gone stale. Then all 12 readers who asked during it were shown the notice 5 s late.

### For the owner to decide
1. **Of two periods with the same words, the second can be lost.** One poll lists "No weekend
   trains" twice with the same `issued`, ending yesterday and then ending in five days. It's never
   shown, even once the feed drops the first, and nothing warns of it. In the other order it's shown.
   NOTES.md says so, and it doesn't take `seconds_until_stale`.
2. **A clock that's wrong for a moment does lasting harm.** It ran a day ahead for 2 s. A notice
   with an hour left ended for good. An undated "Lift open" that arrived then was dated tomorrow, so
   a newly issued "Lift closed" was refused, and readers still saw "Lift open". Likewise, with the
   setting, a notice first carried while the clock was an hour behind went stale once it was right.
3. **The log says `withdrew` when a replacement misquotes its target.** "Café stop closed" was quoted
   with `e` and a combining accent. Both notices stayed up, as rule 1 asks, but the log reads as if
   the old one came down.
4. **A dated copy can take an undated notice down at once.** The setting is 600, and "Lift closed" is
   up. A copy issued an hour ago ended it, a second after it was first carried.
5. **One feed can stop the whole site if memory is short.** With `STET_MEMORY` at 128M or 160M, one
   poll of 200,000 entries ended the program, which wouldn't start again with that limit. At 64M,
   a feed that kept growing also left a small one with 34 polls in 100 s. README.md doesn't say how
   much memory to give it.
6. **Some feeds are never read, and NOTES.md doesn't say so.** One is an HTTPS feed that sends no
   length and closes without TLS's `close_notify`, though its JSON is whole. Each poll logs a warning.
   A `url` with a password, a `#` or an `é` stops the start, as not "an http or https URL".
7. **If the log's file can't be written, its lines are lost for good.** With the log on /dev/full,
   notices were shown, and the next start didn't log their `first carried` lines. NOTES.md's
   exceptions to rule 7 are only a slow pipe and a power cut.

### What else was tried, and was right
- HTTPS feeds: TLS 1.2 and 1.3, a 15 MB poll, untrusted and misnamed certificates, 100 stalled
  handshakes, 300 hanging feeds on a good one's host, and killing the TLS helper.
- Feed addresses with queries, escapes and IPv6. Early hints, odd headers, gzip in two parts, 429,
  and kept connections that the feed closes. Huge, fractional and misspelled settings.
- The program's clock set back an hour, with a kill and a restart, and the program paused for 6 s.
- Memory limits from 40M to 512M. While the program ran, ends came on time. No poll was half applied
  or lost its credits.
- 60 kills and stops during a start, and journals with torn, zeroed or garbage ends. A poll's record
  is synced as soon as it's written.
- A poll of 607,975 routes, which took 739 MB. 24,000 polls of 200 feeds, with no growth in memory
  or the journal. Logging 100,000 notices under 64 busy readers, and texts that look like log fields.

Not tried: a real power cut, a proxy, and feeds whose names are slow to resolve.
