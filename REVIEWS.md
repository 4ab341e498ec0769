# Reviews

## 2027-01-07, at d8e8706
One bug was found. Everything below was seen in the built program, with real feeds and readers.

### Bug: a feed that moves on its own site is never read again
- **Input:** a feed's `url` is `http://HOST/rail.json`. That answers 301 with
  `Location: /rail-v2.json`, which has `{"notices":[{"route":"12","text":"Lift closed"}]}`.
- **The right answer:** route 12 has "Lift closed". NOTES.md says "Up to three redirects are
  followed, on the feed's own site only", and this is one redirect, to the same scheme, host and
  port.
- **What it did:** it never asks for the new address, and the route has no notices. Every poll logs
  `warn: a poll failed … a redirect that wasn't followed: "it redirects outside the Site's origin or
  path…`. So riders miss all of that agency's notices and replacements until the config is changed.
- It's the same with 302, 307 and 308, with an absolute or a relative `Location`, and from
  `/v1/notices.json` to `/v2/notices.json` or `/feeds/a.json` to `b.json`. A redirect from `/under`
  to `/under/now` was followed.

### For the owner to decide
README.md or NOTES.md allows each of these, but a rider could be hurt. The first four come with
`seconds_until_stale`.

1. **An agency's end is lost if another feed's copy comes first.** The setting is 10. Bus lists
   "Bridge closed", issued an hour ago with no end. A second later rail lists the same issue, ending
   tomorrow. It's never shown, even once the setting is removed, and nothing warns of it. If rail is
   first, it's shown. The ticket says that an agency's end stands. This is NOTES.md's first open
   question, and it can happen at a first start, or whenever a feed is added.
2. **An undated notice can only be used once.** "Signal failure" goes stale, and its feed drops it.
   When the feed lists it again for a new failure, it's logged as a dropped copy and never shown.
   Agencies that give no dates have no way to issue it again, short of rewording it.
3. **An end with no `issued` doesn't keep a notice from going stale.** "Works", with only `ends`
   tomorrow, came down after the setting's 2 s, with no warning. Without the setting it stays up.
4. **A stale notice can come back.** One went stale while the disk refused writes, and was up again
   after a kill and a start without the setting. One that went stale while the program was stopped
   was up after a start with a higher setting. This is NOTES.md's second open question.
5. **A lagging, undated feed can undo an agency's latest word.** Rail has README.md's three dated
   entries for the lift, which end with "Lift closed". Bus has only "Lift open" replacing "Lift
   closed", undated. If bus is polled first, readers see "Lift open". If rail is, "Lift closed".

These are limits that were accepted earlier, and they still behave as described:
- A feed that stamps its entries with the time of each request brought back a withdrawn notice. With
  that feed's clock 2 s ahead, its notice was never shown, and never logged.
- A journal that was cut short started, with one line in the log, and a withdrawn notice came back.
- A poll of 3,803 entries, made to use up the searches, left 100 targets up, each with a warning.
- A log pipe that wasn't read for 3 s lost 38,290 of 50,000 lines, and said so.

Two more are unlikely to matter, and aren't in NOTES.md. A route with about a million active notices
answers 500, at the limit on a request's processor time, while 700,000 were answered. A route named
`.` or `..`, or with one of those between slashes, is stored, but asking for it gives 400.

### What else was tried, and was right
- The ticket's cases 1 to 5 and 7, and turning the setting on over a journal that the version from
  before dates had written.
- 94,000 random entries on two feeds, with dates, ends, replacements and circles, against a separate
  model by the real clock. There were 61 kills and stops, each with a setting drawn afresh. All
  234,000 answers matched, and so did the `first carried` and `ended` lines.
- Feeds that are chunked, gzipped, ended by closing, cut short or too large. A byte order mark, half
  a surrogate pair, deep nesting, repeated keys, control characters, and odd spaces, routes and
  times.
- 16 MiB polls of five shapes, with a restart after each. 300 feeds that hang beside a good one.
  Going stale during a large poll, and with up to 64 readers of a large route.
- A disk that refuses writes and recovers, a data folder that's replaced while in use, and a second
  copy of the program that reaches it through a link.

Not tried: feeds over HTTPS, a power cut, setting the clock back, and running out of memory.
