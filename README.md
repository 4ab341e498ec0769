# Notice reconciler

Polls several agencies' feeds of service-disruption notices at once, keeps one copy of notices that
differ only in spacing, applies replacements and ends, and tells readers over HTTP which notices are
active for a route. NOTES.md has its finer rules and its limits.

## Running it
Build it with `stet build`. Then, to try it on the two feeds in example/:

    python3 -m http.server 9000 --bind 127.0.0.1 --directory example &
    tmp/main example/config.json &
    sleep 3
    curl http://127.0.0.1:8080/routes/12/notices

That prints `{"notices":["Buses replace trains after 22:00.","The lift at Quay Street is open again."]}`.

The config lists each feed's `name` and `url`, and may set `seconds_between_polls`, which is 30 by
default, and `seconds_until_stale` (see below). A feed is JSON, in which a replacement quotes the
text of the notice that it withdraws:

    {"notices": [{"route": "12", "text": "Lift open", "replaces": "Lift closed"}]}

Any feed may replace any notice on the same route, and may quote it in any spacing. A notice stays
up when its feeds stop listing it.

An answer is sorted by text. An unknown route has no notices, and so has every route until the very
first poll ends. Anyone who can reach the port may ask.

Nothing limits the notices, and none is ever forgotten. The largest poll takes up to 840 MB.

Each poll begins at the feed's `url`, and follows up to three redirects, to any path with the same
scheme, host and port. A fourth fails the poll, and so does one to anywhere else, which isn't asked.

It listens at HOST and PORT (127.0.0.1 and 8080), keeps its journal in the folder DATA (data), and
stops at SIGTERM. The log goes to standard error. Send that to a file, since a pipe that's read too
slowly loses lines. Each line about a notice begins with the time at which it's logged, such as
`2027-01-07T16:28:50.348Z`, and goes on like these:

    info: first carried text="Lift closed" status=active feed="rail" route="12"
    info: dropped a copy text="Lift  closed" status=active first_feed="rail" feed="bus" route="12"
    info: withdrew text="Lift closed" replacement="Lift open" feed="bus" route="12"
    info: ended text="Diverted" route="12"

A `withdrew` line also has `status=unseen` if no feed has yet carried the quoted words on that
route. Look for those, since a replacement that misquotes its target leaves it up.

## Dates
An entry may say when the agency `issued` it, and when it `ends`. Here the lift fails twice, so
readers see "Lift closed" again, and they see "Diverted" until 18:00:

    {"notices": [
      {"route": "12", "text": "Lift closed", "issued": "2026-03-01T08:00:00Z"},
      {"route": "12", "text": "Lift open", "replaces": "Lift closed", "issued": "2026-03-01T09:00:00Z"},
      {"route": "12", "text": "Lift closed", "replaces": "Lift open", "issued": "2026-03-01T10:00:00Z"},
      {"route": "12", "text": "Diverted", "issued": "2026-03-01T09:00:00+01:00",
       "ends": "2026-03-01T18:00:00+01:00"}
    ]}

- Times are RFC 3339, compared as instants, with fractions of a second dropped. A null or unreadable
  time is ignored, as is `ends` without `issued`. An entry that's issued later than the program's
  clock is left out until a poll lists it at or after that time.
- A notice's date is the latest `issued` among its copies, and undated is older than any date. Words
  that were withdrawn or have ended go up again, as a new notice, if they're issued later than all
  their earlier copies and withdrawals.
- A replacement withdraws its target's issues up to and including its own date, even those that
  arrive afterward. An undated one counts as dated when it first arrives, and withdraws nothing more
  if any feed has carried it before.
- The copy with the latest `issued` sets the end, or lifts it by giving none. So an agency extends,
  shortens or cancels a notice by issuing it again.
- Between copies issued at the same time, the latest end wins in any order, even if an earlier copy
  had ended or was stale when it arrived. It's only too late if the notice has been withdrawn, or
  has come off the answers under that issue: it ended or went stale there, or the poll that brought
  that issue took it off.
- A notice is off the answers within a second of its end, however slow the disk is. A replacement
  doesn't inherit its target's end, and its own end doesn't bring the target back.

**The limit:** a feed that stamps a copy with a time of its own is taken to have issued it again. So
it can bring back a withdrawn or ended notice, or lift an end. If it does that at every poll, the
journal grows at every poll too.

## Stale notices
Some agencies never give an end. With this in the config, their notices come down after a week:

    "seconds_until_stale": 604800

It's a whole number of at least 1, and any other value stops the start with status 2. Without it,
nothing goes stale.

- A notice with no end of its own ends that many seconds after its date. An undated one counts from
  the second in which any feed first carried it, and one that was saved before notices had dates,
  from the first start of a version that has them.
- Repeats and other feeds' copies don't restart the count. A later issue counts from its own date.
- An end that an agency gave stands, whether it's sooner or later. But if that issue is up, the end
  has to arrive before it goes stale.
- A replacement has its own count. One that's stale when it arrives isn't shown, but still
  withdraws its target.
- It's an end like any other: the notice is off the answers within a second, the log says `ended`,
  and only a later issue shows its words again.
- The setting is read at each start, and also applies to the notices that are already up. Those that
  it makes overdue are in no answer. Raising or removing it keeps notices up for longer, but brings
  back none that has ended, so a value that's too low can't be undone.

## What's proved
Spacing:
- Normalizing trims both ends, turns each run of whitespace into one space, and changes no other
  character. Doing it twice is the same as doing it once.
- A notice's route and text are normalized, and a route's answer has each of its active texts
  exactly once.

Entries:
- An entry puts its notice up, unless it's a late copy of one that was withdrawn or has come off the
  answers, or its issue has ended or is stale. It sets the notice's date, its end and its count
  toward going stale by the rules above. It changes no other notice but the one that it replaces.
- A feed's repeat changes nothing. The first feed to carry a notice keeps the credit, until its
  words come down and are issued again.
- While the program runs, a notice that was withdrawn or has come off the answers never becomes
  active again, whatever the clock says. Only a later issue shows its words.

Replacements:
- A replacement goes up and withdraws its target in one step. The two are only active together if
  the target was issued later than the entry that replaced it, or the replacement was withdrawn and
  then issued again.
- Readers then see the replacement or a later version of it, unless that has ended or gone stale.
- A withdrawn notice can't withdraw a later version of itself. It does withdraw any other target,
  unless the poll has reached its limit on the searches that tell the two apart (see NOTES.md).
  Searches for targets that are withdrawn already have their own limit, so they never leave another
  up. That ordinary polls stay under the limits is only tested.

Ends:
- Each look at the clock takes down exactly the notices whose ends have come, and those with no end
  of their own that are stale. Without `seconds_until_stale`, none is stale.
- A reader's list has no notice that had ended or gone stale when the clock was last read for it.
  That it's sent straight afterward, and that a reader's wait comes to an end, is only tested.
- If a poll gives a notice's latest issue an end that's still to come, the notice is then up, with
  that end or a later one, in whatever order the copies came. The exceptions are an issue that has
  been withdrawn or had come off the answers, and one whose end had passed before the clock was set
  back. A notice only counts as having come off if it was up between polls.
- While a notice is up, that setting doesn't change an end that an agency gave it. But an end that
  arrives after the issue has gone stale in the answers is too late.
- A start applies the setting to every notice that's up, and changes no notice's date, end or count.

Saving:
- Whatever a poll changes is saved before readers can see it. Only polls and ends change what they
  see.
- Replaying a saved poll on the same notices, with the same setting, does exactly what the poll did,
  given enough memory. That a restart replays all of the polls, ends and changes of the setting, in
  order, is only tested. So is replaying the polls that earlier versions saved.

These proofs start from a poll's entries and a time, and stop at a route's list of texts and the
journal's records. They don't cover fetching or reading a feed, reading the config or the clock,
readers who ask during a poll, writing a reply, or the log.

## What's only tested
- That concurrent readers' answers match some order of whole polls, by a simple model.
- That the journal has racing feeds' polls in the order that the board took them.
- That readers see the same notices after a stop, a kill or a power cut, and that withdrawals
  outlast a failing disk. Also that a journal from the first version brings no withdrawn notice
  back, and that one from before late ends counted brings back none that had come off the answers.
- That replacements with no circle among them end the same way in whatever order they arrive,
  and that so do any entries whose dates all differ.
- That a notice ends within a second, with the feeds down, the disk slow or failing or the program
  stopped, that the log says so, and that it stays ended across a restart with the clock set back.
  NOTES.md has the exception, for an end that a failing disk never saved.
- That notices go stale within a second, that the log says so, and that the first answer after a
  start has none that's overdue. Also that a restart neither restarts a count nor, with another
  setting, brings a stale notice back. The same exception applies.
- That withdrawals and notices from before there were dates count from the first start.
- That the log credits each notice to its first feed and lists the dropped copies, and that no
  credit is lost when the program is stopped or killed, or a feed's task is stopped at a limit.
- That the log marks each unseen target, and that the lines of a start have the time.
- That a poll's memory and time go by its size, even if many replacements lead to one long notice.
- Reading the config, the feeds and their times, following redirects, leaving out entries from the
  future, a poll's limits, carrying on past a slow or broken feed, the HTTP reply, and refusing a
  journal that's damaged or in use. One that has lost its end isn't refused (see NOTES.md).
- The built program, with real sockets, 16 MiB feeds and stalled saves (the scripts in test/).
