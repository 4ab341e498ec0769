# Notice reconciler

A travel site gets its service-disruption notices from several agencies' feeds. The feeds often
carry the same notice with different spacing, and later publish replacements for it. This program
polls all of the feeds at once, keeps one copy of each notice, and takes a notice down when it's
replaced or has ended. The site's readers ask it over HTTP which notices are up for a route.

NOTES.md has the rules that must always hold, the finer rules and the limits.

## Trying it
Run this from the project's top. It builds the program, serves the two feeds in example/, asks for
route 12's notices, and then stops both servers.

    stet build
    python3 -m http.server 9000 --bind 127.0.0.1 --directory example 2>/dev/null &
    feeds=$!
    sleep 1
    tmp/main example/config.json 2>reconciler.log &
    reconciler=$!
    sleep 3
    curl -s http://127.0.0.1:8080/routes/12/notices
    kill $reconciler; wait $reconciler; kill $feeds

The answer is:

    {"notices":["Buses replace trains after 22:00.","The lift at Quay Street is open again."]}

Both feeds carry the first notice, with different spacing, and it's shown once. The bus feed still
says that the lift is closed, but the rail feed has replaced that notice. reconciler.log tells the
same story. Remove data/ before you run it again, or the program remembers these notices.

## Running it
The program's one argument is a config file. This is example/config.json:

    {
      "feeds": [
        {"name": "rail", "url": "http://127.0.0.1:9000/rail.json"},
        {"name": "bus", "url": "http://127.0.0.1:9000/bus.json"}
      ],
      "seconds_between_polls": 1
    }

Each feed needs an HTTP or HTTPS `url`, and its own `name` for the log. A *poll* is one reading of
one feed, and `seconds_between_polls` is 30 if you leave it out. The config may also set
`seconds_until_stale`, which is described under "Stale notices".

The program listens at the environment variables HOST and PORT, which are 127.0.0.1 and 8080 by
default, and it stops at SIGTERM. It saves every change to a *journal* in the folder DATA, which is
data by default, so that a restart forgets nothing.

**Memory.** The program takes about 25 MB for 5,000 notices, so 64 MB is enough for a site of that
size. The largest poll that it accepts, of 16 MiB, takes up to 840 MB, so allow at least 1 GB if a
feed could be that large. Nothing limits the notices, and none is ever forgotten, so its memory
grows with every new notice. It may use all that the machine or container has, unless you set a
limit such as `STET_MEMORY=1G`.

### Asking for a route's notices
A reader sends `GET /routes/ROUTE/notices`, with the route's name percent-encoded if it needs to be.
The answer has status 200, and is a JSON object whose `notices` lists the texts that are up, sorted.
An unknown route has no notices, and so has every route until the very first poll ends. HEAD works
too, another method gets 405, and another address gets 404. Anyone who can reach the port may ask.

### What a feed lists
A feed is JSON, with an *entry* for each notice. An entry that has `replaces` is a *replacement*,
and quotes the text of its *target*, which is the notice that it withdraws:

    {"notices": [{"route": "12", "text": "Lift open", "replaces": "Lift closed"}]}

The program *normalizes* each text, by trimming both ends and turning each run of whitespace into
one space. Entries on one route whose texts are then the same are *copies* of one notice. Any feed
may replace any notice on the same route, and may quote it in any spacing. A notice stays up when
its feeds stop listing it.

Each poll begins at the feed's `url`, and follows up to three redirects, to any path with the same
scheme, host and port. A fourth fails the poll, and so does one to anywhere else, which isn't asked.

### The log
The log goes to standard error. Send that to a file, since a pipe that's read too slowly loses
lines. Each line about a notice begins with the time at which it's logged, such as
`2027-01-07T16:28:50.348Z`, and goes on like these:

    info: first carried text="Lift closed" status=active feed="rail" route="12"
    info: dropped a copy text="Lift  closed" status=active first_feed="rail" feed="bus" route="12"
    info: withdrew text="Lift closed" replacement="Lift open" feed="bus" route="12"
    info: ended text="Diverted" route="12"

A `withdrew` line also has `status=unseen` if no feed has yet carried the quoted words on that
route. That has two causes, which you can tell apart:

- **The replacement merely arrived before its target,** as it does in the example if rail is polled
  before bus. When the target arrives, it gets a `first carried` line with exactly the same `text`
  and `route`, and `status=withdrawn`. Nothing is wrong.
- **The replacement misquotes its target.** No such line follows, and the route's answer still has
  the old notice, in slightly different words. It stays up until it's quoted correctly or ends.

## Dates
An entry may say when the agency `issued` it, and when it `ends`. An agency can issue the same words
more than once, and each date is another *issue* of them. Here the lift fails twice, so readers see
"Lift closed" again, and they see "Diverted" until 18:00:

    {"notices": [
      {"route": "12", "text": "Lift closed", "issued": "2026-03-01T08:00:00Z"},
      {"route": "12", "text": "Lift open", "replaces": "Lift closed", "issued": "2026-03-01T09:00:00Z"},
      {"route": "12", "text": "Lift closed", "replaces": "Lift open", "issued": "2026-03-01T10:00:00Z"},
      {"route": "12", "text": "Diverted", "issued": "2026-03-01T09:00:00+01:00",
       "ends": "2026-03-01T18:00:00+01:00"}
    ]}

- Times are RFC 3339, compared as instants, with fractions of a second dropped. A null or unreadable
  time is ignored, as is `ends` without `issued`. An entry that's issued later than the program's
  clock is left out until a poll lists it at or after that time.
- A notice's date is the latest `issued` among its copies, and undated is older than any date. Words
  that were withdrawn or have ended go up again, as a new notice, if they're issued later than all
  their earlier copies and withdrawals.
- A replacement withdraws its target's issues up to and including its own date, even those that
  arrive afterward. An undated one is taken as dated when it first arrives, and withdraws nothing
  more if any feed has carried it before.
- The copy with the latest `issued` sets the end, or lifts it by giving none. So an agency extends,
  shortens or cancels a notice by issuing it again.
- Between copies of one issue, the latest end wins in any order, even if an earlier copy had ended
  or was stale when it arrived. It's only too late if the issue has been withdrawn, or has *come off
  the answers*. That means that it ended or went stale while it was up, or that its words were up
  until the poll that brought it took them down.
- A notice is off the answers within a second of its end, however slow the disk is. A replacement
  doesn't inherit its target's end, and its own end doesn't bring the target back.

**Take care with a feed that stamps a copy with a time of its own,** since it's taken to have issued
the notice again. So it can bring back a withdrawn or ended notice, or lift an end. If it does that
at every poll, the journal grows at every poll too.

## Stale notices
Some agencies never give an end. With this in the config, their notices *go stale* and come down
after a week:

    "seconds_until_stale": 604800

It's a whole number of at least 1, and any other value stops the start with status 2. Without it,
nothing goes stale.

- A notice with no end of its own ends that many seconds after its date. An undated one's age is
  measured from the second in which any feed first carried it.
- Repeats and other feeds' copies don't make a notice younger. A later issue goes by its own date.
- An end that an agency gave stands, whether it's sooner or later. But if that issue is up, the end
  has to arrive before it goes stale.
- A replacement goes by its own age. One that's stale when it arrives isn't shown, but still
  withdraws its target.
- Going stale is an end like any other: the notice is off the answers within a second, the log says
  `ended`, and only a later issue shows its words again.
- The setting is read at each start, and also applies to the notices that are already up. Those that
  it makes overdue are in no answer. Raising or removing it keeps notices up for longer, but brings
  back none that has ended, so a value that's too low can't be undone.

## What's proved
`stet prove` proves these for every input. The proofs start from a poll's entries and a time, and
stop at a route's list of texts and what's handed to the journal. They don't cover fetching or
reading a feed, reading the config or the clock, readers who ask during a poll, writing a reply, or
the log.

**Copies**
- Normalizing trims both ends, turns each run of whitespace into one space, and changes no other
  character. Doing it twice is the same as doing it once.
- Every notice's route and text are normalized, and a route's list has each notice that's up exactly
  once.
- An entry puts its notice up, unless that issue has been withdrawn, has come off the answers, has
  ended or is stale. It sets the notice's date, end and age by the rules above, and changes no other
  notice but its target.
- An entry that a feed repeats changes nothing. The first feed to carry a notice is remembered as
  such, until its words come down and are issued again.
- While the program runs, a notice that was withdrawn or has come off the answers never goes up
  again, whatever the clock says. Only a later issue shows its words.

**Replacements**
- A replacement goes up and withdraws its target in one step. The two are only up together if the
  target was issued later than the replacement, or the replacement was withdrawn and then issued
  again.
- Readers then see the replacement, or a notice that has replaced it in turn, unless that has ended
  or gone stale.
- A notice that's withdrawn can't withdraw one that has replaced it, directly or through others. It
  does withdraw any other target, unless the poll is so tangled that the program gives up on telling
  the two cases apart. NOTES.md has that limit, which targets that are withdrawn already don't use
  up. That ordinary polls stay under it is only tested.

**Ends**
- Each time that the program looks for ends, it takes down exactly the notices whose ends have come,
  and those with no end of their own that are stale. Without `seconds_until_stale`, none is stale.
- A reader's list has no notice that had ended or gone stale when the clock was last read for it.
  That it's sent straight afterward, and that no reader waits forever for it, is only tested.
- If a poll gives a notice's latest issue an end that's still to come, the notice is then up, with
  that end or a later one, in whatever order the copies came. The exceptions are an issue that has
  been withdrawn or had come off the answers, and one whose end had passed before the clock was set
  back. A notice can only come off the answers if it was up between polls.
- While a notice is up, `seconds_until_stale` doesn't change an end that an agency gave it.
- A start applies that setting to every notice that's up, and changes no notice's date, end or age.

**Saving**
- Whatever a poll changes is saved before readers can see it. Only polls and ends change what they
  see.
- When a start reads a saved poll back, it does exactly what that poll did, given the same notices
  beforehand, the same setting and enough memory. That a start reads back all of the polls, ends and
  changes of the setting, in order, is only tested. So is reading what earlier versions saved.

## What's only tested
`stet test --scripts` tests these on many inputs, but not on all of them.

- Readers who ask during polls get answers that match some order of whole polls, and the journal has
  the polls of racing feeds in the order that they took effect.
- Readers see the same notices after a stop, a kill or a power cut, and withdrawals outlast a
  failing disk.
- Journals from earlier versions still open, and bring back no notice that had been withdrawn or had
  come off the answers. Polls from before notices had dates are taken to have arrived at the first
  start of a version with dates.
- Replacements leave the same notices in whatever order they arrive, unless some replace each other
  in a circle. So do any entries whose dates all differ.
- A notice ends within a second and the log says so, even with the feeds down or the disk slow or
  failing. One that ends while the program is stopped is in no answer. It stays ended across a
  restart with the clock set back. NOTES.md has the exception, for an end that was never saved.
- A notice goes stale within a second and the log says so, and the first answer after a start has
  none that's overdue. A restart doesn't make a notice younger, and one with another setting doesn't
  bring a stale notice back. The same exception applies.
- The log names each notice's first feed, even if the program is stopped or killed or a poll runs
  out of memory or time. It lists the dropped copies, marks each unseen target, and has the time on
  the lines that a start logs.
- A poll's memory and time go by its size, even if many replacements lead to one long notice.
- The program reads the config, the feeds and their times, follows redirects, leaves out entries
  from the future, and replies over HTTP as described. It refuses a poll that's too slow or too
  large, and carries on past a broken feed.
- It refuses a journal that's damaged or in use. One that has lost its end isn't refused, as
  NOTES.md explains.
- The built program works with real sockets, 16 MiB feeds and stalled saves.

Power cuts are only simulated. Nobody has tried a proxy, or feeds whose names are slow to resolve.

## Finding your way in the code
- src/main.stet starts the tasks in src/polling.stet and src/endings.stet, and answers readers. They
  all share the notices through src/reconciler.stet.
- src/board.stet and src/board/ have the rules, and src/route.stet has one route's notices.
  src/standing.stet states the rules again for the claims, and src/proofs/ has the lemmas.
- src/journal.stet and src/journal/ save the changes, and read them back at a start.
- src/scenes/ tests the whole program on a simulated machine, with a file for each subject.
  src/model.tests has the slow model that tests compare it with, and the scripts in test/ run the
  built program.
