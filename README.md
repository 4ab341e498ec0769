# Notice reconciler

Polls several agencies' feeds of service-disruption notices at once, keeps one copy of notices that
differ only in spacing, applies replacements, and tells readers over HTTP which notices are active
for a route. NOTES.md has its rules, and the questions that SPEC.md leaves open.

## Running it
Build it with `stet build`. Then, to try it on the two feeds in example/:

    python3 -m http.server 9000 --bind 127.0.0.1 --directory example &
    tmp/main example/config.json &
    sleep 3
    curl http://127.0.0.1:8080/routes/12/notices

That prints `{"notices":["Buses replace trains after 22:00.","The lift at Quay Street is open again."]}`.

The config lists each feed's `name` and `url`, and may set `seconds_between_polls`, which is 30 by
default. A feed is JSON, in which a replacement quotes the text of the notice that it withdraws:

    {"notices": [{"route": "12", "text": "Lift open", "replaces": "Lift closed"}]}

It listens at HOST and PORT (127.0.0.1 and 8080), keeps its journal in the folder DATA (data), and
stops at SIGTERM. The log goes to standard error. Send that to a file, since a pipe that's read too
slowly loses lines. They look like these:

    info: first carried text="Lift closed" status=active feed="rail" route="12"
    info: dropped a copy text="Lift  closed" status=active first_feed="rail" feed="bus" route="12"
    info: withdrew text="Lift closed" replacement="Lift open" feed="bus" route="12"

## What's proved
- Normalizing trims both ends, turns each run of whitespace into one space, and changes no other
  character. Doing it twice is the same as doing it once.
- A new notice's route and text are normalized, and a route's answer has each of its active texts
  exactly once.
- A notice that's received is active, unless it had been withdrawn. If it's an active replacement,
  the same call leaves its target withdrawn. No other notice appears or is withdrawn.
- Once a replacement has been received, it and its target are never both active, and readers see the
  replacement or a later version of it.
- A withdrawn notice can't withdraw a later version of itself, by any chain of replacements. It does
  withdraw any other target, unless a poll's searches have reached their limit (see NOTES.md). That
  ordinary polls stay under the limit is only tested.
- While the program runs, a withdrawn notice never becomes active again.
- The first feed to carry a notice keeps the credit for it, and a feed's repeat changes nothing.
- Whatever a poll changes is saved before readers can see it, and nothing else changes their board.
- Replaying a saved poll changes a board exactly as the poll did, given enough memory. That a
  restart gets all of the saved polls back from the disk, in order, is only tested.

These stop at the board and the journal's records. They don't cover reading a feed, writing a reply
or the words in the log.

## What's only tested
- That concurrent readers' answers match some order of whole polls, by a simple model.
- That the journal has racing feeds' polls in the order that the board took them.
- That readers see the same notices after a stop, a kill or a power cut, and that withdrawals
  outlast a failing disk. Also that a journal from the first version brings no withdrawn notice
  back.
- That replacements with no circle among them end the same way in whatever order they arrive.
- That the log credits each notice to its first feed and lists the dropped copies, and that no
  credit is lost when the program is stopped or killed, or a feed's task is stopped at a limit.
- That a poll's memory and time go by its size, even if many replacements lead to one long notice.
- Reading the config and the feeds, a poll's limits, carrying on past a slow or broken feed, the
  HTTP reply, and refusing a journal that's damaged or in use. One that has lost its end isn't
  refused (see NOTES.md).
- The built program, with real sockets and 16 MiB feeds (test/run.py).
