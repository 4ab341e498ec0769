// Answers from a program whose disk is slow, and holds everything else up meanwhile.
import json
import tasks
import server/scenarios { Peers, anonymous, set_disk_fault, set_peer }
import ./helpers/agencies { Agencies, listed }
import ./helpers/scene {
  Answer, Setup, now_in_scene, play, seen_after, wait_for_whole_second, wait_until,
}

with Peers = Agencies {}

test "readers who waited for a slow save aren't shown what ended meanwhile" with scenarios {
  is_stale = each(false, true)
  play(Setup { stale_after: if is_stale { 11 } else { none } }, () => {
    zero = wait_for_whole_second()
    first = listed("First", issued: "{zero}", ends: "{zero + 2s}")
    second = listed("Diverted", issued: "{zero}", ends: "{zero + 11s}")
    expect seen_after("rail", [first, if is_stale { listed("Diverted") } else { second }]).size == 2

    // The first end takes two saves, and "Diverted" ends during the second. No poll comes first.
    for feed in ["rail", "bus"] { set_peer(feed, :down) }
    set_disk_fault(:slow(7s))
    wait_until(zero + 15s)
    set_disk_fault(:ok)
    answers = tasks.map_index(12, _ => anonymous().get("/routes/12/notices").body)
    expect answers == List.filled(12, `{"notices":[]}`)
  })
}

type Second = Int where 2 <= it <= 20
type Ends = List<Second> where 1 <= it.size <= 4

// The longest is more than the server gives a request by default.
table Stall | length: Duration {
  short     | 1500ms
  long      | 7s
  very_long | 40s
}

test "however slow the disk, an answer has what's running, and nothing that ended a second ago" (
  ends: Ends,
  stall: Stall,
  slow_until: Second,
  asked: [Second; 3],
  has_feeds: Bool,
) with scenarios {
  play(Setup { stale_after: 9 }, () => {
    zero = wait_for_whole_second()
    var entries: List<Text> = [listed("Stale", issued: "{zero}")]
    var times: List<(Text, Moment)> = [("Stale", zero + 9s)]
    for number, end in ends {
      entries.push(listed("{number}", issued: "{zero}", ends: "{zero + 1s * end}"))
      times.push(("{number}", zero + 1s * end))
    }

    _ = seen_after("rail", entries)
    if not has_feeds {
      for feed in ["rail", "bus"] { set_peer(feed, :down, optional: true) }
    }

    set_disk_fault(:slow(stall.length), optional: true)
    (_, answers) = tasks.all(
      () => {
        wait_until(zero + 1s * slow_until)
        set_disk_fault(:ok)
      },
      () => tasks.map(asked, second => {
        wait_until(zero + 1s * second)
        began = now_in_scene()
        (began, anonymous().with_timeout(1h).get("/routes/12/notices").body, now_in_scene())
      }),
    )

    // A stall stops the scene too, so it only knows that an answer was sent between these times.
    // test/slow_disk.py checks the time at which it's sent.
    for (began, body, answered) in answers {
      seen = json.decode<Answer>(body).notices
      for (text, end) in times {
        if end > answered { expect seen.has(text) }
        if end + 1s < began { expect not seen.has(text) }
      }
    }
  })
}
