// The configs and journals that the program won't start on.
import server/scenarios { Peers, main_host, run_command, send_sigterm, write_file }
import ../main
import ./helpers/agencies { Agencies, closed, reopened }
import ./helpers/scene { Setup, logged_after, notices_on, play }

with Peers = Agencies {}

fn expect_refused(config: Str, message: Str) {
  write_file("feeds.json", config)
  result = run_command("feeds.json")
  expect result.exit_code != 0 and result.stderr.contains(message)
}

test "a second copy can't start on a journal that's in use" with scenarios {
  play(Setup { pause: 10s }, () => {
    _ = logged_after("rail", [closed])
    result = run_command("PORT=8091 feeds.json")
    expect result.exit_code != 0 and result.stderr.contains("another process is using the journal")
    expect notices_on("12") == ["Lift closed"]
  })
}

test "it won't start on a damaged journal, which may have lost a withdrawal" with scenarios {
  play(Setup { pause: 10s }, () => {
    _ = logged_after("rail", [closed])
    _ = logged_after("rail", [reopened])
    send_sigterm()
    main_host().edit_disk(disk => {
      for _, edit contents in disk.files { contents = contents.replace("Lift open", "Lift oxen") }
    })

    result = run_command("feeds.json")
    expect result.exit_code != 0 and result.stderr.contains("the journal is damaged")
  })
}

test "a bad config is refused with the reason" with scenarios {
  scenarios.run(main.main, autostart: false, () => {
    rail = `{"name": "rail", "url": "http://rail.example/"}`
    expect_refused("\{\"feeds\": [{rail}, {rail}]}", "two feeds are named")
    expect_refused(`{"feeds": [{"name": "rail", "url": "rail"}]}`, "isn't an http or https URL")
    expect_refused(`{"feeds": [], "seconds_between_polls": 0}`, "seconds_between_polls")
    expect run_command("").exit_code == 2
    expect run_command("--help").exit_code == 0
  })
}

test "a bad seconds_until_stale stops the start" with scenarios {
  scenarios.run(main.main, autostart: false, () => {
    value = each("0", "-1", "2.5", `"10"`, "null", "9223372036854775808")
    write_file("feeds.json", "\{\"feeds\": [], \"seconds_until_stale\": {value}}")
    result = run_command("feeds.json")
    expect result.exit_code == 2 and result.stderr.contains("seconds_until_stale")
  })
}
