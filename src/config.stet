// The command line, and the config file that it names.
import cli
import error
import json { Json }
import settings
import system
import ./dates { Seconds }
import ./feeds { Feed }

pub data Config { feeds: List<Feed>, pause: Duration, stale_after: Seconds? }

// Polls the feeds that CONFIG lists, and serves each route's active notices at HOST and PORT.
data Options { config: cli.File }

Options is cli.Cli { config as "CONFIG" }

type Name = Text where not it.is_blank(), "can't be blank"

data ConfigFile {
  feeds: List<FeedEntry>,
  seconds_between_polls: Seconds = 30,
  seconds_until_stale: Seconds?,
}

ConfigFile is Json { null_is_none = false }

data FeedEntry is Json { name: Name, url: system.Setting }

pub fn load() -> Config {
  // `cli.read` refuses bad arguments and answers --help. The closure that reads the config can't
  // capture its result, so that only the operator's text can name a host. It asks again instead.
  _ = cli.read<Options>("reconciler")
  file = settings.load(() => settings.read_json<ConfigFile>(cli.given<Options>().config.path()))

  var feeds = List<Feed>()
  for entry in file.feeds {
    // The log tells feeds apart by name.
    if feeds.any(feed => feed.name == entry.name) {
      fail error.other("two feeds are named {entry.name}")
    }

    url = settings.parse_url(entry.url)
      else fail error.other("the url of {entry.name} isn't an http or https URL")
    feeds.push(Feed { name: entry.name, url })
  }

  pause = Duration.from_seconds(file.seconds_between_polls)
  Config { feeds, pause, stale_after: file.seconds_until_stale }
}
