// The ends that are still to come, so that finding the next doesn't take a look at every notice.
import ./dates { Date }
import ./texts { TextId }

// By the time that it's due, the notice may have been withdrawn or given another end.
pub data End { at: Date, route: Text, id: TextId }

pub type Schedule { ends: Heap<End> = Heap() }
  claim is_heap(@ends.items(), is_sooner)

pub Schedule is Equal {
  fn equals(self, other: Schedule) -> Bool { @ends.unordered() == other.ends.unordered() }
}

fn is_sooner(a: End, b: End) -> Bool { a.at < b.at }

pub fn Schedule.new() -> Schedule { Schedule {} }

pub spec fn Schedule.has(self, end: End) -> Bool { @ends.items().has(end) }

// Whether the notice comes up at that time or sooner.
pub spec fn Schedule.has_by(self, latest: End) -> Bool {
  any end: End {
    @has(end) and end.route == latest.route and end.id == latest.id and end.at <= latest.at
  }
}

pub fn Schedule.add(edit self, take end: End) {
  claim every other: End { @has(other) == (other == old end or (old self).has(other)) }

  @ends.push(end, is_sooner)
}

// Removes and returns one of the ends that are due, if any is.
pub fn Schedule.take_due(edit self, now: Date) -> End? {
  claim every end: End {
    if (old self).has(end) { @has(end) or result == end }
  }

  claim if result is none {
    every end: End {
      if @has(end) { end.at > now }
    }
  }

  if (try @ends.peek()).at > now { return none }
  @ends.pop(is_sooner)
}
