// A timed outage plan.
import ./spans { Span }
import ./times

pub const max_outages = 500

pub type Title = Text where 1 <= it.size <= 200

pub data Outage { component: Text, span: Span }

pub data Plan {
  title: Title,
  author: Text,
  is_unavoidable: Bool,  // It happens whatever its verdict, as a breakdown does.
  outages: List<Outage>,
} where 1 <= outages.size <= max_outages

pub data Recorded { id: Text, plan: Plan }

// From the start of its first outage to the end of its last.
pub fn Plan.period(self) -> Span {
  claim every outage in @outages {
    result.start <= outage.span.start and outage.span.end <= result.end
  }

  claim any outage in @outages { outage.span.start == result.start }
  claim any outage in @outages { outage.span.end == result.end }

  var period = @outages[0].span
  for outage in @outages { period = period.hull(outage.span) }

  period
}

pub fn Plan.moved_by(self, minutes: Int) -> Plan {
  claim result.outages.size == @outages.size
  claim every i, moved in result.outages {
    moved.component == @outages[i].component
      and moved.span.start == @outages[i].span.start + minutes
      and moved.span.end == @outages[i].span.end + minutes
  }

  outages = @outages.map(outage => Outage {
    ..outage,
    span: Span { start: outage.span.start + minutes, end: outage.span.end + minutes },
  })

  Plan { ..self, outages }
}

pub fn Plan.has_ended(self, now: Moment) -> Bool {
  claim result == every outage in @outages { outage.span.end * 60 <= now.seconds() }

  @period().end <= times.minute_at(now)
}

pub fn Outage.has_begun(self, now: Moment) -> Bool {
  claim result == (@span.start * 60 <= now.seconds())

  @span.start <= times.minute_at(now)
}

// Cuts off all that comes after the current minute. Returns none if no outage has begun.
pub fn Plan.finished_at(self, now: Moment) -> Plan? {
  claim (result is not none) == any outage in @outages { outage.has_begun(now) }
  claim if result is some(finished) {
    finished == Plan { ..self, outages: finished.outages }
      and are_cut_from(finished.outages, @outages.filter(outage => outage.has_begun(now)), now)
  }

  // No minute that has begun is lost or gained, and no later one is left.
  claim if result is some(finished) {
    every name: Text {
      every minute: Int {
        finished.takes_down(name, minute)
          == (@takes_down(name, minute) and minute * 60 <= now.seconds())
      }
    }
  }

  begun = @outages.filter(outage => outage.has_begun(now))
  if begun.is_empty() { return none }

  next_minute = times.minute_at(now) + 1
  outages = begun.map(outage => Outage {
    ..outage,
    span: Span { start: outage.span.start, end: min(outage.span.end, next_minute) },
  })

  Plan { ..self, outages }
}

// Each one, in the same order, ends when the current minute does unless it ended sooner.
spec fn are_cut_from(left: [Outage], begun: [Outage], now: Moment) -> Bool {
  left.size == begun.size and every i, outage in left {
    outage.component == begun[i].component
      and outage.span.start == begun[i].span.start
      and outage.span.end == min(begun[i].span.end, now.seconds().floor_div(60) + 1)
  }
}

pub spec fn Plan.takes_down(self, name: Text, minute: Int) -> Bool {
  any outage in @outages {
    outage.component == name and outage.span.start <= minute < outage.span.end
  }
}

pub spec fn all_outages(recorded: [Recorded]) -> [Outage] {
  claim every other in recorded {
    every outage in other.plan.outages { result.has(outage) }
  }

  claim every outage in result {
    any other in recorded { other.plan.outages.has(outage) }
  }

  recorded.flat_map(other => other.plan.outages)
}
