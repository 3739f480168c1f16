// A timed outage plan.
import ./spans { Span }
import ./times

pub const max_outages = 500

pub type Title = Text where 1 <= it.size <= 200

pub data Outage { component: Text, span: Span }

pub data Plan {
  title: Title,
  author: Text,
  is_unavoidable: Bool,  // It happens whatever its verdict, as a breakdown does.
  outages: List<Outage>,
} where 1 <= outages.size <= max_outages

pub data Recorded { id: Text, plan: Plan }

// From the start of its first outage to the end of its last.
pub fn Plan.period(self) -> Span {
  claim every outage in @outages {
    result.start <= outage.span.start and outage.span.end <= result.end
  }

  claim any outage in @outages { outage.span.start == result.start }
  claim any outage in @outages { outage.span.end == result.end }

  var period = @outages[0].span
  for outage in @outages { period = period.hull(outage.span) }

  period
}

pub fn Plan.moved_by(self, minutes: Int) -> Plan {
  claim result.outages.size == @outages.size
  claim every i, moved in result.outages {
    moved.component == @outages[i].component
      and moved.span.start == @outages[i].span.start + minutes
      and moved.span.end == @outages[i].span.end + minutes
  }

  outages = @outages.map(outage => Outage {
    ..outage,
    span: Span { start: outage.span.start + minutes, end: outage.span.end + minutes },
  })

  Plan { ..self, outages }
}

pub fn Plan.has_ended(self, now: Moment) -> Bool {
  claim result == every outage in @outages { outage.span.end * 60 <= now.seconds() }

  @period().end <= times.minute_at(now)
}
