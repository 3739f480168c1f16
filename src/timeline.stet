// When each component is working, degraded or stopped, and when it has lost a backup.
import ./model { Model }
import ./spans { Span, Spans }
import ./stops

pub type Condition = working | degraded | stopped

// A component that's stopped is neither degraded nor short of a backup.
pub data Health {
  stopped: Spans,
  degraded: Spans,     // Something beneath it is stopped, or a queue is catching up.
  lost_backup: Spans,  // A need with members to spare has lost one, here or in what it runs on.
}

pub fn health_of_all(model: Model, stopped: [Spans]) -> List<Health> {
  var all = List<Health>()
  for at, node in model.nodes {
    var degraded = Spans.empty(), lost_backup = Spans.empty()
    for need in node.needs {
      degraded = degraded.union(stops.of_need(need, stopped).queue_in_use)
      for member in need.members() {
        degraded = degraded.union(all[member].stopped).union(all[member].degraded)
        lost_backup = lost_backup.union(all[member].lost_backup)
        if need.has_backup() { lost_backup = lost_backup.union(all[member].stopped) }
      }
    }

    all.push(Health {
      stopped: stopped[at],
      degraded: degraded.without(stopped[at]),
      lost_backup: lost_backup.without(stopped[at]),
    })
  }

  all
}

pub fn Health.within(self, window: Span) -> Health {
  Health {
    stopped: @stopped.within(window),
    degraded: @degraded.within(window),
    lost_backup: @lost_backup.within(window),
  }
}

pub fn Health.worst(self) -> Condition {
  if not @stopped.is_empty() {
    :stopped
  } else if not @degraded.is_empty() {
    :degraded
  } else {
    :working
  }
}

pub data Stretch { span: Span, condition: Condition }

// Divides the whole window into stretches, in order.
pub fn Health.timeline(self, window: Span) -> List<Stretch> {
  inside = @within(window)
  working = Spans.of(window).without(@stopped).without(@degraded)
  stretches = stretches_of(inside.stopped, :stopped)
    + stretches_of(inside.degraded, :degraded)
    + stretches_of(working, :working)
  stretches.sorted_by(stretch => stretch.span.start)
}

fn stretches_of(minutes: Spans, condition: Condition) -> List<Stretch> {
  minutes.all.map(span => Stretch { span, condition })
}
