// A slow, plain version of the rules, which steps through every minute. It's written from the words
// in README.md, and calls none of the code that it checks.
import ./component { Component, Need }
import ./plan { Outage, Plan }
import ./spans { Span }

pub const horizon = 200

// What a component is like during one minute.
pub data Minute {
  is_stopped: Bool = false,
  is_degraded: Bool = false,
  has_lost_backup: Bool = false,
  is_settling: Bool = false,  // A queue or a switchover is under way in it, or beneath it.
}

// A component's minutes, from 0 up to `horizon`.
pub type History = List<Minute>

pub fn run(components: Map<Text, Component>, outages: [(Text, Span)]) -> Map<Text, History> {
  var histories = Map<Text, History>()
  for name, component in components {
    var history = List.filled_by(horizon, now => Minute {
      is_stopped: outages.any(((down, span)) => down == name and span.start <= now < span.end),
    })

    for need in component.needs { apply(need, histories, edit history) }
    for edit minute in history {
      if minute.is_stopped {
        minute = Minute { is_stopped: true, is_settling: minute.is_settling }
      }
    }

    histories[name] = history
  }

  histories
}

fn at(histories: Map<Text, History>, name: Str, now: Int) -> Minute {
  (histories.get(name) else panic("a component needs only those before it"))[now]
}

fn apply(need: Need, histories: Map<Text, History>, edit history: History) {
  wanted = need.at_least else need.of.size
  members = need.of + need.standbys.map(standby => standby.name)
  var backlog = 0, waited = List.filled(need.standbys.size, 0)
  for now, edit minute in history {
    var serving = need.of.count(name => not at(histories, name, now).is_stopped)
    for i, standby in need.standbys {
      if serving >= wanted or at(histories, standby.name, now).is_stopped {
        waited[i] = 0
      } else if waited[i] < standby.switchover_minutes {
        waited[i] += 1
        minute.is_settling = true
      } else {
        serving += 1
      }
    }

    if serving >= wanted {
      if backlog > 0 { minute.is_degraded = true }
    } else if backlog == need.buffer_minutes {
      minute.is_stopped = true
    }

    next_backlog = (backlog + if serving >= wanted { -1 } else { 1 }).clamp(0, need.buffer_minutes)
    if backlog > 0 or next_backlog > 0 { minute.is_settling = true }
    backlog = next_backlog

    for name in members {
      member = at(histories, name, now)
      if member.is_stopped or member.is_degraded { minute.is_degraded = true }
      if member.is_settling { minute.is_settling = true }
      if member.has_lost_backup or (member.is_stopped and members.size > wanted) {
        minute.has_lost_backup = true
      }
    }
  }
}

// The unbroken stretches of minutes that pass a test.
pub fn stretches(history: History, passes: fn(Minute) -> Bool) -> List<Span> {
  var found = List<Span>(), start = 0
  for now in 0..=history.size {
    if now < history.size and passes(history[now]) { continue }
    if start < now { found.push(Span { start, end: now }) }
    start = now + 1
  }

  found
}

pub fn run_plans(components: Map<Text, Component>, plans: [Plan]) -> Map<Text, History> {
  run(
    components,
    plans.flat_map(plan => plan.outages.map(outage => (copy outage.component, outage.span))),
  )
}

pub fn period(plan: Plan) -> Span {
  var start = horizon, end = 0
  for outage in plan.outages {
    start = min(start, outage.span.start)
    end = max(end, outage.span.end)
  }

  Span { start, end }
}

// The minutes over which a plan is judged, for one component.
pub fn window(history: History, plan: Plan) -> Span {
  var start = period(plan).start, end = period(plan).end
  while history[end].is_settling { end += 1 }
  while start > 0 and history[start].is_stopped and history[start - 1].is_stopped { start -= 1 }
  while history[end - 1].is_stopped and history[end].is_stopped { end += 1 }
  Span { start, end }
}

pub fn downtime(history: History, plan: Plan) -> Int {
  span = window(history, plan)
  history[span.start..span.end].count(minute => minute.is_stopped)
}

// Tries every stretch of this length that has a stopped minute of the window. Returns the most that
// one is stopped, and in the earliest such, from the first stopped minute to the end of the last.
pub fn fullest_stretch(history: History, window: Span, length: Int) -> (Int, Span)? {
  stopped = List.filled_by(history.size, now => now).filter(now => history[now].is_stopped)
  var fullest = List<Int>()
  for start in window.start - length..window.end {
    inside = stopped.filter(now => start <= now < start + length)
    if inside.size > fullest.size and inside.any(now => window.start <= now < window.end) {
      fullest = inside
    }
  }

  (fullest.size, Span { start: try fullest.first(), end: (try fullest.last()) + 1 })
}

// A plan's downtime against a function's allowance, or with `per`, its use of a budget.
pub data Count { function: Text, minutes: Int, allowed: Int, per: Int?, during: Span? }

// They're in order of name, and then as each function's allowance and budgets are stored.
pub fn counts(
  components: Map<Text, Component>,
  histories: Map<Text, History>,
  plan: Plan,
) -> List<Count> {
  var found = List<Count>()
  for function, component in components {
    history = histories.get(function) else panic("it's a component")
    if component.allowed_downtime_minutes is some(allowed) {
      minutes = downtime(history, plan)
      found.push(Count { function, minutes, allowed, per: none, during: none })
    }

    for budget in component.budgets else continue {
      fullest = fullest_stretch(history, window(history, plan), budget.per_minutes)
      found.push(Count {
        function,
        minutes: fullest.map(stretch => stretch.0) else 0,
        allowed: budget.minutes,
        per: budget.per_minutes,
        during: fullest.map(stretch => stretch.1),
      })
    }
  }

  found.sorted_by(count => count.function[..])
}

pub fn breaches(
  components: Map<Text, Component>,
  histories: Map<Text, History>,
  plan: Plan,
) -> List<Count> {
  counts(components, histories, plan).filter(count => count.minutes > count.allowed)
}

// What a new plan raises and leaves over, in an earlier plan that isn't unavoidable and failing.
pub fn harm(
  components: Map<Text, Component>,
  before: Map<Text, History>,
  after: Map<Text, History>,
  earlier: Plan,
) -> List<Count> {
  if earlier.is_unavoidable and not breaches(components, before, earlier).is_empty() { return [] }

  were = counts(components, before, earlier)
  var raised = List<Count>()
  for i, count in counts(components, after, earlier) {
    if count.minutes > were[i].minutes and count.minutes > count.allowed { raised.push(count) }
  }

  raised
}

pub fn new_plan_passes(components: Map<Text, Component>, recorded: [Plan], plan: Plan) -> Bool {
  before = run_plans(components, recorded)
  after = run_plans(components, recorded + [plan])
  recorded.all(earlier => harm(components, before, after, earlier).is_empty())
    and breaches(components, after, plan).is_empty()
}

// The critical functions that were stopped in a minute up to and including this one, and now
// aren't.
pub fn given_back(
  components: Map<Text, Component>,
  before: [Plan],
  after: [Plan],
  minute: Int,
) -> List<Text> {
  (were, are) = (run_plans(components, before), run_plans(components, after))
  var functions = List<Text>()
  for name, component in components {
    if component.kind is not :critical_function { continue }
    for now in 0..=minute {
      if at(were, name, now).is_stopped and not at(are, name, now).is_stopped {
        functions.push_unique(name)
      }
    }
  }

  functions
}

// Keeps each outage's minutes up to and including this one. Returns none if there are none.
pub fn finish(plan: Plan, minute: Int) -> Plan? {
  var left = List<Outage>()
  for outage in plan.outages {
    var end = outage.span.start
    while end < outage.span.end and end <= minute { end += 1 }
    if end > outage.span.start {
      left.push(Outage { ..outage, span: Span { ..outage.span, end } })
    }
  }

  if left.is_empty() { none } else { Plan { ..plan, outages: left } }
}
