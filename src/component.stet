// What system owners store: each system and hospital function, and what it needs.
import json { Json }

const name_bytes = ascii_set_where(c => c is 'a'..='z' | '0'..='9' | '-' | '_' | '.')

// Names have one spelling, so that "DB-1" and "db-1" can't be taken for independent servers.
pub type Name = Text
  where is_name(it),
    "must be 1 to 64 lower-case letters, digits, '-', '_' or '.', and start with a letter or a digit"

fn is_name(text: Str) -> Bool {
  text.size <= 64
    and text.get(0) is some('a'..='z' | '0'..='9')
    and text.bytes.all(byte => name_bytes.has(byte))
}

pub type Minutes = Int where 0 <= it <= 525_600  // a year
pub type Description = Text where it.size <= 1_000

pub type Kind = system | function | critical_function

pub data Component is Json {
  kind: Kind,
  description: Description = "",
  allowed_downtime_minutes: Minutes? = none,
  budgets: Budgets? = none,
  needs: List<Need> = [],  // It stops if any one of these fails.
}
  where (kind is :critical_function)
      == (allowed_downtime_minutes is not none or (budgets is some(all) and all.size > 0)),
    "must have allowed_downtime_minutes or a budget if it's a critical_function, and neither otherwise",
    needs.size <= 20, "may have at most 20 needs"

// A function may be stopped for this many minutes in any stretch of `per_minutes`.
pub data Budget is Json { minutes: Minutes, per_minutes: Minutes }
  where minutes < per_minutes, "must have minutes below per_minutes"

pub type Budgets = List<Budget>
  where it.size <= 4, "may have at most 4 budgets",
    Set.of(it.map(budget => budget.per_minutes)).size == it.size,
    "may have only one budget for each per_minutes"

// A need is met while `at_least` of its members are serving, or all of `of` if that's left out.
pub data Need is Json {
  of: List<Name>,
  at_least: Int? = none,
  standbys: List<Standby> = [],  // They're called on in this order.
  buffer_minutes: Minutes = 0,   // How long a queue keeps things going while the need isn't met.
}
  where 1 <= of.size <= 50, "must have 1 to 50 names in `of`",
    standbys.size <= 10, "may have at most 10 standbys",
    1 <= (at_least else of.size) <= of.size, "must have at_least from 1 to the size of `of`",
    are_distinct(of, standbys), "may name a component only once"

pub data Standby is Json { name: Name, switchover_minutes: Minutes }

// A server that was listed twice would count as its own backup.
fn are_distinct(of: [Name], standbys: [Standby]) -> Bool {
  var names = Set<Text>()
  for name in of { names.add(name) }
  for standby in standbys { names.add(standby.name) }
  names.size == of.size + standbys.size
}

pub fn Component.needed_names(self) -> List<Text> {
  var names = List<Text>()
  for need in @needs {
    for name in need.of { names.push(name) }
    for standby in need.standbys { names.push(standby.name) }
  }

  names
}
