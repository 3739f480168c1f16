// Who is calling, and what they may do. Everyone with a token may read. A system owner may also do
// all that an engineer may.
import settings
import server/auth
import server/config
import server/http
import ./erased { ErasedStop }
import ./plan { Outage, Plan }
import ./times

pub const engineer_role = 0
pub const owner_role = 1

pub type Tokens { owners: config.Tokens, engineers: config.Tokens }

pub fn tokens_from_env() -> Tokens {
  owners = config.tokens_from_env("OWNER_TOKENS")
  engineers = config.tokens_from_env("ENGINEER_TOKENS")
  if owners.overlaps(engineers) {
    fail settings.invalid("ENGINEER_TOKENS", "overlaps with OWNER_TOKENS")
  }

  Tokens { owners, engineers }
}

pub fn sign_in(tokens: Tokens, request: http.SignInRequest) -> auth.SignIn<Text> {
  if auth.verify_token(request.bearer(), tokens.owners) is some(owner) {
    return auth.by_proof(owner, owner_role)
  }

  auth.by_proof(auth.verify_token(request.bearer(), tokens.engineers), engineer_role)
}

pub fn may_change_components(role: Int) -> Bool { role >= owner_role }

// An engineer may record a breakdown, but only an owner may force through what's still to come.
pub fn may_submit(role: Int, plan: Plan, now: Moment) -> Bool {
  claim result
    == (role >= owner_role
      or not plan.is_unavoidable
      or every outage in plan.outages { outage.span.start * 60 <= now.seconds() })

  role >= owner_role or not plan.is_unavoidable or plan.outages.all(outage => outage.has_begun(now))
}

// Erasing a stop that has begun gives back minutes that the wards really lost.
pub fn may_erase(role: Int, stop: ErasedStop, now: Moment) -> Bool {
  claim result == (role >= owner_role or stop.minute * 60 > now.seconds())

  role >= owner_role or stop.minute > times.minute_at(now)
}

// Nobody else may finish or cancel the plan.
pub fn may_manage(user: Str, role: Int, plan: Plan) -> Bool {
  user == plan.author or role >= owner_role
}

// Canceling a plan that has begun gives back minutes that the wards really lost.
pub fn may_cancel(role: Int, plan: Plan, now: Moment) -> Bool {
  claim result
    == (role >= owner_role
      or every outage in plan.outages { outage.span.start * 60 > now.seconds() })

  role >= owner_role or not plan.outages.any(outage => outage.has_begun(now))
}

// Whatever an engineer does to a plan, each of its minutes that has begun has to be in what's
// `left`.
pub fn may_leave(role: Int, plan: Plan, left: [Outage], now: Moment) -> Bool {
  claim if result and role < owner_role {
    every outage in plan.outages {
      every minute in outage.span.start..outage.span.end {
        if minute * 60 <= now.seconds() {
          any kept in left { kept.component == outage.component and kept.span.has(minute) }
        }
      }
    }
  }

  next_minute = times.minute_at(now) + 1
  role >= owner_role or plan.outages.all(outage => {
    outage.span.start >= next_minute or left.any(kept => {
      kept.component == outage.component
        and kept.span.start <= outage.span.start
        and kept.span.end >= min(outage.span.end, next_minute)
    })
  })
}
