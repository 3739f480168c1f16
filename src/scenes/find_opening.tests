// POST /openings.
import server/scenarios
import ../main { with_server }
import ./bodies { down, plan_body, search_body, with_field }
import ./calls { checked, plan_count, record_passing, search, signed_in }
import ./hospitals
import ./minutes { days, minute_of }
import ./replies { listed_outages, refusal }

with scenarios

test "an opening is the smallest move that passes, and nothing is recorded" {
  with_server(() => {
    hospitals.store_many_budgets()
    _ = record_passing([down("print", 0, 10)])
    too_soon = [down("print", 11, 21)]
    found = search(too_soon, step: 1, steps: 49)
    expect found.status() == 200
    expect found.body
      == `{"found":true,"moved_by_minutes":49,"outages":[`
        + `{"component":"print","start":"2030-01-01T01:00:00Z","end":"2030-01-01T01:10:00Z"}]}`
    expect search(too_soon, step: 1, steps: 400, unavoidable: true).body == found.body

    not_found = search(too_soon, step: 1, steps: 48)
    expect not_found.status() == 200 and not_found.body == `{"found":false}`
    expect search([down("print", 60, 70)], step: 1, steps: 49).int_at("moved_by_minutes") == 0
    expect plan_count() == 1
  })
}

test "an opening on a later night keeps the outages in order, and can be recorded" {
  with_server(() => {
    hospitals.store_many_budgets()
    _ = hospitals.use_up_wristbands()
    expect hospitals.use_up_imaging().status() == 201
    for (name, from, steps, nights) in [
      ("print", days(5), 30, 2),
      ("pacs", days(21) + 120, 60, 30),
    ] {
      found = search([down(name, from + 3, from + 5), down(name, from, from + 3)], days(1), steps)
      (moved, to) = (listed_outages(found), from + days(nights))
      expect found.int_at("moved_by_minutes") == days(nights)
      expect moved == [down(name, to + 3, to + 5), down(name, to, to + 3)]
      _ = record_passing(moved)
    }
  })
}

test "a search leaves out moves beyond the latest allowed time" {
  with_server(() => {
    hospitals.store_many_budgets()
    last_hour = minute_of("9998-12-31T23:00:00Z")
    _ = record_passing([down("print", last_hour - 11, last_hour - 1)])
    outages = [down("print", last_hour, last_hour + 10)]
    expect search(outages, step: 1, steps: 400).text_at("outages.0.end") == "9998-12-31T23:59:00Z"
    for step in [2, 525_600] {
      expect search(outages, step, steps: 400).body == `{"found":false}`
    }
  })
}

test "a search that makes no sense is refused" {
  with_server(() => {
    hospitals.store_many_budgets()
    outages = [down("print", 0, 10)]
    for (step, steps) in [(1, 401), (1, 0), (0, 1), (525_601, 1)] {
      expect refusal(search(outages, step, steps)) == "400 bad_request"
    }

    (ed, plan) = (signed_in("ed"), plan_body(outages))
    for only in ["steps", "step_minutes"] {
      expect refusal(ed.post("/openings", with_field(plan, only, "1"))) == "400 bad_request"
    }

    with_extra = with_field(search_body(plan, 1, 1), "extra", "1")
    expect refusal(ed.post("/openings", with_extra)) == "400 unknown_name"

    for bad_plan in [plan_body([]), plan_body([down("unknown", 0, 10)])] {
      refused = ed.post("/openings", search_body(bad_plan, 1, 1))
      expect refusal(refused) == "400 bad_request"
      expect refused.body == ed.post("/checks", bad_plan).body
    }
  })
}
