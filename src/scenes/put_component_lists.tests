// PUT /components/:name: a body that leaves out stored needs or budgets.
import tasks
import server/scenarios
import ../main { with_server }
import ./bodies { budgets_of, critical, down, server, server_needing, with_field }
import ./calls { checked, put, stored }
import ./hospitals { db_with_standby }
import ./replies { refusal }

with scenarios

// What a body says about a list.
type Mention = left_out | empty | filled

fn Mention.of(self, filled: Str) -> Str? {
  match self {
    :left_out => none
    :empty => "[]"
    :filled => filled
  }
}

// The allowance and both lists have these minutes, so that it shows if any of them isn't replaced.
fn body_with(minutes: Int, needs: Mention, budgets: Mention) -> Text {
  need = with_field(`{"of":["db"]}`, "buffer_minutes", "{minutes}")
  critical(minutes, budgets.of(budgets_of([(minutes, 60)])), needs.of("[{need}]"))
}

fn message_for(missing: Str) -> Text {
  "This component has {missing}, which the body leaves out. Send them again, or send [] to remove them."
}

test "a PUT that leaves out a list is a bad_request" {
  with_server(() => {
    hospitals.store_budgeted_switchovers()
    original = copy stored("lab").body
    for (body, missing) in [
      (critical(allowed: 20), "needs and budgets"),
      (critical(allowed: 20, needs: "[]"), "budgets"),
      (critical(allowed: 20, budgets: "[]"), "needs"),
    ] {
      refused = put("lab", body)
      expect refusal(refused) == "400 bad_request"
      expect refused.text_at("message") == message_for(missing)
    }

    expect stored("lab").body == original and put("lab", original).status() == 200
  })
}

test "changing an allowance doesn't erase needs or budgets, but [] does" {
  with_server(() => {
    hospitals.store_budgeted_switchovers()
    without_budgets = critical(allowed: 20, needs: db_with_standby)
    for (name, body, missing) in [
      ("admissions", critical(allowed: 20), "needs"),
      ("lab", without_budgets, "budgets"),
      ("lab", critical(needs: db_with_standby), "budgets"),
      ("lab", with_field(without_budgets, "budgets", "null"), "budgets"),
    ] {
      refused = put(name, body)
      expect refusal(refused) == "400 bad_request"
      expect refused.text_at("message") == message_for(missing)
    }

    ten_hours = [down("admit-switch", 600, 1_200)]
    expect stored("admissions").int_at("allowed_downtime_minutes") == 15
    expect checked(ten_hours).text_at("verdict") == "failed"
    expect put("till", server).status() == 200

    expect put("admissions", critical(allowed: 20, needs: "[]")).status() == 200
    expect checked(ten_hours).text_at("verdict") == "passed"
  })
}

test "a PUT replaces the whole component, unless it would remove a list that it doesn't mention" {
  (had_needs, had_budgets) = (each(Mention.all), each(Mention.all))
  with_server(() => {
    hospitals.store_servers(["db"])
    for needs in Mention.all {
      for budgets in Mention.all {
        (name, body) = ("{needs.name}-{budgets.name}", body_with(20, needs, budgets))
        hospitals.store(name, body_with(15, had_needs, had_budgets))
        original = copy stored(name).body
        var lost = List<Text>()
        if had_needs is :filled and needs is :left_out { lost.push("needs") }
        if had_budgets is :filled and budgets is :left_out { lost.push("budgets") }

        reply = put(name, body)
        if lost.is_empty() {
          expect reply.status() == 200 and put("new-{name}", body).status() == 201
          expect stored(name).body == stored("new-{name}").body.replace("new-", "")
        } else {
          expect refusal(reply) == "400 bad_request"
          expect reply.text_at("message") == message_for(lost.join(" and "))
          expect stored(name).body == original and put(name, original).status() == 200
        }
      }
    }
  })
}

test "needs that are stored just as a PUT leaves them out aren't lost" {
  with_server(() => {
    hospitals.store_servers(["db", "app"])
    statuses = simulate(only: [], () => tasks.map_index(2, i => {
      put("app", if i == 0 { server_needing("db") } else { copy server }).status()
    }))

    expect statuses == [200, 200] or statuses == [200, 400]
    expect stored("app").int_at("needs.size") == 1
  })
}
