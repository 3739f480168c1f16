// GET /components, GET /components/:name and DELETE /components/:name.
import tasks
import server/scenarios { anonymous }
import ../main { with_server }
import ./bodies { down, server, server_needing }
import ./calls { put, record_passing, remove, shown, signed_in, stored }
import ./hospitals
import ./minutes { wait_until }
import ./replies { refusal }

with scenarios

test "components are listed, read and removed" {
  with_server(() => {
    hospitals.store("db", server)
    hospitals.store("app", server_needing("db"))
    expect signed_in("ed").get("/components").text_at("components.1.name") == "db"
    expect stored("app").text_at("needs.0.of.0") == "db"
    expect refusal(anonymous().get("/components")) == "401 bad_key"

    expect refusal(signed_in("ed").delete("/components/app")) == "403 forbidden"
    expect remove("app").status() == 204
    expect refusal(remove("app")) == "404 not_found"
    expect refusal(stored("app")) == "404 not_found"
  })
}

test "a component can be removed only once its outages are over" {
  with_server(() => {
    hospitals.store("old", server)
    id = record_passing([down("old", 0, 60)])
    expect refusal(remove("old")) == "409 outage_recorded"
    wait_until(60)
    expect remove("old").status() == 204
    expect shown(id).text_at("verdict") == "passed"
  })
}

test "a component isn't removed just as another comes to need it" {
  with_server(() => {
    hospitals.store("db", server)
    statuses = simulate(only: [], () => tasks.map_index(2, i => {
      if i == 0 { put("app", server_needing("db")).status() } else { remove("db").status() }
    }))

    expect statuses == [201, 409] or statuses == [409, 204]
  })
}
