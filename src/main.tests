// These run the real server on a simulated network, disk and clock.
import server/scenarios { Reply, TestClient, anonymous, as_user, kill, start }

with scenarios

fn with_server(scenario: fn()) {
  settings: List<Text> = [
    "OWNER_TOKENS=olga:[REDACTED]olga",
    "ENGINEER_TOKENS=ed:[REDACTED]ed,eve:[REDACTED]eve",
  ]

  scenarios.run(main, settings: settings, scenario)
}

fn signed_in(name: Str) -> TestClient {
  as_user(name).with_header("authorization", "Bearer [REDACTED]{name}")
}

fn put(name: Str, body: Str) -> Reply { signed_in("olga").put("/components/{name}", body) }

const server = `{"kind":"system"}`

test "only a system owner stores a component, and it survives a crash" {
  with_server(() => {
    expect anonymous().put("/components/db", server).status() == 401
    expect signed_in("mallory").put("/components/db", server).status() == 401
    expect signed_in("ed").put("/components/db", server).status() == 403
    expect put("db", server).status() == 201

    kill()
    start([])
    expect put("db", server).status() == 200
  })
}

test "a component that makes no sense is refused" {
  with_server(() => {
    for name in ["a", "b"] { expect put(name, server).status() == 201 }

    expect put("DB", server).status() == 400
    for body in [
      `{"kind":"critical_function"}`,
      `{"kind":"critical_function","allowed_downtime_minutes":-1}`,
      `{"kind":"function","allowed_downtime_minutes":5}`,
      `{"kind":"function","need":[{"of":["a"]}]}`,
      `{"kind":"function","needs":[{"of":[]}]}`,
      `{"kind":"function","needs":[{"of":["a","b"],"at_least":0}]}`,
      `{"kind":"function","needs":[{"of":["a","b"],"at_least":3}]}`,
      `{"kind":"function","needs":[{"of":["a","a"],"at_least":1}]}`,
      `{"kind":"function","needs":[{"of":["a"],"standbys":[{"name":"a","switchover_minutes":1}]}]}`,
      `{"kind":"function","needs":[{"of":["a"],"standbys":[{"name":"b"}]}]}`,
    ] {
      expect put("lab", body).status() == 400
    }
  })
}
