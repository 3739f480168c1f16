// The requests that scenes make. Olga is an owner, and Ed and Eve are engineers.
import server/scenarios { Reply, TestClient, as_user }

pub fn signed_in(name: Str) -> TestClient {
  as_user(name).with_header("authorization", "Bearer [REDACTED]{name}")
}

pub fn put(name: Str, body: Str) -> Reply { signed_in("olga").put("/components/{name}", body) }

pub fn stored(name: Str) -> Reply { signed_in("ed").get("/components/{name}") }

pub fn remove(name: Str) -> Reply { signed_in("olga").delete("/components/{name}") }
