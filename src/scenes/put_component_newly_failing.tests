// PUT /components/:name: the reply names the plans that the change spoils.
import tasks
import server/scenarios { Reply, set_disk_fault }
import ../main { with_server }
import ./bodies { down, server, server_needing }
import ./calls { cancel, put, record, record_passing, shown, signed_in, stored }
import ./hospitals { labels_allowing }
import ./minutes { hours, minute_of, wait_until }
import ./replies { newly_failing }

with scenarios

test "a change of a component names the plans that it spoils, unless they've ended" {
  with_server(() => {
    hospitals.store_slow_standby()
    late = record_passing([down("engine", 120, 128)])
    early = record_passing([down("engine", -60, -53)])
    long_ago = minute_of("2026-03-02T04:00:00Z")
    ended = record_passing([down("engine", long_ago, long_ago + 8)])

    lowered = put("labels", labels_allowing(5))
    expect lowered.status() == 200 and lowered.int_at("allowed_downtime_minutes") == 5
    expect lowered.text_at("name") == "labels" and newly_failing(lowered) == [early, late]
    expect shown(ended).text_at("verdict") == "failed"
    expect not stored("labels").contains("newly_failing")

    expect newly_failing(put("labels", labels_allowing(4))) == []
    expect newly_failing(put("labels", labels_allowing(10))) == []
    till = put("till", server)
    expect till.status() == 201 and newly_failing(till) == []
    expect newly_failing(put("wristbands", labels_allowing(7))) == [late]
  })
}

test "of changes sent at once that would each spoil a plan, just one names it" {
  with_server(() => {
    hospitals.store_slow_standby()
    first = record("olga", [down("db-a", 0, 30)], unavoidable: true).text_at("id")
    id = record_passing([down("db-a", 30, 60), down("engine", 30, 38)])
    replies = simulate(only: [], () => tasks.map_index(3, i => {
      if i == 0 { cancel("olga", first) } else { put("labels", labels_allowing(i)) }
    }))

    expect replies.flat_map(newly_failing) == [id]
  })
}

test "of two changes sent at once that only together spoil a plan, one names it" {
  with_server(() => {
    hospitals.store_shared_storage()
    id = record_passing([down("engine", 0, 60)])
    replies = simulate(only: [], () => {
      tasks.map(["app-1", "app-2"], name => put(name, server_needing("engine")))
    })

    expect replies.flat_map(newly_failing) == [id]
  })
}

test "a plan that's sent just as a change would spoil it is refused or named" {
  with_server(() => {
    hospitals.store_slow_standby()
    replies = simulate(only: [], () => tasks.map_index(3, i => {
      if i < 2 {
        record("ed", [down("engine", hours(i), hours(i) + 8)])
      } else {
        put("labels", labels_allowing(5))
      }
    }))

    recorded = replies[..2].filter(reply => reply.status() != 409)
    expect newly_failing(replies[2]) == recorded.map(reply => reply.text_at("id"))
  })
}

test "a plan that's still being saved is named, and one that ends meanwhile isn't" {
  with_server(() => {
    hospitals.store_slow_standby()
    _ = record_passing([down("engine", 0, 8)])
    wait_until(7, seconds: 59)
    set_disk_fault(:slow(2s))
    (recorded, lowered) = tasks.all(
      () => record("ed", [down("engine", 120, 128)]),
      () => {
        _ = tasks.sleep(100ms)
        put("labels", labels_allowing(5))
      },
    )

    expect newly_failing(lowered) == [recorded.text_at("id")]
  })
}

test "a change that waits too long for its turn is made, and says that it's unchecked" {
  with_server(() => {
    hospitals.store_slow_standby()
    id = record_passing([down("engine", 120, 128)])
    set_disk_fault(:slow(11s))
    replies = tasks.map([9, 5], allowed => {
      if allowed == 5 { _ = tasks.sleep(100ms) }
      signed_in("olga").with_timeout(1m).put("/components/labels", labels_allowing(allowed))
    })

    set_disk_fault(:ok)
    expect newly_failing(replies[0]) == []
    expect replies[1].status() == 200 and replies[1].json_at("plans_unchecked") == "true"
    expect not replies[1].contains("newly_failing")
    expect shown(id).text_at("verdict") == "failed"
  })
}

test "whatever fails, the retry of a change names the plan that it spoiled" {
  with_server(() => {
    hospitals.store_slow_standby()
    id = record_passing([down("engine", 120, 128)])
    olga = signed_in("olga").with_header("idempotency-key", "lower")
    reply = simulate(() => olga.put("/components/labels", labels_allowing(5)))
    if reply.end is :status(200) { expect newly_failing(reply) == [id] }
    expect newly_failing(olga.put("/components/labels", labels_allowing(5))) == [id]
  })
}
