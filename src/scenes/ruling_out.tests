// What `failed` does, and for how long.
import server/scenarios { close, wait }
import ../main { with_server }
import ./peers {
  Milliseconds, expect_no_source, expect_reply, expect_source, join, send, share, wait_until,
}

with scenarios

test "a sharer that fails an asker is ruled out, and can end that early by sharing again" {
  with_server(patience: "5s", () => {
    for peer in ["a", "b"] { join(peer, [0, 1, 2, 3]) }
    share("b", 7002)
    share("a", 7001)
    join("c", [])
    expect_source("c", 0, 7001)
    expect_reply("c", "failed 0", "noted 0")
    expect_source("c", 0, 7002)
    expect_reply("c", "failed 3", "noted 3")
    expect_source("c", 1, 7002)
    expect_reply("c", "failed 0", "noted 0")
    expect_no_source("c")
    share("a", 7003)
    expect_source("c", 0, 7003)
  })
}

test "a failure leaves the asker's other introductions open, and other askers alone" {
  with_server(() => {
    join("a", [0, 1, 2, 3])
    share("a", 7001)
    for peer in ["b", "c"] { join(peer, []) }
    for piece in 0..3 { expect_source("b", piece, 7001) }
    expect_reply("c", "failed 1", "noted 1")
    expect_reply("b", "failed 0", "noted 0")
    expect_no_source("b")
    expect_source("c", 0, 7001)
    expect_source("c", 3, 7001)

    // Sharing again closes nothing, so the sharer still isn't free.
    share("a", 7001)
    for peer in ["b", "c"] { expect_no_source(peer) }
  })
}

test "a failure at a sharer's old port rules out its new one" {
  with_server(patience: "5s", () => {
    join("a", [0, 1, 2, 3])
    share("a", 7001)
    join("b", [])
    expect_source("b", 0, 7001)
    share("a", 7002)
    expect_reply("b", "failed 0", "noted 0")
    expect_no_source("b")
    share("a", 7002)
    expect_source("b", 0, 7002)
  })
}

test "a sharer stays ruled out when another peer leaves, but not when the asker reconnects" {
  with_server(patience: "5s", () => {
    join("a", [0, 1, 2, 3])
    share("a", 7001)
    for peer in ["b", "c"] { join(peer, []) }
    expect_source("b", 0, 7001)
    expect_reply("b", "failed 0", "noted 0")
    close("c")
    expect_no_source("b")
    close("b")
    join("b", [])
    expect_source("b", 0, 7001)
  })
}

// B rules A out, and then trades often enough not to become stuck. It returns 3.5 s later.
fn rule_out_and_outwait(meanwhile: fn()) {
  join("b", [])
  expect_source("b", 0, 7001)
  start = Clock.monotonic()
  expect_reply("b", "failed 0", "noted 0")
  meanwhile()
  wait_until(start, 1.5s)
  expect send("b", "have 3\n") == ""
  meanwhile()
  wait_until(start, 3s)
  expect send("b", "have 2\n") == ""
  wait_until(start, 3.5s)
}

test "an asker with no other source forgets a sharer that it ruled out a patience ago" {
  with_server(patience: "2s", () => {
    join("a", [0, 1, 2, 3])
    share("a", 7001)
    rule_out_and_outwait(() => expect_no_source("b"))
    expect_source("b", 0, 7001)
    expect_reply("b", "failed 0", "noted 0")
    expect_no_source("b")
  })
}

test "a sharer stays ruled out for as long as the asker has another source" {
  with_server(patience: "2s", () => {
    for (peer, port) in [("a", 7001), ("c", 7003)] {
      join(peer, [0, 1, 2, 3])
      share(peer, port)
    }

    rule_out_and_outwait(() => {})
    for piece in 0..2 { expect_source("b", piece, 7003) }
    expect_reply("b", "failed 0", "noted 0")
    expect_source("b", 0, 7001)
  })
}

test "a sharer is ruled out for a patience from its last failure" (delay: Milliseconds) {
  with_server(patience: "5s", () => {
    join("a", [0, 1, 2, 3])
    share("a", 7001)
    join("b", [])
    for piece in 0..2 { expect_source("b", piece, 7001) }
    expect_reply("b", "failed 0", "noted 0")
    wait(2s + Duration.from_ms(delay))
    failed_at = Clock.monotonic()
    expect_reply("b", "failed 1\nhave 3", "noted 1")

    wait_until(failed_at, 4.8s)
    expect_reply("b", "have 2\nfind", "source none")
    wait_until(failed_at, 5.01s)  // The lines take a moment to reach the server.
    expect_source("b", 0, 7001)
  })
}
