// What anyone may send, and what becomes of a line that's bad, long, early or late.
import server/scenarios { wait, write_bytes }
import ../main { with_server }
import ./peers { counts, expect_reply, join, receive, send }

with scenarios

test "anyone can ask for the file's layout and a piece's hash" {
  with_server(() => {
    expect_reply("a", "info", "info 10 3 4")
    expect send("a", "hash 0\r\n")
      == "hash 0 ba7816bf8f01cfea414140de5dae2223b00361a396177a9cb410ff61f20015ad\n"
    expect send("a", "hash 3\n")
      == "hash 3 189f40034be7a199f1fa9891668ee3ab6049f82d38c68be70f596eab2e1857b7\n"
  })
}

test "a tab may separate numbers, which may have leading zeros, but it doesn't end a command" {
  with_server(patience: "5s", () => {
    expect_reply("a", "join 01\t2", "joined\noffer 0")
    expect_reply("a", "share 07", "sharing 127.0.0.1:7")
    expect_reply("a", "counts", "counts 0 1 1 0")
    reply = write_bytes("b", "join\t1\n", 1s)
    expect reply.bytes() == "error bad command\n" and reply.is_closed()
  })
}

test "a bad line closes the connection" {
  with_server(() => {
    reply = write_bytes("a", "hash 4\ninfo\n", 1s)
    expect reply.bytes() == "error bad command\n" and reply.is_closed()
    expect_reply("b", "hash {"0".repeat(100)}", "error line too long")
  })
}

test "a line may have 64 bytes, and 6 more for each piece" {
  with_server(() => {
    expect_reply("a", "{"join 0 1 2".pad_end(88)}", "joined\noffer 3")
    expect_reply("a", "{"have 3".pad_end(88)}\ncounts", "counts 1 1 1 1")
    expect_reply("a", "{"have 3".pad_end(89)}", "error line too long")
  })
}

test "an HTTP request is closed with nothing sent, and disturbs no peer" {
  with_server(patience: "5s", () => {
    expect_reply("a", "join", "joined\noffer 0")
    reply = write_bytes("b", "GET / HTTP/1.1\r\n", 1s)
    expect reply.bytes().is_empty() and reply.is_closed()
    expect send("a", "get 0\n") == "piece 0 3\nabc"
  })
}

test "a client has to join before it announces, and can't join twice" {
  with_server(() => {
    expect_reply("a", "have 0", "error join first")
    expect_reply("b", "join 0 1 2 3\njoin", "joined\nerror already joined")
    expect counts() == "counts 0 0 0 0\n"
  })
}

test "a line about trades needs a join first" {
  with_server(() => {
    reply = write_bytes("a", "{each("share 7001", "share none", "find", "failed 0")}\ninfo\n", 1s)
    expect reply.bytes() == "error join first\n" and reply.is_closed()
  })
}

test "a malformed line about trades is a bad command, before a join or after" {
  with_server(() => {
    if each(true, false) { join("a", [0, 1, 2, 3]) }
    line = each(
      "share",
      "share 0",
      "share 65536",
      "share 10.0.0.1:7001",
      "share None",
      "share none 7001",
      "find 0",
      "failed",
      "failed 4",
    )
    reply = write_bytes("a", "{line}\ninfo\n", 1s)
    expect reply.bytes() == "error bad command\n" and reply.is_closed()
  })
}

test "a client is dropped after two silent minutes, and an empty line keeps it" {
  with_server(() => {
    for name in ["silent", "alive"] { _ = send(name, "info\n") }
    wait(100s)
    expect send("alive", "\n") == ""
    wait(30s)
    expect receive("silent") == "error silent too long\n"
    expect_reply("alive", "info", "info 10 3 4")
  })
}
