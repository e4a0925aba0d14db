// Starts and stops the built server for a script. That runs in an empty folder, with the program's
// path in PROGRAM and a free port in PORT.
import exec
import io
import net
import random
import settings
import tasks

pub data Release { contents: List<u8>, piece_size: Int }

pub fn Release.piece_count(self) -> Int { @contents.size.ceil_div(@piece_size) }

pub fn Release.piece(self, piece: Int) -> [u8] {
  @contents[piece * @piece_size..].first_items(@piece_size)
}

pub fn expect_one_copy(bytes: Int, release: Release) {
  size = release.contents.size
  if bytes != size {
    panic("the swarm cost {bytes} bytes, and the file has {size}")
  }
}

// How to run the server.
pub data Setup {
  file_size: Int,
  piece_size: Int,
  // By default no deadline passes, since that would make the cost depend on this machine's speed.
  patience: Duration = 1h,
  host: Text = "127.0.0.1",
  variables: List<exec.EnvVar> = [],
  stops_itself: Bool = false,  // It should exit with 1 before it's told to stop.
}

// Seeds a file of random bytes while `scenario` runs. It prints the title, which says what the run
// shows, and then what the server reports.
pub fn with_server<E>(title: Str, setup: Setup, scenario: fn(net.Port, Release) fails E) {
  Console.print("== {title}")
  Setup { file_size, piece_size, patience, host, variables, stops_itself } = setup
  var rng = random.new(1)
  release = Release { contents: List.filled_by(file_size, _ => u8(rng.below(256))), piece_size }
  io.save("release", release.contents, durable: false)

  program = Env.get("PROGRAM") else panic("PROGRAM isn't set")
  port = settings.port("PORT") else panic("PORT isn't set")
  command = exec.any_program(program, [
    "--listen",
    "{host}:{port}",
    "--file",
    "release",
    "--piece-size",
    "{piece_size}",
    "--patience",
    "{patience}",
  ])
  :started(server) = exec.start(command, exec.Start {
    output: :pipe,
    error: :inherit,
    settings: variables,
  }) else panic("the server didn't start")

  output = Exec.stream(server, :output) else panic("the server has no output")
  if output.next() is none { panic("the server didn't start") }

  scenario(port, release)
  if stops_itself {
    if tasks.limit_waits(10s, () => Exec.wait(server)) is not :exited(1) {
      panic("the server didn't exit with 1")
    }
  } else if exec.stop(server, :term, 10s) is not :exited(0) {
    panic("the server didn't stop cleanly")
  }

  Console.print((output.next() else panic("no report")).utf8_lossy().trim())
}
