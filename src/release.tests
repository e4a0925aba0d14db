import system { FakeDisk }
import tasks

// A peer cancels the task that sends its piece by hanging up, and a failed read stops the server.
test "a canceled task can still read a piece"
    with Fs, Disk, FileInfo, FileControl = FakeDisk.new() {
  io.save("release", "abcdefghij")
  seeded = open("release", 3)
  var sent = List<u8>()
  tasks.cancel_when(
    () => {
      expect tasks.sleep(1s) is :canceled
      seeded.read_piece(1, chunk => sent.extend(chunk))
    },
    () => {},
  )

  expect sent == "def"
}
