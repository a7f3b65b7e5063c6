import system { FakeDisk }
import ./helpers { always_open, log_of }

with Fs, Disk, FileInfo, FileControl = FakeDisk.new()

fn file_of(contents: [u8]) -> io.File {
  io.save("log", contents)
  io.open("log")
}

test "blocks of any size give the same summary, even if a line is longer than one" {
  log = log_of(["00:01,1,open,Desk,P1", "00:02,1,assign,{"Long".repeat(30)},", "00:05,1,close,,"])
    .trim_end()
  block_size = each(1..=200)
  expect read_chunk(file_of(log), 0, log.size, block_size, always_open())
    == Summary.of(log, always_open())
}

test "a cut moves forward to the start of a line" {
  file = file_of("a\n{"b".repeat(1000)}\nc")
  expect [1, 2, 3, 1003, 1004].map(at => line_start(file, at, 1004)) == [2, 2, 1003, 1003, 1004]
}

test "a file that has shrunk isn't taken for a whole log" {
  log = log_of(["00:01,1,open,Desk,P1"])
  expect read_chunk(file_of(log), 0, log.size + 1, 1000, always_open()) fails io.Error {
    reason: :changed,
    ..,
  }
}
