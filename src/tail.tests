import system { FakeDisk }

with Fs, Disk, FileInfo = FakeDisk.new()

fn Tail.read_after_writing(edit self, contents: Str) -> News {
  run_as_written()
  Fs.files["log"] = copy contents.bytes
  @read("log")
}

fn added(text: Str) -> News { :added(copy text.bytes, false) }

test "each byte is delivered once" {
  var log = Tail.new()
  expect log.read_after_writing("") == added("")
  expect log.read_after_writing("one\ntw") == added("one\ntw")
  expect log.read_after_writing("one\ntw") == added("")
  expect log.read_after_writing("one\ntwo\n") == added("o\n")
}

test "a file that's replaced is read from its start, whatever its new size" {
  var log = Tail.new()
  replacement = each("", "new\n", "a longer one\n")
  _ = log.read_after_writing("old\n")
  expect log.read_after_writing(replacement) == :replaced
  expect log.read_after_writing(replacement) == added(replacement)
}

test "a long file comes in pieces" {
  var log = Tail.new()
  contents = "x".repeat(piece_bytes) + "y"
  expect log.read_after_writing(contents) is :added(_, true)
  expect log.read_after_writing(contents) == added("y")
}
