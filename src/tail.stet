// Follows a file that another program is still writing.
import io

// A long log is read this much at a time, so that keys still work while it loads.
const piece_bytes = 2 << 20

// This much is read again each time, to notice a log that has been rotated or rewritten.
const overlap_bytes = 256

pub type Tail { offset: Size = 0, last_bytes: List<u8> = [] }

// After `replaced`, the file is read from its start.
pub type News = added(bytes: List<u8>, has_more: Bool) | replaced

pub fn Tail.new() -> Tail { Tail {} }

pub fn Tail.read(edit self, path: Path) -> News {
  // Opening a pipe would freeze the screen until it had a writer.
  if io.stat(path) is some(found) and found.kind is not :file { fail io.error(path, :not_file) }

  file = io.open(path)
  size = file.size()
  start = @offset - @last_bytes.size
  end = min(size, @offset + piece_bytes)
  if end < @offset { return @start_over() }

  bytes = file.read_exact(start, end - start) else return @start_over()
  if not bytes.starts_with(@last_bytes) { return @start_over() }

  added = copy bytes[@last_bytes.size..]
  @offset = end
  @last_bytes = bytes.last_items(overlap_bytes)
  :added(added, end < size)
}

fn Tail.start_over(edit self) -> News {
  self = Tail {}
  :replaced
}
