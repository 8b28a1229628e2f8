// Looks at a data folder without changing it. The store can't be asked, since opening one creates
// whatever is missing, and so hides the loss. This goes by the names of the store's files and by
// their first lines, and leaves the rest for the store to judge.
import crc
import io

pub type Contents = no_store | store | damaged(LogLine)

// The store keeps its journal in one of these, and rewrites it into the other.
const journal_names: List<Text> = ["state.0", "state.1"]

// It only creates these once the journal's first line is on disk.
const later_names: List<Text> = ["state.end", "state.repeats", "state.room"]

// A journal that has been rewritten begins with a header of this size.
const header_size = 64

// `words` are from its first line, if that has the right checksum. A missing file has a size of 0.
data File { size: Int = 0, words: List<Text> = [] }

// Each rewrite has a higher generation than the last, and `size` is how much it wrote.
data Header { generation: Int, size: Int }

// Another process may be setting the folder up, so the order of these looks matters. Whatever shows
// that something should be there is read before that thing is looked for.
pub fn examine(folder: Path) -> Contents {
  had_journal = later_names.any(name => io.exists("{folder}/{name}"))
  last_closed = read_file("{folder}/state.end").closed_generation()
  journals = journal_names.map(name => read_file("{folder}/{name}"))
  present = journal_names.count(name => io.exists("{folder}/{name}"))

  if had_journal and journals.all(file => file.is_blank()) {
    return :damaged("its journal is gone")
  }

  if present == 0 { return :no_store }

  // Both files are created before either is written. Only the spare one can be done without.
  is_written = journals.any(file => file.size > 0)
  if present == 1 and is_written and not journals.any(file => file.has_snapshot()) {
    return :damaged("part of its journal is gone")
  }

  // The store refuses a journal that's shorter than it was closed with, but not an earlier one.
  latest = journals.filter_map(file => file.header()?.generation).max()
  if last_closed is some(closed) and latest is some(found) and found < closed {
    return :damaged("its journal lacks writes that state.end shows were saved")
  }

  :store
}

fn File.is_blank(self) -> Bool { @size < header_size and @words.is_empty() }

fn File.has_snapshot(self) -> Bool { @header() is some(header) and header.size <= @size }

fn File.header(self) -> Header? {
  [generation, size] = @words[..] else return none
  Header { generation: try generation.strip_prefix("#")?.to_int(), size: try size.to_int() }
}

// A shutdown that follows any writes notes in state.end which journal had them.
fn File.closed_generation(self) -> Int? {
  [_, _, generation, _] = @words[..] else return none
  generation.to_int()
}

fn read_file(path: Path) -> File {
  size = io.stat(path)?.size else 0
  if size == 0 { return File {} }
  var start = [u8(0); header_size]
  count = io.open(path).read_at(0, edit start)
  File { size, words: checked_words(start[..count]) else [] }
}

// A line comes after one or more newlines, and begins with the CRC-32C of the rest of it.
fn checked_words(bytes: [u8]) -> List<Text>? {
  (line, _) = bytes.trim_start().cut('\n')
  (sum, rest) = line.cut(' ')
  text = try (try rest).utf8()
  if sum.to_int() != Int(crc.crc32c(0, text)) { return none }
  text.words().map(word => copy word)
}
