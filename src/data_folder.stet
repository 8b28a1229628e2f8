// Looks at a data folder without changing it. The store can't be asked, since opening one creates
// whatever is missing, and so hides the loss. This goes by the names of the store's files and by
// their first lines, and leaves the rest for the store to judge.
import crc
import io

pub type Contents = no_store | store | damaged(LogLine)

// The store keeps its journal in one of these, and rewrites it into the other.
const journal_names: List<Text> = ["state.0", "state.1"]

// It only creates these once the journal's first line is on disk.
const later_names: List<Text> = ["state.end", "state.repeats", "state.room"]

// A journal that has been rewritten begins with a header of this size. No other first line that's
// read here is longer.
const header_size = 64

// Another process may be setting the folder up, so the order of these looks matters. Whatever shows
// that something should be there is read before that thing is looked for.
pub fn examine(folder: Path) -> Contents {
  had_journal = later_names.any(name => io.exists("{folder}/{name}"))
  last_closed = generation_at_shutdown("{folder}/state.end")
  journals = journal_names.map(name => read_journal("{folder}/{name}"))
  present = journal_names.count(name => io.exists("{folder}/{name}"))

  if had_journal and journals.all(journal => journal.is_blank()) {
    return :damaged("its journal is gone")
  }

  if present == 0 { return :no_store }

  // Both files are created before either is written. Only the spare one can be done without.
  is_written = journals.any(journal => journal.size > 0)
  if present == 1 and is_written and not journals.any(journal => journal.has_snapshot()) {
    return :damaged("part of its journal is gone")
  }

  // The store refuses a journal that's shorter than it was closed with, but not an earlier one.
  latest = journals.filter_map(journal => journal.header()?.generation).max()
  if last_closed is some(closed) and latest is some(found) and found < closed {
    return :damaged("its journal lacks writes that state.end shows were saved")
  }

  :store
}

// ## The journal's two files

// A missing file has a size of 0.
data Journal { size: Int, start: Start }

// What a journal begins with.
type Start =
  | rewritten(Header)
  | other_line  // One that has never been rewritten begins with a line such as `2184213496 1`.
  | no_line     // It's empty or damaged, or is the spare, whose header is a row of dashes.

// Each rewrite has a higher generation than the last, and begins with a snapshot of the state. A
// header such as `2254813265 #3 1453` has a checksum, the generation and where the snapshot ends.
data Header { generation: Int, snapshot_end: Int }

fn read_journal(path: Path) -> Journal {
  size = io.stat(path)?.size else 0
  words = first_words(path, size)
  start: Start = match header_in(words) {
    some(header) => :rewritten(header)
    none => if words.is_empty() { :no_line } else { :other_line }
  }

  Journal { size, start }
}

fn header_in(words: [Text]) -> Header? {
  [generation, snapshot_end] = words else return none
  Header {
    generation: try generation.strip_prefix("#")?.to_int(),
    snapshot_end: try snapshot_end.to_int(),
  }
}

fn Journal.header(self) -> Header? {
  if @start is :rewritten(header) { header } else { none }
}

fn Journal.is_blank(self) -> Bool { @size < header_size and @start is :no_line }

fn Journal.has_snapshot(self) -> Bool { @header() is some(header) and header.snapshot_end <= @size }

// ## state.end

// A shutdown that follows any writes notes which journal had them. After its checksum, a line such
// as `1272137864 1546 5 3 1453` ends with the two numbers from that journal's header.
fn generation_at_shutdown(path: Path) -> Int? {
  words = first_words(path, io.stat(path)?.size else 0)
  [_, _, generation, _snapshot_end] = words[..] else return none
  generation.to_int()
}

// ## First lines

// The words that follow the checksum in the first line of a file of that size. There are none if
// the checksum is wrong.
fn first_words(path: Path, size: Int) -> List<Text> {
  if size == 0 { return [] }
  var start = [u8(0); header_size]
  count = io.open(path).read_at(0, edit start)
  checked_words(start[..count]) else []
}

// A line comes after one or more newlines, and begins with the CRC-32C of the rest of it.
fn checked_words(bytes: [u8]) -> List<Text>? {
  (line, _) = bytes.trim_start().cut('\n')
  (sum, rest) = line.cut(' ')
  text = try (try rest).utf8()
  if sum.to_int() != Int(crc.crc32c(0, text)) { return none }
  text.words().map(word => copy word)
}
