import system { FakeDisk }

with Fs, Disk, FileInfo, FileControl = FakeDisk.new()

// The lines in these tests are the examples in data_folder.stet, which a real store wrote.
test "a journal is told by its first line" {
  (line, start) = each(
    ("2254813265 #3 1453", Start.rewritten(Header { generation: 3, snapshot_end: 1453 })),
    ("2254813265 #4 1453", Start.no_line),
    ("2184213496 1 ", Start.other_line),
    ("----------", Start.no_line),
  )
  io.save("state.0", "\n{line}\n")
  expect read_journal("state.0") == Journal { size: line.size + 2, start }
  expect read_journal("state.1") == Journal { size: 0, start: :no_line }
}

test "state.end has the generation of the journal that was shut down" {
  expect generation_at_shutdown("state.end") is none
  io.save("state.end", "\n1272137864 1546 5 3 1453\n")
  expect generation_at_shutdown("state.end") == 3
}
