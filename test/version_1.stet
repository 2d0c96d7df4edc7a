// Reads long streams of version 1. They're too large to keep, so the plain encoder writes them
// again. Each checksum was taken from the last release that wrote version 1, and must never change.

import crc
import random
import ../demo/json_events { each_event }
import ./loads/json_lines { benchmark_set, expect_documents, late_numbers, lines, user_map, with_u }
import ./plain/encoder as plain

fn expect_read(documents: Str, checksum: u32) {
  var encoder = plain.Encoder.new(version: 1), stream = List<u8>()
  for line in documents.lines() { each_event(line, event => encoder.add(event, edit stream)) }
  encoder.finish(edit stream)
  if crc.crc32(0, stream) != checksum { panic("that isn't the stream that version 1 wrote") }
  expect_documents(stream, documents)
}

// Each value recurs for a while. There are 10 MB of them, so the string tables are emptied twice.
fn drifting_values() -> Text {
  var rng = random.new(1)
  lines(150_000, i => with_u("\"{(i / 3 + rng.below(50)).zero_pad(200)}\""))
}

fn main() {
  snapshot = user_map(300) + "\n"
  expect_read(snapshot + benchmark_set("orders"), 852_830_096)
  expect_read(snapshot + benchmark_set("logs"), 2_078_455_341)
  expect_read(snapshot + benchmark_set("metrics"), 2_289_886_634)
  expect_read(snapshot + benchmark_set("sparse"), 1_762_683_223)

  (one_offs, recurring) = late_numbers()
  expect_read(one_offs + recurring, 319_579_962)
  expect_read(drifting_values(), 961_977_566)
}
