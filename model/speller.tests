import random

// Returns the payload's size, having checked that it gives the texts back. They take turns among
// `path_count` paths.
fn round_trip(texts: [List<u8>], window: Size = max_window, path_count: Int = 1) -> Size {
  var writer = Writer(), payload = List<u8>()
  var sender = Speller(window, WritingCode()), spellings = List.filled(path_count, Spelling())
  for i, text in texts {
    write_text(edit sender, edit writer, edit spellings[i % path_count], text)
  }

  writer.finish(edit payload)

  var reader = Reader(payload)
  var speller = Speller(window, ReadingCode())
  spellings = List.filled(path_count, Spelling())
  for i, text in texts {
    size = read_text(edit speller, edit reader, edit spellings[i % path_count])
    expect speller.last_text(size) == text
    expect speller.end <= 2 * window + text.size or text.is_empty()
  }

  reader.finish()
  payload.size
}

// Texts made of a few phrases overlap in many ways.
type Phrase = Int where 0 <= it < 6
const phrases = ["a", "\0\0\0\0", "abab", "https://example.com/", "é", "0123456789abcdefghij"]

test "texts are read as they were written, in any window" (texts: List<List<Phrase>>, window: u8) {
  joined = texts.map(text => text.flat_map(phrase => copy phrases[phrase].bytes))
  _ = round_trip(joined.repeat(3), Int(window) + 1, 2)
  _ = round_trip(joined.repeat(3))
}

test "any bytes are read as they were written" (texts: List<List<u8>>) { _ = round_trip(texts) }

test "the longest texts, and copies from as far back as the window reaches" {
  var rng = random.new(1)
  first = rng.bytes(max_piece_size)
  filler = List.filled(max_window / max_piece_size - 1, List.filled(max_piece_size, u8(1)))
  expect round_trip([first] + filler + [first]) < max_piece_size * 3 / 2
  expect round_trip([first] + filler + [[1], first]) > max_piece_size * 2
}

test "texts that line up with the last one cost little" {
  texts = List.filled_by(600, i => concat(["2027-01-07T08:{(i / 60).zero_pad(2)}:{i % 60}Z"]))
  expect round_trip(texts) < 600 * 3
}

test "paths share a code once there are too many for one each" {
  var rng = random.new(2)
  texts =
    List.filled_by(2 * (max_codes + 5), _ => List.filled(bytes_to_earn_code, u8(rng.below(9))))
  _ = round_trip(texts, path_count: max_codes + 5)
}

test "a copy from before the start is refused" {
  var writer = Writer(), spelling = Spelling(), payload = List<u8>()
  spelling.sizes.write(edit writer, 8)
  write_length(edit writer, edit spelling.first_runs, 0, 8)
  write_distance(edit writer, edit spelling.sources, 2, 1)
  writer.finish(edit payload)

  var reader = Reader(payload), speller = Speller(64, ReadingCode())
  spelling = Spelling()
  expect read_text(edit speller, edit reader, edit spelling) fails :malformed
}
