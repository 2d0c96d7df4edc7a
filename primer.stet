// What the two ends of a stream learn from some samples, so that many streams can start from it.
//
// A saved primer is:
//
//   3 bytes   `signature`
//   samples   a stream that's flushed after each sample, and has no end
//   32 bytes  the SHA-256 of all that, which is the primer's digest
//
// So it doesn't depend on how either end lays out its tables. Loading learns them again, once.

import sha256
import ./coding/versions { Rules, current_rules }
import ./decoder { Decoder, ReadingTables }
import ./encoder { Encoder, WritingTables }
import ./errors { EncodeError, PrimerError }
import ./events { Event, Limits }
import ./model/state { Capacities }
import ./primer_id { Digest, PrimerId, id_of }

const magic: [u8] = ['d', 'P']

fn signature(rules: Rules) -> List<u8> {
  concat([magic, [rules.primer_version else panic("no primer has these rules")]])
}

// Returns the rules that a saved primer's signature names. Its streams go on by the same ones.
fn rules_of(saved: [u8]) -> Rules? {
  version = try (try saved.strip_prefix(magic)).first()
  Rules.all.first_where(rules => rules.primer_version == version)
}

const signature_size = 3
const digest_size = 32

pub const max_saved_size = 4 << 20

// The samples' events and the bytes of their texts can add up to this. A few saved bytes can stand
// for a great many events, so it's what bounds the work of loading.
const max_weight = 4 << 20

// It never changes, and its copies share their memory. Each end of a stream copies its own tables.
pub type Primer {
  internal readonly digest: Digest,
  internal readonly writing: Frozen<WritingTables>,
  internal readonly reading: Frozen<ReadingTables>,
  saved: Frozen<List<u8>>,
}
  claim @saved.value.size <= max_saved_size

pub fn Primer.id(self) -> PrimerId { id_of(@digest) }

// Returns the bytes for `load`.
pub fn Primer.save(self) -> List<u8> {
  claim result.size <= max_saved_size

  @saved.value
}

pub fn Primer.load(saved: [u8]) -> Primer fails PrimerError {
  Primer.load_sized(saved, Capacities {})
}

fn Primer.load_sized(saved: [u8], capacities: Capacities) -> Primer fails PrimerError {
  rules = rules_of(saved) else fail :not_a_primer
  if not (signature_size + digest_size <= saved.size <= max_saved_size) { fail :damaged }
  content = saved[..saved.size - digest_size]
  digest = sha256.sha256(content)
  if saved[content.size..] != digest[..] { fail :damaged }

  // Any sample that fits is within these limits, whatever the primer was made with.
  limits = Limits { max_depth: max_weight / 2, max_text_size: max_weight }
  var decoder = Decoder.sized(limits, capacities)
  var again = PrimerBuilder.sized(limits, capacities, rules)
  decoder.read(content[signature_size..], event => {
    again.add(event)
    if again.is_full() { fail PrimerError.damaged }
  }) catch _ {
    fail :damaged
  }

  // The two ends have only learned the same if one wrote just what the other read.
  if again.content != content { fail :damaged }
  reading = Frozen.of(decoder.tables(rules) else fail :damaged)
  writing = Frozen.of(again.encoder.tables(capacities))
  Primer { digest, writing, reading, saved: Frozen.of(copy saved) }
}

// Makes a primer from samples. `content` is what will be saved before the digest, and is only sure
// to be kept up to `whole_size`, where the last whole sample ends. `room` is the weight that's
// left.
pub type PrimerBuilder {
  capacities: Capacities,
  encoder: Encoder,
  content: List<u8>,
  whole_size: Size = signature_size,
  room: Size? = max_weight,
}
  claim @whole_size <= @content.size <= max_saved_size - digest_size

pub fn PrimerBuilder.new(limits: Limits = Limits {}) -> PrimerBuilder {
  PrimerBuilder.sized(limits, Capacities {})
}

internal fn PrimerBuilder.sized(
  limits: Limits,
  capacities: Capacities,
  rules: Rules = current_rules,
) -> PrimerBuilder {
  encoder = Encoder.sized(limits, capacities, rules)
  PrimerBuilder { capacities, encoder, content: signature(rules) }
}

// Adds the next event of a sample. It refuses what an encoder would, even once it's full.
pub fn PrimerBuilder.add(edit self, event: Event) fails EncodeError {
  claim if fails { identical(self, old self) }

  var bytes = List<u8>()
  @encoder.add(event, edit bytes)
  is_whole = @encoder.is_between_documents()
  if is_whole { @encoder.flush(edit bytes) }

  room = @room else return
  @room = Size.of(room - 1 - (event.text()?.size else 0))
  if @room is none or @content.size + bytes.size > max_saved_size - digest_size {
    @room = none
    return @content.truncate(@whole_size)
  }

  @content.extend(bytes)
  if is_whole { @whole_size = @content.size }
}

// Whether a sample didn't fit. That one and all those after it are left out.
pub fn PrimerBuilder.is_full(self) -> Bool { @room is none }

// Ends the samples, and returns their primer.
pub fn PrimerBuilder.finish(edit self) -> Primer fails EncodeError {
  claim if fails { identical(self, old self) }

  var ending = List<u8>()
  @encoder.finish(edit ending)

  // It's made by loading, so a primer that's loaded later can't differ from it.
  Primer.load_sized(concat([@content, sha256.sha256(@content)]), @capacities) catch _ {
    panic("the samples were just encoded")
  }
}
