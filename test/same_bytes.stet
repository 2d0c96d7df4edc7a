// Sends made-up traffic through the package and through its plain version, at their real sizes.
// They have to write the same bytes, and those have to give back the events. An argument sets the
// number of rounds, for a longer run by hand.

import docshrink { Event }
import random
import ../bench/traffic { Batch, Traffic }
import ./helpers/link { Link }

// Sends this many batches over one stream, each of up to `max_documents`.
fn send_traffic(seed: Int, batches: Int, max_documents: Int) {
  var traffic = Traffic(seed), rng = random.new(seed), batch = Batch(), link = Link {}
  for _ in 0..batches {
    batch.clear()
    for _ in 0..rng.between(1, max_documents) { traffic.add_document(edit batch) }
    _ = link.send(batch.events())
  }
}

// Any text can be a key, a string or a number, so these are used as all three.
fn odd_text(edit rng: random.Rng) -> Text {
  alphabets = [
    "01", "0123456789", "-.0123456789", "ab\0", "aé€😀 ", "abcdefghijklmnopqrstuvwxyz_AB",
  ]
  chars = alphabets[rng.below(alphabets.size)].char_list()
  size = rng.below(2 << rng.below(if rng.chance(0.01) { 16 } else { 5 }))
  Text.from_chars(List.filled_by(size, _ => chars[rng.below(chars.size)]))
}

fn add_odd_value(edit events: List<Event>, texts: [Text], depth: Int, edit rng: random.Rng) {
  from texts
  max_depth 5

  match rng.below(if depth < 4 { 8 } else { 5 }) {
    0 => events.push(if rng.chance(0.3) { :null } else { :bool(rng.chance(0.5)) })
    1 | 2 => events.push(:string(pick(texts, edit rng)))
    3 | 4 => events.push(:number(pick(texts, edit rng)))
    5 => {
      events.push(:begin_array)
      for _ in 0..rng.below(7) { add_odd_value(edit events, texts, depth + 1, edit rng) }
      events.push(:end_array)
    }
    else => {
      events.push(:begin_object)
      for _ in 0..rng.below(5) {
        events.push(:key(pick(texts[..if rng.chance(0.9) { 4 } else { texts.size }], edit rng)))
        add_odd_value(edit events, texts, depth + 1, edit rng)
      }

      events.push(:end_object)
    }
  }
}

fn pick(texts: [Text], edit rng: random.Rng) -> Str {
  from texts

  texts[rng.below(1 + rng.below(texts.size))]
}

// Sends documents with no pattern to them, and flushes anywhere.
fn send_odd_documents(seed: Int) {
  var rng = random.new(seed), link = Link {}
  for _ in 0..20 {
    texts = List.filled_by(4 << rng.below(12), _ => odd_text(edit rng))
    var events = List<Event>()
    while events.size < 30_000 { add_odd_value(edit events, texts, 0, edit rng) }
    for part in events.chunks(3 << rng.below(14)) { _ = link.send(part) }
  }
}

fn main() {
  for seed in 0..(Env.args().first()?.to_int() else 2) {
    send_traffic(seed, batches: 5000, max_documents: 1)
    send_traffic(seed, batches: 200, max_documents: 2000)
    send_odd_documents(seed)
  }
}
