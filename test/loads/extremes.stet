// Makes up streams that fill every table and buffer of an end at once. A table's room can be
// spent in several ways, each of which is the worst for a different list, so a Mix picks among
// them.

import docshrink { Event }
import random
import ../plain/model/hashing { hash_of }
import ./crowded { array, hex_text, object }

pub type ShapeLoad = most_members | long_keys | most_shapes
pub type StringLoad = most_entries | long_texts

pub data Mix { shapes: ShapeLoad, strings: StringLoad }

const member_count = 65_536

// This many keys reach every path, including the shared ones.
const path_count = 5500

// Returns numbers for the members' keys. Half or all of them hash to the same few slots.
pub fn find_keys(all_collide: Bool) -> List<Int> {
  var keys = List<Int>(), n = 0
  while keys.size < member_count {
    n += 1
    may_be_any = not all_collide and keys.size < member_count / 2
    if may_be_any or (hash_of("{n}") >> 32) % (2 * member_count) < 2048 { keys.push(n) }
  }

  keys
}

pub fn Mix.send<E>(self, keys: [Int], emit: fn(Event) fails E) fails E {
  var rng = random.new(1)

  // From here, doubling would take the recent text to nearly twice its size.
  emit(:string(hex_text(960, edit rng)))
  fill_shapes(@shapes, edit rng, emit)

  // These come before the objects, whose tables of keys would take paths and use few of their
  // models.
  paths = keys[..path_count].map(key => "{key}")
  for key in paths { use_every_model(key, edit rng, emit) }
  for key in keys {
    for _ in 0..2 { object("{key}", [:begin_object, :end_object], emit) }
  }

  fill_frames(edit rng, emit)
  (rounds, size) = if @strings is :most_entries { (90, 2) } else { (4, 900) }
  for _ in 0..rounds {
    for key in paths {
      text = hex_text(size, edit rng)
      for _ in 0..2 { object(key, [:string(text)], emit) }
    }
  }
}

// Whatever room this leaves goes to the shapes of the keys that follow.
fn fill_shapes<E>(load: ShapeLoad, edit rng: random.Rng, emit: fn(Event) fails E) fails E {
  if load is :most_shapes { return }
  for size in 0..if load is :most_members { 362 } else { 254 } {
    emit(:begin_object)
    for _ in 0..size {
      for event in [Event.key(""), :begin_object, :end_object] { emit(event) }
    }

    emit(:end_object)
  }

  for _ in 0..70 {
    key = hex_text(30_000, edit rng)
    for _ in 0..12 { object(key, [:null], emit) }
  }
}

fn use_every_model<E>(key: Str, edit rng: random.Rng, emit: fn(Event) fails E) fails E {
  for i in 0..12 {
    object(key, [:number("1000000.{(i * 1000 + rng.below(99)).zero_pad(9)}")], emit)
  }

  text = Text.from_chars(List.filled_by(100, _ => Char.of(u32(rng.below(2048))) else ' '))
  for copied in [text, text, "{text}!"] { object(key, [:string(copied)], emit) }
}

fn fill_frames<E>(edit rng: random.Rng, emit: fn(Event) fails E) fails E {
  for _ in 0..9 { array(60_000, :string(""), emit) }
  for _ in 0..9 { array(5, :string(hex_text(32_000, edit rng)), emit) }
  for _ in 0..10_000 { emit(:begin_array) }
  for _ in 0..10_000 { emit(:end_array) }
}
