// Makes up streams that crowd the tables at their real sizes. Those in extremes.stet take even more
// memory.

import codec
import docshrink { Event }
import random

// Each round fills every table, and has each path use every kind of model.
pub fn crowded_round<E>(round: Int, emit: fn(Event) fails E) fails E {
  var rng = random.new(round)

  // A key has to recur to get a path, and a value to stay in favor with its table.
  for n in 0..70_000 {
    for _ in 0..2 { member(n % 70, n / 70, [:begin_object, :end_object], emit) }
  }

  for n in 0..70_000 {
    text = "{round}-{n}"
    number = "{rng.below(1 << 40)}" + if n % 3 == 0 { "" } else { ".5" }
    for _ in 0..2 {
      member(n % 70, n / 70 % 70, [:string(text)], emit)
      member(n % 70, n / 70 % 70, [:number(number)], emit)
    }
  }

  for n in 0..10_000 {
    text = "{rng.next()} é ".repeat(20)
    for _ in 0..2 { member(n % 70, n / 70 % 70, [:string(text)], emit) }
  }

  for _ in 0..10_000 { emit(:begin_array) }
  emit(:string("{round} is longer than a piece. ".repeat(4000)))
  for _ in 0..10_000 { emit(:end_array) }
}

// Samples that leave the shapes, the string tables and the recent text at sizes from which
// doubling would take them far past their largest.
pub fn crowded_samples<E>(emit: fn(Event) fails E) fails E {
  for n in 0..2000 {
    emit(:begin_object)
    for k in 0..30 {
      for event in [Event.key("{(n >> (k % 3 * 4)) % 16}"), :begin_object, :end_object] {
        emit(event)
      }
    }

    emit(:end_object)
  }

  var rng = random.new(1)
  for n in 0..4100 {
    member(0, n % 30, [:string(rng.next().hex(20).repeat(25))], emit)
  }
}

// Leaves several lists just past a size at which they'd double, if they didn't grow by steps.
pub fn past_doublings<E>(emit: fn(Event) fails E) fails E {
  var rng = random.new(1)
  for _ in 0..1100 {
    emit(:begin_object)
    for _ in 0..30 {
      for event in [Event.key(["a", "b"][rng.below(2)]), :begin_object, :end_object] { emit(event) }
    }

    emit(:end_object)
  }

  for _ in 0..70 {
    key = hex_text(30_000, edit rng)
    for _ in 0..12 { object(key, [:number("1")], emit) }
  }

  for n in 0..140_000 {
    member(n / 2 % 64, n / 128, [:begin_object, :end_object], emit)
  }

  for _ in 0..9 { array(60_000, :null, emit) }
  for _ in 0..5000 { emit(:string(hex_text(600, edit rng))) }
  for n in 0..4400 {
    for i in 0..12 {
      member(n % 64, n / 64, [:number("1000000.{(i * 1000 + rng.below(99)).zero_pad(9)}")], emit)
    }

    texts = List.filled_by(5, _ => hex_text(8, edit rng))
    for i in 0..6 { member(n % 64, n / 64, [:string(texts[min(i, 4)])], emit) }
  }

  for _ in 0..300_000 {
    text = hex_text(10, edit rng)
    for _ in 0..2 { emit(:string(text)) }
  }
}

pub fn hex_text(size: Size, edit rng: random.Rng) -> Text { codec.hex(rng.bytes(size / 2)) }

pub fn array<E>(size: Size, item: Event, emit: fn(Event) fails E) fails E {
  emit(:begin_array)
  for _ in 0..size { emit(item) }
  emit(:end_array)
}

pub fn object<E>(key: Str, value: [Event], emit: fn(Event) fails E) fails E {
  emit(:begin_object)
  emit(:key(key))
  for event in value { emit(event) }
  emit(:end_object)
}

fn member<E>(group: Int, key: Int, value: [Event], emit: fn(Event) fails E) fails E {
  emit(:begin_object)
  emit(:key("group {group}"))
  object("key {key}", value, emit)
  emit(:end_object)
}
