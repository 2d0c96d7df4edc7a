// Makes up a stream that's as hard on memory as we know how. Each round fills every table at its
// real size, and has each path use every kind of model.

import docshrink { Event }
import random

pub fn crowded_round<E>(round: Int, emit: fn(Event) fails E) fails E {
  var rng = random.new(round)

  // A key has to recur to get a path, and a value to stay in favor with its table.
  for n in 0..70_000 {
    for _ in 0..2 { member(n % 70, n / 70, [:begin_object, :end_object], emit) }
  }

  for n in 0..70_000 {
    text = "{round}-{n}"
    number = "{rng.below(1 << 40)}" + if n % 3 == 0 { "" } else { ".5" }
    for _ in 0..2 {
      member(n % 70, n / 70 % 70, [:string(text)], emit)
      member(n % 70, n / 70 % 70, [:number(number)], emit)
    }
  }

  for n in 0..10_000 {
    text = "{rng.next()} é ".repeat(20)
    for _ in 0..2 { member(n % 70, n / 70 % 70, [:string(text)], emit) }
  }

  for _ in 0..10_000 { emit(:begin_array) }
  emit(:string("{round} is longer than a piece. ".repeat(4000)))
  for _ in 0..10_000 { emit(:end_array) }
}

// Samples that leave the shapes, the string tables and the recent text at sizes from which
// doubling would take them far past their largest.
pub fn crowded_samples<E>(emit: fn(Event) fails E) fails E {
  for n in 0..2000 {
    emit(:begin_object)
    for k in 0..30 {
      for event in [Event.key("{(n >> (k % 3 * 4)) % 16}"), :begin_object, :end_object] {
        emit(event)
      }
    }

    emit(:end_object)
  }

  var rng = random.new(1)
  for n in 0..4100 {
    member(0, n % 30, [:string(rng.next().hex(20).repeat(25))], emit)
  }
}

fn member<E>(group: Int, key: Int, value: [Event], emit: fn(Event) fails E) fails E {
  emit(:begin_object)
  emit(:key("group {group}"))
  emit(:begin_object)
  emit(:key("key {key}"))
  for event in value { emit(event) }
  emit(:end_object)
  emit(:end_object)
}
