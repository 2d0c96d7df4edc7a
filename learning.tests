// An encoder that never learned anything would still pass every round trip. So these check that the
// shapes, keys and values which keep coming are learned, whatever came before them.

import random
import ./coding/versions { older_max_entry_size }
import ./docshrink { Decoder, Encoder, Event, Limits }
import ./model/hashing { mixed }
import ./model/state { Capacities }
import ./model/strings { bytes_to_keep, credit_for_reuse, max_credit, max_string_bytes }
import ./samples { events_of, nested_map, plain_capacities, random_text }
import ./test/helpers/link { Link }
import ./test/plain/encoder as plain

// `send` puts all its objects at one path, which is `depth` members down from the top of a
// document.
type Stream { depth: Int, link: Link = Link {} }

const cramped_bytes = 150_000

// Its string tables soon fill, and its window is too short to copy a value from.
fn Stream.cramped(string_bytes: Size = cramped_bytes) -> Stream {
  capacities = Capacities { string_bytes, window: 64 }
  link = Link {
    encoder: Encoder.sized(Limits {}, capacities),
    plain_encoder: plain.Encoder.sized(Limits {}, plain_capacities(capacities)),
    decoder: Decoder.sized(Limits {}, capacities),
  }

  Stream { depth: 0, link }
}

// Sends copies of an object whose values are null, and returns their size.
fn Stream.send(edit self, keys: [Text], copies: Int) -> Size {
  var document = List<Event>()
  for _ in 0..@depth { document.extend([:begin_object, :key("inner")]) }
  document.push(:begin_object)
  for key in keys { document.extend([:key(key), :null]) }
  for _ in 0..=@depth { document.push(:end_object) }
  @link.send(document.repeat(copies))
}

// Sends an object with each of these lists of members, and returns their size.
fn Stream.send_objects(edit self, objects: [Text]) -> Size {
  (opening, closing) = (`{ inner: `.repeat(@depth), " }".repeat(@depth))
  @link.send(events_of(objects.map(members => "{opening}\{ {members} }{closing}").join(" ")))
}

// Whether a batch of these objects comes to cost no more than a flush, which is about ten bytes.
// Spelling even one key in each would double that.
fn Stream.learns(edit self, keys: [Text]) -> Bool {
  for _ in 0..30 {
    if @send(keys, copies: 50) <= 12 { return true }
  }

  false
}

test "every short list of keys is learned, however like the others it is" {
  var shapes: List<List<Text>> = [[]]
  for at in 0..13 {
    for key in ["", "a", "\0"] { shapes.push(shapes[at] + [key]) }
  }

  var stream = Stream { depth: each(0..3) }
  for keys in shapes { expect stream.learns(keys) }
}

// A count, in fifties. It goes past the 32 members and the 256 keys that a path takes on trust.
type Fifties = Int where 0 <= it <= 12
type Earlier = large_map(Fifties) | small_maps(Fifties) | wide_records(Fifties)
type History = List<Earlier> where it.size <= 4

fn numbered(prefix: Str, count: Int) -> List<Text> { List.filled_by(count, i => "{prefix} {i}") }

fn Stream.send_history(edit self, history: History) {
  for at, earlier in history {
    match earlier {
      :large_map(size) => _ = @send(numbered("map {at}", 50 * size), copies: 1)
      :small_maps(count) => for id in numbered("id {at}", 50 * count) { _ = @send([id], copies: 1) }
      :wide_records(size) => _ = @send(numbered("wide {at}", 50 * size), copies: 4)
    }
  }
}

test "a record that keeps coming is learned, whatever came before" (
  history: History,
  is_nested: Bool,
  is_wide: Bool,
  has_long_key: Bool,
) {
  var stream = Stream { depth: Int(is_nested) }
  var keys = numbered("field", if is_wide { 40 } else { 2 })
  if has_long_key { keys.push("k".repeat(older_max_entry_size + 1)) }
  stream.send_history(history)
  expect stream.learns(keys)
}

test "a record that follows a map gets its own models, and keeps them when the tables are emptied" {
  set_time_limit(120s)
  var stream = Stream { depth: 0 }
  records = events_of(`{ a: true b: false c: null }`).repeat(5000)
  _ = stream.send(numbered("user", 300), copies: 1)
  expect stream.link.send(records) < 200

  for text in numbered("x".repeat(500), max_string_bytes / 500) {
    _ = stream.link.send([:begin_array, :string(text), :string(text), :end_array])
  }

  expect stream.link.send(records) < 100
}

// Learns from two thirds of the objects, and returns the size of the rest.
fn Stream.settled_size(edit self, objects: [Text]) -> Size {
  _ = @send_objects(objects[..objects.size * 2 / 3])
  @send_objects(objects[objects.size * 2 / 3..])
}

// Whether that's at most a quarter more than on a fresh stream. Ten bytes are allowed for rounding.
fn is_like_fresh(size: Size, objects: [Text], depth: Int) -> Bool {
  var fresh = Stream { depth }
  size <= fresh.settled_size(objects) * 5 / 4 + 10
}

// Each key always has the same value. So they cost no more than nulls just if each has its own
// model.
test "keys that keep coming get their own models, whatever came before" (
  history: History,
  is_nested: Bool,
  is_sparse: Bool,
  has_long_keys: Bool,
) {
  set_time_limit(120s)
  var stream = Stream { depth: Int(is_nested) }, rng = random.new(1)
  padding = "k".repeat(if has_long_keys { older_max_entry_size } else { 0 })
  members = List.filled_by(if is_sparse { 12 } else { 4 }, i => {
    "{if i < 2 { padding } else { "" }}field{i}: {["true", "false", "null"][i % 3]}"
  })

  records =
    List.filled_by(300, _ => members.filter(_ => not is_sparse or rng.chance(0.5)).join(" "))
  nulls = records.map(record => record.replace("true", "null").replace("false", "null"))
  stream.send_history(history)
  var twin = copy stream
  size = stream.settled_size(records)
  expect size <= twin.settled_size(nulls) + 5

  // Keys that did recur keep their places in the table, so later ones cost more to name.
  if not history.any(earlier => earlier is :wide_records(_)) {
    expect is_like_fresh(size, records, stream.depth)
  }
}

type Width = Int where 2 <= it <= 40
type Leaf = number | tuple | record | records

fn Leaf.script(self) -> Str {
  match self {
    :number => "#1"
    :tuple => "[ #1 #2 #3 ]"
    :record => `{ a: #1 b: { value: true } c: text }`
    :records => `[ { value: #1 } { value: #2 } ]`
  }
}

// Its levels have these widths in turn, until it has more keys than there's room for paths.
data NestedMap { widths: [Width; 3], leaf: Leaf }

fn NestedMap.script(self, edit rng: random.Rng) -> Text {
  var sizes = List<Int>(), left = Capacities {}.paths
  while left > 1 {
    size = min(@widths[sizes.size % 3], left)
    sizes.push(size)
    left = left.ceil_div(size)
  }

  nested_map(sizes, @leaf.script(), edit rng)
}

type Depth = Int where 0 <= it <= 12

// The three values have the same keys, apart from the first. So they cost no more than nulls just
// if each path has its own model.
test "a record's paths get their own models after any nested maps" (
  first: NestedMap,
  second: NestedMap?,
  depth: Depth,
) {
  set_time_limit(120s)
  var stream = Stream { depth: 0 }, rng = random.new(1)
  _ = stream.link.send(events_of(first.script(edit rng)))
  if second is some(map) { _ = stream.link.send(events_of(map.script(edit rng))) }
  record = ["true", "false", "null"]
    .map(value => "{value.first_bytes(1)}: {`{ value: `.repeat(depth)}{value}{" }".repeat(depth)}")
    .join(" ")
  nulls = record.replace("true", "null").replace("false", "null")
  var twin = copy stream
  expect stream.settled_size(List.filled(600, record))
    <= twin.settled_size(List.filled(600, nulls)) + 5
}

// A path's earlier values: some that recurred, and then some that didn't.
data Stretch { recurring: Fifties, one_offs: Fifties }
type Stretches = List<Stretch> where it.size <= 2

table Pool    | size: Int {
  few         | 3
  some_dozens | 40
  many        | 150
}

test "values that keep coming cost what they would on a fresh stream, after any one-offs" (
  stretches: Stretches,
  pool: Pool,
  is_number: Bool,
  is_in_turn: Bool,
  has_common_value: Bool,
) {
  set_time_limit(120s)
  var stream = Stream { depth: 0 }, rng = random.new(1)
  mark = if is_number { "#" } else { "" }
  for stretch in stretches {
    // It takes more one-offs to stop a table whose values have recurred, as the common one will
    // too.
    earned = if stretch.recurring > 0 { max_credit + credit_for_reuse } else { 0 }
    count = 50 * stretch.one_offs + earned
    recurring = List.filled_by(50 * stretch.recurring, _ => "u: {mark}{rng.below(1 << 40)}")
    one_offs = List.filled_by(count, _ => "u: {mark}{rng.below(1 << 40)}")
    _ = stream.send_objects(recurring.flat_map(value => [value, value]))
    _ = stream.send_objects(one_offs.flat_map(value => {
      if has_common_value { [value, "u: none"] } else { List.filled(1, value) }
    }))
  }

  values = List.filled_by(pool.size, _ => "u: {mark}{rng.below(1 << 40)}")
  later = List.filled_by(3000, i => {
    if has_common_value and i % 2 == 0 { return "u: none" }
    values[(if is_in_turn { i / 2 } else { rng.below(values.size) }) % values.size]
  })

  expect is_like_fresh(stream.settled_size(later), later, stream.depth)
}

test "numbers that are close enough to be sent as steps are learned after one-offs" {
  var stream = Stream { depth: 0 }, rng = random.new(1)
  (bits, pool_size) = (each(24, 40), each(2, 3, 10, 30))
  _ = stream.send_objects(List.filled_by(300, _ => "u: #{rng.below(1 << bits)}"))
  later = List.filled_by(3000, _ => "u: #{1000 + rng.below(pool_size)}")
  expect is_like_fresh(stream.settled_size(later), later, stream.depth)
}

type Notation = digits | decimals | exponent | past_an_int | leading_zero | hex

fn Notation.spell(self, n: Size) -> Text {
  match self {
    :digits => "{n}"
    :decimals => "-{n}.25"
    :exponent => "1.{n}e-7"
    :past_an_int => "{u64(n) + (1 << 63)}"
    :leading_zero => "0{n}"
    :hex => "0x{n.hex(10)}"
  }
}

type Order = in_turn | at_random | in_runs

fn Order.pick(self, count: Size, i: Size, edit rng: random.Rng) -> Size {
  match self {
    :in_turn => i % count
    :at_random => rng.below(count)
    :in_runs => i / 30 % count
  }
}

data Counter { start: u32, step: u8, length: u8 }

test "numbers that aren't close are learned after any counter, however they're spelled" (
  counter: Counter,
  notation: Notation,
  pool: Pool,
  order: Order,
) {
  set_time_limit(120s)
  var stream = Stream { depth: 0 }, rng = random.new(1)
  _ = stream.send_objects(List.filled_by(20 + 4 * Int(counter.length), i => {
    "u: #{counter.start + i * (counter.step % 32)}"
  }))

  values = List.filled_by(pool.size, _ => "u: #{notation.spell(rng.below(1 << 40))}")
  count = if order is :in_runs { 15_000 } else { 3000 }
  later = List.filled_by(count, i => values[order.pick(values.size, i, edit rng)])
  expect is_like_fresh(stream.settled_size(later), later, stream.depth)
}

// The tables have little room to spare, and the window is too short to copy a user from.
test "a path whose values never recur doesn't crowd out what another has learned" {
  capacities = Capacities { string_bytes: 20_000, window: 64 }
  var encoder = Encoder.sized(Limits {}, capacities), rng = random.new(1)
  users = List.filled_by(100, _ => "\{ user: {rng.next().hex(16)} }").join(" ")
  mark = each("", "#")
  ids = List.filled_by(50_000, _ => "\{ id: {mark}{rng.below(1 << 50)} }").join(" ")
  var bytes = List<u8>()
  for script in [users, users, ids, users] {
    bytes.clear()
    for event in events_of(script) { encoder.add(event, edit bytes) }
    encoder.flush(edit bytes)
  }

  expect bytes.size < 100
}

// Between them, these paths take more on trust than the tables can hold.
test "many paths whose values never recur crowd out nothing, once they've had their chance" {
  capacities = Capacities { string_bytes: 20_000, window: 64 }
  var encoder = Encoder.sized(Limits {}, capacities), rng = random.new(1)
  users = List.filled_by(100, _ => "\{ user: {rng.next().hex(16)} }").join(" ")
  (path_count, mark) = (each(2, 30, 300), each("", "#"))
  var bytes = List<u8>()
  for is_of_users in [false, true, true, true, true, true, false, true] {
    script = if is_of_users {
      users
    } else {
      List
        .filled_by(300 * path_count, i => "\{ id{i % path_count}: {mark}{rng.below(1 << 50)} }")
        .join(" ")
    }

    bytes.clear()
    for event in events_of(script) { encoder.add(event, edit bytes) }
    encoder.flush(edit bytes)
  }

  expect bytes.size < 100
}

// Ways for a field to go on having new values, enough of which recur to keep its table adding.
type Churn = retries(Percent) | large_pool(Percent) | drift(Percent)
type Percent = Int where 10 <= it <= 70

fn Churn.series(self, count: Size, edit rng: random.Rng) -> List<Int> {
  var newest = 0
  List.filled_by(count, i => match self {
    :retries(percent) => {
      newest += Int(rng.below(100) >= percent)
      newest
    }
    :large_pool(percent) => rng.below(200 * percent)
    :drift(percent) => i * percent / 100 + rng.below(20)
  })
}

// An id of up to 13 digits, which is nothing like its neighbors.
fn id_for(n: Int) -> Text { "{mixed(u64(n + 1)) >> 24}" }

test "a field whose values keep changing doesn't spoil a steady one" (
  churn: Churn,
  is_number: Bool,
  is_doubled: Bool,
  users: Fifties,
  is_in_turn: Bool,
) {
  set_time_limit(120s)
  var rng = random.new(1)
  (mark, order) =
    (if is_number { "#" } else { "" }, if is_in_turn { Order.in_turn } else { :at_random })
  user_count = 200 + 50 * users
  steady = List.filled_by(15_000, i => "u: {id_for(order.pick(user_count, i, edit rng))}")
  changing = churn.series(steady.size, edit rng).map(n => {
    "x: {mark}{id_for(n)}" + if is_doubled { " y: {id_for(n)}" } else { "" }
  })

  both = List.filled_by(steady.size, i => "{steady[i]} {changing[i]}")

  // Apart, the two have as much room between them as they do together.
  steady_bytes = user_count * bytes_to_keep(13)
  var together = Stream.cramped(), first = Stream.cramped(steady_bytes)
  var second = Stream.cramped(cramped_bytes - steady_bytes)
  apart = first.settled_size(steady) + second.settled_size(changing)
  expect together.settled_size(both) <= apart * 5 / 4
}

// Keeping some tables has its own danger. Here they're nearly full of values that no longer come.
test "values that need most of the room are learned, whatever held it before" {
  set_time_limit(120s)
  (path_count, keep_one_value) = (each(1, 5, 70), each(false, true))
  var stream = Stream.cramped(), rng = random.new(1)
  _ = stream.send_objects(List.filled_by(6000, i => "k{i / 2 % path_count}: {id_for(i / 2)}"))
  order = each(Order.in_turn, :at_random)
  later = List.filled_by(60_000, i => {
    old_one = i / 20 % path_count
    if keep_one_value and i % 20 == 0 { return "k{old_one}: {id_for(old_one)}" }
    "u: {id_for(order.pick(2500, i, edit rng))}"
  })

  // This allows one bit for each of the last 20,000, where spelling one takes over 40.
  var fresh = Stream.cramped()
  expect stream.settled_size(later) <= fresh.settled_size(later) + 2500
}

// Any size from 8 bytes to 32 KiB, with each doubling as likely as the next.
data TextSize { doublings: Doublings, less: u16 }
type Doublings = Int where 0 <= it <= 12

fn TextSize.bytes(self) -> Size { max(8, (8 << @doublings) - @less % (4 << @doublings)) }

type Role = string | number | key

fn Role.member(self, text: Str) -> Text {
  match self {
    :string => "u: {text}"
    :number => "u: #{text}"
    :key => "{text}: null"
  }
}

test "texts of any size up to 32 KiB are learned, even after one-offs like them" (
  size: TextSize,
  role: Role,
  has_one_offs: Bool,
) {
  set_time_limit(120s)
  var stream = Stream.cramped(max_string_bytes), rng = random.new(1)
  count = if has_one_offs { min(300, 300_000 / size.bytes()) } else { 0 }
  members = List.filled_by(3 + count, _ => role.member(random_text(size.bytes(), edit rng)))
  _ = stream.send_objects(members[3..])

  // That's three bytes for each of these 30, and up to 16 more for the frames that they fill.
  (batch, most) = (members[..3].repeat(10), 30 * (3 + size.bytes() / 2048))
  var batches = 1
  while stream.send_objects(batch) > most {
    batches += 1

    // A table only sees a key when a frame ends in its object, which may be once in a batch.
    expect batches <= if role is :key { 50 } else { 4 }
  }
}

// The users aren't sent meanwhile, and hold three quarters of the room.
test "values of any size that never recur crowd out nothing, at any number of paths" {
  set_time_limit(120s)
  (size, path_count) = (each(100, 512, 513, 5000, 32_768), each(1, 40))
  var stream = Stream.cramped(400_000), rng = random.new(1)
  users = List.filled_by(600, _ => "user: {random_text(468, edit rng)}")
  _ = stream.send_objects(users.repeat(4))
  for _ in 0..200_000 / size {
    _ = stream.send_objects(List.filled_by(path_count, i => "id{i}: {random_text(size, edit rng)}"))
  }

  expect stream.send_objects(users) < 300
}
