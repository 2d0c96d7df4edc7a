// Makes up the documents that services send each other: orders, request logs, readings, and records
// with many optional keys. They average about 250 bytes as JSON, and are nested up to five deep.

import docshrink { Event }
import random
import time

type Kind =
  | begin_object
  | key
  | end_object
  | begin_array
  | end_array
  | string
  | number
  | bool(Bool)
  | null

// An event whose text, if it has any, is `start..end` of all the texts.
data Token { kind: Kind, start: Size, end: Size }

data Customer { id: Int, email: Text, city: Text, zip: Text }
data Product { sku: Text, cents: Int }

const catalog_size = 3000
const syllables = "an be cor da el fi gu hal in jo ka lo mi nor or pe qui ra son ti ur ve wen"

pub type Traffic {
  rng: random.Rng,
  words: List<Text>,
  customers: List<Customer>,
  products: List<Product>,
  sent: Int = 0,
  requests: Int = 0,
  levels: [Int; 4] = [35_000, 61_000, 48_137, 11_575],
}

pub fn Traffic.new(seed: Int) -> Traffic {
  var rng = random.new(seed)
  parts = syllables.words().list()
  words = List.filled_by(catalog_size, _ => {
    var word = ""
    for _ in 0..rng.between(2, 4) { word.add(parts[rng.below(parts.size)]) }
    word
  })

  customers = words.map(word => Customer {
    id: rng.below(100_000_000),
    email: "{word}@example.com",
    city: words[rng.below(80)],
    zip: rng.below(100_000).zero_pad(5),
  })

  products = words.map(_ => Product { sku: "SKU-{rng.below(1_000_000)}", cents: rng.below(9999) })
  Traffic { rng, words, customers, products }
}

// Adds a document of any kind to the batch.
pub fn Traffic.add_document(edit self, edit batch: Batch) {
  @sent += 1
  batch.mark(:begin_object)
  match @rng.below(4) {
    0 => @order(edit batch)
    1 => @log(edit batch)
    2 => @reading(edit batch)
    else => @record(edit batch)
  }

  batch.mark(:end_object)
  batch.ends.push(batch.tokens.size)
}

fn Traffic.order(edit self, edit batch: Batch) {
  batch.number("id", "{70_000_000 + @sent}")
  batch.string("created_at", @moment())
  batch.string("status", @mostly("paid", ["pending", "pending", "refunded"]))

  customer = @customers[@popular()]
  batch.member("customer", :begin_object)
  batch.number("id", "{customer.id}")
  batch.string("email", customer.email)
  batch.member("address", :begin_object)
  batch.string("city", customer.city)
  batch.string("zip", customer.zip)
  batch.mark(:end_object)
  batch.mark(:end_object)

  batch.member("items", :begin_array)
  for _ in 0..@rng.between(1, if @rng.chance(0.03) { 20 } else { 4 }) { @item(edit batch) }
  batch.mark(:end_array)
  batch.string("currency", "EUR")
  if @rng.chance(0.2) { batch.string("note", @sentence(20)) }
}

fn Traffic.item(edit self, edit batch: Batch) {
  product = @products[@popular()]
  batch.mark(:begin_object)
  batch.string("sku", product.sku)
  batch.number("price", decimal(product.cents, 2))
  batch.number("quantity", "{max(@rng.between(-1, 3), 1)}")
  if @rng.chance(0.2) {
    batch.member("options", :begin_object)
    batch.member("gift", :bool(@rng.chance(0.3)))
    batch.member("tags", :begin_array)
    for _ in 0..@rng.below(3) { batch.add(:string, @words[@rng.below(10)]) }
    batch.mark(:end_array)
    batch.mark(:end_object)
  }

  batch.mark(:end_object)
}

fn Traffic.log(edit self, edit batch: Batch) {
  batch.string("time", @moment())
  batch.string("level", @mostly("info", ["warn", "warn", "error"]))
  id = @rng.next().hex(16) + @rng.next().hex(16)
  batch.string("request_id", "{id[..8]}-{id[8..12]}-4{id[13..16]}-{id[16..20]}-{id[20..]}")
  batch.member("http", :begin_object)
  batch.string("method", @mostly("GET", ["POST", "POST", "PUT"]))
  batch.string("url", "/api/v2/{@words[@rng.below(12)]}/{@rng.below(1_000_000)}")
  batch.number("status", @mostly("200", ["304", "304", "404", "500"]))
  batch.number("ms", decimal(@rng.below(200 << @rng.below(8)), 2))
  batch.mark(:end_object)
  batch.string("host", "web-{@rng.below(40)}.internal")
  if @rng.chance(0.5) { batch.string("message", @sentence(12)) }
}

fn Traffic.reading(edit self, edit batch: Batch) {
  @requests += @rng.below(50)
  for edit level in @levels { level += @rng.between(-50, 50) }
  batch.number("ts", "{1_799_280_000 + @sent / 4}")
  batch.string("sensor", "rack-{@rng.below(64)}")
  batch.member("counters", :begin_object)
  batch.number("requests", "{@requests}")
  batch.number("errors", "{@requests / 500}")
  batch.mark(:end_object)
  batch.member("load", :begin_object)
  batch.number("cpu", decimal(@levels[0], 3))
  batch.number("memory", decimal(@levels[1], 3))
  batch.mark(:end_object)
  batch.member("at", :begin_array)
  for level in @levels[2..] { batch.add(:number, decimal(level, 3)) }
  batch.mark(:end_array)
  batch.member("ok", :bool(@rng.chance(0.99)))
}

fn Traffic.record(edit self, edit batch: Batch) {
  for field in 0..40 {
    if field >= 4 and not @rng.chance(0.25) { continue }
    key = @words[100 + field]
    match field % 4 {
      0 => batch.number(key, "{@rng.below(4 << (field / 4))}")
      1 => batch.string(key, @words[@rng.below(8 + field)])
      2 => batch.member(key, if @rng.chance(0.1) { :null } else { :bool(@rng.chance(0.5)) })
      else => batch.number(key, decimal(@rng.below(1000), 1))
    }
  }
}

// Picks from the catalog, with the first places far more likely.
fn Traffic.popular(edit self) -> Int {
  (F64(catalog_size).pow(@rng.float()) - 1.0).to_int_clamped(0, catalog_size - 1)
}

fn Traffic.mostly(edit self, usual: Str, others: [Str]) -> Text {
  if @rng.chance(0.88) { usual } else { others[@rng.below(others.size)] }
}

fn Traffic.moment(edit self) -> Text {
  time.format(Moment.from_ms(1_799_280_000_000 + 250 * @sent + @rng.below(250)))
}

fn Traffic.sentence(edit self, max_words: Int) -> Text {
  ranks = List.filled_by(@rng.between(3, max_words), _ => @popular())
  ranks.map(rank => @words[rank]).join(" ")
}

fn decimal(digits: Int, places: Int) -> Text {
  unit = Int(10).pow(places)
  "{if digits < 0 { "-" } else { "" }}{digits.abs() / unit}.{(digits.abs() % unit).zero_pad(places)}"
}

// Some documents, held as a parser would leave them. `ends` has the event that follows each one.
pub type Batch { texts: Text = "", tokens: List<Token> = [], pub readonly ends: List<Size> = [] }

pub fn Batch.new() -> Batch { Batch {} }

pub fn Batch.clear(edit self) {
  @texts.clear()
  @tokens.clear()
  @ends.clear()
}

pub fn Batch.text_size(self) -> Size { @texts.size }

pub fn Batch.events(self) -> List<Event> {
  @tokens.map(token => {
    text = @texts[token.start..token.end]
    match token.kind {
      :begin_object => :begin_object
      :end_object => :end_object
      :begin_array => :begin_array
      :end_array => :end_array
      :bool(value) => :bool(value)
      :null => :null
      :key => :key(text)
      :string => :string(text)
      :number => :number(text)
    }
  })
}

fn Batch.add(edit self, kind: Kind, text: Str) {
  @tokens.push(Token { kind, start: @texts.size, end: @texts.size + text.size })
  @texts.add(text)
}

fn Batch.mark(edit self, kind: Kind) { @add(kind, "") }

fn Batch.member(edit self, key: Str, kind: Kind) {
  @add(:key, key)
  @mark(kind)
}

fn Batch.string(edit self, key: Str, text: Str) {
  @add(:key, key)
  @add(:string, text)
}

fn Batch.number(edit self, key: Str, spelling: Str) {
  @add(:key, key)
  @add(:number, spelling)
}
