// What one path has learned about its numerals. Each is coded as its digits, or as a step from the
// one before if that has been shorter lately, as it is for counters, times and readings.

import ../coding/coder { Reader, Writer }
import ../coding/magnitudes { Magnitudes }
import ../coding/odds { Odds }
import ../errors { DecodeError }
import ./numerals { Digits, Numeral, Places, max_places }
import ./ops { Op, read_op, write_op }
import ./strings { max_entries }

// The last three fields are running averages of a width in bits, times 64. Only an encoder keeps
// them.
pub type Numbers {
  places: Box<Magnitudes>? = none,
  digits: Magnitudes = Magnitudes(),
  steps: Magnitudes = Magnitudes(),
  last_digits: Digits = 0,
  last_places: u8 = 0,
  digits_width: u16 = 32 * 64,
  step_width: u16 = 32 * 64,
  slow_step_width: u16 = 0,
}
  claim @last_places <= max_places

pub fn Numbers.new() -> Numbers { Numbers {} }

// Steps between unrelated numbers are a little narrower than the numbers too, but cost more, since
// they need a sign. So steps have to win by a margin.
fn Numbers.prefers_steps(self) -> Bool { Int(@step_width) + 2 * 64 < @digits_width }

// Whether a step has been costing less than an index in a table would. A few values that a stopped
// table leaves out can have small steps too, so the slow average gives them time to be noticed.
pub fn Numbers.has_small_steps(self) -> Bool {
  @prefers_steps() and @step_width < 6 * 64 and @slow_step_width < 7 * 64
}

// Returns the step to this numeral if it's a *jump*, which is one that's wider than any index.
pub inline fn Numbers.jump_to(self, numeral: Numeral) -> Digits? {
  last = if numeral.places == @last_places { @last_digits } else { @last_with(numeral.places) }
  step = step_between(last, numeral.digits) else Int.max_value()
  if step.abs() < max_entries { none } else { step }
}

// A jump counts even if the table then has the numeral, or the path could go on as if all its steps
// were small.
pub inline fn Numbers.count_jump(edit self, jump: Digits) {
  @step_width = averaged(@step_width, jump)
}

// For when the path's table is woken. As on a fresh stream, the table is then used until a series
// of new values has had small steps.
pub fn Numbers.doubt_steps(edit self) {
  (@step_width, @slow_step_width) = (max(@step_width, @slow_step_width), 0)
}

pub inline fn Numbers.write(edit self, edit writer: Writer, edit ops: Odds, numeral: Numeral) {
  if numeral.places != @last_places { @write_places(edit writer, edit ops, numeral.places) }
  step = step_between(@last_digits, numeral.digits)
  @last_digits = numeral.digits
  @digits_width = averaged(@digits_width, numeral.digits)
  @step_width = averaged(@step_width, step else Int.max_value())
  @slow_step_width = averaged(@slow_step_width, step else Int.max_value(), shift: 6)
  if step is some(by) and @prefers_steps() {
    write_op(edit writer, edit ops, if by < 0 { :fall } else { :rise })
    @steps.write(edit writer, by.abs())
  } else {
    write_op(edit writer, edit ops, if numeral.digits < 0 { :negative } else { :positive })
    @digits.write(edit writer, numeral.digits.abs())
  }
}

simd fn Numbers.write_places(edit self, edit writer: Writer, edit ops: Odds, places: Places) {
  write_op(edit writer, edit ops, :places)
  @places_model().write(edit writer, places)
  @set_places(places)
}

fn Numbers.places_model(edit self) -> edit Magnitudes {
  if @places is none { @places = Box.of(Magnitudes()) }
  edit model = @places else panic("it was just added")
  model.value
}

fn Numbers.set_places(edit self, places: Places) {
  @last_digits = @last_with(places)
  @last_places = u8(places)
}

fn Numbers.last_with(self, places: Places) -> Digits {
  Numeral { digits: @last_digits, places: @last_places }.with_places(places).digits
}

fn step_between(from: Digits, to: Digits) -> Digits? { Digits.of(try to.checked_sub(from)) }

// The new width counts for one part in 2^shift.
inline fn averaged(width: u16, n: Digits, shift: Int = 3) -> u16 {
  u16(Int(width - (width >> shift)) + (64 >> shift) * u64(n.abs()).bit_width())
}

// Reads the rest of the numeral that `first` begins.
pub inline fn Numbers.read(edit self, edit reader: Reader, edit ops: Odds, first: Op) -> Numeral
    fails DecodeError {
  claim never panics
  claim terminates

  var op = first
  if op is :places {
    @set_places(Places.of(@places_model().read(edit reader)) else fail :malformed)
    op = read_op(edit reader, edit ops)
  }

  is_step = op is :rise | :fall
  if not is_step and op is not :positive | :negative { fail :malformed }
  edit magnitudes = if is_step { @steps } else { @digits }
  size = magnitudes.read(edit reader)
  base = if is_step { @last_digits } else { 0 }
  sum = base.checked_add(if op is :fall | :negative { -size } else { size }) else fail :malformed
  @last_digits = Digits.of(sum) else fail :malformed
  Numeral { digits: @last_digits, places: @last_places }
}

pub inline fn Numbers.prefetch_digits(self) { @digits.prefetch() }

// This also fetches the last numeral, and the widths.
pub inline fn Numbers.prefetch_steps(self) { @steps.prefetch() }

pub inline fn Numbers.prefetch_digit_odds(self) { @digits.prefetch_second() }

pub inline fn Numbers.prefetch_step_odds(self) { @steps.prefetch_second() }
