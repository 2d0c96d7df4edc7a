// What one path has learned about its numerals. Each is coded as its digits, or as a step from the
// one before if that has been shorter lately, as it is for counters, times and readings.

import ../coding/coder { Reader, Writer }
import ../coding/frames { Version }
import ../coding/magnitudes { Magnitudes }
import ../coding/odds { Odds }
import /errors { DecodeError }
import ./numerals { Digits, Numeral, Places }
import ./ops { Op, read_op, write_op }

// The last three fields are running averages of a width in bits, times 64. Only an encoder keeps
// them.
pub type Numbers {
  last: Numeral = Numeral { digits: 0, places: 0 },
  places: Magnitudes = Magnitudes(),
  digits: Magnitudes = Magnitudes(),
  steps: Magnitudes = Magnitudes(),
  digits_width: Int = 32 * 64,
  step_width: Int = 32 * 64,
  slow_step_width: Int = 0,
}

pub fn Numbers.new() -> Numbers { Numbers {} }

// Steps between unrelated numbers are a little narrower than the numbers too, but cost more, since
// they need a sign. So steps have to win by a margin.
fn Numbers.prefers_steps(self) -> Bool { @step_width + 2 * 64 < @digits_width }

// Whether a step has been costing less than an index in a table would.
pub fn Numbers.has_small_steps(self, version: Version) -> Bool {
  @prefers_steps() and @step_width < 6 * 64 and (version == 1 or @slow_step_width < 7 * 64)
}

// Whether the next number isn't a numeral, or is over 17 bits from the last. That step is counted.
pub fn Numbers.breaks_off(edit self, next: Numeral?) -> Bool {
  numeral = next else return true
  step = step_between(@last.with_places(numeral.places).digits, numeral.digits) else Int.max_value()
  is_far = u64(step.abs()).bit_width() > 17
  if is_far { @step_width = averaged(@step_width, step) }
  is_far
}

pub fn Numbers.doubt_steps(edit self) {
  @step_width = max(@step_width, @slow_step_width)
  @slow_step_width = 0
}

pub inline fn Numbers.write(edit self, edit writer: Writer, edit ops: Odds, numeral: Numeral) {
  if numeral.places != @last.places {
    write_op(edit writer, edit ops, :places)
    @places.write(edit writer, numeral.places)
    @last = @last.with_places(numeral.places)
  }

  step = step_between(@last.digits, numeral.digits)
  @last = numeral
  @digits_width = averaged(@digits_width, numeral.digits)
  @step_width = averaged(@step_width, step else Int.max_value())
  @slow_step_width += u64((step else Int.max_value()).abs()).bit_width() - @slow_step_width / 64
  if step is some(by) and @prefers_steps() {
    write_op(edit writer, edit ops, if by < 0 { :fall } else { :rise })
    @steps.write(edit writer, by.abs())
  } else {
    write_op(edit writer, edit ops, if numeral.digits < 0 { :negative } else { :positive })
    @digits.write(edit writer, numeral.digits.abs())
  }
}

fn step_between(from: Digits, to: Digits) -> Digits? { Digits.of(try to.checked_sub(from)) }

fn averaged(width: Int, n: Digits) -> Int { width - (width >> 3) + 8 * u64(n.abs()).bit_width() }

// Reads the rest of the numeral that `first` begins.
pub inline fn Numbers.read(edit self, edit reader: Reader, edit ops: Odds, first: Op) -> Numeral
    fails DecodeError {
  var op = first
  if op is :places {
    @last = @last.with_places(Places.of(@places.read(edit reader)) else fail :malformed)
    op = read_op(edit reader, edit ops)
  }

  is_step = op is :rise | :fall
  if not is_step and op is not :positive | :negative { fail :malformed }
  edit magnitudes = if is_step { @steps } else { @digits }
  size = magnitudes.read(edit reader)
  base = if is_step { @last.digits } else { 0 }
  sum = base.checked_add(if op is :fall | :negative { -size } else { size }) else fail :malformed
  @last.digits = Digits.of(sum) else fail :malformed
  @last
}
