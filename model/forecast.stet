// The paths that a document is likely to use, so that their models can be fetched in advance.
//
// With many streams open, a stream's models have left the cache by the time that its next document
// comes. Coding it would then wait for memory over a hundred times, one after another. So each end
// first asks for all that it expects to need, in a few rounds, each of which follows the pointers
// that the last one fetched. Nothing here changes what's written or read.

import ./ops { Op }
import ./paths { PathId, Paths }

// The rest of a larger document is left to fetch itself.
pub const max_values = 64

// Each mask has a bit for each of `paths` that has often used those Ops.
pub type Forecast {
  pub readonly size: Int = 0,
  pub readonly paths: [PathId; max_values] = [0; max_values],
  pub readonly successors: u64 = 0,
  pub readonly recalled: u64 = 0,
  pub readonly spelled: u64 = 0,
  digits: u64 = 0,
  steps: u64 = 0,
} where 0 <= size <= max_values

pub spec fn Forecast.is_below(self, count: Int) -> Bool {
  every path in @paths { path < count }
}

pub fn Forecast.new() -> Forecast { Forecast {} }

// The first round fetches each path's Ops.
pub inline fn Forecast.add<Mark: Plain>(edit self, paths: Paths<Mark>, path: PathId) {
  proved require path < paths.models.size, @is_below(paths.models.size)
  claim never panics
  claim @is_below(paths.models.size), @size == min(old @size + 1, max_values)

  if @size == max_values { return }
  paths.models[path].ops.prefetch()
  @paths[@size] = path
  @size += 1
}

// The second fetches the parts of each model that its likely Ops use.
pub inline fn Forecast.fetch_models<Mark: Plain>(edit self, paths: Paths<Mark>) {
  proved require @is_below(paths.models.size)
  claim never panics
  claim terminates
  claim @paths == old @paths, @size == old @size

  var successors = u64(0), recalled = u64(0), spelled = u64(0), digits = u64(0), steps = u64(0)
  for i in 0..@size {
    model = paths.models[@paths[i]]
    model.strings.prefetch_last()
    successors |= u64(model.ops.is_likely(Int(Op.successor), Int(Op.recalled))) << i
    recalled |= u64(model.ops.is_likely(Int(Op.recalled), Int(Op.string))) << i
    spelled |= u64(model.ops.is_likely(Int(Op.string), Int(Op.places))) << i
    digits |= u64(model.ops.is_likely(Int(Op.positive), Int(Op.rise))) << i
    steps |= u64(model.ops.is_likely(Int(Op.rise), Op.all.size)) << i
  }

  (@successors, @recalled, @spelled, @digits, @steps) =
    (successors, recalled, spelled, digits, steps)
  @each_path(recalled, path => paths.models[path].indexes.prefetch())
  @each_path(spelled | digits, path => paths.models[path].numbers.prefetch_digits())
  @each_path(steps | digits, path => paths.models[path].numbers.prefetch_steps())
}

// The third fetches the odds that those parts point to.
pub inline fn Forecast.fetch_odds<Mark: Plain>(self, paths: Paths<Mark>) {
  proved require @is_below(paths.models.size)
  claim never panics
  claim terminates

  @each_path(@recalled, path => paths.models[path].indexes.prefetch_second())
  @each_path(@spelled, path => {
    if paths.models[path].text_model is some(spelling) { spelling.prefetch() }
  })

  @each_path(@digits, path => paths.models[path].numbers.prefetch_digit_odds())
  @each_path(@steps, path => paths.models[path].numbers.prefetch_step_odds())
  @each_path(@spelled | @digits | @steps, path => paths.models[path].strings.prefetch_end())
}

pub inline fn Forecast.each_path(self, mask: u64, visit: fn(PathId)) {
  each_bit(mask, i => visit(@paths[i]))
}

pub inline fn each_bit(mask: u64, visit: fn(Int)) {
  var rest = mask
  while rest != 0 {
    decreases rest

    visit(rest.trailing_zeros())
    rest &= rest -% 1
  }
}
