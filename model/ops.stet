import ../coding/coder { Reader, Writer }
import ../coding/odds { Odds }

// The symbol that begins each value, and says how the rest of it is coded. The order of these cases
// is part of the format.
pub type Op =
  | null
  | is_false
  | is_true
  | array
  | shaped_object   // Its shape follows, and then just its values.
  | spelled_object  // Each key comes before its value.
  | end             // There are no more items, or no more keys.
  | successor       // The table's entry that followed its last one before.
  | recalled        // An index in the table follows. The one past its end wakes it instead.
  | string          // Its text follows, spelled out.
  | spelled_number
  | places    // The path's numerals change their decimal places, and another Op follows.
  | positive  // A numeral's digits follow.
  | negative
  | rise  // The step from the path's last numeral follows.
  | fall

// Whether it begins a string or a number that isn't from the table.
pub inline fn Op.begins_new_text(self) -> Bool { Int(self) >= Int(Op.string) }

pub inline fn write_op(edit writer: Writer, edit odds: Odds, op: Op) {
  writer.symbol(edit odds, Int(op))
}

pub inline fn read_op(edit reader: Reader, edit odds: Odds) -> Op {
  Op.all[reader.symbol(edit odds)]
}
