import docshrink { Event }
import server/scenarios { CommandResult, run_command }

// Expects this of `unpack`, on a stream whose one object has a number with this spelling.
fn expect_unpacked(spelling: Str, expected: CommandResult) {
  stream = docshrink.compress([:begin_object, :key("a"), :number(spelling), :end_object])
  scenarios.run(main, autostart: false, () => {
    expect run_command("unpack", input: stream) == expected
  })
}

const refused = CommandResult {
  exit_code: 1,
  stdout: `{"a":`,
  stderr: "error: the stream has a number that JSON can't spell\n",
}

test "unpack prints none of a spelling that isn't a JSON number" with scenarios {
  expect_unpacked(each(`1,"admin":true`, "NaN", "01", "", " 1", "1\n", "1.", "null"), refused)
}

test "unpack prints a JSON number as it was spelled" with scenarios {
  spelling = each("0", "-0.0e+10", "1e999", "1.50E-3")
  expect_unpacked(spelling, CommandResult { stdout: "\{\"a\":{spelling}}\n" })
}
