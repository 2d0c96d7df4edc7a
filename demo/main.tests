import docshrink { Event }
import server/scenarios { CommandResult, run_command, write_file }

// Expects this of `unpack`, on a stream whose one object has a number with this spelling.
fn expect_unpacked(spelling: Str, expected: CommandResult) {
  stream = docshrink.compress([:begin_object, :key("a"), :number(spelling), :end_object])
  scenarios.run(main, autostart: false, () => {
    expect run_command("unpack", input: stream) == expected
  })
}

const refused = CommandResult {
  exit_code: 1,
  stdout: `{"a":`,
  stderr: "error: the stream has a number that JSON can't spell\n",
}

test "unpack prints none of a spelling that isn't a JSON number" with scenarios {
  expect_unpacked(each(`1,"admin":true`, "NaN", "01", "", " 1", "1\n", "1.", "null"), refused)
}

test "unpack prints a JSON number as it was spelled" with scenarios {
  spelling = each("0", "-0.0e+10", "1e999", "1.50E-3")
  expect_unpacked(spelling, CommandResult { stdout: "\{\"a\":{spelling}}\n" })
}

fn saved_primer(file: Str, samples: [Event]) -> Primer {
  var builder = PrimerBuilder.new()
  for event in samples { builder.add(event) }
  primer = builder.finish()
  write_file(file, primer.save())
  primer
}

test "unpack picks the primer that it needs, or else names it" with scenarios {
  scenarios.run(main, autostart: false, () => {
    admin = saved_primer("admin", [:string("admin")])
    _ = saved_primer("empty", [])
    (packed, line) = (docshrink.compress([:string("admin")], primer: admin), `"admin"` + "\n")
    expect run_command("unpack empty admin", input: packed) == CommandResult { stdout: line }
    expect run_command(each("unpack empty", "unpack"), input: packed) == CommandResult {
      exit_code: 1,
      stderr: "error: the stream needs the primer {admin.id()}, which the decoder wasn't given\n",
    }
  })
}

test "a file that isn't a primer is refused" with scenarios {
  scenarios.run(main, autostart: false, () => {
    write_file("notes", "hello")
    expect run_command(each("pack notes", "unpack notes")) == CommandResult {
      exit_code: 1,
      stderr: "error: the data isn't a docshrink primer of a version that this release loads\n",
    }
  })
}
