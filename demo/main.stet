// Compresses JSON Lines from standard input with `pack`, and restores them with `unpack`.

import docshrink { Decoder, Encoder }
import io
import ./json_events { Printer, each_event }

fn pack() {
  var encoder = Encoder.new(), out = List<u8>()
  io.with_stdout(write => {
    io.each_stdin_line(line => {
      if line.trim().is_empty() { return }
      each_event(line, event => encoder.add(event, edit out))
      write(out)
      out.clear()
    })

    encoder.finish(edit out)
    write(out)
  })
}

fn unpack() {
  var decoder = Decoder.new(), printer = Printer(), text = ""
  io.with_stdout(write => {
    while io.read_stdin_chunk() is some(chunk) {
      decoder.read(chunk, event => {
        text.clear()
        printer.print(event, edit text)
        write(text)
      })
    }

    decoder.finish()
  })
}

fn main() -> u8 {
  match Env.args() {
    ["pack"] => pack()
    ["unpack"] => unpack()
    else => return io.report(2, "usage: demo pack|unpack < input > output")
  }

  0
}
