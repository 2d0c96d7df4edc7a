// Compresses JSON Lines from standard input with `pack`, and restores them with `unpack`.
// `prime` makes a primer from them, which those two can be given as a file.

import docshrink { Decoder, Encoder, Primer, PrimerBuilder, max_primer_size }
import io
import ./json_events { Printer, each_event }

fn prime() {
  var builder = PrimerBuilder.new()
  io.each_stdin_line(line => {
    if not line.trim().is_empty() { each_event(line, event => builder.add(event)) }
  })

  if builder.is_full() {
    Log.line("the primer is full, so the last samples were left out")
  }

  io.with_stdout(write => write(builder.finish().save()))
}

fn load(file: Path) -> Primer { Primer.load(io.read(file, max_primer_size)) }

fn pack(primer: Primer?) {
  var encoder = Encoder.new(primer: primer), out = List<u8>()
  io.with_stdout(write => {
    io.each_stdin_line(line => {
      if line.trim().is_empty() { return }
      each_event(line, event => encoder.add(event, edit out))
      write(out)
      out.clear()
    })

    encoder.finish(edit out)
    write(out)
  })
}

fn unpack(primers: [Primer]) {
  var decoder = Decoder.new(primers: primers), printer = Printer(), text = ""
  io.with_stdout(write => {
    while io.read_stdin_chunk() is some(chunk) {
      decoder.read(chunk, event => {
        text.clear()
        printer.print(event, edit text)
        write(text)
      })
    }

    decoder.finish()
  })
}

fn main() -> u8 {
  args = Env.args()
  match args {
    ["prime"] => prime()
    ["pack"] => pack(none)
    ["pack", file] => pack(load("{file}"))
    ["unpack", ..] => unpack(args[1..].map(file => load("{file}")))
    else =>
      return io.report(2, "usage: demo prime|pack [PRIMER]|unpack [PRIMER...] < input > output")
  }

  0
}
