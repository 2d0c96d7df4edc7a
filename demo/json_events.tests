test "JSON Lines survive being packed and unpacked" {
  lines = [
    `{"b":1.50,"a":[1e3,-0,[],{}],"b":{"quote":"\"é\n"}}`,
    `[true,false,null]`,
    `{"a":-0.0e+10,"b":1e999}`,
    `12345678901234567890123`,
  ]

  var encoder = docshrink.Encoder.new(), bytes = List<u8>()
  for line in lines { each_event(line, event => encoder.add(event, edit bytes)) }
  encoder.finish(edit bytes)

  var printer = Printer(), printed = ""
  docshrink.decompress(bytes, event => printer.print(event, edit printed))
  expect printed == lines.join("\n") + "\n"
}

test "a string that isn't Unicode is refused, and not changed" {
  expect each_event(`"\ud800"`, _ => {}) fails NotUnicode {}
}
