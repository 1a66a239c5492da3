// Reads a program from a file or standard input. The input may never end, so each format is refused
// as soon as no more of it could make a program.

import cli
import io
import ./assembler { Assembler }
import ./hex
import ./lines
import ./program { Program }
import ./source { Splitter }

pub type Format = bytes | hex | assembly

pub fn read_program(file: cli.FileOrDash, format: Format) -> Program {
  var reader = io.reader_or_stdin(file.path())
  match format {
    :bytes => program.load(read_bytes(edit reader))
    :hex => program.load(read_hex(edit reader))
    :assembly => read_assembly(edit reader)
  }
}

// This and `read_hex` stop once they have too many bytes for `program.load`, which then says so.
fn read_bytes(edit reader: io.Reader) -> List<u8> {
  var bytes = List<u8>()
  while bytes.size <= program.max_bytes and reader.next() is some(chunk) { bytes.extend(chunk) }
  bytes
}

fn read_hex(edit reader: io.Reader) -> List<u8> {
  lines.skip_byte_order_mark(edit reader)
  var decoder = hex.Decoder.new(), bytes = List<u8>()
  while reader.next() is some(chunk) {
    for character in chunk {
      bytes.push(decoder.read(character) else continue)
      if bytes.size > program.max_bytes { return bytes }
    }
  }

  decoder.finish()
  bytes
}

fn read_assembly(edit reader: io.Reader) -> Program {
  lines.skip_byte_order_mark(edit reader)
  var splitter = Splitter.new(), assembled = Assembler.new()
  while reader.next() is some(chunk) {
    for character in chunk {
      if splitter.read(character) is some(line) { assembled.read(line) }
    }
  }

  assembled.read(splitter.finish())
  assembled.finish()
}
