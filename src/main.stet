// The command line, and all reading and writing of files.
import cli
import io
import system
import ./layout { BadLayout, Layout }
import ./records { BatchFile }
import ./verify

// Divides a file of headers, details and trailers to meet a receiver's limits.
data Options { command: Command }

type Command =
  | check(file: cli.File, Check)  // verify a file

data Check {
  layout: cli.File,  // the JSON file that describes the records
}

Options is cli.Cli { command as "COMMAND" }

table Trouble | exit_code: u8 {
  invalid     | 1
  unusable    | 2
  not_written | 4
}

data Failure { trouble: Trouble, message: Text }

fn failure(trouble: Trouble, message: Str) -> Failure { Failure { trouble, message } }

fn read_file(file: cli.File) -> List<u8> {
  io.read(file.path()) catch e { fail failure(:unusable, e.unquoted()) }
}

fn read_layout(file: cli.File) -> Layout {
  layout.parse(read_file(file)) catch BadLayout(e) {
    fail failure(:unusable, "{file.text()}: {e.reason}")
  }
}

fn verified(described: Layout, file: cli.File, bytes: [u8]) -> BatchFile {
  from bytes

  verify.read(described, bytes) catch e {
    fail failure(:invalid, "{file.text()}: line {e.line}: {e.reason}")
  }
}

fn check(file: cli.File, options: Check) {
  described = read_layout(options.layout)
  bytes = read_file(file)
  original = verified(described, file, bytes)
  lines = original.records.size.with_noun("record", "records")
  value = described.show_amount(records.value_of(original.records))
  Console.print("{file.text()}: {lines}, {bytes.size} bytes, value {value}")
}

fn run(command: Command) {
  match command {
    :check(file, options) => check(file, options)
  }
}

fn main() -> u8 {
  options = cli.read<Options>("batchsplit") catch e { return cli.report(e) }
  run(options.command) catch e {
    return io.report(e.trouble.exit_code, "batchsplit: {system.unquoted_line(e.message)}")
  }

  0
}
