// The command line, and all reading and writing of files.
import cli
import file_details
import file_trees
import io
import json
import printf
import system
import unix { FileInfo }
import ./audit
import ./description { Positive }
import ./join
import ./layout { BadLayout, Layout }
import ./manifest { Manifest }
import ./numbers
import ./parts { Limits, Original, Part }
import ./records { BatchFile, Newline }
import ./report
import ./split { NegativeShare, Refusal }
import ./verify

// No command replaces or removes anything. A split makes a new folder, and a join a new file.
claim never uses files except [
  files.read,
  file_trees.save_tree_with,
  add_file,
  io.save_new,
  io.save_new_private,
]

claim before file_trees.save_tree_with(_, options, _) {
  not options.replace_target and not options.allow_empty_target
}

// Nothing is saved without the checks that these make.
claim never uses save_parts except [split_file]
claim never uses file_trees.save_tree_with except [save_parts]
claim never uses save_joined except [join_parts]
claim never uses io.save_new except [save_joined]
claim never uses io.save_new_private except [save_joined]

// Output is for its owner alone if, and only if, a private file has been read.
claim before file_trees.save_tree_with(_, options, _) {
  options.mode == if has_read_private() { 0o600 } else { 0o666 }
}

claim before io.save_new(_, _) { not has_read_private() }
claim before io.save_new_private(_, _) { has_read_private() }

claim never uses files.read except [
  read_layout,
  read_opened,
  check_out,
  io.open,
  io.Folder.open_to_read,
  io.Folder.open,
  file_trees.save_tree_with,
  add_file,
  io.save_new,
  io.save_new_private,
]

spec fn has_read_private() -> Bool {
  any read_opened(_) returned input { input.is_private }
}

// A split's limits and line ending are those on the command line.
claim before split_file(_, given) {
  any cli.read<Options>(_, _, _, _, _) returned options {
    options.command is :split(_, asked) and identical(asked, given)
  }
}

// Divides a file of headers, details and trailers to meet a receiver's limits.
data Options { command: Command }

type Command =
  | check(file: cli.File, Check)  // verify a file
  | split(file: cli.File, Split)  // verify a file, and divide it into parts
  | join(folder: cli.File, Join)  // rebuild the original from a folder of parts

data Check {
  layout: cli.File,  // the JSON file that describes the records
}

data Split {
  layout: cli.File,        // the JSON file that describes the records
  out: cli.File,           // the new folder for the parts and their manifest
  max_records: Positive?,  // the most lines that a part may have
  max_bytes: Positive?,    // the most bytes that a part may have
  max_value: Text?,        // the most that a part's amounts may add up to, ignoring their signs
  line_ending: Newline?,   // end every line of every part this way
  dry_run: Bool,           // list the parts, but write nothing
}

data Join {
  out: cli.File,  // the new file for the original
}

Options is cli.Cli { command as "COMMAND" }

Split is cli.Cli {
  out as "--out FOLDER", max_value as "--max-value AMOUNT", line_ending as "--line-ending"
}

table Trouble | exit_code: u8 {
  invalid     | 1
  unusable    | 2
  refused     | 3
  not_written | 4
}

data Failure { trouble: Trouble, message: Text }

fn failure(trouble: Trouble, message: Str) -> Failure { Failure { trouble, message } }

data Input { bytes: List<u8>, is_private: Bool }

// The mode comes from the open file, since its name could be given to another at any time.
fn read_opened(file: io.File) -> Input {
  // A file is private unless its owner, its group and all others may read it.
  claim if succeeds {
    last file_details.metadata_of(_) returned found
      and result.is_private == [0o400, 0o040, 0o004].any(bit => (found.mode & bit) == 0)
  }

  is_private = (file_details.metadata_of(file).mode & 0o444) != 0o444
  Input { bytes: file.read_all(), is_private }
}

fn read_original(file: cli.File) -> Input {
  read_opened(io.open(file.path())) catch e { fail failure(:unusable, e.unquoted()) }
}

fn read_layout(file: cli.File) -> Layout {
  text = io.read(file.path()) catch e { fail failure(:unusable, e.unquoted()) }
  layout.parse(text) catch BadLayout(e) { fail failure(:unusable, "{file.text()}: {e.reason}") }
}

fn verified(described: Layout, file: cli.File, bytes: [u8]) -> BatchFile {
  from bytes

  verify.read(described, bytes) catch e {
    fail failure(:invalid, "{file.text()}: line {e.line}: {e.reason}")
  }
}

fn check(file: cli.File, options: Check) {
  described = read_layout(options.layout)
  bytes = read_original(file).bytes
  original = verified(described, file, bytes)
  lines = original.records.size + described.filler_count(original.records.size)
  value = described.show_amount(records.value_of(original.records))
  print(report.summary(file.text(), lines, bytes.size, value))
}

fn limits_of(described: Layout, options: Split) -> Limits {
  var limits = Limits { records: options.max_records, bytes: options.max_bytes }
  if options.max_value is some(text) {
    limits.value = numbers.read(text, described.decimals)
    if not (limits.value is some(value) and value >= 0) {
      fail failure(
        :unusable,
        "--max-value must be an amount such as {described.show_amount(250_000)}",
      )
    }
  }

  if limits == Limits {} {
    fail failure(:unusable, "give at least one of --max-records, --max-bytes and --max-value")
  }

  limits
}

// Whether a file is within each limit on the command line, and has the line ending that's given
// there. This measures the bytes themselves, and doesn't go through `limits_of` or a part's own
// figures.
spec fn obeys(options: Split, described: Layout, bytes: [u8]) -> Bool {
  (if options.max_records is some(most) { records.line_count(bytes) <= most })
    and (if options.max_bytes is some(most) { bytes.size <= most })
    and (if options.line_ending is some(newline) { records.has_only_ending(bytes, newline) })
    and if options.max_value is some(text) {
      numbers.read(text, described.decimals) is some(most)
        and verify.read(described, bytes) returns file
        and file.records.sum(record => record.amount.abs()) <= most
    }
}

// Parts that are within the limits, and that read back with their own figures, obey the options.
// The prover can find this in `split_file`, but only by a long search.
proof fn within_options(options: Split, original: Original, limits: Limits, made: [Part]) {
  require limits.records == options.max_records and limits.bytes == options.max_bytes
  require original.newline == options.line_ending
  require if options.max_value is some(text) {
    limits.value is some(most) and numbers.read(text, original.layout.decimals) == most
  }

  require every part in made {
    parts.is_within(part, limits) and audit.reads_back(original, part)
  }

  claim every part in made { obeys(options, original.layout, part.bytes) }
}

fn split_file(file: cli.File, options: Split) {
  claim before save_parts(_, _, saved, _, _) {
    last read_layout(options.layout) returned described
      and every part in saved { obeys(options, described, part.bytes) }
  }

  claim before save_parts(_, _, saved, text, _) {
    audit.check(made: saved, manifest_text: text) returned _
  }

  // The parts are those of the file that was verified, and were compared with that file.
  claim before save_parts(_, _, saved, _, _) {
    last verified returned contents
      and last split.split(original, _) returned divided
      and identical(original.file, contents)
      and original.newline == options.line_ending
      and identical(divided, saved)
      and every part in saved { audit.reads_back(original, part) }
  }

  claim before save_parts(_, _, _, _, _) { verified returned _ }
  claim if options.dry_run { save_parts never called }
  claim never uses files except [files.read, save_parts]

  described = read_layout(options.layout)
  limits = limits_of(described, options)
  Input { bytes, is_private } = read_original(file)
  contents = verified(described, file, bytes)
  original = Original.new(described, contents, options.line_ending)
  made = split.split(original, limits) catch e {
    reason = match e {
      Refusal(refused) => report.refusal(described, refused)
      NegativeShare(refused) => report.negative_share(described, refused)
    }

    fail failure(:refused, "{file.text()} can't be split: {reason}")
  }

  listing = manifest.of(file.text(), bytes, original, made)
  manifest_text = listing.encode()
  audit.check(original, bytes, made, manifest_text) catch e {
    fail failure(:refused, "{file.text()} can't be split: {e.reason}")
  }

  proof within_options(options, original, limits, made)
  check_out(options.out.path()) catch e { fail failure(:not_written, e.unquoted()) }
  if not options.dry_run {
    save_parts(options.out.path(), listing, made, manifest_text, is_private) catch e {
      fail failure(:not_written, "{options.out.text()}: {e}")
    }
  }

  for entry in listing.parts { print_summary(entry.file) }
}

// Fails unless the name is free, in a folder that exists. Saving refuses the same names, but a dry
// run doesn't save, and saving calls `.` and `..` invalid.
fn check_out(folder: Path) {
  if io.exists(folder) { fail io.error(folder, :exists) }

  // The limits in package.stet allow this, but not a look at that folder by its own path.
  if FileInfo.open_parent(folder, :read) is :failed(reason) { fail io.error(folder, reason) }
}

// The folder appears whole or not at all, so nobody can upload half of a split.
fn save_parts(folder: Path, listing: Manifest, made: [Part], manifest_text: Str, is_private: Bool) {
  // The folder holds each part in turn, under its name in the manifest, and then the manifest.
  claim before add_file(_, name, bytes) {
    if made.get(add_file.calls.size) is some(part) {
      bytes == part.bytes and name == listing.parts[add_file.calls.size].file.name
    } else {
      bytes == manifest_text.bytes and name == manifest.file_name
    }
  }

  claim if succeeds { add_file.calls.size == made.size + 1 }

  options = system.TreeOptions {
    max_total_bytes: Size.largest(),
    max_entries: Size.largest(),
    mode: if is_private { 0o600 } else { 0o666 },
  }

  file_trees.save_tree_with(folder, options, tree => {
    for at, part in made { add_file(edit tree, listing.parts[at].file.name, part.bytes) }
    add_file(edit tree, manifest.file_name, manifest_text)
  })
}

fn add_file(edit tree: file_trees.TreeWriter, name: Str, bytes: [u8]) {
  tree.add_file(name, fill: add => add(bytes))
}

fn join_parts(folder: cli.File, options: Join) {
  // A file is written only if it has the digest and the size that the manifest gives for the
  // original, and its parts have been checked against that manifest.
  claim before save_joined(_, saved, _) {
    last json.decode_strict<Manifest>(_) returned listed
      and manifest.digest(saved) == listed.original.sha256
      and join.has_size(saved, listed.original)
      and join.join(listed, _) returned _
  }

  opened = io.Folder.open_to_read(folder.path()) catch e { fail failure(:unusable, e.unquoted()) }
  text = read_opened(opened.open(manifest.file_name)) catch e {
    fail failure(:unusable, e.unquoted())
  }

  listing = json.decode_strict<Manifest>(text.bytes) catch e {
    fail failure(:invalid, "{opened.name_of(manifest.file_name)}: {e}")
  }

  var contents = List<List<u8>>(), is_private = text.is_private
  for entry in listing.parts {
    invariant is_private == has_read_private()

    part = read_opened(opened.open(entry.file.name)) catch e {
      fail failure(if e.reason is :missing { :invalid } else { :unusable }, e.unquoted())
    }

    if part.is_private { is_private = true }
    contents.push(take part.bytes)
  }

  bytes = join.join(listing, contents.map(part => part[..])) catch e {
    fail failure(:invalid, "{folder.text()}: {e.reason}")
  }

  save_joined(options.out.path(), bytes, is_private) catch e {
    fail failure(:not_written, e.unquoted())
  }

  print_summary(manifest.Summary { ..listing.original, name: options.out.text() })
}

fn save_joined(file: Path, bytes: [u8], is_private: Bool) {
  claim before io.save_new(_, saved) { saved == bytes }
  claim before io.save_new_private(_, saved) { saved == bytes }

  if is_private { io.save_new_private(file, bytes) } else { io.save_new(file, bytes) }
}

fn print_summary(file: manifest.Summary) {
  print(report.summary(file.name, file.records, file.bytes, file.value))
}

fn print(line: Str) { Console.print(printf.replace_control_chars(line)) }

fn run(command: Command) {
  match command {
    :check(file, options) => check(file, options)
    :split(file, options) => split_file(file, options)
    :join(folder, options) => join_parts(folder, options)
  }
}

fn main() -> u8 {
  options = cli.read<Options>("batchsplit") catch e { return cli.report(e) }
  run(options.command) catch e {
    return io.report(e.trouble.exit_code, "batchsplit: {system.unquoted_line(e.message)}")
  }

  0
}
