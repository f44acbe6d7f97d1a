// Where the two results go, whether they can be saved there, and saving them.
part path_checks

import cli
import file_details
import io
import system
import unix { FileControl, FileInfo, ProcessControl }
import ./command_line { Options }
import ./failure { Failure }

// A place that the command writes to, with its name and the option that chose it, for messages.
pub data Output { path: Path, name: Text, option: Text }

fn Output.refusal(self, reason: Str) -> Failure { :not_saved("{@name}: {reason}") }

// Calls `step` with the output's path. If that fails, the output is refused by its own name.
fn Output.attempt<R>(self, step: fn(Path) -> R fails io.Error) -> R {
  step(@path) catch e { fail @refusal("{e.reason}") }
}

pub fn named_output(file: cli.File, option: Str) -> Output {
  Output { path: file.path(), name: file.text(), option }
}

fn output_in(folder: cli.File, name: Str) -> Output {
  slash = if folder.text().ends_with("/") { "" } else { "/" }
  Output { path: "{folder.path()}/{name}", name: "{folder.text()}{slash}{name}", option: "--into" }
}

// The picture's output, and the table's.
pub fn outputs_of(options: Options) -> (Output, Output) {
  claim if options.out is some(file) { result.0.path == file.path() }
  claim if options.table is some(file) { result.1.path == file.path() }

  match (options.out, options.table, options.into) {
    (some(out), some(table), _) => (named_output(out, "--out"), named_output(table, "--table"))
    (_, _, some(folder)) => {
      name = options.photo.text().cut_last('/').1 else options.photo.text()
      (output_in(folder, name), output_in(folder, "{name}.csv"))
    }
    else => panic("Options has both outputs or a folder")
  }
}

pub fn require_apart(first: Path, second: Path, message: Str) {
  is_same = io.is_same_file(first, second) catch e { fail Failure.bad_input(e.unquoted()) }
  if is_same { fail Failure.bad_input(message) }
}

// Goes by the paths that were typed, so a match is a mistake in the command line.
pub fn require_no_input_named(options: Options, out: Output, table: Output) {
  require_apart(out.path, options.photo.path(), "{out.option} would overwrite the photo")
  require_apart(table.path, options.photo.path(), "{table.option} would overwrite the photo")
  if options.point is some(file) {
    require_apart(out.path, file.path(), "{out.option} would overwrite the crop")
    require_apart(table.path, file.path(), "{table.option} would overwrite the crop")
  }
}

// The photo or the crop. Its stat says which file was read, wherever that's moved or linked later.
pub data Input { role: Text, path: Path, stat: io.Stat? }

// Call this just before the file is read. If it's missing, the read will say so.
pub fn identify(file: cli.File, role: Str) -> Input {
  claim if succeeds { result.path == file.path() }

  stat = io.stat(file.path()) catch e { fail Failure.bad_input(e.unquoted()) }
  Input { role, path: file.path(), stat }
}

// While a file is open, no new one gets its number, even if it's deleted. A pipe isn't opened
// again, since that would take the place of its next reader.
pub fn Input.hold(self) -> io.File? {
  if @stat?.kind != :file { return none }
  io.open(@path) catch _ { none }  // It has been moved already.
}

// Goes by the very files that were read, which the user may since have moved or linked.
pub fn require_no_input_moved_to(output: Output, inputs: [Input]) {
  now = output.attempt(path => io.stat(path.any_links())) else return
  for input in inputs {
    if input.stat is some(seen) and seen.is_same_file(now) and seen.kind == now.kind {
      fail output.refusal("it would overwrite the {input.role}")
    }
  }
}

pub fn require_both_savable(out: Output, table: Output) {
  // A table that's a folder comes first if it keeps the picture from being asked about.
  if follows_link_inside(out.path, table.path) { table.attempt(check_file_or_stream) }

  out.attempt(check_file_or_stream)
  table.attempt(check_file_or_stream)
}

pub fn require_reachable(folder: Output) {
  if follows_link_inside(folder.path, folder.path) {
    fail folder.refusal("it's reached through a link inside itself, so give its real path")
  }
}

// A link isn't followed, since it would lead a save to some other file.
pub fn require_no_link(output: Output) {
  if output.attempt(io.stat_no_follow)?.kind == :link { fail output.refusal("it's a link") }
}

// Creates the folder if it's missing. Fails if a save in it is sure to, or would overwrite an
// input.
pub fn prepare_folder(folder: Output, options: Options, out: Output, table: Output) {
  if folder.attempt(find_folder) { require_reachable(folder) } else { create_folder(folder, table) }

  require_no_link(out)
  require_no_link(table)
  require_no_input_named(options, out, table)
  folder.attempt(_ => check_parent_folder(out.path))
  out.attempt(check_plain_file)
  table.attempt(check_plain_file)
}

// The limits don't let the folders above this one be removed, so a path that's too long has to be
// refused before any of it is created.
fn create_folder(folder: Output, table: Output) {
  folder.attempt(check_length)
  table.attempt(check_length)  // The picture's name is shorter.
  folder.attempt(check_no_broken_link)
  folder.attempt(make_usable_folders)
}

pub fn save(path: Path, bytes: [u8]) {
  // A save that fails is never passed off as done.
  claim if succeeds { io.save_or_print(some(path), _) returned _ }

  io.save_or_print(path, add => add(bytes)) catch e { fail Failure.not_saved(e.unquoted()) }
}
