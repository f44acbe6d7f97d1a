// Where the two results go, whether they can be saved there, and saving them.
part path_checks

import cli
import file_details
import io
import system
import unix { FileControl, FileInfo, ProcessControl }
import ./command_line { Options }
import ./failure { Failure }

// Where a result is saved, with its name and the option that chose it, for messages.
pub data Output { path: Path, name: Text, option: Text }

fn named_output(file: cli.File, option: Str) -> Output {
  Output { path: file.path(), name: file.text(), option }
}

fn output_in(folder: cli.File, name: Str) -> Output {
  slash = if folder.text().ends_with("/") { "" } else { "/" }
  Output { path: "{folder.path()}/{name}", name: "{folder.text()}{slash}{name}", option: "--into" }
}

// The picture's output, and the table's.
pub fn outputs_of(options: Options) -> (Output, Output) {
  claim if options.out is some(file) { result.0.path == file.path() }
  claim if options.table is some(file) { result.1.path == file.path() }

  match (options.out, options.table, options.into) {
    (some(out), some(table), _) => (named_output(out, "--out"), named_output(table, "--table"))
    (_, _, some(folder)) => {
      name = options.photo.text().cut_last('/').1 else options.photo.text()
      (output_in(folder, name), output_in(folder, "{name}.csv"))
    }
    else => panic("Options has both outputs or a folder")
  }
}

pub fn require_apart(first: Path, second: Path, message: Str) {
  is_same = io.is_same_file(first, second) catch e { fail Failure.bad_input(e.unquoted()) }
  if is_same { fail Failure.bad_input(message) }
}

pub fn require_inputs_spared(options: Options, out: Output, table: Output) {
  require_apart(out.path, options.photo.path(), "{out.option} would overwrite the photo")
  require_apart(table.path, options.photo.path(), "{table.option} would overwrite the photo")
  if options.point is some(file) {
    require_apart(out.path, file.path(), "{out.option} would overwrite the crop")
    require_apart(table.path, file.path(), "{table.option} would overwrite the crop")
  }
}

// The photo or the crop. Its stat says which file was read, wherever that's moved or linked later.
pub data Input { role: Text, path: Path, stat: io.Stat? }

// Call this just before the file is read. If it's missing, the read will say so.
pub fn identify(file: cli.File, role: Str) -> Input {
  claim if succeeds { result.path == file.path() }

  stat = io.stat(file.path()) catch e { fail Failure.bad_input(e.unquoted()) }
  Input { role, path: file.path(), stat }
}

// While a file is open, no new one gets its number, even if it's deleted. A pipe isn't opened
// again, since that would take the place of its next reader.
pub fn Input.hold(self) -> io.File? {
  if @stat?.kind != :file { return none }
  io.open(@path) catch _ { none }  // It has been moved already.
}

// Fails if the output's name now leads to one of the inputs.
pub fn require_no_input(output: Output, inputs: [Input]) {
  found = io.stat(output.path.any_links()) catch e { fail unsavable(output.name, e) }
  now = found else return
  for input in inputs {
    if input.stat is some(seen) and seen.is_same_file(now) and seen.kind == now.kind {
      fail Failure.not_saved("{output.name}: it would overwrite the {input.role}")
    }
  }
}

fn unsavable(name: Str, cause: io.Error) -> Failure { :not_saved("{name}: {cause.reason}") }

fn require_savable(output: Output) {
  check_output(output.path) catch e { fail unsavable(output.name, e) }
}

pub fn require_both_savable(out: Output, table: Output) {
  // A table that's a folder comes first if it keeps the picture from being asked about.
  if follows_link_inside(out.path, table.path) { require_savable(table) }

  require_savable(out)
  require_savable(table)
}

pub fn require_reachable(folder: cli.File) {
  if follows_link_inside(folder.path(), folder.path()) {
    fail Failure.not_saved(
      "{folder.text()}: it's reached through a link inside itself, so give its real path"
    )
  }
}

// A link isn't followed, since it would lead a save to some other file.
pub fn require_no_link(output: Output) {
  kind = io.stat_no_follow(output.path)?.kind catch e { fail unsavable(output.name, e) }
  if kind == :link { fail Failure.not_saved("{output.name}: it's a link") }
}

// Creates the folder if it's missing. Fails if a save in it is sure to, or would overwrite an
// input.
pub fn prepare_folder(folder: cli.File, options: Options, out: Output, table: Output) {
  is_there = find_folder(folder.path()) catch e { fail unsavable(folder.text(), e) }
  if is_there { require_reachable(folder) } else { create_folder(folder, table) }

  require_no_link(out)
  require_no_link(table)
  require_inputs_spared(options, out, table)
  check_writable(out.path, tests_name: false) catch e { fail unsavable(folder.text(), e) }
  check_writable(out.path) catch e { fail unsavable(out.name, e) }
  check_writable(table.path) catch e { fail unsavable(table.name, e) }
}

// The limits don't let the folders above this one be removed, so a path that's too long has to be
// refused before any of it is created.
fn create_folder(folder: cli.File, table: Output) {
  check_length(folder.path()) catch e { fail unsavable(folder.text(), e) }
  check_length(table.path) catch e { fail unsavable(table.name, e) }  // The picture's is shorter.
  check_links(folder.path()) catch e { fail unsavable(folder.text(), e) }
  make_usable_folders(folder.path()) catch e { fail unsavable(folder.text(), e) }
}

pub fn save(path: Path, bytes: [u8]) {
  // A save that fails is never passed off as done.
  claim if succeeds { io.save_or_print(some(path), _) returned _ }

  io.save_or_print(path, add => add(bytes)) catch e { fail Failure.not_saved(e.unquoted()) }
}
