// Where the two results go, whether they can be saved there, and saving them.
//
// A run takes its Destination through three steps: `require_no_clash`, `prepare` and
// `save_results`. The order of the checks in them decides which refusal the user gets.
part path_checks

import cli
import file_details
import io
import system
import unix { FileControl, FileInfo, ProcessControl }
import ./command_line { Options }
import ./failure { Failure }
import ./rounds { Repair }

// With --into, both results are in `folder`. The user hasn't typed their names then, so each has to
// be a plain file, where -o and -t may name a link, a pipe or a device.
pub data Destination { picture: Output, table: Output, folder: Output? = none }

pub fn Destination.new(options: Options) -> Destination {
  claim if options.out is some(file) { result.picture.path == file.path() }
  claim if options.table is some(file) { result.table.path == file.path() }
  claim result.folder?.path == options.into?.path()

  match (options.out, options.table, options.into) {
    (some(out), some(table), _) => Destination {
      picture: Output(out, "--out"),
      table: Output(table, "--table"),
    }
    (_, _, some(into)) => {
      folder = Output(into, "--into")
      name = options.photo.text().cut_last('/').1 else options.photo.text()
      Destination { picture: folder.child(name), table: folder.child("{name}.csv"), folder }
    }
    else => panic("Options has both outputs or a folder")
  }
}

const same_outputs = "--out and --table are the same file"

// Refuses a command line that names one file for two jobs.
pub fn Destination.require_no_clash(self, options: Options) {
  if @folder is not none { return }  // Its names are compared once it's known to be a folder.

  @require_no_input_named(options)
  require_apart(@table.path, @picture.path, same_outputs)
  if is_same_name(@table.path, @picture.path) { fail Failure.bad_input(same_outputs) }
}

// Fails if a save is sure to. This may create a folder, so it's the last thing before the rounds
// that can refuse a run.
pub fn Destination.prepare(self, options: Options) {
  if @folder is some(folder) { return @prepare_folder(folder, options) }

  // A table that's a folder comes first if it keeps the picture from being asked about.
  if follows_link_inside(@picture.path, @table.path) { @table.attempt(check_file_or_stream) }

  @picture.attempt(check_file_or_stream)
  @table.attempt(check_file_or_stream)
}

fn Destination.prepare_folder(self, folder: Output, options: Options) {
  if folder.attempt(find_folder) { folder.require_reachable() } else { @create_folder(folder) }

  @picture.require_no_link()
  @table.require_no_link()
  @require_no_input_named(options)
  folder.attempt(_ => check_parent_folder(@picture.path))
  @picture.attempt(check_plain_file)
  @table.attempt(check_plain_file)
}

// The limits don't let the folders above this one be removed, so a path that's too long has to be
// refused before any of it is created.
fn Destination.create_folder(self, folder: Output) {
  folder.attempt(check_length)
  @table.attempt(check_length)  // The picture's name is shorter.
  folder.attempt(check_no_broken_link)
  folder.attempt(make_usable_folders)
}

// Saves the picture and then the table, after another look at their names, since the user may have
// moved or linked files while the rounds ran.
pub fn Destination.save_results(self, repaired: Repair, inputs: [Input]) {
  @picture.require_no_input_moved_here(inputs)
  @table.require_no_input_moved_here(inputs)
  if @folder is some(folder) {
    folder.require_reachable()
    @picture.require_no_link()
  }

  save(@picture.path, repaired.picture.file)

  // A link to a new file can only be seen to be the same as it once the file exists.
  require_apart(@table.path.any_links(), @picture.path, same_outputs)
  {
    // The picture may have waited a long time for a pipe's reader.
    @table.require_no_input_moved_here(inputs)
    if @folder is not none { @table.require_no_link() }
    save(@table.path, repaired.csv())
  } catch Failure.not_saved(reason) {
    fail Failure.not_saved("{reason}; the picture was saved, but not its table")
  }
}

fn save(path: Path, bytes: [u8]) {
  // A save that fails is never passed off as done.
  claim if succeeds { io.save_or_print(some(path), _) returned _ }

  io.save_or_print(path, add => add(bytes)) catch e { fail Failure.not_saved(e.unquoted()) }
}

// Goes by the paths that were typed, so a match is a mistake in the command line.
fn Destination.require_no_input_named(self, options: Options) {
  @require_apart_from(options.photo, "photo")
  if options.point is some(file) { @require_apart_from(file, "crop") }
}

fn Destination.require_apart_from(self, input: cli.File, role: Str) {
  require_apart(@picture.path, input.path(), "{@picture.option} would overwrite the {role}")
  require_apart(@table.path, input.path(), "{@table.option} would overwrite the {role}")
}

fn require_apart(first: Path, second: Path, message: Str) {
  is_same = io.is_same_file(first, second) catch e { fail Failure.bad_input(e.unquoted()) }
  if is_same { fail Failure.bad_input(message) }
}

// A place that the command writes to, with its name and the option that chose it, for messages.
pub data Output { path: Path, name: Text, option: Text }

fn Output.new(file: cli.File, option: Str) -> Output {
  Output { path: file.path(), name: file.text(), option }
}

fn Output.child(self, name: Str) -> Output {
  slash = if @name.ends_with("/") { "" } else { "/" }
  Output { path: "{@path}/{name}", name: "{@name}{slash}{name}", option: @option }
}

fn Output.refusal(self, reason: Str) -> Failure { :not_saved("{@name}: {reason}") }

// Calls `step` with the output's path. If that fails, the output is refused by its own name.
fn Output.attempt<R>(self, step: fn(Path) -> R fails io.Error) -> R {
  step(@path) catch e { fail @refusal("{e.reason}") }
}

fn Output.require_reachable(self) {
  if follows_link_inside(@path, @path) {
    fail @refusal("it's reached through a link inside itself, so give its real path")
  }
}

// A link isn't followed, since it would lead a save to some other file.
fn Output.require_no_link(self) {
  if @attempt(io.stat_no_follow)?.kind == :link { fail @refusal("it's a link") }
}

// Goes by the very files that were read, whatever they're called by now.
fn Output.require_no_input_moved_here(self, inputs: [Input]) {
  now = @attempt(path => io.stat(path.any_links())) else return
  for input in inputs {
    if input.stat is some(seen) and seen.is_same_file(now) and seen.kind == now.kind {
      fail @refusal("it would overwrite the {input.role}")
    }
  }
}

// The photo or the crop. Its stat says which file was read, wherever that's moved or linked later.
pub data Input { role: Text, path: Path, stat: io.Stat? }

// Call this just before the file is read. If it's missing, the read will say so.
pub fn Input.new(file: cli.File, role: Str) -> Input {
  claim if succeeds { result.path == file.path() }

  stat = io.stat(file.path()) catch e { fail Failure.bad_input(e.unquoted()) }
  Input { role, path: file.path(), stat }
}

// While a file is open, no new one gets its number, even if it's deleted. A pipe isn't opened
// again, since that would take the place of its next reader.
pub fn Input.hold(self) -> io.File? {
  if @stat?.kind != :file { return none }
  io.open(@path) catch _ { none }  // It has been moved already.
}
