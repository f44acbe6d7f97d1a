// The command: it reads the files, runs the rounds and saves the results.
import cli
import cores
import file_details
import io
import system
import unix { FileControl, FileInfo, ProcessControl }
import ./blur { Blur }
import ./command_line { Options }
import ./crop
import ./netpbm { Picture }
import ./passes
import ./patch
import ./rectangle { Rectangle }
import ./region
import ./rounds { Repair }

// Where a result is saved, with its name and the option that chose it, for messages.
data Output { path: Path, name: Text, option: Text }

fn named_output(file: cli.File, option: Str) -> Output {
  Output { path: file.path(), name: file.text(), option }
}

fn output_in(folder: cli.File, name: Str) -> Output {
  slash = if folder.text().ends_with("/") { "" } else { "/" }
  Output { path: "{folder.path()}/{name}", name: "{folder.text()}{slash}{name}", option: "--into" }
}

// The picture's output, and the table's.
fn outputs_of(options: Options) -> (Output, Output) {
  claim if options.out is some(file) { result.0.path == file.path() }
  claim if options.table is some(file) { result.1.path == file.path() }

  match (options.out, options.table, options.into) {
    (some(out), some(table), _) => (named_output(out, "--out"), named_output(table, "--table"))
    (_, _, some(folder)) => {
      name = options.photo.text().cut_last('/').1 else options.photo.text()
      (output_in(folder, name), output_in(folder, "{name}.csv"))
    }
    else => panic("Options has both outputs or a folder")
  }
}

// The ways that a run can fail. Each one holds the message for the user.
type Failure = bad_input(Text) | not_saved(Text)

fn read_picture(path: Path, name: Str) -> Picture {
  bytes = io.read(path) catch e { fail Failure.bad_input(e.unquoted()) }
  netpbm.decode(bytes) catch damage { fail Failure.bad_input("{name}: {damage.message}") }
}

fn require_inside(area: Rectangle, photo: Picture, option: Str) {
  claim succeeds == area.is_inside(photo)

  if not area.is_inside(photo) {
    fail Failure.bad_input(
      "{option}: {area} isn't wholly inside a photo of {photo.width} by {photo.height}"
    )
  }
}

// The blur that the command line describes, and what to warn the user of before it's used.
data BlurChoice { shape: Blur, warnings: List<Text> = [] }

fn cropped_blur(light: Picture, name: Str, frame: blur.Frame) -> BlurChoice {
  (shape, flaws) = crop.shape_and_flaws(light, frame) catch crop.NoLight(_) {
    fail Failure.bad_input("{name}: no light stands out from the background at its rim")
  }

  BlurChoice { shape, warnings: flaws.map(flaw => "{name}: its light {flaw.message}") }
}

fn chosen_blur(options: Options, photo: Picture) -> BlurChoice {
  claim if succeeds {
    result.shape.fits(blur.Frame { width: photo.width, height: photo.height })
  }

  claim if options.states_a_point() { succeeds and result.shape.is_point() }

  frame = blur.Frame { width: photo.width, height: photo.height }
  match (options.streak, options.disk, options.point, options.point_at) {
    (some(length), _, _, _) => BlurChoice {
      shape: blur.streak(length, options.angle else 0.0, frame),
    }
    (_, some(diameter), _, _) => BlurChoice { shape: blur.disk(diameter, frame) }
    (_, _, some(file), _) => {
      cropped_blur(read_picture(file.path(), file.text()), file.text(), frame)
    }
    (_, _, _, some(area)) => {
      require_inside(area, photo, "--point-at")
      cropped_blur(rectangle.cut(photo, area), "--point-at", frame)
    }
    else => panic("Options has exactly one blur")
  } catch blur.TooLarge(_) {
    fail Failure.bad_input("the blur doesn't fit in a photo of {frame.width} by {frame.height}")
  }
}

// The noise that the command line states or points at, and what to warn the user of.
data NoiseChoice { level: rounds.Noise, warnings: List<Text> = [] }

fn chosen_noise(options: Options, photo: Picture) -> NoiseChoice {
  claim if options.noise is some(stated) { succeeds and identical(result.level, stated) }

  if options.noise is some(level) { return NoiseChoice { level } }

  area = options.noise_from else panic("Options has exactly one noise")
  require_inside(area, photo, "--noise-from")
  flat = rectangle.cut(photo, area)
  warning = "--noise-from: its patch is cut off at black or white"
  NoiseChoice {
    level: patch.noise_of(flat),
    warnings: if patch.is_cut_off(flat) { [warning] } else { [] },
  }
}

fn require_repairable(area: Rectangle, shape: Blur, photo: Picture) {
  claim succeeds == region.is_repairable(area, shape, photo)

  require_inside(area, photo, "--region")
  Rectangle { width, height, .. } = region.window_of(area, shape, photo)
  if shape.width() > width or shape.height() > height {
    fail Failure.bad_input("--region: the blur doesn't fit in its window of {width} by {height}")
  }
}

fn require_apart(first: Path, second: Path, message: Str) {
  is_same = io.is_same_file(first, second) catch e { fail Failure.bad_input(e.unquoted()) }
  if is_same { fail Failure.bad_input(message) }
}

fn require_inputs_spared(options: Options, out: Output, table: Output) {
  require_apart(out.path, options.photo.path(), "{out.option} would overwrite the photo")
  require_apart(table.path, options.photo.path(), "{table.option} would overwrite the photo")
  if options.point is some(file) {
    require_apart(out.path, file.path(), "{out.option} would overwrite the crop")
    require_apart(table.path, file.path(), "{table.option} would overwrite the crop")
  }
}

// The photo or the crop. Its stat says which file was read, wherever that's moved or linked later.
data Input { role: Text, path: Path, stat: io.Stat? }

// Call this just before the file is read. If it's missing, the read will say so.
fn identify(file: cli.File, role: Str) -> Input {
  claim if succeeds { result.path == file.path() }

  stat = io.stat(file.path()) catch e { fail Failure.bad_input(e.unquoted()) }
  Input { role, path: file.path(), stat }
}

// While a file is open, no new one gets its number, even if it's deleted. A pipe isn't opened
// again, since that would take the place of its next reader.
fn Input.hold(self) -> io.File? {
  if @stat?.kind != :file { return none }
  io.open(@path) catch _ { none }  // It has been moved already.
}

// Fails if the output's name now leads to one of the inputs.
fn require_no_input(output: Output, inputs: [Input]) {
  found = io.stat(output.path.any_links()) catch e { fail unsavable(output.name, e) }
  now = found else return
  for input in inputs {
    if input.stat is some(seen) and seen.is_same_file(now) and seen.kind == now.kind {
      fail Failure.not_saved("{output.name}: it would overwrite the {input.role}")
    }
  }
}

// Compares two names even if their file doesn't exist yet. A pipe's name, such as /dev/fd/63, can't
// be resolved, so false only means that they aren't known to be the same.
fn is_same_name(first: Path, second: Path) -> Bool {
  (io.is_within(first, second) and io.is_within(second, first)) catch _ { false }
}

fn unsavable(name: Str, cause: io.Error) -> Failure { :not_saved("{name}: {cause.reason}") }

fn require_savable(output: Output) {
  check_output(output.path) catch e { fail unsavable(output.name, e) }
}

fn require_both_savable(out: Output, table: Output) {
  // A table that's a folder comes first if it keeps the picture from being asked about.
  if follows_link_inside(out.path, table.path) { require_savable(table) }

  require_savable(out)
  require_savable(table)
}

// Fails if a save is sure to. It only asks the system, since a trial save would create a file
// beside the output, and to open a named pipe would end its reader's input.
fn check_output(path: Path) {
  // These are printed to by name, even on a system that has no such file.
  if path.display() is "/dev/stdout" | "/dev/fd/1" { return }

  kind = io.stat(path)?.kind
  if kind == :folder { fail io.error(path, :is_folder) }
  is_new = kind is none
  if not is_new and kind != :file { return }  // It's a pipe or a device.

  // A link to a standard stream can't be resolved, and looks like a file if that's redirected.
  target = file_details.resolve_link(path) catch e {
    if is_new { fail e }
    return
  }

  if is_device_name(target) {
    if is_new { fail io.error(path, :missing) }
    return
  }

  check_writable(target)
}

// Fails unless the path's folder can be written to, and has nothing by that name but a writable
// file. With `tests_name: false`, it only asks about the folder.
fn check_writable(path: Path, tests_name: Bool = true) {
  name = path.name() else fail io.error(path, :invalid)
  if path.display().ends_with("/") { fail io.error(path, :invalid) }
  folder = match FileInfo.open_parent(path, :manage) {
    :ok(opened) => opened
    :failed(reason) => fail io.error(path, reason)
  }

  // If the system can't be asked, the save itself will tell.
  if FileControl.check_write_access_in(folder, name.bytes, tests: tests_name) is :failed(reason) {
    fail io.error(path, reason)
  }
}

// A save writes straight into what has such a name, and never creates it, even for root.
fn is_device_name(path: Path) -> Bool {
  text = path.display()
  names = text.split('/').filter(name => not name.is_empty())
  text.starts_with("/") and not names.has("..") and match names {
    ["dev", "shm", ..] => false
    ["dev" | "sys", ..] => true
    else => false
  }
}

// A symbolic link, and the folder that it's in.
data Link { path: Path, folder: Path }

const max_links = 40  // The system gives up on a path that needs more.

// The links that the system follows to look up a path, including those in other links' targets.
fn links_followed(path: Path) -> List<Link> {
  var links = List<Link>(), reached = ".", ahead = path.display()
  if ahead.starts_with("/") { reached = "" }
  while not ahead.is_empty() and links.size < max_links {
    (name, rest) = ahead.cut('/')
    next = system.any_path("{reached}/{name}")
    stored: List<u8>? = file_details.link_target(next) catch _ { none }
    if stored is some(target) {
      links.push(Link { path: next, folder: system.any_path("{reached}/") })
      if target.starts_with("/") { reached = "" }
      ahead = "{system.decode_file_name(target)}/{rest else ""}"
    } else {
      reached = "{reached}/{name}"
      ahead = rest else ""
    }
  }

  links
}

// The limits deny a write through a link that's inside a folder that the command may edit, and they
// print a line that's no use to the user. So this has to be asked before any such write is tried.
fn follows_link_inside(path: Path, folder: Path) -> Bool {
  links_followed(path).any(link => io.is_within(link.folder, folder) catch _ { false })
}

fn require_reachable(folder: cli.File) {
  if follows_link_inside(folder.path(), folder.path()) {
    fail Failure.not_saved(
      "{folder.text()}: it's reached through a link inside itself, so give its real path"
    )
  }
}

// A link isn't followed, since it would lead a save to some other file.
fn require_no_link(output: Output) {
  kind = io.stat_no_follow(output.path)?.kind catch e { fail unsavable(output.name, e) }
  if kind == :link { fail Failure.not_saved("{output.name}: it's a link") }
}

// Creates the folder if it's missing. Fails if a save in it is sure to, or would overwrite an
// input.
fn prepare_folder(folder: cli.File, options: Options, out: Output, table: Output) {
  is_there = find_folder(folder.path()) catch e { fail unsavable(folder.text(), e) }
  if is_there { require_reachable(folder) } else { create_folder(folder, table) }

  require_no_link(out)
  require_no_link(table)
  require_inputs_spared(options, out, table)
  check_writable(out.path, tests_name: false) catch e { fail unsavable(folder.text(), e) }
  check_writable(out.path) catch e { fail unsavable(out.name, e) }
  check_writable(table.path) catch e { fail unsavable(table.name, e) }
}

// Returns false if it's missing. Otherwise fails unless it's a folder whose names can be looked up.
fn find_folder(path: Path) -> Bool {
  if is_device_name(path) { fail io.error(path, :denied) }

  found = io.stat(path) else return false
  if found.kind != :folder { fail io.error(path, :not_folder) }
  if FileInfo.check_access(path, :execute) is :failed(reason) { fail io.error(path, reason) }
  true
}

// The limits don't let the folders above this one be removed, so a path that's too long has to be
// refused before any of it is created.
fn create_folder(folder: cli.File, table: Output) {
  check_length(folder.path()) catch e { fail unsavable(folder.text(), e) }
  check_length(table.path) catch e { fail unsavable(table.name, e) }  // The picture's is shorter.
  check_links(folder.path()) catch e { fail unsavable(folder.text(), e) }
  make_usable_folders(folder.path()) catch e { fail unsavable(folder.text(), e) }
}

// The owner can always use the new folders, whatever the umask, which still decides for others.
fn make_usable_folders(path: Path) {
  umask = ProcessControl.umask(0o077)  // The only way to read it is to set it.
  _ = ProcessControl.umask(umask & 0o077)
  io.make_folders(path) catch e {
    _ = ProcessControl.umask(umask)
    fail e
  }

  _ = ProcessControl.umask(umask)
}

// Fails if a link on the way leads nowhere, where the limits would deny a try at making a folder.
fn check_links(path: Path) {
  if links_followed(path).any(link => io.stat(link.path) is none) { fail io.error(path, :missing) }
}

const max_name_bytes = 255  // This is the limit of most disks.

// The system refuses to look up a path that's too long, but stops at its first missing name.
fn check_length(path: Path) {
  _ = io.stat(path)
  if system.raw_name_bytes(path.display()).split('/').any(name => name.size > max_name_bytes) {
    fail io.error(path, :invalid)
  }
}

fn save(path: Path, bytes: [u8]) {
  // A save that fails is never passed off as done.
  claim if succeeds { io.save_or_print(some(path), _) returned _ }

  io.save_or_print(path, add => add(bytes)) catch e { fail Failure.not_saved(e.unquoted()) }
}

fn warn(warnings: [Text]) {
  claim never uses files

  for warning in warnings {
    Log.line("unshake: warning: {system.unquoted_line(warning)}")
  }
}

// What was saved, and the noise that the rounds had to fit within.
data Outcome { repaired: Repair, noise: rounds.Noise }

spec fn are_inputs_accepted(options: Options) -> Bool {
  chosen_blur returned _
    and chosen_noise returned _
    and (options.region is none or require_repairable returned _)
}

spec fn is_clear_of_inputs(output: Output, options: Options) -> Bool {
  any require_no_input(checked, inputs) returned _ {
    checked.path == output.path
      and inputs.any(input => input.path == options.photo.path())
      and (options.point is not some(file) or inputs.any(input => input.path == file.path()))
  }
}

fn run(options: Options) -> Outcome {
  // The repair gets the photo that was read, and the region, the blur, the noise and the limit that
  // were chosen.
  claim before region.repair(photo, area, shape, noise, max_rounds, _) {
    read_picture(options.photo.path(), _) returned photo
      and area == options.region
      and (last chosen_blur returned chosen and identical(chosen.shape, shape))
      and (shape.is_point() or not options.states_a_point())
      and (last chosen_noise returned found and identical(found.level, noise))
      and (options.noise is not some(stated) or identical(noise, stated))
      and max_rounds == options.max_rounds
  }

  // It only succeeds once its picture and its table are both saved, and it saves nothing else.
  claim if succeeds {
    (last region.repair(_, _, _, noise, _, _) returned repaired
        and identical(Outcome { repaired, noise }, result))
      and (any save(path, bytes) returned _ {
        path == outputs_of(options).0.path and bytes == result.repaired.picture.file
      })
      and (any save(path, bytes) returned _ {
        path == outputs_of(options).1.path and bytes == result.repaired.csv().bytes
      })
  }

  claim save.calls.size <= 2

  // A single-point blur saves the very bytes that were read.
  claim if succeeds and passes.zeros_add_up_to_zero() {
    (every region.repair(_, _, shape, _, _, _) returned _ { not shape.is_point() })
      or any io.read(path, _) returned bytes {
        path == options.photo.path() and bytes == result.repaired.picture.file
      }
  }

  // Nothing is saved over the photo or the crop.
  claim before save(path, _) { io.is_same_file(path, options.photo.path()) returned false }
  claim before save(path, _) {
    if options.point is some(file) { io.is_same_file(path, file.path()) returned false }
  }

  // That's looked at again once the rounds are over, and for both outputs before either is saved.
  claim before save(_, _) {
    after rounds.repair(_, _, _, _, _) returned _ {
      is_clear_of_inputs(outputs_of(options).0, options)
        and is_clear_of_inputs(outputs_of(options).1, options)
    }
  }

  // Nor is the table saved over the picture.
  claim before save(_, _) {
    after save(_, _) returned _ {
      io.is_same_file(
        outputs_of(options).1.path.any_links(),
        outputs_of(options).0.path,
      ) returned false
    }
  }

  // Both outputs are checked before the rounds, but only once the inputs have been accepted.
  claim before rounds.repair(_, _, _, _, _) {
    (out, table) = outputs_of(options)
    if options.into is none {
      check_output(out.path) returned _ and check_output(table.path) returned _
    } else {
      check_writable(out.path, true) returned _ and check_writable(table.path, true) returned _
    }
  }

  claim before check_output(_) { are_inputs_accepted(options) }
  claim before prepare_folder(_, _, _, _) { are_inputs_accepted(options) }

  // The rounds only start once the user has been warned, and a run that's refused gives no warning.
  claim before rounds.repair(_, _, _, _, _) {
    last chosen_blur returned chosen
      and last chosen_noise returned found
      and warn(chosen.warnings + found.warnings) returned _
  }

  claim before warn(_) { rounds.repair never called }
  claim not warn called or rounds.repair called
  claim never uses Log except [warn]

  // The only folder that's made is the one that --into names, once the inputs have been accepted.
  claim before io.make_folders(path, _) {
    options.into is some(folder) and path == folder.path() and are_inputs_accepted(options)
  }

  (out, table) = outputs_of(options)
  var inputs: List<Input> = [identify(options.photo, "photo")]
  photo = read_picture(options.photo.path(), options.photo.text())
  same_outputs = "--out and --table are the same file"
  if options.into is none {
    require_inputs_spared(options, out, table)
    require_apart(table.path, out.path, same_outputs)
    if is_same_name(table.path, out.path) { fail Failure.bad_input(same_outputs) }
  }

  if options.point is some(file) { inputs.push(identify(file, "crop")) }
  choice = chosen_blur(options, photo)
  noise = chosen_noise(options, photo)
  if options.region is some(area) { require_repairable(area, choice.shape, photo) }
  if options.into is some(folder) {
    prepare_folder(folder, options, out, table)
  } else {
    require_both_savable(out, table)
  }

  // If they were opened any sooner, a mistaken path such as /dev/fd/5 could lead to one of them.
  _held = inputs.map(input => input.hold())
  warn(choice.warnings + noise.warnings)
  repaired = region.repair(
    photo,
    options.region,
    choice.shape,
    noise.level,
    options.max_rounds,
    cores.count(),
  )

  // The user may have moved or linked files while the rounds ran.
  require_no_input(out, inputs)
  require_no_input(table, inputs)
  if options.into is some(folder) {
    require_reachable(folder)
    require_no_link(out)
  }

  save(out.path, repaired.picture.file)

  // A link to a new file can only be seen to be the same as it once the file exists.
  require_apart(table.path.any_links(), out.path, same_outputs)
  {
    require_no_input(table, inputs)  // The picture may have waited a long time for a pipe's reader.
    if options.into is not none { require_no_link(table) }
    save(table.path, repaired.csv())
  } catch Failure.not_saved(reason) {
    fail Failure.not_saved("{reason}; the picture was saved, but not its table")
  }

  Outcome { repaired, noise: noise.level }
}

fn summary(repaired: Repair, noise: F64) -> Text {
  claim result.starts_with("hit the limit") == (repaired.ending == :hit_limit)

  (round, mismatch) = (repaired.last_round(), repaired.last_mismatch().to_fixed(4))
  match repaired.ending {
    :fits => "saved round {round}, whose mismatch of {mismatch} fits within the noise of {noise}"
    :hit_limit => "hit the limit: saved round {round}, whose mismatch of {mismatch} is still "
      + "above the noise of {noise}"
  }
}

// Prints the message on standard error, with any control characters escaped, and returns the code.
fn report(exit_code: u8, message: Str) -> u8 {
  io.report(exit_code, "unshake: {system.unquoted_line(message)}")
}

fn main() -> u8 {
  // Only a save changes a file, and not until the rounds are over. Apart from making the folder,
  // the other exceptions just look.
  claim before save(_, _) { rounds.repair returned _ }
  claim never uses files except [
    files.read,
    save,
    io.make_folders,
    FileInfo.open_parent,
    FileControl.check_write_access_in,
  ]

  // After a run, the exit code is 0 if the saved round is within the noise, and 1 if not.
  claim every run(_) returned outcome {
    result == if outcome.repaired.last_mismatch() <= outcome.noise { 0 } else { 1 }
  }

  // A command line that's accepted is run, and a run that fails never exits with either of those.
  claim run called or cli.read<Options> failed _
  claim if run failed _ { result == 2 or result == 3 }

  options = cli.read<Options>("unshake", reject_repeats: true) catch e { return cli.report(e) }
  Outcome { repaired, noise } = run(options) catch failure {
    return match failure {
      :bad_input(message) => report(2, message)
      :not_saved(message) => report(3, message)
    }
  }

  report(
    match repaired.ending {
      :fits => 0
      :hit_limit => 1
    },
    summary(repaired, noise),
  )
}
