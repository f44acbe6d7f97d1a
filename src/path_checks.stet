// What the system says about a path. These know nothing of the options, and fail with an io.Error.
part of outputs

// Compares two names even if their file doesn't exist yet. A pipe's name, such as /dev/fd/63, can't
// be resolved, so false only means that they aren't known to be the same.
fn is_same_name(first: Path, second: Path) -> Bool {
  (io.is_within(first, second) and io.is_within(second, first)) catch _ { false }
}

// Fails if a save is sure to, at a path that may be a link, a pipe or a device. It only asks the
// system, since a trial save would create a file beside the output, and to open a named pipe would
// end its reader's input.
fn check_file_or_stream(path: Path) {
  // These are printed to by name, even on a system that has no such file.
  if path.display() is "/dev/stdout" | "/dev/fd/1" { return }

  kind = io.stat(path)?.kind
  if kind == :folder { fail io.error(path, :is_folder) }
  is_new = kind is none
  if not is_new and kind != :file { return }  // It's a pipe or a device.

  // A link to a standard stream can't be resolved, and looks like a file if that's redirected.
  target = file_details.resolve_link(path) catch e {
    if is_new { fail e }
    return
  }

  if is_device_name(target) {
    if is_new { fail io.error(path, :missing) }
    return
  }

  check_plain_file(target)
}

// Fails unless the path's folder can be written to, and has nothing by that name but a writable
// file. If the system can't be asked, the save itself will tell.
fn check_plain_file(path: Path) {
  (folder, name) = open_parent(path)
  if FileControl.check_write_access_in(folder, name.bytes, tests: true) is :failed(reason) {
    fail io.error(path, reason)
  }
}

// Fails unless the path's folder can be written to, whatever is at the path itself.
fn check_parent_folder(path: Path) {
  (folder, name) = open_parent(path)
  if FileControl.check_write_access_in(folder, name.bytes, tests: false) is :failed(reason) {
    fail io.error(path, reason)
  }
}

// The folder that a file would be saved in, and the file's name there.
fn open_parent(path: Path) -> (system.OpenFile, system.FileName) {
  name = path.name() else fail io.error(path, :invalid)
  if path.display().ends_with("/") { fail io.error(path, :invalid) }
  match FileInfo.open_parent(path, :manage) {
    :ok(folder) => (folder, name)
    :failed(reason) => fail io.error(path, reason)
  }
}

// A save writes straight into what has such a name, and never creates it, even for root.
fn is_device_name(path: Path) -> Bool {
  text = path.display()
  names = text.split('/').filter(name => not name.is_empty())
  text.starts_with("/") and not names.has("..") and match names {
    ["dev", "shm", ..] => false
    ["dev" | "sys", ..] => true
    else => false
  }
}

// A symbolic link, and the folder that it's in.
data Link { path: Path, folder: Path }

const max_links = 40  // The system gives up on a path that needs more.

// The links that the system follows to look up a path, including those in other links' targets.
fn links_followed(path: Path) -> List<Link> {
  var links = List<Link>(), reached = ".", ahead = path.display()
  if ahead.starts_with("/") { reached = "" }
  while not ahead.is_empty() and links.size < max_links {
    (name, rest) = ahead.cut('/')
    next = system.any_path("{reached}/{name}")
    stored: List<u8>? = file_details.link_target(next) catch _ { none }
    if stored is some(target) {
      links.push(Link { path: next, folder: system.any_path("{reached}/") })
      if target.starts_with("/") { reached = "" }
      ahead = "{system.decode_file_name(target)}/{rest else ""}"
    } else {
      reached = "{reached}/{name}"
      ahead = rest else ""
    }
  }

  links
}

// The limits deny a write through a link that's inside a folder that the command may edit, and they
// print a line that's no use to the user. So this has to be asked before any such write is tried.
fn follows_link_inside(path: Path, folder: Path) -> Bool {
  links_followed(path).any(link => io.is_within(link.folder, folder) catch _ { false })
}

// Returns false if it's missing. Otherwise fails unless it's a folder whose names can be looked up.
fn find_folder(path: Path) -> Bool {
  if is_device_name(path) { fail io.error(path, :denied) }

  found = io.stat(path) else return false
  if found.kind != :folder { fail io.error(path, :not_folder) }
  if FileInfo.check_access(path, :execute) is :failed(reason) { fail io.error(path, reason) }
  true
}

// The owner can always use the new folders, whatever the umask, which still decides for others.
fn make_usable_folders(path: Path) {
  umask = ProcessControl.umask(0o077)  // The only way to read it is to set it.
  _ = ProcessControl.umask(umask & 0o077)
  io.make_folders(path) catch e {
    _ = ProcessControl.umask(umask)
    fail e
  }

  _ = ProcessControl.umask(umask)
}

// Fails if a link on the way leads nowhere, where the limits would deny a try at making a folder.
fn check_no_broken_link(path: Path) {
  if links_followed(path).any(link => io.stat(link.path) is none) { fail io.error(path, :missing) }
}

const max_name_bytes = 255  // This is the limit of most disks.

// The system refuses to look up a path that's too long, but stops at its first missing name.
fn check_length(path: Path) {
  _ = io.stat(path)
  if system.raw_name_bytes(path.display()).split('/').any(name => name.size > max_name_bytes) {
    fail io.error(path, :invalid)
  }
}
