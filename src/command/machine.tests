// What the tests of the whole command share. They run the real main on a simulated machine.
import file_details
import io
import system
import server/scenarios {
  CommandResult, main_host, read_file, read_file_bytes, run_command, write_file,
}
import /src/main
import /src/scenes

// A star of 160, shaken over a streak of 2 pixels.
pub fn star() -> List<u8> { concat(["P5\n# a star\n5 1\n255\n", [u8(0), 40, 80, 40, 0]]) }

// A soft spot on a gray ground.
pub const spot = "P5\n9 5\n255\n000000000000@P@00000@P`P@00000@P@000000000000"

// From the left, a flat patch, a smeared light and a label.
pub const all_three = "P5\n26 8\n126\n"
  + "YZ][^]aacO3\"!\"!\"8Whjhghghh"
  + "\\[\\^`__daO3$! #!7Whhhijhhi"
  + "[Z\\^^_`abM4\"!#\"\"8YiYQVNifh"
  + "[\\][``ab`N1$Sl\"#8WgTOIPZgh"
  + "XZ[]``aabO2 !!L#8XhXQIPZfh"
  + "Y[\\]\\aaaaO3\"\" !#7UgVNJO[hf"
  + "Y][\\__`c`P1!!#\" 6XigjZgZij"
  + "[[[\\^^``bN1!!!#\"6Whihhghih"

// The machine starts with star.pgm, and with dot.pgm, a crop that's warned of as a single pixel.
pub fn with_tool(scene: fn()) {
  scenarios.run(main.main, autostart: false, () => {
    write_file("star.pgm", star())
    write_file(
      "dot.pgm",
      scenes.picture(4, 4, (x, y, _) => if (x, y) == (1, 2) { 99 } else { 9 }).file,
    )
    scene()
  })
}

// The table that a single-point blur gives.
pub const round_0_table = "round,mismatch,status\n0,0.0000,fits\n"

// A run that's refused for its command line or an input.
pub fn refusal(message: Str) -> CommandResult {
  CommandResult { exit_code: 2, stderr: "unshake: {message}\n" }
}

// A run that's refused for an output.
pub fn not_saved(message: Str) -> CommandResult {
  CommandResult { exit_code: 3, stderr: "unshake: {message}\n" }
}

pub fn light_warning(name: Str, what: Str) -> Text {
  "unshake: warning: {name}: its light {what}\n"
}

pub const patch_warning = "unshake: warning: --noise-from: its patch is cut off at black or white\n"

// Does the test's own work on the machine's disk, none of which should fail.
pub fn on_disk<R>(work: fn() -> R fails io.Error) -> R {
  main_host().run_function(() => work() catch e { panic("{e}") })
}

pub fn link(target: Str, at: Str) {
  on_disk(() => file_details.make_symlink(system.any_path(target), system.any_path(at)))
}

// Fills a folder with links, and with files and folders that can and can't be written to.
pub fn make_places(top: Path) {
  io.make_folders("{top}/locked")
  io.save("{top}/old", "old")
  io.save("{top}/protected", "old")
  io.save("{top}/locked/old", "old")
  file_details.make_symlink("new", "{top}/to_new")
  file_details.make_symlink("locked", "{top}/to_folder")
  file_details.make_symlink("locked/new", "{top}/to_locked")
  file_details.make_symlink("../old", "{top}/locked/to_old")
  file_details.chmod("{top}/protected", 0o444)
  file_details.chmod("{top}/locked", 0o555)
}

pub fn read_through_links(name: Str) -> List<u8> { on_disk(() => io.read(system.any_path(name))) }

pub fn changes_tried() -> Int { main_host().edit_disk(disk => disk.changes_tried) }

// Every file on the disk, and every folder that was made.
pub fn disk_contents() -> (Map<Text, List<u8>>, Map<Text, Bool>) {
  main_host().edit_disk(disk => (copy disk.files, copy disk.folders))
}

// All that a run prints and saves. It removes the outputs, so that the next run starts without
// them.
pub fn outcome_of(arguments: Str) -> (CommandResult, List<u8>?, Text?) {
  result = run_command("{arguments} -o out -t table")
  saved = (result, read_file_bytes("out"), read_file("table"))
  on_disk(() => {
    io.remove("out")
    io.remove("table")
  })

  saved
}
