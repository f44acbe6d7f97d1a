// The command: it reads the files, runs the rounds and saves the results.
import cli
import cores
import io
import system
import unix { FileControl, FileInfo }
import ./blur { Blur }
import ./command_line { Options }
import ./crop
import ./failure { Failure }
import ./netpbm { Picture }
import ./outputs { Destination, Input, Output }
import ./passes
import ./patch
import ./rectangle { Rectangle }
import ./region
import ./rounds { Repair }

fn read_picture(path: Path, name: Str) -> Picture {
  bytes = io.read(path) catch e { fail Failure.bad_input(e.unquoted()) }
  netpbm.decode(bytes) catch damage { fail Failure.bad_input("{name}: {damage.message}") }
}

fn require_inside(area: Rectangle, photo: Picture, option: Str) {
  claim succeeds == area.is_inside(photo)

  if not area.is_inside(photo) {
    fail Failure.bad_input(
      "{option}: {area} isn't wholly inside a photo of {photo.width} by {photo.height}"
    )
  }
}

// The blur that the command line describes, and what to warn the user of before it's used.
data BlurChoice { shape: Blur, warnings: List<Text> = [] }

fn cropped_blur(light: Picture, name: Str, frame: blur.Frame) -> BlurChoice {
  (shape, flaws) = crop.shape_and_flaws(light, frame) catch crop.NoLight(_) {
    fail Failure.bad_input("{name}: no light stands out from the background at its rim")
  }

  BlurChoice { shape, warnings: flaws.map(flaw => "{name}: its light {flaw.message}") }
}

fn chosen_blur(options: Options, photo: Picture) -> BlurChoice {
  claim if succeeds {
    result.shape.fits(blur.Frame { width: photo.width, height: photo.height })
  }

  claim if options.states_a_point() { succeeds and result.shape.is_point() }

  frame = blur.Frame { width: photo.width, height: photo.height }
  match (options.streak, options.disk, options.point, options.point_at) {
    (some(length), _, _, _) => BlurChoice {
      shape: blur.streak(length, options.angle else 0.0, frame),
    }
    (_, some(diameter), _, _) => BlurChoice { shape: blur.disk(diameter, frame) }
    (_, _, some(file), _) => {
      cropped_blur(read_picture(file.path(), file.text()), file.text(), frame)
    }
    (_, _, _, some(area)) => {
      require_inside(area, photo, "--point-at")
      cropped_blur(rectangle.cut(photo, area), "--point-at", frame)
    }
    else => panic("Options has exactly one blur")
  } catch blur.TooLarge(_) {
    fail Failure.bad_input("the blur doesn't fit in a photo of {frame.width} by {frame.height}")
  }
}

// The noise that the command line states or points at, and what to warn the user of.
data NoiseChoice { level: rounds.Noise, warnings: List<Text> = [] }

fn chosen_noise(options: Options, photo: Picture) -> NoiseChoice {
  claim if options.noise is some(stated) { succeeds and identical(result.level, stated) }

  if options.noise is some(level) { return NoiseChoice { level } }

  area = options.noise_from else panic("Options has exactly one noise")
  require_inside(area, photo, "--noise-from")
  flat = rectangle.cut(photo, area)
  warning = "--noise-from: its patch is cut off at black or white"
  NoiseChoice {
    level: patch.noise_of(flat),
    warnings: if patch.is_cut_off(flat) { [warning] } else { [] },
  }
}

fn require_repairable(area: Rectangle, shape: Blur, photo: Picture) {
  claim succeeds == region.is_repairable(area, shape, photo)

  require_inside(area, photo, "--region")
  Rectangle { width, height, .. } = region.window_of(area, shape, photo)
  if shape.width() > width or shape.height() > height {
    fail Failure.bad_input("--region: the blur doesn't fit in its window of {width} by {height}")
  }
}

fn warn(warnings: [Text]) {
  claim never uses files

  for warning in warnings {
    Log.line("unshake: warning: {system.unquoted_line(warning)}")
  }
}

// What was saved, and the noise that the rounds had to fit within.
data Outcome { repaired: Repair, noise: rounds.Noise }

spec fn are_inputs_accepted(options: Options) -> Bool {
  chosen_blur returned _
    and chosen_noise returned _
    and (options.region is none or require_repairable returned _)
}

spec fn is_clear_of_inputs(output: Output, options: Options) -> Bool {
  any Output.require_no_input_moved_here(checked, inputs) returned _ {
    checked.path == output.path
      and inputs.any(input => input.path == options.photo.path())
      and (options.point is not some(file) or inputs.any(input => input.path == file.path()))
  }
}

fn run(options: Options) -> Outcome {
  // The repair gets the photo that was read, and the region, the blur, the noise and the limit that
  // were chosen.
  claim before region.repair(photo, area, shape, noise, max_rounds, _) {
    read_picture(options.photo.path(), _) returned photo
      and area == options.region
      and (last chosen_blur returned chosen and identical(chosen.shape, shape))
      and (shape.is_point() or not options.states_a_point())
      and (last chosen_noise returned found and identical(found.level, noise))
      and (options.noise is not some(stated) or identical(noise, stated))
      and max_rounds == options.max_rounds
  }

  // It only succeeds once its picture and its table are both saved, and it saves nothing else.
  claim if succeeds {
    (last region.repair(_, _, _, noise, _, _) returned repaired
        and identical(Outcome { repaired, noise }, result))
      and (any outputs.save(path, bytes) returned _ {
        path == Destination(options).picture.path and bytes == result.repaired.picture.file
      })
      and (any outputs.save(path, bytes) returned _ {
        path == Destination(options).table.path and bytes == result.repaired.csv().bytes
      })
  }

  claim outputs.save.calls.size <= 2

  // A single-point blur saves the very bytes that were read.
  claim if succeeds and passes.zeros_add_up_to_zero() {
    (every region.repair(_, _, shape, _, _, _) returned _ { not shape.is_point() })
      or any io.read(path, _) returned bytes {
        path == options.photo.path() and bytes == result.repaired.picture.file
      }
  }

  // Nothing is saved over the photo or the crop.
  claim before outputs.save(path, _) { io.is_same_file(path, options.photo.path()) returned false }
  claim before outputs.save(path, _) {
    if options.point is some(file) { io.is_same_file(path, file.path()) returned false }
  }

  // That's looked at again once the rounds are over, and for both outputs before either is saved.
  claim before outputs.save(_, _) {
    after rounds.repair(_, _, _, _, _) returned _ {
      is_clear_of_inputs(Destination(options).picture, options)
        and is_clear_of_inputs(Destination(options).table, options)
    }
  }

  // Nor is the table saved over the picture.
  claim before outputs.save(_, _) {
    after outputs.save(_, _) returned _ {
      io.is_same_file(
        Destination(options).table.path.any_links(),
        Destination(options).picture.path,
      ) returned false
    }
  }

  // Both outputs are checked before the rounds, but only once the inputs have been accepted.
  claim before rounds.repair(_, _, _, _, _) {
    Destination { picture, table, .. } = Destination(options)
    if options.into is none {
      outputs.check_file_or_stream(picture.path) returned _
        and outputs.check_file_or_stream(table.path) returned _
    } else {
      outputs.check_plain_file(picture.path) returned _
        and outputs.check_plain_file(table.path) returned _
    }
  }

  claim before outputs.check_file_or_stream(_) { are_inputs_accepted(options) }
  claim before Destination.prepare(_, _) { are_inputs_accepted(options) }

  // The rounds only start once the user has been warned, and a run that's refused gives no warning.
  claim before rounds.repair(_, _, _, _, _) {
    last chosen_blur returned chosen
      and last chosen_noise returned found
      and warn(chosen.warnings + found.warnings) returned _
  }

  claim before warn(_) { rounds.repair never called }
  claim not warn called or rounds.repair called
  claim never uses Log except [warn]

  // The only folder that's made is the one that --into names, once the inputs have been accepted.
  claim before io.make_folders(path, _) {
    options.into is some(folder) and path == folder.path() and are_inputs_accepted(options)
  }

  destination = Destination(options)
  var inputs: List<Input> = [Input(options.photo, "photo")]
  photo = read_picture(options.photo.path(), options.photo.text())
  destination.require_no_clash(options)

  if options.point is some(file) { inputs.push(Input(file, "crop")) }
  choice = chosen_blur(options, photo)
  noise = chosen_noise(options, photo)
  if options.region is some(area) { require_repairable(area, choice.shape, photo) }
  destination.prepare(options)

  // If they were opened any sooner, a mistaken path such as /dev/fd/5 could lead to one of them.
  _held = inputs.map(input => input.hold())
  warn(choice.warnings + noise.warnings)
  repaired = region.repair(
    photo,
    options.region,
    choice.shape,
    noise.level,
    options.max_rounds,
    cores.count(),
  )

  destination.save_results(repaired, inputs)
  Outcome { repaired, noise: noise.level }
}

pub fn summary(repaired: Repair, noise: F64) -> Text {
  claim result.starts_with("hit the limit") == (repaired.ending == :hit_limit)

  (round, mismatch) = (repaired.last_round(), repaired.last_mismatch().to_fixed(4))
  match repaired.ending {
    :fits => "saved round {round}, whose mismatch of {mismatch} fits within the noise of {noise}"
    :hit_limit => "hit the limit: saved round {round}, whose mismatch of {mismatch} is still "
      + "above the noise of {noise}"
  }
}

// Prints the message on standard error, with any control characters escaped, and returns the code.
fn report(exit_code: u8, message: Str) -> u8 {
  io.report(exit_code, "unshake: {system.unquoted_line(message)}")
}

pub fn main() -> u8 {
  // Only a save changes a file, and not until the rounds are over. Apart from making the folder,
  // the other exceptions just look.
  claim before outputs.save(_, _) { rounds.repair returned _ }
  claim never uses files except [
    files.read,
    outputs.save,
    io.make_folders,
    FileInfo.open_parent,
    FileControl.check_write_access_in,
  ]

  // After a run, the exit code is 0 if the saved round is within the noise, and 1 if not.
  claim every run(_) returned outcome {
    result == if outcome.repaired.last_mismatch() <= outcome.noise { 0 } else { 1 }
  }

  // A command line that's accepted is run, and a run that fails never exits with either of those.
  claim run called or cli.read<Options> failed _
  claim if run failed _ { result == 2 or result == 3 }

  options = cli.read<Options>("unshake", reject_repeats: true) catch e { return cli.report(e) }
  Outcome { repaired, noise } = run(options) catch failure {
    return match failure {
      :bad_input(message) => report(2, message)
      :not_saved(message) => report(3, message)
    }
  }

  report(
    match repaired.ending {
      :fits => 0
      :hit_limit => 1
    },
    summary(repaired, noise),
  )
}
