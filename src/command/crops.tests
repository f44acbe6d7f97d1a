// Blurs that are given by --point and --point-at, and their warnings.
import random
import server/scenarios { CommandResult, read_file, read_file_bytes, run_command, write_file }
import /src/blur
import /src/crop
import /src/main
import /src/rounds
import /src/scenes
import ./machine { light_warning, outcome_of, refusal, spot, with_tool }

// A crop of 7 by 5 from its white level on, the noise, the table's rows, and the warnings.
const poor_crops: List<(Text, Int, Text, List<Text>)> = [
  ("255\n        $$$               z        ", 2, "0,0.0000,fits\n", ["is a single pixel"]),
  (
    "255\n        PPP               P        ",
    6,
    "0,10.7662,above_noise\n1,7.3591,above_noise\n2,5.0803,fits\n",
    ["is in separate pieces"],
  ),
  (
    "255\n              PPP                  ",
    2,
    "0,3.3731,above_noise\n1,2.6882,above_noise\n2,2.2996,above_noise\n3,2.0239,above_noise\n"
      + "4,1.7985,fits\n",
    ["reaches the edge"],
  ),
  (
    "126\n                O~O                ",
    2,
    "0,2.5298,above_noise\n1,1.8311,fits\n",
    ["is burnt out"],
  ),
  // This one is only joined at corners, and what reaches its rim is under a tenth of the peak.
  (
    "255\n         P    $$ P       P         ",
    4,
    "0,6.3095,above_noise\n1,5.6105,above_noise\n2,5.0161,above_noise\n3,4.4641,above_noise\n"
      + "4,3.9556,fits\n",
    [],
  ),
]

test "a crop is refused if it's blank, too large or about to be overwritten" with scenarios {
  with_tool(() => {
    write_file("blank", "P5 3 3 255 aaaaaaaaa")
    expect run_command("star.pgm --point blank --noise 1 -o out -t table")
      == refusal("blank: no light stands out from the background at its rim")
    write_file("tall", "P5 1 3 255 aaa")
    expect run_command("star.pgm --point tall --noise 1 -o out -t table")
      == refusal("the blur doesn't fit in a photo of 5 by 1")

    command = "star.pgm --point dot.pgm --noise 1"
    expect run_command("{command} -o dot.pgm -t t") == refusal("--out would overwrite the crop")
    expect run_command("{command} -o o -t dot.pgm") == refusal("--table would overwrite the crop")
  })
}

test "a poor crop gets a warning, and is used all the same" with scenarios {
  (light, noise, rows, flaws) = poor_crops[each(0..poor_crops.size)]
  with_tool(() => {
    write_file("photo.pgm", spot)
    write_file("light.pgm", "P5\n7 5\n{light}")
    result = run_command("photo.pgm --point light.pgm --noise {noise} -o out -t /dev/stdout")
    expect result.exit_code == 0 and result.stdout == "round,mismatch,status\n{rows}"

    lines = result.stderr.lines().map(line => "{line}\n")
    expect lines[..lines.size - 1] == flaws.map(what => light_warning("light.pgm", what))
    expect lines[lines.size - 1].starts_with("unshake: saved round")
  })
}

test "several warnings come in a fixed order, before a summary of the limit" with scenarios {
  with_tool(() => {
    write_file("photo.pgm", spot)
    write_file("light", "P5 5 3 126      ~~ ~      ")
    result = run_command("photo.pgm --point light --noise 0 --max-rounds 1 -o out -t table")
    warnings = ["is burnt out", "reaches the edge", "is in separate pieces"].map(
      what => light_warning("light", what)
    )
    expect result.exit_code == 1
    expect result.stderr.starts_with("{warnings.join("")}unshake: hit the limit")
  })
}

test "any crop gets just the warnings that hold, and they change nothing" (seed: u32)
    with scenarios {
  set_time_limit(120s)
  var rng = random.new(seed)
  light = crop.draw_crop(edit rng)
  photo = scenes.picture(9, 7, (x, y, _) => scenes.label(x, y))
  with_tool(() => {
    write_file("in", photo.file)
    write_file("my crop", light.file)
    result = run_command("in --point './my crop' --noise 30 --max-rounds 1 -o out -t table")
    (shape, _) = crop.shape_and_flaws(light, blur.Frame { width: 9, height: 7 }) catch _ {
      expect result.exit_code == 2 and not result.stderr.contains("warning")
      return
    }

    repaired = rounds.repair(photo, shape, 30.0, 1)
    warnings = crop.plain_flaws(light, shape).map(what => light_warning("./my crop", what))
    expect result == CommandResult {
      exit_code: if repaired.ending == :fits { 0 } else { 1 },
      stderr: "{warnings.join("")}unshake: {main.summary(repaired, 30.0)}\n",
    }

    expect read_file_bytes("out") == repaired.picture.file and read_file("table") == repaired.csv()
  })
}

test "pointing at a light is the same as cropping it, but for the name" (seed: u32) with scenarios {
  set_time_limit(120s)
  var rng = random.new(seed)
  light = crop.draw_crop(edit rng)
  (left, top, samples) = (rng.below(4), rng.below(4), light.samples())
  (width, height) = (left + light.width + rng.below(4), top + light.height + rng.below(4))
  photo = scenes.picture(width, height, (x, y, channel) => {
    is_light = 0 <= x - left < light.width and 0 <= y - top < light.height
    at = ((y - top) * light.width + x - left) * light.channels + channel
    if is_light { Int(samples[at]) } else { rng.below(light.white + 1) }
  }, light.channels, light.white)

  with_tool(() => {
    write_file("in", photo.file)
    write_file("CROP", light.file)
    command = "in --noise 9 --max-rounds 2"
    (cropped, out, table) = outcome_of("{command} --point CROP")
    renamed = CommandResult { ..cropped, stderr: cropped.stderr.replace("CROP", "--point-at") }
    expect outcome_of("{command} --point-at {left},{top},{light.width},{light.height}")
      == (renamed, out, table)
  })
}
