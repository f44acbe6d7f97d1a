// The command's options, and which of them go together.
import cli
import ./blur
import ./patch
import ./rectangle { Rectangle }
import ./rounds

// Sharpens a PGM or PPM photo that a known shake or missed focus has smeared, and stops at the
// first round that fits within the noise.
pub data Options {
  photo: cli.File,
  streak: blur.Length?,     // the blur is a straight shake of this length
  angle: F64?,              // the streak's direction, counterclockwise from level (default: 0)
  disk: blur.Length?,       // the blur is a missed focus of this diameter
  point: cli.File?,         // the blur is shown by this crop around a smeared point of light
  point_at: Rectangle?,     // the blur is shown by the point of light in this part of the photo
  noise: rounds.Noise?,     // the noise's standard deviation, in the photo's own levels
  noise_from: patch.Area?,  // measure the noise on this flat patch of the photo
  region: Rectangle?,       // repair only this part of the photo
  max_rounds: Size = 100,   // stop here if no round has fit
  out: cli.File?,           // where to save the sharpened picture
  table: cli.File?,         // where to save each round's mismatch, as CSV
  into: cli.File?,          // in place of -o and -t, save both here, named after the photo
}
  where into is none or (out is none and table is none), "--into doesn't go with --out or --table",
    into is none or not is_descriptor_name(photo.text()),
    "--into can't name results after a piped photo, so use -o and -t",
    into is not none or out is not none, "--out is needed",
    into is not none or table is not none, "--table is needed",
    Int(streak is none) + Int(disk is none) + Int(point is none) + Int(point_at is none) == 3,
    "give one of --streak, --disk, --point and --point-at",
    angle is none or streak is not none, "--angle only goes with --streak",
    (noise is none) != (noise_from is none), "give one of --noise and --noise-from"

pub Options is cli.Cli {
  photo as "PHOTO",
  streak as "--streak PIXELS",
  angle as "--angle DEGREES",
  disk as "--disk PIXELS",
  point as "--point CROP",
  point_at as "--point-at X,Y,W,H",
  noise as "--noise LEVELS",
  noise_from as "--noise-from X,Y,W,H",
  region as "--region X,Y,W,H",
  out as "-o --out",
  table as "-t --table",
  into as "--into FOLDER"
}

// Whatever is piped in gets such a name, so it doesn't tell one photo from another.
fn is_descriptor_name(path: Str) -> Bool {
  number = path.strip_prefix("/dev/fd/") else path.strip_prefix("/proc/self/fd/") else ""
  path == "/dev/stdin" or (not number.is_empty() and number.bytes.all(byte => byte.is_digit()))
}

// The blur is a streak or a disk of at most one pixel.
pub spec fn Options.states_a_point(self) -> Bool {
  (@streak is some(length) and length <= 1.0) or (@disk is some(diameter) and diameter <= 1.0)
}
