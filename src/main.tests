// The command's main job, from the photo to the results. The tests of each option are in command/.
import server/scenarios { CommandResult, read_file, read_file_bytes, run_command, write_file }
import ./command/machine { changes_tried, refusal, round_0_table, spot, star, with_tool }
import ./scenes

fn saved_samples() -> List<u16> { netpbm.decode(read_file_bytes("out") else []).samples() }

// By hand: the photo blurs to 10 40 60 40 10, which misses by -10 0 20 0 -10, or sqrt(120). Those
// gather to -5 2.5 10 2.5 -5, so round 1 is 0 42.5 90 42.5 0. That blurs to 10.625 43.75 66.25 ...
const two_rows = "round,mismatch,status\n0,10.9545,above_noise\n1,9.4124,"

test "it saves the first round that fits, and the table" with scenarios {
  with_tool(() => {
    expect run_command("star.pgm --streak 2 --noise 10 -o out -t table") == CommandResult {
      stderr: "unshake: saved round 1, whose mismatch of 9.4124 fits within the noise of 10\n",
    }

    expect saved_samples() == [0, 43, 90, 43, 0]
    expect read_file("table") == "{two_rows}fits\n"
  })
}

test "it says when it hit the limit, and still saves the last round" with scenarios {
  with_tool(() => {
    expect run_command("star.pgm --streak 2 --noise 9 --max-rounds 1 -o out -t table")
      == CommandResult {
        exit_code: 1,
        stderr: "unshake: hit the limit: saved round 1, whose mismatch of 9.4124 is still above "
          + "the noise of 9\n",
      }

    expect saved_samples() == [0, 43, 90, 43, 0]
    expect read_file("table") == "{two_rows}hit_limit\n"
  })
}

test "a slanted streak is undone along its angle" with scenarios {
  with_tool(() => {
    write_file(
      "photo.pgm",
      "P5\n11 6\n255\n----.-/,-.,---./.--G6.-+--,GI[@-/,,-BZKF,-,,-.6G./-.,-.-,/,,,.,.--",
    )
    expect run_command("photo.pgm --streak 4 --angle 30 --noise 2 -o out.pgm -t /dev/stdout")
      == CommandResult {
        stdout: "round,mismatch,status\n0,4.2414,above_noise\n1,3.4778,above_noise\n"
          + "2,2.9599,above_noise\n3,2.5801,above_noise\n4,2.2829,above_noise\n"
          + "5,2.0349,above_noise\n6,1.8216,fits\n",
        stderr: "unshake: saved round 6, whose mismatch of 1.8216 fits within the noise of 2\n",
      }
  })
}

test "a photo of 16 bits is repaired and saved in 16 bits" with scenarios {
  with_tool(() => {
    write_file("photo.pgm", "P5\n6 1\n65535\nFOBKKMLQLUG_")
    expect run_command("photo.pgm --streak 3 --noise 0 --max-rounds 2 -o /dev/stdout -t rounds.csv")
      == CommandResult {
        exit_code: 1,
        stdout: "P5\n6 1\n65535\nD^B6J4OEL?G4",
        stderr: "unshake: hit the limit: saved round 2, whose mismatch of 466.5560 is still above "
          + "the noise of 0\n",
      }
  })
}

// The middle sample is saved as d, which is 100.
test "a highlight is cut off at the photo's own white level" with scenarios {
  with_tool(() => {
    write_file("photo.pgm", "P5\n9 1\n100\nFFF___FFF")
    expect run_command("photo.pgm --streak 3 --noise 2 -o /dev/stdout -t rounds.csv")
      == CommandResult {
        stdout: "P5\n9 1\n100\nM;HVdVH;M",
        stderr: "unshake: saved round 6, whose mismatch of 1.7873 fits within the noise of 2\n",
      }
  })
}

test "a limit of 0 saves the photo's own file, however its header is spelled" with scenarios {
  photo = "P5 # shelf 4\n09\t5\n255\n000000000000@P@00000@P`P@00000@P@000000000000\n"
  with_tool(() => {
    write_file("photo.pgm", photo)
    expect run_command("photo.pgm --disk 3 --noise 2 --max-rounds 0 -o /dev/stdout -t rounds.csv")
      == CommandResult {
        exit_code: 1,
        stdout: photo,
        stderr: "unshake: hit the limit: saved round 0, whose mismatch of 5.3801 is still above "
          + "the noise of 2\n",
      }
  })
}

test "a crop of the star describes the same blur as its streak" with scenarios {
  with_tool(() => {
    expect run_command("star.pgm --point star.pgm --noise 10 -o out -t table").exit_code == 0
    expect saved_samples() == [0, 43, 90, 43, 0]
    expect read_file("table") == "{two_rows}fits\n"
  })
}

test "a single-point blur returns the input bytes exactly" with scenarios {
  point = each("--disk 1", "--streak 1 --angle 30", "--point dot.pgm")
  part = each("", "--region 1,0,2,1")
  color = scenes.picture(4, 3, (x, y, c) => 65535 - 7919 * x - 257 * y - c, 3, 65535)
  input = each(star(), concat([color.file, "\n"]))
  with_tool(() => {
    write_file("in", input)
    expect run_command("in {point} {part} --noise 0 -o out -t table").exit_code == 0
    expect read_file_bytes("out") == input
    expect read_file("table") == round_0_table
  })
}

test "a missing or damaged photo is named" with scenarios {
  with_tool(() => {
    command = "in --disk 1 --noise 1 -o out -t table"
    expect run_command(command) == refusal("in: no such file or folder")
    write_file("in", "P5 2 2 255 abc")
    expect run_command(command) == refusal("in: it ends before its last pixel")
  })
}

test "a photo that's one byte short is refused with the disk untouched" with scenarios {
  with_tool(() => {
    write_file("photo.pgm", spot[..spot.size - 1])
    before = changes_tried()
    expect run_command("photo.pgm --streak 3 --noise 2 -o /dev/stdout -t rounds.csv")
      == refusal("photo.pgm: it ends before its last pixel")
    expect changes_tried() == before
  })
}
