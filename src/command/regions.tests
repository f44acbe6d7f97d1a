// Repairing only a --region, alone and with the other rectangles.
import server/scenarios { CommandResult, read_file, run_command, write_file }
import ./machine { all_three, changes_tried, light_warning, patch_warning, refusal, with_tool }

// A photo of a label, which has another one to its right.
const shelf = "mmlkklkkllmWXXjmlnXDEXmllYYXkllmlmXD1CXknlYYXjmlmklmmkkl"

test "only the region is replaced, and the table is its window's" with scenarios {
  (header, after) = each(("P5\n14 4\n126\n", ""), ("P5\n# shelf 4\n14 4\n126\n", "\n"))
  with_tool(() => {
    write_file("photo.pgm", "{header}{shelf}{after}")
    expect run_command("photo.pgm --streak 3 --region 5,1,4,2 --noise 2 -o out -t table")
      == CommandResult {
        stderr: "unshake: saved round 6, whose mismatch of 1.6741 fits within the noise of 2\n",
      }

    expect read_file("out")
      == "{header}mmlkklkkllmWXXjmlnX@3^tllYYXkllmlpf10CXknlYYXjmlmklmmkkl{after}"
    expect read_file("table")
      == "round,mismatch,status\n0,5.9582,above_noise\n"
        + "1,4.8636,above_noise\n2,4.0778,above_noise\n3,3.3923,above_noise\n"
        + "4,2.7588,above_noise\n5,2.1819,above_noise\n6,1.6741,fits\n"
  })
}

test "a region in a color photo's corner is saved at the limit too" with scenarios {
  (header, below) = ("P6\n6 5\n126\n", "l`We_SicXjaU`\\PaYRe`Vf]Tg]UqdYqd[pfZiaVf^UhaWpeYqdZpdY")
  with_tool(() => {
    write_file("in", header + "rcZpeYpcYj`W`\\Q^]QodZpcZneYg_U]ZL]YO" + below)
    result =
      run_command("in --disk 3 --region 4,0,2,2 --noise 0 --max-rounds 2 -o /dev/stdout -t table")
    expect result.exit_code == 1 and result.stderr.starts_with("unshake: hit the limit")
    expect result.stdout == header + "rcZpeYpcYj`W_\\P\\\\PodZpcZneYg_U\\ZK[XN" + below
  })
}

test "a region that's outside the photo or too small is refused before an output" with scenarios {
  (options, message) = each(
    ("--streak 3 --region 11,1,4,2", "11,1,4,2 isn't wholly inside a photo of 14 by 4"),
    ("--streak 5 --region 0,1,2,2", "the blur doesn't fit in its window of 4 by 2"),
    ("--disk 3 --region 5,3,1,1", "the blur doesn't fit in its window of 3 by 2"),
  )

  out = each("out", "missing/out")
  with_tool(() => {
    write_file("photo.pgm", "P5\n14 4\n126\n{shelf}")
    before = changes_tried()
    expect run_command("photo.pgm {options} --noise 3 -o {out} -t table")
      == refusal("--region: {message}")
    expect changes_tried() == before
  })
}

test "a blur that just fills the window fits" with scenarios {
  options = each("--streak 5 --region 0,1,3,1", "--disk 3 --region 5,2,1,1")
  with_tool(() => {
    write_file("photo.pgm", "P5\n14 4\n126\n{shelf}")
    expect run_command("photo.pgm {options} --noise 99 -o out -t table").exit_code == 0
  })
}

test "the light, the patch and the region can all be pointed at" with scenarios {
  with_tool(() => {
    write_file("photo.pgm", all_three)
    options = "--point-at 11,1,5,6 --region 19,2,5,4 --noise-from 0,0,8,8"
    expect run_command("photo.pgm {options} -o out -t /dev/stdout") == CommandResult {
      stdout: "round,mismatch,status\n0,4.2100,above_noise\n1,2.9849,above_noise\n"
        + "2,2.4285,above_noise\n3,2.0539,above_noise\n4,1.7750,above_noise\n"
        + "5,1.5504,above_noise\n6,1.3587,above_noise\n7,1.1885,above_noise\n8,1.0332,fits\n",
      stderr: "unshake: saved round 8, whose mismatch of 1.0332 fits within the noise of 1.1598\n",
    }
  })
}

test "rectangles may overlap, and the patch's warning follows the light's" with scenarios {
  plain = "~~~~~~~~((((("
  photo = "P5\n13 8\n126\n{plain.repeat(4)}~~~~~~~~((d(({plain.repeat(3)}"
  with_tool(() => {
    write_file("photo.pgm", photo)
    options = "--point-at 8,2,5,5 --region 2,2,9,3 --noise-from 0,0,8,8"
    expect run_command("photo.pgm {options} -o /dev/stdout -t table") == CommandResult {
      stdout: photo,
      stderr: light_warning("--point-at", "is a single pixel")
        + patch_warning
        + "unshake: saved round 0, whose mismatch of 0.0000 fits within the noise of 0\n",
    }
  })
}
