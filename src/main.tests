// These tests run the real main on a simulated machine.
import file_details
import server/scenarios {
  CommandResult, main_host, read_file, read_file_bytes, run_command, write_file,
}
import ./command/machine {
  all_three, changes_tried, disk_contents, link, make_places, not_saved, on_disk, outcome_of,
  refusal, round_0_table, spot, star, with_tool,
}
import ./scenes

fn saved_samples() -> List<u16> { netpbm.decode(read_file_bytes("out") else []).samples() }

// By hand: the photo blurs to 10 40 60 40 10, which misses by -10 0 20 0 -10, or sqrt(120). Those
// gather to -5 2.5 10 2.5 -5, so round 1 is 0 42.5 90 42.5 0. That blurs to 10.625 43.75 66.25 ...
const two_rows = "round,mismatch,status\n0,10.9545,above_noise\n1,9.4124,"

test "it saves the first round that fits, and the table" with scenarios {
  with_tool(() => {
    expect run_command("star.pgm --streak 2 --noise 10 -o out -t table") == CommandResult {
      stderr: "unshake: saved round 1, whose mismatch of 9.4124 fits within the noise of 10\n",
    }

    expect saved_samples() == [0, 43, 90, 43, 0]
    expect read_file("table") == "{two_rows}fits\n"
  })
}

test "it says when it hit the limit, and still saves the last round" with scenarios {
  with_tool(() => {
    expect run_command("star.pgm --streak 2 --noise 9 --max-rounds 1 -o out -t table")
      == CommandResult {
        exit_code: 1,
        stderr: "unshake: hit the limit: saved round 1, whose mismatch of 9.4124 is still above "
          + "the noise of 9\n",
      }

    expect saved_samples() == [0, 43, 90, 43, 0]
    expect read_file("table") == "{two_rows}hit_limit\n"
  })
}

test "a slanted streak is undone along its angle" with scenarios {
  with_tool(() => {
    write_file(
      "photo.pgm",
      "P5\n11 6\n255\n----.-/,-.,---./.--G6.-+--,GI[@-/,,-BZKF,-,,-.6G./-.,-.-,/,,,.,.--",
    )
    expect run_command("photo.pgm --streak 4 --angle 30 --noise 2 -o out.pgm -t /dev/stdout")
      == CommandResult {
        stdout: "round,mismatch,status\n0,4.2414,above_noise\n1,3.4778,above_noise\n"
          + "2,2.9599,above_noise\n3,2.5801,above_noise\n4,2.2829,above_noise\n"
          + "5,2.0349,above_noise\n6,1.8216,fits\n",
        stderr: "unshake: saved round 6, whose mismatch of 1.8216 fits within the noise of 2\n",
      }
  })
}

test "a photo of 16 bits is repaired and saved in 16 bits" with scenarios {
  with_tool(() => {
    write_file("photo.pgm", "P5\n6 1\n65535\nFOBKKMLQLUG_")
    expect run_command("photo.pgm --streak 3 --noise 0 --max-rounds 2 -o /dev/stdout -t rounds.csv")
      == CommandResult {
        exit_code: 1,
        stdout: "P5\n6 1\n65535\nD^B6J4OEL?G4",
        stderr: "unshake: hit the limit: saved round 2, whose mismatch of 466.5560 is still above "
          + "the noise of 0\n",
      }
  })
}

// The middle sample is saved as d, which is 100.
test "a highlight is cut off at the photo's own white level" with scenarios {
  with_tool(() => {
    write_file("photo.pgm", "P5\n9 1\n100\nFFF___FFF")
    expect run_command("photo.pgm --streak 3 --noise 2 -o /dev/stdout -t rounds.csv")
      == CommandResult {
        stdout: "P5\n9 1\n100\nM;HVdVH;M",
        stderr: "unshake: saved round 6, whose mismatch of 1.7873 fits within the noise of 2\n",
      }
  })
}

test "a limit of 0 saves the photo's own file, however its header is spelled" with scenarios {
  photo = "P5 # shelf 4\n09\t5\n255\n000000000000@P@00000@P`P@00000@P@000000000000\n"
  with_tool(() => {
    write_file("photo.pgm", photo)
    expect run_command("photo.pgm --disk 3 --noise 2 --max-rounds 0 -o /dev/stdout -t rounds.csv")
      == CommandResult {
        exit_code: 1,
        stdout: photo,
        stderr: "unshake: hit the limit: saved round 0, whose mismatch of 5.3801 is still above "
          + "the noise of 2\n",
      }
  })
}

test "a crop of the star describes the same blur as its streak" with scenarios {
  with_tool(() => {
    expect run_command("star.pgm --point star.pgm --noise 10 -o out -t table").exit_code == 0
    expect saved_samples() == [0, 43, 90, 43, 0]
    expect read_file("table") == "{two_rows}fits\n"
  })
}

test "a single-point blur returns the input bytes exactly" with scenarios {
  point = each("--disk 1", "--streak 1 --angle 30", "--point dot.pgm")
  part = each("", "--region 1,0,2,1")
  color = scenes.picture(4, 3, (x, y, c) => 65535 - 7919 * x - 257 * y - c, 3, 65535)
  input = each(star(), concat([color.file, "\n"]))
  with_tool(() => {
    write_file("in", input)
    expect run_command("in {point} {part} --noise 0 -o out -t table").exit_code == 0
    expect read_file_bytes("out") == input
    expect read_file("table") == round_0_table
  })
}

test "a missing or damaged photo is named" with scenarios {
  with_tool(() => {
    command = "in --disk 1 --noise 1 -o out -t table"
    expect run_command(command) == refusal("in: no such file or folder")
    write_file("in", "P5 2 2 255 abc")
    expect run_command(command) == refusal("in: it ends before its last pixel")
  })
}

test "a photo that's one byte short is refused with the disk untouched" with scenarios {
  with_tool(() => {
    write_file("photo.pgm", spot[..spot.size - 1])
    before = changes_tried()
    expect run_command("photo.pgm --streak 3 --noise 2 -o /dev/stdout -t rounds.csv")
      == refusal("photo.pgm: it ends before its last pixel")
    expect changes_tried() == before
  })
}

test "--into replaces its two files with what -o and -t would save, and touches no other"
    with scenarios {
  set_time_limit(120s)
  shape = each("--streak 3 --angle 10", "--disk 3", "--point dot.pgm", "--point-at 11,1,5,6")
  noise = each("--noise 0", "--noise 9", "--noise-from 0,0,8,8")
  part = each("", "--region 19,2,5,4")
  with_tool(() => {
    write_file("shots/a.pgm", all_three)
    for name in ["a.pgm", "a.pgm.csv", "a.csv"] { write_file("done/{name}", "old") }
    command = "shots/a.pgm {shape} {noise} {part} --max-rounds 3"
    (result, some(out), some(table)) = outcome_of(command) else panic("both are saved")

    var expected = disk_contents()
    expected.0["done/a.pgm"] = out
    expected.0["done/a.pgm.csv"] = table.into_bytes()
    expect run_command("{command} --into done") == result
    expect disk_contents() == expected
  })
}

test "the results are named after the photo as it was typed" with scenarios {
  (photo, name) = each(
    ("star.pgm", "star.pgm"),
    ("/here/shots/../star.pgm", "star.pgm"),
    ("shots//to_star", "to_star"),
    ("'shots/.é 1'", ".é 1"),
  )

  folder = each("done", "done/", "done//", "./done/.", "shots/../done", "/here/done", "to_done")
  with_tool(() => {
    write_file("shots/.é 1", star())
    on_disk(() => {
      io.make_folders("done")
      file_details.make_symlink("done", "to_done")
      file_details.make_symlink("../star.pgm", "shots/to_star")
    })

    expect run_command("--into {folder} {photo} --disk 1 --noise 0").exit_code == 0
    expect read_file_bytes("done/{name}") == star()
    expect read_file("done/{name}.csv") == round_0_table
  })
}

// Where a photo is, and whether a number there stands for a pipe and not for a file of its own.
const photo_folders: List<(Text, Bool)> = [
  ("/dev/fd/", true),
  ("/proc/self/fd/", true),
  ("", false),
  ("dev/", false),
  ("dev/fd/", false),
  ("/here/proc/self/fd/", false),
  ("/dev/shm/", false),
  ("/dev/fd/70000/", false),
]

test "--into takes a photo if and only if it has a name of its own" (number: u16) with scenarios {
  set_time_limit(120s)
  with_tool(() => {
    var photos: List<(Text, Bool)> = [("/dev/stdin", false)]
    for (folder, has_descriptors) in photo_folders {
      photos.push(("{folder}{number}", not has_descriptors))
      photos.push(("{folder}{number}.pgm", true))
      photos.push(("{folder}stdin", true))
    }

    for (photo, has_own_name) in photos {
      write_file(photo, star())
      before = changes_tried()
      result = run_command("{photo} --disk 1 --noise 0 --into day")
      if has_own_name {
        expect result.exit_code == 0
      } else {
        expect result
          == refusal("--into can't name results after a piped photo, so use -o and -t (see --help)")
        expect changes_tried() == before
      }
    }
  })
}

test "--into overwrites neither the photo nor the crop" with scenarios {
  (command, input) = each(
    ("star.pgm --disk 3 --into .", "photo"),
    ("shots/a --disk 3 --into shots", "photo"),
    ("shots/a --disk 3 --into ./shots/../shots/", "photo"),
    ("shots/a --disk 3 --into to_shots", "photo"),
    ("shots/a --disk 3 --into hard", "photo"),
    ("links/a --disk 3 --into shots", "photo"),
    ("links/b --disk 3 --into shots", "photo"),
    ("other/a --point shots/a --into shots", "crop"),
    ("other/b --point shots/b.csv --into shots", "crop"),
  )

  mode = each(0o755, 0o555)
  with_tool(() => {
    for name in ["shots/a", "shots/b.csv", "other/a", "other/b"] { write_file(name, spot) }
    write_file("star.pgm", spot)
    on_disk(() => {
      io.make_folders("links")
      io.make_folders("hard")
      file_details.make_symlink("shots", "to_shots")
      file_details.make_symlink("../shots/a", "links/a")
      file_details.make_symlink("../shots/b.csv", "links/b")
      file_details.make_hard_link("shots/a", "hard/a")
      file_details.chmod("shots", mode)
    })

    before = changes_tried()
    expect run_command("{command} --noise 0") == refusal("--into would overwrite the {input}")
    expect changes_tried() == before
  })
}

test "--into spares a crop in the folder that has the photo's name" with scenarios {
  with_tool(() => {
    write_file("shots/a.pgm", spot)
    write_file("crops/a.pgm", "P5\n5 3\n255\n      PPP      ")
    before = changes_tried()
    expect run_command("shots/a.pgm --point crops/a.pgm --noise 2 --into crops")
      == refusal("--into would overwrite the crop")
    expect changes_tried() == before
  })
}

// Runs a command that would be warned of its crop if it got as far as the rounds.
fn expect_unsavable(folder: Str, message: Str, photo: Str = "star.pgm") {
  before = disk_contents()
  expect run_command("{photo} --point dot.pgm --noise 0 --into {folder}") == not_saved(message)
  expect disk_contents() == before

  // What exits with 2 still comes first.
  expect run_command("{photo} --disk 9 --noise 0 --into {folder}")
    == refusal("the blur doesn't fit in a photo of 5 by 1")
}

const too_long = "the path or the operation is invalid"

test "a folder that can't be saved in is refused by the name that was typed" with scenarios {
  (folder, why) = each(
    ("o/old", "it isn't a folder"),
    ("o/old/", "it isn't a folder"),
    ("o/old/june", "it isn't a folder"),
    ("o/to_new", "no such file or folder"),
    ("o/to_new/june", "no such file or folder"),
    ("new/../done", "no such file or folder"),
    ("new/june/..", "no such file or folder"),
    ("new/{"é".repeat(128)}/june", too_long),
    ("new/{"june/".repeat(900)}", too_long),
    ("o/locked/new", "access is denied"),
    ("o/locked/new/june", "access is denied"),
    ("shut/new", "access is denied"),
    ("o/locked", "access is denied"),
    ("./o//locked/", "access is denied"),
    ("o/to_folder", "access is denied"),
    ("shut", "access is denied"),
    ("/dev", "access is denied"),
    ("/sys/done", "access is denied"),
  )

  with_tool(() => {
    on_disk(() => {
      make_places("o")
      file_details.make_folder("shut", 0o600)
    })

    expect_unsavable(folder, "{folder}: {why}")
  })
}

test "a photo or a crop may be behind a link in the folder, or be one" with scenarios {
  inputs = each(
    "work/card/c.pgm --disk 1",
    "work/picks/c.pgm --disk 1",
    "card/c.pgm --point work/card/dot.pgm",
    "card/c.pgm --point work/light",
  )

  with_tool(() => {
    write_file("card/c.pgm", star())
    write_file("card/dot.pgm", "P5 1 1 255 x")
    write_file("work/picks/notes.txt", "june\n")
    link("../card", "work/card")
    link("../../card/c.pgm", "work/picks/c.pgm")
    link("../card/dot.pgm", "work/light")
    expect run_command("{inputs} --noise 0 --into work").exit_code == 0
    expect read_file_bytes("work/c.pgm") == star() and read_file("work/c.pgm.csv") is not none
  })
}

test "a folder that's reached through a link in itself needs its real path" with scenarios {
  folder = each("photos/inbox/done", "photos/inbox/done/", "to_done", "photos/away/../photos")
  with_tool(() => {
    write_file("photos/inbox/notes.txt", "june\n")
    write_file("card/notes.txt", "june\n")
    link("..", "photos/inbox/done")
    link("photos/inbox/done", "to_done")
    link("/here/card", "photos/away")
    expect_unsavable(
      folder,
      "{folder}: it's reached through a link inside itself, so give its real path",
    )
    expect run_command("star.pgm --disk 1 --noise 0 --into photos").exit_code == 0
    expect run_command("star.pgm --disk 1 --noise 0 --into {folder}/june").exit_code == 0
  })
}

table Obstacle | message: Str {
  folder       | "it's a folder"
  pipe         | "it's a pipe, a socket or a device that can't be used here"
  protected    | "access is denied"
  inner_link   | "it's a link"
  photo_link   | "it's a link"
  broken_link  | "it's a link"
}

fn Obstacle.put_at(self, path: Path) {
  match self {
    :folder => io.make_folders(path)
    :pipe => file_details.make_pipe(path, 0o644)
    :protected => {
      io.save(path, "old")
      file_details.chmod(path, 0o444)
    }
    :inner_link => file_details.make_symlink("notes.txt", path)
    :photo_link => file_details.make_symlink("../star.pgm", path)
    :broken_link => file_details.make_symlink("star.pgm", path)
  }
}

test "a name in the folder that can't be replaced is refused" with scenarios {
  (obstacle, name) = (each(Obstacle.all), each("star.pgm", "star.pgm.csv"))
  folder = each("done", "done/")
  with_tool(() => {
    write_file("done/notes.txt", "june\n")
    on_disk(() => obstacle.put_at("done/{name}"))
    expect_unsavable(folder, "done/{name}: {obstacle.message}")
  })
}

test "a table whose name is too long is refused, and its folder isn't created" with scenarios {
  folder = each("done", "new/june")
  with_tool(() => {
    write_file("done/notes.txt", "june\n")
    (longest, longer) = ("a".repeat(251), "a".repeat(252))
    write_file(longest, star())
    write_file(longer, star())
    expect_unsavable(folder, "{folder}/{longer}.csv: {too_long}", longer)
    expect run_command("{longest} --disk 1 --noise 0 --into {folder}").exit_code == 0
  })
}

test "the ticket's photo goes into a new folder, and is tried again there" with scenarios {
  with_tool(() => {
    write_file("shots/shelf.pgm", spot)
    expect run_command("shots/shelf.pgm --streak 3 --noise 2 --into done/june") == CommandResult {
      stderr: "unshake: saved round 4, whose mismatch of 1.7985 fits within the noise of 2\n",
    }

    expect read_file("done/june/shelf.pgm")
      == "P5\n9 5\n255\n0000000004,)DYD),4--8YeY8--4,)DYD),4000000000"
    expect read_file("done/june/shelf.pgm.csv")?.ends_with("\n4,1.7985,fits\n") == true

    again = "shots/shelf.pgm --disk 3 --noise 0 --region 3,1,3,3 --max-rounds 2 --into done/june/"
    expect run_command(again) == CommandResult {
      exit_code: 1,
      stderr: "unshake: hit the limit: saved round 2, whose mismatch of 5.2408 is still above "
        + "the noise of 0\n",
    }

    expect read_file("done/june/shelf.pgm")
      == "P5\n9 5\n255\n000000000000DWD00000@YoY@00000DWD000000000000"
    expect read_file("done/june/shelf.pgm.csv")?.ends_with("\n2,5.2408,hit_limit\n") == true
  })
}

test "a new folder can be saved in under a umask of 177" with scenarios {
  folder = each("done", "a/b/c")
  with_tool(() => {
    main_host().edit_disk(disk => { disk.default_umask = 0o177 })
    expect run_command("star.pgm --disk 1 --noise 0 --into {folder}").exit_code == 0
    expect read_file_bytes("{folder}/star.pgm") == star()
    expect read_file("{folder}/star.pgm.csv") == round_0_table
  })
}

test "the ticket's bad folders are found before the rounds" with scenarios {
  (folder, message) = each(
    ("done/notes.txt/june", "done/notes.txt/june: it isn't a folder"),
    ("done", "done/shelf.pgm.csv: it's a folder"),
    ("new/../done", "new/../done: no such file or folder"),
  )

  with_tool(() => {
    write_file("shots/shelf.pgm", spot)
    write_file("done/notes.txt", "june\n")
    write_file("done/shelf.pgm.csv/old.csv", "round,mismatch,status\n")
    before = disk_contents()
    expect run_command("shots/shelf.pgm --disk 3 --noise 0 --max-rounds 1000000000 --into {folder}")
      == not_saved(message)
    expect disk_contents() == before
  })
}

test "a run whose input is refused creates no folder" with scenarios {
  command = each(
    "gone --disk 1 --noise 0",
    "shots/ --disk 1 --noise 0",
    ".. --disk 1 --noise 0",
    "shots/damaged --disk 1 --noise 0",
    "star.pgm --point gone --noise 0",
    "star.pgm --disk 9 --noise 0",
    "star.pgm --disk 1 --noise-from 0,0,8,8",
    "star.pgm --disk 1 --noise 0 --region 0,1,1,1",
  )

  with_tool(() => {
    write_file("shots/damaged", "P5 2 2 255 abc")
    before = changes_tried()
    expect run_command("{command} --into done/june").exit_code == 2
    expect changes_tried() == before
  })
}

test "whichever change to a new folder fails, the message is true of the results" with scenarios {
  failing = each(0..24)
  with_tool(() => {
    main_host().edit_disk(disk => { disk.failing_changes = [failing] })
    result = run_command("star.pgm --disk 1 --noise 0 --into done/june")
    (out, table) = (read_file_bytes("done/june/star.pgm"), read_file("done/june/star.pgm.csv"))
    expect result.exit_code == 0 or failing < 23  // The last run is past every change.
    if result.exit_code == 0 {
      expect out == star() and table == round_0_table
    } else if result.stderr.starts_with("unshake: done/june: ") {
      expect result.exit_code == 3 and out is none and table is none
    } else if result.stderr.starts_with("unshake: done/june/star.pgm: ") {
      expect result.exit_code == 3 and not result.stderr.contains("was saved") and table is none
    } else {
      expect result.exit_code == 3
        and result.stderr.starts_with("unshake: done/june/star.pgm.csv: ")
      expect result.stderr.ends_with("; the picture was saved, but not its table\n")
      expect out == star()
    }
  })
}

test "two runs may create the same folder at once" with scenarios {
  with_tool(() => {
    options = "--disk 1 --noise 0 --into done/june"
    scenarios.check_concurrent("star.pgm {options}", "dot.pgm {options}")
  })
}
