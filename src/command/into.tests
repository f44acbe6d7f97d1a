// What --into saves, under which names, and that it spares the inputs.
import file_details
import io
import server/scenarios { CommandResult, read_file, read_file_bytes, run_command, write_file }
import ./machine {
  all_three, changes_tried, disk_contents, link, on_disk, outcome_of, refusal, round_0_table, spot,
  star, with_tool,
}

test "--into saves in a new folder, and a second try replaces both results" with scenarios {
  with_tool(() => {
    write_file("shots/shelf.pgm", spot)
    expect run_command("shots/shelf.pgm --streak 3 --noise 2 --into done/june") == CommandResult {
      stderr: "unshake: saved round 4, whose mismatch of 1.7985 fits within the noise of 2\n",
    }

    expect read_file("done/june/shelf.pgm")
      == "P5\n9 5\n255\n0000000004,)DYD),4--8YeY8--4,)DYD),4000000000"
    expect read_file("done/june/shelf.pgm.csv")?.ends_with("\n4,1.7985,fits\n") == true

    again = "shots/shelf.pgm --disk 3 --noise 0 --region 3,1,3,3 --max-rounds 2 --into done/june/"
    expect run_command(again) == CommandResult {
      exit_code: 1,
      stderr: "unshake: hit the limit: saved round 2, whose mismatch of 5.2408 is still above "
        + "the noise of 0\n",
    }

    expect read_file("done/june/shelf.pgm")
      == "P5\n9 5\n255\n000000000000DWD00000@YoY@00000DWD000000000000"
    expect read_file("done/june/shelf.pgm.csv")?.ends_with("\n2,5.2408,hit_limit\n") == true
  })
}

test "--into replaces its two files with what -o and -t would save, and touches no other"
    with scenarios {
  set_time_limit(120s)
  shape = each("--streak 3 --angle 10", "--disk 3", "--point dot.pgm", "--point-at 11,1,5,6")
  noise = each("--noise 0", "--noise 9", "--noise-from 0,0,8,8")
  part = each("", "--region 19,2,5,4")
  with_tool(() => {
    write_file("shots/a.pgm", all_three)
    for name in ["a.pgm", "a.pgm.csv", "a.csv"] { write_file("done/{name}", "old") }
    command = "shots/a.pgm {shape} {noise} {part} --max-rounds 3"
    (result, some(out), some(table)) = outcome_of(command) else panic("both are saved")

    var expected = disk_contents()
    expected.0["done/a.pgm"] = out
    expected.0["done/a.pgm.csv"] = table.into_bytes()
    expect run_command("{command} --into done") == result
    expect disk_contents() == expected
  })
}

test "the results are named after the photo as it was typed" with scenarios {
  (photo, name) = each(
    ("star.pgm", "star.pgm"),
    ("/here/shots/../star.pgm", "star.pgm"),
    ("shots//to_star", "to_star"),
    ("'shots/.é 1'", ".é 1"),
  )

  folder = each("done", "done/", "done//", "./done/.", "shots/../done", "/here/done", "to_done")
  with_tool(() => {
    write_file("shots/.é 1", star())
    on_disk(() => {
      io.make_folders("done")
      file_details.make_symlink("done", "to_done")
      file_details.make_symlink("../star.pgm", "shots/to_star")
    })

    expect run_command("--into {folder} {photo} --disk 1 --noise 0").exit_code == 0
    expect read_file_bytes("done/{name}") == star()
    expect read_file("done/{name}.csv") == round_0_table
  })
}

// Where a photo is, and whether a number there stands for a pipe and not for a file of its own.
const photo_folders: List<(Text, Bool)> = [
  ("/dev/fd/", true),
  ("/proc/self/fd/", true),
  ("", false),
  ("dev/", false),
  ("dev/fd/", false),
  ("/here/proc/self/fd/", false),
  ("/dev/shm/", false),
  ("/dev/fd/70000/", false),
]

test "--into takes a photo if and only if it has a name of its own" (number: u16) with scenarios {
  set_time_limit(120s)
  with_tool(() => {
    var photos: List<(Text, Bool)> = [("/dev/stdin", false)]
    for (folder, has_descriptors) in photo_folders {
      photos.push(("{folder}{number}", not has_descriptors))
      photos.push(("{folder}{number}.pgm", true))
      photos.push(("{folder}stdin", true))
    }

    for (photo, has_own_name) in photos {
      write_file(photo, star())
      before = changes_tried()
      result = run_command("{photo} --disk 1 --noise 0 --into day")
      if has_own_name {
        expect result.exit_code == 0
      } else {
        expect result
          == refusal("--into can't name results after a piped photo, so use -o and -t (see --help)")
        expect changes_tried() == before
      }
    }
  })
}

test "--into overwrites neither the photo nor the crop" with scenarios {
  (command, input) = each(
    ("star.pgm --disk 3 --into .", "photo"),
    ("shots/a --disk 3 --into shots", "photo"),
    ("shots/a --disk 3 --into ./shots/../shots/", "photo"),
    ("shots/a --disk 3 --into to_shots", "photo"),
    ("shots/a --disk 3 --into hard", "photo"),
    ("links/a --disk 3 --into shots", "photo"),
    ("links/b --disk 3 --into shots", "photo"),
    ("other/a --point shots/a --into shots", "crop"),
    ("other/b --point shots/b.csv --into shots", "crop"),
  )

  mode = each(0o755, 0o555)
  with_tool(() => {
    for name in ["shots/a", "shots/b.csv", "other/a", "other/b"] { write_file(name, spot) }
    write_file("star.pgm", spot)
    on_disk(() => {
      io.make_folders("links")
      io.make_folders("hard")
      file_details.make_symlink("shots", "to_shots")
      file_details.make_symlink("../shots/a", "links/a")
      file_details.make_symlink("../shots/b.csv", "links/b")
      file_details.make_hard_link("shots/a", "hard/a")
      file_details.chmod("shots", mode)
    })

    before = changes_tried()
    expect run_command("{command} --noise 0") == refusal("--into would overwrite the {input}")
    expect changes_tried() == before
  })
}

test "--into spares a crop in the folder that has the photo's name" with scenarios {
  with_tool(() => {
    write_file("shots/a.pgm", spot)
    write_file("crops/a.pgm", "P5\n5 3\n255\n      PPP      ")
    before = changes_tried()
    expect run_command("shots/a.pgm --point crops/a.pgm --noise 2 --into crops")
      == refusal("--into would overwrite the crop")
    expect changes_tried() == before
  })
}

test "a photo or a crop may be behind a link in the folder, or be one" with scenarios {
  inputs = each(
    "work/card/c.pgm --disk 1",
    "work/picks/c.pgm --disk 1",
    "card/c.pgm --point work/card/dot.pgm",
    "card/c.pgm --point work/light",
  )

  with_tool(() => {
    write_file("card/c.pgm", star())
    write_file("card/dot.pgm", "P5 1 1 255 x")
    write_file("work/picks/notes.txt", "june\n")
    link("../card", "work/card")
    link("../../card/c.pgm", "work/picks/c.pgm")
    link("../card/dot.pgm", "work/light")
    expect run_command("{inputs} --noise 0 --into work").exit_code == 0
    expect read_file_bytes("work/c.pgm") == star() and read_file("work/c.pgm.csv") is not none
  })
}
