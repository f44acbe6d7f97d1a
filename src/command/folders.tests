// Which folders --into refuses, and how it creates a missing one.
import file_details
import io
import server/scenarios { main_host, read_file, read_file_bytes, run_command, write_file }
import ./machine {
  changes_tried, disk_contents, link, make_places, not_saved, on_disk, refusal, round_0_table, spot,
  star, with_tool,
}

// Runs a command that would be warned of its crop if it got as far as the rounds.
fn expect_unsavable(folder: Str, message: Str, photo: Str = "star.pgm") {
  before = disk_contents()
  expect run_command("{photo} --point dot.pgm --noise 0 --into {folder}") == not_saved(message)
  expect disk_contents() == before

  // What exits with 2 still comes first.
  expect run_command("{photo} --disk 9 --noise 0 --into {folder}")
    == refusal("the blur doesn't fit in a photo of 5 by 1")
}

const too_long = "the path or the operation is invalid"

test "a bad folder, or a bad name in it, is found before the rounds" with scenarios {
  (folder, message) = each(
    ("done/notes.txt/june", "done/notes.txt/june: it isn't a folder"),
    ("done", "done/shelf.pgm.csv: it's a folder"),
    ("new/../done", "new/../done: no such file or folder"),
  )

  with_tool(() => {
    write_file("shots/shelf.pgm", spot)
    write_file("done/notes.txt", "june\n")
    write_file("done/shelf.pgm.csv/old.csv", "round,mismatch,status\n")
    before = disk_contents()
    expect run_command("shots/shelf.pgm --disk 3 --noise 0 --max-rounds 1000000000 --into {folder}")
      == not_saved(message)
    expect disk_contents() == before
  })
}

test "a folder that can't be saved in is refused by the name that was typed" with scenarios {
  (folder, why) = each(
    ("o/old", "it isn't a folder"),
    ("o/old/", "it isn't a folder"),
    ("o/old/june", "it isn't a folder"),
    ("o/to_new", "no such file or folder"),
    ("o/to_new/june", "no such file or folder"),
    ("new/../done", "no such file or folder"),
    ("new/june/..", "no such file or folder"),
    ("new/{"é".repeat(128)}/june", too_long),
    ("new/{"june/".repeat(900)}", too_long),
    ("o/locked/new", "access is denied"),
    ("o/locked/new/june", "access is denied"),
    ("shut/new", "access is denied"),
    ("o/locked", "access is denied"),
    ("./o//locked/", "access is denied"),
    ("o/to_folder", "access is denied"),
    ("shut", "access is denied"),
    ("/dev", "access is denied"),
    ("/sys/done", "access is denied"),
  )

  with_tool(() => {
    on_disk(() => {
      make_places("o")
      file_details.make_folder("shut", 0o600)
    })

    expect_unsavable(folder, "{folder}: {why}")
  })
}

test "a folder that's reached through a link in itself needs its real path" with scenarios {
  folder = each("photos/inbox/done", "photos/inbox/done/", "to_done", "photos/away/../photos")
  with_tool(() => {
    write_file("photos/inbox/notes.txt", "june\n")
    write_file("card/notes.txt", "june\n")
    link("..", "photos/inbox/done")
    link("photos/inbox/done", "to_done")
    link("/here/card", "photos/away")
    expect_unsavable(
      folder,
      "{folder}: it's reached through a link inside itself, so give its real path",
    )
    expect run_command("star.pgm --disk 1 --noise 0 --into photos").exit_code == 0
    expect run_command("star.pgm --disk 1 --noise 0 --into {folder}/june").exit_code == 0
  })
}

table Obstacle | message: Str {
  folder       | "it's a folder"
  pipe         | "it's a pipe, a socket or a device that can't be used here"
  protected    | "access is denied"
  inner_link   | "it's a link"
  photo_link   | "it's a link"
  broken_link  | "it's a link"
}

fn Obstacle.put_at(self, path: Path) {
  match self {
    :folder => io.make_folders(path)
    :pipe => file_details.make_pipe(path, 0o644)
    :protected => {
      io.save(path, "old")
      file_details.chmod(path, 0o444)
    }
    :inner_link => file_details.make_symlink("notes.txt", path)
    :photo_link => file_details.make_symlink("../star.pgm", path)
    :broken_link => file_details.make_symlink("star.pgm", path)
  }
}

test "a name in the folder that can't be replaced is refused" with scenarios {
  (obstacle, name) = (each(Obstacle.all), each("star.pgm", "star.pgm.csv"))
  folder = each("done", "done/")
  with_tool(() => {
    write_file("done/notes.txt", "june\n")
    on_disk(() => obstacle.put_at("done/{name}"))
    expect_unsavable(folder, "done/{name}: {obstacle.message}")
  })
}

test "a table whose name is too long is refused, and its folder isn't created" with scenarios {
  folder = each("done", "new/june")
  with_tool(() => {
    write_file("done/notes.txt", "june\n")
    (longest, longer) = ("a".repeat(251), "a".repeat(252))
    write_file(longest, star())
    write_file(longer, star())
    expect_unsavable(folder, "{folder}/{longer}.csv: {too_long}", longer)
    expect run_command("{longest} --disk 1 --noise 0 --into {folder}").exit_code == 0
  })
}

test "a run whose input is refused creates no folder" with scenarios {
  command = each(
    "gone --disk 1 --noise 0",
    "shots/ --disk 1 --noise 0",
    ".. --disk 1 --noise 0",
    "shots/damaged --disk 1 --noise 0",
    "star.pgm --point gone --noise 0",
    "star.pgm --disk 9 --noise 0",
    "star.pgm --disk 1 --noise-from 0,0,8,8",
    "star.pgm --disk 1 --noise 0 --region 0,1,1,1",
  )

  with_tool(() => {
    write_file("shots/damaged", "P5 2 2 255 abc")
    before = changes_tried()
    expect run_command("{command} --into done/june").exit_code == 2
    expect changes_tried() == before
  })
}

test "a new folder can be saved in under a umask of 177" with scenarios {
  folder = each("done", "a/b/c")
  with_tool(() => {
    main_host().edit_disk(disk => { disk.default_umask = 0o177 })
    expect run_command("star.pgm --disk 1 --noise 0 --into {folder}").exit_code == 0
    expect read_file_bytes("{folder}/star.pgm") == star()
    expect read_file("{folder}/star.pgm.csv") == round_0_table
  })
}

test "whichever change to a new folder fails, the message is true of the results" with scenarios {
  failing = each(0..24)
  with_tool(() => {
    main_host().edit_disk(disk => { disk.failing_changes = [failing] })
    result = run_command("star.pgm --disk 1 --noise 0 --into done/june")
    (out, table) = (read_file_bytes("done/june/star.pgm"), read_file("done/june/star.pgm.csv"))
    expect result.exit_code == 0 or failing < 23  // The last run is past every change.
    if result.exit_code == 0 {
      expect out == star() and table == round_0_table
    } else if result.stderr.starts_with("unshake: done/june: ") {
      expect result.exit_code == 3 and out is none and table is none
    } else if result.stderr.starts_with("unshake: done/june/star.pgm: ") {
      expect result.exit_code == 3 and not result.stderr.contains("was saved") and table is none
    } else {
      expect result.exit_code == 3
        and result.stderr.starts_with("unshake: done/june/star.pgm.csv: ")
      expect result.stderr.ends_with("; the picture was saved, but not its table\n")
      expect out == star()
    }
  })
}

test "two runs may create the same folder at once" with scenarios {
  with_tool(() => {
    options = "--disk 1 --noise 0 --into done/june"
    scenarios.check_concurrent("star.pgm {options}", "dot.pgm {options}")
  })
}
