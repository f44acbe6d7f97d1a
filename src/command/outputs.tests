// What -o and -t may name, and saves that fail.
import server/scenarios {
  CommandResult, main_host, read_file, read_file_bytes, run_command, set_disk_fault, write_file,
}
import ./machine {
  changes_tried, make_places, not_saved, on_disk, read_through_links, refusal, round_0_table, spot,
  star, with_tool,
}

// Each kind of name that an output can have below a folder from `make_places`, and what's wrong.
const places: List<(Text, Text?)> = [
  ("new", none),
  ("old", none),
  ("to_new", none),
  ("locked/to_old", none),
  ("locked", "it's a folder"),
  ("locked/", "it's a folder"),
  ("to_folder", "it's a folder"),
  ("new/", "the path or the operation is invalid"),
  ("missing/x", "no such file or folder"),
  ("old/x", "it isn't a folder"),
  ("locked/new", "access is denied"),
  ("locked/old", "access is denied"),
  ("to_locked", "access is denied"),
  ("protected", "access is denied"),
]

test "neither output overwrites the photo" with scenarios {
  with_tool(() => {
    command = "star.pgm --streak 2 --noise 10"
    expect run_command("{command} -o ./star.pgm -t t") == refusal("--out would overwrite the photo")
    expect run_command("{command} -o o -t star.pgm") == refusal("--table would overwrite the photo")
    expect read_file_bytes("star.pgm") == star()
  })
}

test "a table that's the photo is refused before a picture that can't be saved" with scenarios {
  with_tool(() => {
    write_file("photo.pgm", spot)
    before = changes_tried()
    expect run_command("photo.pgm --streak 3 --noise 2 -o missing/out.pgm -t ./photo.pgm")
      == refusal("--table would overwrite the photo")
    expect changes_tried() == before
  })
}

test "one new file for both outputs is refused before anything is saved" with scenarios {
  table = each("out", "./out")
  with_tool(() => {
    expect run_command("star.pgm --streak 2 --noise 10 -o out -t {table}")
      == refusal("--out and --table are the same file")
    expect read_file_bytes("out") is none
  })
}

test "what exits with 2 comes before an output that can't be saved" with scenarios {
  (command, message) = each(
    ("gone --disk 1 -t t", "gone: no such file or folder"),
    ("star.pgm --point gone -t t", "gone: no such file or folder"),
    ("star.pgm --disk 9 -t t", "the blur doesn't fit in a photo of 5 by 1"),
    (
      "star.pgm --point-at 1,0,5,1 -t t",
      "--point-at: 1,0,5,1 isn't wholly inside a photo of 5 by 1",
    ),
    (
      "star.pgm --point-at 0,0,1,1 -t t",
      "--point-at: no light stands out from the background at its rim",
    ),
    ("star.pgm --point dot.pgm -t dot.pgm", "--table would overwrite the crop"),
    ("star.pgm --point dot.pgm -t missing/x", "--out and --table are the same file"),
  )

  with_tool(() => {
    expect run_command("{command} --noise 0 -o missing/x") == refusal(message)
  })
}

test "an output that can't be saved is an error" with scenarios {
  outputs = each("-o missing/x -t table", "-o out -t missing/x")
  with_tool(() => {
    expect run_command("star.pgm --streak 2 --noise 10 {outputs}")
      == not_saved("missing/x: no such file or folder")
  })
}

test "a missing folder is found before the rounds" with scenarios {
  with_tool(() => {
    write_file("photo.pgm", spot)
    endless = "photo.pgm --disk 3 --noise 0 --max-rounds 1000000000"
    expect run_command("{endless} -o missing/out.pgm -t /dev/stdout")
      == not_saved("missing/out.pgm: no such file or folder")
  })
}

test "a table that's a folder is refused before the picture is saved" with scenarios {
  out = each("/dev/stdout", "out")
  with_tool(() => {
    write_file("photo.pgm", spot)
    write_file("tables/old.csv", "round,mismatch,status\n")
    write_file("out", "an earlier picture")
    expect run_command("photo.pgm --streak 3 --noise 2 -o {out} -t tables")
      == not_saved("tables: it's a folder")
    expect read_file("out") == "an earlier picture"
  })
}

// The crop's warning shows whether a run got as far as the rounds.
test "both outputs are saved, or the first bad one is refused with the disk untouched"
    with scenarios {
  set_time_limit(120s)
  (out, out_fault) = places[each(0..places.size)]
  (table, table_fault) = places[each(0..places.size)]
  with_tool(() => {
    on_disk(() => {
      make_places("o")
      make_places("t")
    })

    before = changes_tried()
    result = run_command("star.pgm --point dot.pgm --noise 0 -o o/{out} -t t/{table}")
    refused = out_fault.map(why => "o/{out}: {why}") else table_fault.map(why => "t/{table}: {why}")
    if refused is some(message) {
      expect result == not_saved(message)
      expect changes_tried() == before
    } else {
      expect result.exit_code == 0 and result.stderr.starts_with("unshake: warning")
      expect read_through_links("o/{out}") == star()
      expect read_through_links("t/{table}") == round_0_table.bytes
    }
  })
}

test "a table that fails after the rounds says that the picture was saved" with scenarios {
  with_tool(() => {
    write_file("photo.pgm", spot)
    set_disk_fault(:full)
    expect run_command("photo.pgm --disk 1 --noise 0 -o /dev/stdout -t table") == CommandResult {
      exit_code: 3,
      stdout: spot,
      stderr: "unshake: table: the disk is full; the picture was saved, but not its table\n",
    }
  })
}

test "whichever change to the disk fails, the message is true of the picture" with scenarios {
  failing = each(0..16)
  with_tool(() => {
    write_file("out", "old")
    write_file("table", "old")
    main_host().edit_disk(disk => { disk.failing_changes = [failing] })
    result = run_command("star.pgm --disk 1 --noise 0 -o out -t table")
    if result.exit_code == 0 {
      expect read_file_bytes("out") == star() and read_file("table") != "old"
    } else if result.stderr.starts_with("unshake: out: ") {
      expect result.exit_code == 3 and not result.stderr.contains("was saved")
      expect read_file("table") == "old"
    } else {
      expect result.exit_code == 3 and result.stderr.starts_with("unshake: table: ")
      expect result.stderr.ends_with("; the picture was saved, but not its table\n")
      expect read_file_bytes("out") == star()
    }
  })
}
