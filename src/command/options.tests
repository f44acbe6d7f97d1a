// Which command lines are accepted.
import server/scenarios { read_file, run_command, write_file }
import ./machine { changes_tried, refusal, spot, with_tool }

test "a wrong command line saves nothing" with scenarios {
  (options, message) = each(
    ("--noise 1", "give one of"),
    ("--streak 2 --disk 2 --noise 1", "give one of"),
    ("--disk 1 --point dot.pgm --noise 1", "give one of"),
    ("--disk 1 --point-at 0,0,5,1 --noise 1", "give one of"),
    ("--point dot.pgm --point-at 0,0,5,1 --noise 1", "give one of"),
    ("--point-at 0,0,5,1 --angle 5 --noise 1", "--angle only goes with --streak"),
    ("--point-at 0,0,5 --noise 1", "--point-at"),
    ("--point-at 0,0,0,1 --noise 1", "--point-at"),
    ("--disk 1 --angle 5 --noise 1", "--angle only goes with --streak"),
    ("--streak 0 --noise 1", "must be above 0"),
    ("--streak 2 --angle inf --noise 1", "--angle"),
    ("--streak 2", "--noise"),
    ("--streak 2 --noise 1 --noise-from 0,0,8,8", "give one of --noise and --noise-from"),
    ("--streak 2 --noise-from 0,0,8", "--noise-from"),
    ("--streak 2 --noise-from 0,0,7,99", "--noise-from: must be at least 8 by 8"),
    ("--streak 2 --noise-from 0,0,99,7", "--noise-from: must be at least 8 by 8"),
    ("--streak 2 --noise 1 --region -1,0,2,1", "--region"),
    ("--streak 2 --noise 1 --region 1,0,2,0", "--region"),
    ("--streak 2 --noise -1", "can't be negative"),
    ("--streak 2 --noise nan", "--noise"),
    ("--streak 2 --noise 1 --max-rounds -1", "--max-rounds"),
    ("--streak 2 --angle 90 --noise 1", "the blur doesn't fit in a photo of 5 by 1"),
    ("--disk 1e300 --noise 1", "the blur doesn't fit in a photo of 5 by 1"),
  )

  with_tool(() => {
    result = run_command("star.pgm {options} -o out -t table")
    expect result.exit_code == 2 and result.stderr.lines()[0].contains(message)
    expect read_file("out") is none and read_file("table") is none
  })
}

test "an option that's given twice is refused, even with the same value" with scenarios {
  (options, name) = each(
    ("--streak 3 --noise 2 --region 1,1,3,3 --region 5,1,3,3 -o out -t /dev/stdout", "--region"),
    ("--streak 3 --noise 2 -o first.pgm --out second.pgm -t /dev/stdout", "--out"),
    ("--streak 3 --noise 2 --noise 2 --into done", "--noise"),
    ("--streak 3 --noise 2 --out out -t table -oout", "--out"),
    ("--streak 3 --noise 2 -o out --table=first -t second", "--table"),
    ("--into done --streak 3 --noise 2 --into other", "--into"),
    ("--streak 3 --streak 2 --noise 2 --into done", "--streak"),
    ("--streak 3 --angle 0 --angle=0 --noise 2 --into done", "--angle"),
    ("--disk 3 --disk 1 --noise 2 --into done", "--disk"),
    ("--point dot.pgm --point star.pgm --noise 2 --into done", "--point"),
    ("--point-at 1,0,7,5 --point-at 1,0,7,5 --noise 2 --into done", "--point-at"),
    ("--disk 3 --noise-from 0,0,8,8 --noise-from 1,0,8,8 --into done", "--noise-from"),
    ("--disk 3 --noise 2 --max-rounds 100 --max-rounds 100 --into done", "--max-rounds"),
  )

  with_tool(() => {
    write_file("photo.pgm", spot)
    before = changes_tried()
    expect run_command("photo.pgm {options}") == refusal("{name} was given twice (see --help)")
    expect changes_tried() == before
  })
}

test "give --into or both outputs" with scenarios {
  (outputs, message) = each(
    ("--into done -t /dev/stdout", "--into doesn't go with --out or --table"),
    ("--into done -o out", "--into doesn't go with --out or --table"),
    ("--into done -o out -t table", "--into doesn't go with --out or --table"),
    ("--into ''", "--into: the path is empty"),
    ("--into=", "--into: the path is empty"),
    ("", "--out is needed"),
    ("-t table", "--out is needed"),
    ("-o out", "--table is needed"),
  )

  with_tool(() => {
    write_file("done/notes.txt", "june\n")
    before = changes_tried()
    expect run_command("star.pgm --streak 3 --noise 2 {outputs}")
      == refusal("{message} (see --help)")
    expect changes_tried() == before
  })
}

test "the help shows --into" with scenarios {
  with_tool(() => {
    expect run_command("--help").stdout.contains("--into FOLDER")
  })
}
