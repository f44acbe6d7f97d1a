// Photos and crops that are moved or linked while the rounds run.
import file_details
import io
import sim
import system
import server/scenarios { CommandResult, read_file, read_file_bytes, start_command, write_file }
import ./machine { not_saved, on_disk, read_through_links, round_0_table, star, with_tool }

// Runs a command whose crop gets a warning, and calls `meddle` while the rounds run, which is after
// that warning and before the next use of the disk. The result leaves the warning out.
fn run_while(command: Str, meddle: concurrent fn() fails io.Error) -> CommandResult {
  for operation in 1..200 {
    process = start_command(command)
    (exit_code, _) = sim.pause_at_file_operation(
      operation,
      1m,
      () => process.wait_for_exit(1m),
      _ => {
        if process.stderr().is_empty() {
          process.signal(:kill)  // It's too soon, so the next try pauses it later.
        } else {
          on_disk(meddle)
        }
      },
    )

    if process.stderr().cut('\n').1 is some(rest) {
      return CommandResult { exit_code: exit_code else panic("it ends"), stderr: rest }
    }
  }

  panic("the rounds never began")
}

test "a photo that's moved into the folder during the rounds isn't overwritten" with scenarios {
  with_tool(() => {
    write_file("done/notes.txt", "june\n")
    result = run_while("star.pgm --point dot.pgm --noise 0 --into done", () => {
      io.rename("star.pgm", "done/star.pgm")
    })

    expect result == not_saved("done/star.pgm: it would overwrite the photo")

    expect read_file("done/star.pgm.csv") is none
  })
}

// What a user may do with an input during the rounds, and whether an output's name then leads to
// it.
table Meddling       | endangers: Bool {
  move_there         | true
  move_and_replace   | true
  move_and_edit      | true
  hard_link          | true
  link               | true
  move_away_and_link | true
  move_away          | false
  delete             | false
  copy_there         | false
  leave_link_behind  | false
}

fn Meddling.apply(self, input: Path, output: Path) {
  match self {
    :move_there => io.rename(input, output)
    :move_and_replace => {
      io.rename(input, output)
      io.save(input, "another")
    }
    :move_and_edit => {
      io.rename(input, output)
      file_details.append(output, "\n", 0o644)
    }
    :hard_link => file_details.make_hard_link(input, output)
    :link => file_details.make_symlink(input, output)
    :move_away_and_link => {
      io.rename(input, "away")
      file_details.make_symlink("../away", output)
    }
    :move_away => io.rename(input, "away")
    :delete => io.remove(input)
    :copy_there => io.copy_file(input, output)
    :leave_link_behind => {
      io.rename(input, "away")
      io.save(output, "old")
      file_details.make_symlink(output, input)
    }
  }
}

test "an input survives whatever is done with it during the rounds, and only danger stops the saves"
    with scenarios {
  set_time_limit(120s)
  meddling = each(Meddling.all)
  (input, role) = each(("star.pgm", "photo"), ("dot.pgm", "crop"))
  output = each("done/star.pgm", "done/star.pgm.csv")
  outputs = each("--into done", "-o done/star.pgm -t done/star.pgm.csv")
  with_tool(() => {
    write_file("done/notes.txt", "june\n")
    original = read_through_links(input)
    result = run_while("star.pgm --point dot.pgm --noise 0 {outputs}", () => {
      meddling.apply(system.any_path("/here/{input}"), system.any_path("/here/{output}"))
    })

    if meddling.endangers {
      expect result == not_saved("{output}: it would overwrite the {role}")

      expect read_through_links(output).starts_with(original)
      names = on_disk(() => io.list_names("done"))
      expect names.map(name => "done/{name}") == ["done/notes.txt", output]
    } else {
      expect result.exit_code == 0 and read_file_bytes("done/star.pgm") == star()
      expect read_file("done/star.pgm.csv") == round_0_table
    }
  })
}
