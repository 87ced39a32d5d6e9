// These tests run the real main on a simulated machine.
import server/scenarios { CommandResult, run_command }
import ./scenes { aunt, granddaughters, grandmother, middle }

const one_cell = "frame,track,x,y,area\n0,a,50,50,100\n1,a,51,50,100\n"
const picture_size = "--width 200 --height 200"

fn with_tool(scene: fn()) {
  scenarios.run(main, autostart: false, files: [("in.csv", one_cell)], scene)
}

test "it reads a file or standard input" with scenarios {
  with_tool(() => {
    from_file = run_command("in.csv {picture_size}")
    expect from_file.exit_code == 0 and from_file.stdout.contains("1 track")
    expect run_command(picture_size, input: one_cell) == from_file
    expect run_command("- {picture_size}", input: one_cell) == from_file
  })
}

test "bad data exits with 1, and a bad command with 2" with scenarios {
  with_tool(() => {
    expect run_command(picture_size, input: one_cell + "2,a,51,50,0\n")
      == CommandResult { exit_code: 1, stderr: "celltrees: line 4: area has to be above 0\n" }
    expect run_command("x {picture_size}")
      == CommandResult { exit_code: 2, stderr: "celltrees: \"x\": no such file or folder\n" }
    expect run_command("in.csv").exit_code == 2
    expect run_command("in.csv --width 0 --height 200").exit_code == 2
  })
}

test "each limit decides whether a fragment is joined" with scenarios {
  input = one_cell + "4,b,56,50,120\n"
  with_tool(() => {
    expect run_command(picture_size, input: input).stdout.contains("track a > b")
    for limit in ["--max-gap 1", "--max-step 2", "--max-size-ratio 1.1"] {
      expect run_command("{picture_size} {limit}", input: input).stdout.contains("2 cells")
    }
  })
}

test "each table can be printed" with scenarios {
  (name, header) = each(
    ("cells", "cell,mother,"),
    ("times", "cell,born,"),
    ("doubts", "doubt,kind,"),
    ("checklist", "doubt,kind,"),
    ("sightings", "cell,frame,"),
  )
  with_tool(() => {
    expect run_command("in.csv {picture_size} --print {name}").stdout.starts_with(header)
  })
}

test "a division in a gap is timed only if the user allows it" with scenarios {
  input = scenes.csv_of([grandmother, middle("b", 10, 28), aunt, granddaughters])
  command = "{picture_size} --interval 2.5 --print times"
  with_tool(() => {
    expect run_command(command, input: input).stdout.lines()[1..].is_empty()
    expect run_command("{command} --max-division-gap 1", input: input).stdout.lines()[1..]
      == ["2,25,75,50,45,52.5,yes,"]
  })
}

test "frames that don't count by 1 get a warning" with scenarios {
  with_tool(() => {
    result = run_command(picture_size, input: "frame,track,x,y,area\n0,a,9,9,9\n10,a,9,9,9\n")
    expect result.exit_code == 0
    expect result.stderr
      == "celltrees: warning: no two frames are in a row, and frames should count by 1\n"
    expect run_command("in.csv {picture_size}").stderr == ""
  })
}
