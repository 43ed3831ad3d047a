// These tests run the real main on a simulated machine.
import tasks
import extra/tui
import server/scenarios { CommandResult, HostProcess, run_command, start_command }

const black = "P2 1 1 1 0"

fn with_tool(scene: fn()) {
  scenarios.run(main, autostart: false, files: [("black.pgm", black), ("notes", "eggs")], scene)
}

test "a picture comes from a file or from standard input" with scenarios {
  with_tool(() => {
    cooked = run_command("black.pgm --steps 30")
    expect cooked.exit_code == 0 and cooked.stderr == ""
    expect cooked.stdout.ends_with("Error  100.0% RMS, where an evenly browned pancake gets 0.0%\n")
    expect run_command("- --steps 30", input: black) == cooked
  })
}

test "with no picture it makes one up, and says how to get it again" with scenarios {
  with_tool(() => {
    cooked = run_command("--steps 0")
    seed = cooked.stdout.cut_text("(--seed ").1?.cut(')').0 else panic("no seed was printed")
    expect cooked.exit_code == 0 and run_command("--steps 0 --seed {seed}") == cooked
  })
}

test "each mistake has its message and its exit code" with scenarios {
  with_tool(() => {
    expect run_command("notes") == CommandResult {
      exit_code: 1,
      stderr: "pancake: can't use that picture: it isn't a PGM picture, which starts with P2 or P5\n",
    }

    expect run_command("x")
      == CommandResult { exit_code: 2, stderr: "pancake: \"x\": no such file or folder\n" }
    expect run_command("black.pgm --steps=-1").exit_code == 2

    both = run_command("black.pgm --seed 1")
    expect both.exit_code == 2 and both.stdout == ""
    expect both.stderr.contains("a picture or --seed, but not both")
  })
}

test "the peak that's printed counts the last step's heat" with scenarios {
  with_tool(() => {
    // The spare tasks keep a corner flat out, which warms it by over 5 °C in a step.
    expect run_command("--seed 1 --steps 1").stdout.contains("and peaked at 25 °C")
  })
}

test "there's a frame after every Nth step and after the last, and then the usual report"
    with scenarios {
  (steps, interval, shown) = each(
    (0, 5, List<Int>()),
    (3, 1, [1, 2, 3]),
    (50, 25, [25, 50]),
    (51, 20, [20, 40, 51]),
    (7, 10_000_000_000, [7]),
  )
  with_tool(() => {
    watched = run_command("black.pgm --steps {steps} --watch {interval}")
    usual = run_command("black.pgm --steps {steps}").stdout
    frames = watched.stdout.strip_suffix(usual) else panic("the report is different")
    lines = frames.lines()
    expect watched.exit_code == 0 and watched.stderr == "" and lines.size == 41 * shown.size
    for i, step in shown { expect lines[41 * i] == "Step {step} of {steps}" }
  })
}

test "--watch takes only a whole number from 1 to 10 billion" with scenarios {
  wrong = each("0", "-1", "10000000001", "99999999999999999999", "1.5", "x", "")
  with_tool(() => {
    refused = run_command("--seed 1 --watch {wrong}")
    expect refused.exit_code == 2 and refused.stdout == "" and refused.stderr.contains("--watch")
  })
}

test "--off may be repeated, and the Tasks line counts the cores that are on" with scenarios {
  with_tool(() => {
    cooked = run_command("black.pgm --steps 30 --off 8-11,7-9 --off 11-12,9 --off=1,1")
    expect cooked.exit_code == 0 and cooked.stdout.contains("Tasks  2,048 on 1,010 cores, moved")
  })
}

test "--off refuses a wrong block, or blocks that leave no core on" with scenarios {
  wrong =
    each("0,5", "10,30-33", "12-9,4", "7", "-1,5", "", "1-32,1-32", "1-32,1-9 --off 1-32,9-32")
  with_tool(() => {
    refused = run_command("--seed 1 --off {wrong}")
    expect refused.exit_code == 2 and refused.stdout == ""
    expect refused.stderr.lines()[0].contains("--off")
  })
}

test "a core has to stay on even if there are no steps" with scenarios {
  with_tool(() => {
    refused = run_command("--seed 1 --steps 0 --off 1-32,1-16 --off 1-32,17-32")
    expect refused.exit_code == 2 and refused.stdout == "" and refused.stderr.contains("--off")
  })
}

test "a damaged picture gets no frames" with scenarios {
  with_tool(() => {
    refused = run_command("- --watch 10", input: "P2 2 2 9 0 9 6\n")
    expect refused.exit_code == 1 and refused.stdout == "" and refused.stderr.contains("picture")
  })
}

fn start_in_colour(arguments: Str) -> HostProcess {
  start_command("TERM=xterm-256color {arguments}", piped_input: black, has_terminal: true)
}

fn on_screen(tool: HostProcess, columns: Size = 80, rows: Size = 24) -> Text {
  var pane = tui.Pane.new(columns, rows, 0)
  _ = pane.push("$ pancake\r\n{tool.terminal_output().replace("\n", "\r\n")}")
  pane.frame(0).text().trim_end()
}

test "on a colour terminal each frame stays a tenth of a second, and the report follows"
    with scenarios {
  with_tool(() => {
    tool = start_in_colour("- --steps 25 --watch 10")
    _ = tasks.sleep(50ms)
    for step in [10, 20, 25] {
      expect on_screen(tool).starts_with("Step {step} of 25") and tool.exit_code() is none
      _ = tasks.sleep(100ms)
    }

    usual = start_in_colour("- --steps 25")
    expect tool.exit_code() == 0 and usual.wait_for_exit(1s) == 0
    expect tool.terminal_output().ends_with(usual.terminal_output())
    expect on_screen(tool, 80, 99) == on_screen(usual, 80, 99)
  })
}

test "an animation follows the window's size, and Ctrl-C puts the screen back" with scenarios {
  with_tool(() => {
    tool = start_in_colour("- --steps 10000000000 --watch 1")
    _ = tasks.sleep(50ms)
    expect not on_screen(tool, 100, 30).contains("Pancake")
    tool.resize(100, 30)
    _ = tasks.sleep(100ms)
    expect on_screen(tool, 100, 30).contains("Pancake")
    tool.signal(:int)
    expect tool.wait_for_exit(10ms) == 130 and on_screen(tool) == "$ pancake"
  })
}

test "the report fits the window as it is when the animation ends" with scenarios {
  columns = each(129, 130)
  with_tool(() => {
    tool = start_in_colour("- --steps 1 --watch 1")
    _ = tasks.sleep(50ms)
    tool.resize(columns, 30)
    expect tool.wait_for_exit(1s) == 0
    expect tool.terminal_output().contains("  The pancake") == (columns == 130)
  })
}

test "a terminal gets the same as a pipe if it has no colour, and no animation if there are no steps"
    with scenarios {
  with_tool(() => {
    arguments = "black.pgm --steps 3 --watch 1"
    setting = each("TERM=xterm", "TERM=xterm-256color NO_COLOR=1")
    plain = start_command("{setting} {arguments}", has_terminal: true)
    expect plain.wait_for_exit(50ms) == 0 and plain.stdout() == run_command(arguments).stdout

    (watched, usual) = (start_in_colour("- --steps 0 --watch 1"), start_in_colour("- --steps 0"))
    expect watched.wait_for_exit(50ms) == 0 and usual.wait_for_exit(50ms) == 0
    expect watched.terminal_output() == usual.terminal_output()
  })
}
