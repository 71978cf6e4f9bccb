// These tests run the real main on a simulated machine.
import server/scenarios { CommandResult, run_command }

const three_dominoes = "board\n###\n###\n\npiece D x3\n##\n"

fn with_tool(scene: fn()) {
  files: [(Str, [u8])] = [("dominoes", three_dominoes)]
  scenarios.run(main, autostart: false, files: files, scene)
}

test "the whole report is the same from a file or from standard input" with scenarios {
  stdout = """
    The board has 6 squares.

    piece  copies  squares  orientations
    D           3        2             2

    """

  with_tool(() => {
    expect run_command("dominoes") == CommandResult { stdout }
    expect run_command("", input: three_dominoes) == CommandResult { stdout }
    expect run_command("-", input: three_dominoes) == CommandResult { stdout }
  })
}

test "bad input gets one line on standard error, and exit code 2" with scenarios {
  with_tool(() => {
    expect run_command("", input: "board\n##\npiece A\n#.#") == CommandResult {
      exit_code: 2,
      stderr: "squarefit: line 3: this piece's squares aren't all joined edge to edge\n",
    }

    expect run_command("") == CommandResult {
      exit_code: 2,
      stderr: "squarefit: there's no board: draw one below a line that says `board`\n",
    }

    expect run_command("missing")
      == CommandResult { exit_code: 2, stderr: "squarefit: \"missing\": no such file or folder\n" }
  })
}
