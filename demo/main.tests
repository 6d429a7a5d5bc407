import system { FakeEnv, FakeLog, FakeStdin, FakeStdout }

// Returns the exit code and what was printed.
fn run(take arguments: List<Text>, drawing: Str) -> (u8, Text) {
  var stdout = FakeStdout.new()
  code = with Env = FakeEnv { arguments },
      Stdin = FakeStdin.new(drawing),
      Console = edit stdout,
      Log = FakeLog.new() {
    main()
  }

  (code, stdout.out.utf8_lossy())
}

test "it draws the odds" {
  expect run(["3"], ". 1 . # *1 . .")
    == (
      0,
      """
          50%  [1]  50%    # *[1] find safe

        Layouts: 2
        Safe cells: (6, 0)
        Certain finds: (5, 0)

        """,
    )
}

test "an impossible board gets no odds" { expect run(["1", "knight"], ". 1 .") == (1, "") }

test "bad arguments and drawings are refused" {
  expect run([], ".") == (2, "") and run(["-1"], ".") == (2, "")
  expect run(["1", "rook"], ".") == (2, "") and run(["1", "diamond"], "?") == (2, "")
}

fn complaint(drawing: Str) -> (u8, List<Text>) {
  var log = FakeLog.new()
  code = with Env = FakeEnv { arguments: ["1"] },
      Stdin = FakeStdin.new(drawing),
      Console = FakeStdout.new(),
      Log = edit log {
    main()
  }

  (code, log.lines)
}

test "errors and contradictions are plain text" {
  expect complaint(". z") == (2, [`line 1: "z" isn't a square`])
  expect complaint(". 5") == (1, ["contradiction: the clue at (1, 0) can't be true"])
}

test "a control character in a drawing is spelled out" {
  expect complaint(". \u{1b}[31mx") == (2, [`line 1: "\x1b[31mx" isn't a square`])
}

expect percentage(0.001) == "<1%" and percentage(0.999) == ">99%"
