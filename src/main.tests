// These tests run the real main on a simulated machine.
import sim
import extra/tui
import server/scenarios {
  CommandResult, HostProcess, becomes_true, run_command, start_command, write_file,
}

fn with_tool(scene: fn()) {
  scenarios.run(main, autostart: false, files: [("swapped", "A2 A1 .\n")], scene)
}

const mark_message =
  "defrag: the text begins with a byte-order mark, so save it as UTF-8 without one\n"

const utf8_mark: List<u8> = [0xef, 0xbb, 0xbf]

fn check_any_order(options: Str, input: Str, expected: Str) {
  expect run_command("solve --any-order {options}", input: input)
    == CommandResult { stdout: "{expected}\n" }
}

fn shows(process: HostProcess, expected: Str) -> Bool {
  becomes_true(2s, () => {
    var pane = tui.Pane.new(80, 24, 0)
    _ = pane.push(process.terminal_output().bytes)
    pane.frame(0).text().contains(expected)
  })
}

test "solve prints each move, and a summary" with scenarios {
  expected = """
    A1 2 -> 3
    A2 1 -> 2
    A1 3 -> 1
    Sorted in 3 moves (par 3), through 0 strikes. Pieces that read back whole: 2 of 2.

    """
  with_tool(() => {
    expect run_command("solve swapped") == CommandResult { stdout: expected }
    expect run_command("solve", input: "A2 A1 .") == CommandResult { stdout: expected }
    expect run_command("solve", input: "A3 B1 A1 . A2\n").stdout
      == "B1 2 -> 4\nA2 5 -> 2\nA1 3 -> 5\nA3 1 -> 3\nA1 5 -> 1\n"
        + "Sorted in 5 moves (par 5), through 0 strikes. Pieces that read back whole: 4 of 4.\n"
    expect run_command("solve -q -", input: ".").stdout
      == "Sorted in 0 moves (par 0), through 0 strikes. Pieces that read back whole: 0 of 0.\n"
  })
}

test "solve takes tabs, CR LF and leading zeros" with scenarios {
  with_tool(() => {
    write_file("disk.txt", "C01\tA2\r\n. A001\r\n")
    expect run_command("solve disk.txt") == CommandResult {
      stdout: "C1 1 -> 3\nA1 4 -> 1\n"
        + "Sorted in 2 moves (par 2), through 0 strikes. Pieces that read back whole: 3 of 3.\n",
    }
  })
}

test "solve tries a struck move again until it's made" with scenarios {
  expected = "! lightning spoiled the copy of A1\n".repeat(4)
    + "! lightning struck before the relink of A1\nA1 2 -> 1\n"
    + "Sorted in 1 move (par 1), through 5 strikes. Pieces that read back whole: 1 of 1.\n"
  with_tool(() => {
    expect run_command("solve --storm 50 --seed 4", input: ". A1\n")
      == CommandResult { stdout: expected }
  })
}

test "a storm adds strikes to the transcript, and no moves" with scenarios {
  with_tool(() => {
    lines = run_command("solve swapped --storm 100 --seed 4").stdout.lines().map(line => "{line}")
    expect lines.filter(line => line.contains("->")) == ["A1 2 -> 3", "A2 1 -> 2", "A1 3 -> 1"]
    expect lines.has("! lightning spoiled the copy of A1")
    expect lines.count(line => line.starts_with("! lightning struck just after the relink")) == 3
    strikes = lines.count(line => line.starts_with("!"))
    expect lines[lines.size - 1].starts_with(
      "Sorted in 3 moves (par 3), through {strikes} strikes."
    )
  })
}

test "solve says what's wrong with its input" with scenarios {
  with_tool(() => {
    for (input, message) in [
      ("A1 A2", "a disk needs one free block, written as a dot, but this has 0"),
      ("A1 ? .", "block 2 should be a piece such as B3, or a dot if it's free"),
      ("A1 A3 .", "a piece before A3 is missing"),
      ("A1 B3 . B1\n", "a piece before B3 is missing"),
      ("A134217729 A1 .\n", "a piece before A134217729 is missing"),
      ("x . .\n", "block 1 should be a piece such as B3, or a dot if it's free"),
      ("B1 B1 .", "B1 is in two blocks"),
      ("A2 B1 . B2 A1 B2\n", "B2 is in two blocks"),
      ("A1 . A2 . A3\n", "a disk needs one free block, but block 4 is a second dot"),
      ("B1 . A1 .\n", "a disk needs one free block, but block 4 is a second dot"),
    ] {
      for command in ["solve", "solve --any-order"] {
        expect run_command(command, input: input)
          == CommandResult { exit_code: 1, stderr: "defrag: {message}\n" }
      }
    }

    expect run_command("solve x")
      == CommandResult { exit_code: 2, stderr: "defrag: \"x\": no such file or folder\n" }
    expect run_command("solve swapped --storm 101").exit_code == 2
  })
}

test "solve refuses what isn't a disk without waiting for its end" with scenarios {
  with_tool(() => {
    for start in ["y\ny\n", "\0\0\0\0"] {
      process = start_command("solve")
      process.type_text(start)
      expect process.wait_for_exit(1s) == 1
      expect process.stderr().starts_with("defrag: block 1 should be a piece")
    }
  })
}

test "solve refuses an endless line of dots, or of one piece" with scenarios {
  command = each("solve", "solve --any-order")
  with_tool(() => {
    for (line, message) in [
      (".\n", "a disk needs one free block, but block 2 is a second dot"),
      ("A1\n", "A1 is in two blocks"),
    ] {
      process = start_command(command)
      process.type_text(line.repeat(5000))
      expect process.wait_for_exit(1s) == 1
      expect process.stdout() == "" and process.stderr() == "defrag: {message}\n"
    }
  })
}

test "a word that can't be a piece ends the reading, wherever it is and however it arrives" (
  good_words: u8,
  chunk_size: u8,
) with scenarios {
  // Each is past mending at its last byte, though only the first three have ended.
  bad = sim.one_of(["A0 ", "A\n", "y\n", "\0\0", "12", "a1", ".1", "..", "AB", "A1,", "A007x"])
  with_tool(() => {
    process = start_command("solve")
    process.type_text(List.filled_by(good_words, index => "A{index + 1} ").join(""))
    for chunk in bad.bytes.chunks(1 + chunk_size % 6) {
      expect process.wait_for_exit(10ms) is none
      process.type_bytes(chunk)
    }

    expect process.wait_for_exit(1s) == 1
    expect process.stderr().starts_with("defrag: block {Int(good_words) + 1} should be a piece")
  })
}

test "solve says when a text begins with a byte-order mark" with scenarios {
  texts: List<List<u8>> = [
    concat([utf8_mark, "A1 .\n"]),
    concat([utf8_mark, "A2 A1 .\r\n"]),
    [0xff, 0xfe, 'A', 0, '1', 0, ' ', 0, '.', 0],
    [0xfe, 0xff, 0, 'A', 0, '1', 0, ' ', 0, '.'],
  ]

  with_tool(() => {
    for text in texts {
      write_file("disk.txt", text)
      for command in ["solve disk.txt", "solve --any-order disk.txt"] {
        expect run_command(command) == CommandResult { exit_code: 1, stderr: mark_message }
      }
    }

    expect run_command("solve", input: "\u{feff}A1 .\n")
      == CommandResult { exit_code: 1, stderr: mark_message }
    expect run_command("solve", input: "A1 \u{feff}A2 .\n") == CommandResult {
      exit_code: 1,
      stderr: "defrag: block 2 should be a piece such as B3, or a dot if it's free\n",
    }
  })
}

test "a byte-order mark is known when it arrives a byte at a time" with scenarios {
  with_tool(() => {
    process = start_command("solve")
    for byte in utf8_mark {
      expect process.wait_for_exit(10ms) is none
      process.type_bytes([byte])
    }

    expect process.wait_for_exit(1s) == 1 and process.stderr() == mark_message
  })
}

test "solve --any-order prints the nearest order, and the moves that reach it" with scenarios {
  with_tool(() => {
    check_any_order(
      "",
      "B1 B2 . A1",
      """
        Goal: B . A
        Sorted in 0 moves (par 0), through 0 strikes. Pieces that read back whole: 3 of 3.
        """,
    )
    check_any_order(
      "",
      "A2 B2 . A1 B1 C1",
      """
        Goal: B A . C
        A1 4 -> 3
        A2 1 -> 4
        B1 5 -> 1
        Sorted in 3 moves (par 3), through 0 strikes. Pieces that read back whole: 5 of 5.
        """,
    )
    check_any_order(
      "",
      "A3 . A1 D1 D3 B1 B3 D2 B2 A2",
      """
        Goal: B D . A
        B2 9 -> 2
        A2 10 -> 9
        A3 1 -> 10
        B1 6 -> 1
        D3 5 -> 6
        D2 8 -> 5
        A1 3 -> 8
        B3 7 -> 3
        Sorted in 8 moves (par 8), through 0 strikes. Pieces that read back whole: 9 of 9.
        """,
    )
    check_any_order(
      "",
      "Z4 Z2 Z3 A3 . A1 A2 Z1 A4",
      """
        Goal: Z . A
        Z1 8 -> 5
        A3 4 -> 8
        Z4 1 -> 4
        Z1 5 -> 1
        Sorted in 4 moves (par 4), through 0 strikes. Pieces that read back whole: 8 of 8.
        """,
    )
    check_any_order(
      "--storm 60 --seed 1",
      "B2 A1 B1 . A2",
      """
        Goal: A B .
        B2 1 -> 4
        ! lightning spoiled the copy of A1
        A1 2 -> 1
        ! lightning struck just after the relink of A1
        ! lightning spoiled the copy of A2
        A2 5 -> 2
        Sorted in 3 moves (par 3), through 3 strikes. Pieces that read back whole: 4 of 4.
        """,
    )
  })
}

test "solve --any-order takes 8 files and 100 blocks" with scenarios {
  disk = """
    G5 B6 H13 B13 D5 F15 E5 B4 E2 G6 F2 C3 D14 G7 D10 B1 A5 F4 D4 C9 C6 B8 A10 B11 D3 H3 D9 F1 H6
    H14 C7 E10 G2 C5 A8 F5 A6 F6 H5 A11 H10 H7 G3 B7 F8 H8 C2 A4 D2 C4 D11 H1 A7 E6 C10 . H2 F9
    F10 G8 A3 G1 E7 A2 E4 D1 E8 B5 B10 B12 D7 H9 C1 F12 C11 D8 E1 G4 F14 C8 B9 H11 D12 A1 E9 E3 F3
    D13 H12 G9 F7 B3 B2 H15 A9 H4 D6 F13 F11 A12
    """
  summary = "Sorted in 93 moves (par 93), through 0 strikes. Pieces that read back whole: 99 of 99."
  with_tool(() => check_any_order("--quiet", disk, summary))
}

test "solve --any-order refuses a larger disk with 2, unless it makes no sense" with scenarios {
  with_tool(() => {
    for (input, size) in [
      ("A1 B1 C1 D1 E1 F1 G1 H1 I1 .", "9 files and 10 blocks"),
      (List.filled_by(100, index => "A{index + 1} ").join("") + ".", "1 file and 101 blocks"),
    ] {
      limit = "--any-order takes at most 8 files and 100 blocks"
      expect run_command("solve --any-order", input: input)
        == CommandResult { exit_code: 2, stderr: "defrag: {limit}, but this disk has {size}\n" }
      expect run_command("solve --any-order", input: "{input} A1")
        == CommandResult { exit_code: 1, stderr: "defrag: A1 is in two blocks\n" }
    }
  })
}

test "deal prints a disk that solve can read" with scenarios {
  with_tool(() => {
    disk = run_command("deal --blocks 500 --seed 3").stdout
    expect run_command("solve -q", input: disk).stdout.ends_with("whole: 499 of 499.\n")
    expect run_command("deal --level 10").stdout.words().count() == 36
    expect run_command("deal") == run_command("deal --level 1 --seed 1")
  })
}

test "deal prints twelve blocks to a line" with scenarios {
  with_tool(() => {
    expect run_command("deal --blocks 14 --seed 3")
      == CommandResult { stdout: "B5 A3 A4 B1 A2 B2 C1 C3 C4 A1 B4 B3\n. C2\n" }
  })
}

test "deal refuses a disk that it can't make" with scenarios {
  with_tool(() => {
    for options in ["--blocks 0", "--blocks 4294967296", "--level 11", "--level 2 --blocks 9"] {
      expect run_command("deal {options}").exit_code == 2
    }
  })
}

test "play takes keys from the terminal, and says how to come back" with scenarios {
  with_tool(() => {
    process = start_command("play --seed 7 --level 2", has_terminal: true)
    expect shows(process, "Level 2 of 10")
    process.type_text("h\r")
    expect shows(process, "Moves 1")
    process.type_text("q")
    expect process.wait_for_exit(1s) == 0
    expect process.terminal_output().contains("defrag play --seed 7 --level 2")
  })
}

test "play takes each Enter once, whichever way the terminal sends it" with scenarios {
  enter = each("\r", "\n", "\r\n")
  with_tool(() => {
    process = start_command("play --seed 2 --level 1", has_terminal: true)
    expect shows(process, "Level 1 of 10")
    process.type_text("3{enter}1{enter}5{enter}")
    expect shows(process, "Lightning spoiled the copy of A1") and shows(process, "Moves 2 ")
    process.type_text("\n")
    expect shows(process, "A1 moved from block 5 to 1.")
  })
}

test "the command that comes back to a level keeps --any-order" with scenarios {
  command = "play --seed 7 --level 2" + each("", " --any-order")
  with_tool(() => {
    process = start_command(command, has_terminal: true)
    expect shows(process, "Level 2 of 10")
    process.type_text("q")
    expect process.wait_for_exit(1s) == 0
    expect process.terminal_output().trim().ends_with("defrag {command}")
  })
}

test "with no command it plays, which needs a terminal" with scenarios {
  with_tool(() => {
    expect shows(start_command("", has_terminal: true), "Level 1 of 10")
    result = run_command("")
    expect result.exit_code == 2 and result.stderr.contains("can't use the terminal")
  })
}
