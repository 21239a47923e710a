// These tests run the real main on a simulated machine.
import server/scenarios { becomes_true, run_command, start_command }

fn with_game(scene: fn()) { scenarios.run(main, autostart: false, scene) }

test "a session is played to the end of its input, even with no last newline" with scenarios {
  with_game(() => {
    played = run_command("", input: "board 8 13 -30\r\n\ndrop")
    expect played.exit_code == 0 and played.stderr == ""
    expect played.stdout.starts_with("AN ORANGE DOWN THE MOUNTAIN\n")
    expect played.stdout.ends_with("catches a perfect orange. You win!\nType next to go on.\n")
  })
}

test "nothing after quit is obeyed" with scenarios {
  with_game(() => {
    expect run_command("", input: "quit\ndrop\n") == run_command("")
  })
}

test "each line is answered as it's typed, even if it isn't UTF-8" with scenarios {
  with_game(() => {
    process = start_command("")
    expect becomes_true(1s, () => process.stdout().ends_with("Boards: 0 of 1 in use.\n"))
    process.type_bytes([0xff, '\n'])
    expect becomes_true(1s, () => process.stdout().ends_with("Type help to see them all.\n"))
    process.type_text("quit\n")
    expect process.wait_for_exit(1s) == 0
  })
}

test "it takes no arguments but --help" with scenarios {
  with_game(() => {
    expect run_command("--help").stdout.starts_with("usage: orange")
    expect run_command("everest").exit_code == 2
  })
}
