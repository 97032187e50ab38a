// These tests run the real main on a simulated machine.
import server/scenarios { becomes_true, run_command, start_command }

test "a seed has to be a number in range" with scenarios {
  scenarios.run(main, autostart: false, () => {
    expect run_command("--seed 4294967295").exit_code == 0
    expect run_command("--seed 4294967296").exit_code == 2
    expect run_command("--seed x").exit_code == 2
  })
}

test "a game ends at quit, at eviction or with its input, and is reckoned once" with scenarios {
  (input, ending) = each(
    ("bid 3 250\r\n\nsell 2\ntry door a a\nnotes zonda\nquit\nbooks\n", "You hand in the keys"),
    ("bid 3 250\npull nose a1\nmove a b\ncrush b", "You hand in the keys"),
    ("n\nn\nn\nn\nn\nn\nn\nn\nn\nn\nn\nn\nn\n", "The landlord chains the gate"),
  )
  scenarios.run(main, autostart: false, () => {
    run = run_command("--seed 7", input: input)
    expect run.exit_code == 0 and run.stderr == ""
    expect run.stdout.contains(ending) and run.stdout.count("Starting cash") == 1
  })
}

test "each line is answered before the next is typed, even if it isn't text" with scenarios {
  scenarios.run(main, autostart: false, () => {
    process = start_command("")
    expect becomes_true(1s, () => process.stdout().contains("Week 1 of 60"))
    process.type_bytes([0xff, 0x1b, '\n'])
    expect becomes_true(1s, () => process.stdout().ends_with("Type help for the list.\n"))
    process.close_input()
    expect process.wait_for_exit(1s) == 0
  })
}
