// These tests run the real main on a simulated machine, with a terminal and a disk.
import extra/tui
import server/scenarios {
  CommandResult, HostProcess, becomes_true, run_command, start_command, write_file,
}
import ./keys { ctrl_c, ctrl_q }
import ./samples { dated_header, groups_csv, invoice_csv }

const arguments = "invoice.csv groups.csv table.json"

fn with_files(story: fn()) {
  scenarios.run(
    main,
    autostart: false,
    files: [("invoice.csv", invoice_csv), ("groups.csv", groups_csv)],
    story,
  )
}

fn screen(picker: HostProcess) -> Text {
  var pane = tui.Pane.new(80, 24, 0)
  _ = pane.push(picker.terminal_output().bytes)
  pane.frame(0).text()
}

// Types the keys, and waits for the screen to show the text.
fn press(picker: HostProcess, keys: Str, expected: Str) {
  picker.type_text(keys)
  expect becomes_true(10s, () => screen(picker).contains(expected))
}

fn start() -> HostProcess {
  picker = start_command(arguments, has_terminal: true)
  press(picker, "", "Invoice")
  picker
}

test "Ctrl-Q quits, and Ctrl-C isn't a success" with scenarios {
  (key, exit_code) = each((ctrl_q, 0), (ctrl_c, 130))
  with_files(() => {
    picker = start()
    picker.type_text(key)
    expect picker.wait_for_exit(1s) == exit_code
  })
}

test "it says why it can't start" with scenarios {
  with_files(() => {
    expect run_command(arguments).stderr.contains("can't use the terminal")
    expect run_command("").exit_code == 2
    expect run_command("lost.csv groups.csv table.json")
      == CommandResult { exit_code: 1, stderr: "destmap: \"lost.csv\": no such file or folder\n" }

    // An input that's given as the table by mistake is never written over.
    mixed_up = run_command("invoice.csv groups.csv groups.csv")
    expect mixed_up.exit_code == 1 and mixed_up.stderr.contains("isn't a mapping table")

    write_file("invoice.csv", "destination\n")
    expect run_command(arguments) == CommandResult {
      exit_code: 1,
      stderr: "destmap: \"invoice.csv\": it has no column named rate\n",
    }
  })
}

test "a mistake in the invoice's dates stops it, and is named" with scenarios {
  (text, ending) = each(
    ("{dated_header}UK Mob,0.012,2027-01-01,\n", "on line 2\n"),
    ("{dated_header}UK Mob,0.012,2027-02-30,2027-03-01\n", "on line 2\n"),
    ("{dated_header}UK Mob,0.012,2027-01-15,2027-01-15\n", "on line 2\n"),
    ("destination,rate,start\nUK Mob,0.012,2027-01-01\n", "it has no column named end\n"),
  )
  with_files(() => {
    write_file("invoice.csv", text)
    stopped = run_command(arguments)
    expect stopped.exit_code == 1 and stopped.stderr.ends_with(ending)
  })
}

test "a mapping survives a kill, and is used for the next invoice at its new rate" with scenarios {
  with_files(() => {
    first = start()
    press(first, "uk mob\r", "Saved.")
    first.signal(:kill)

    write_file("invoice.csv", "destination,rate\nUK Mob,0.0135\n")
    press(start(), "", "2027-02-01  0.0135")
  })
}

test "two analysts can share a table" with scenarios {
  with_files(() => {
    (first, second) = (start(), start())
    press(first, "uk mob\r", "Saved.")
    press(second, "\to2\r", "Refused. Prefixes 4478 and 447")
    press(second, "\tfrance\r", "2 of 3 mapped")
    press(start(), "", "2 of 3 mapped")
  })
}

test "a no-break space is ignored at the end of a cell, but not inside one" with scenarios {
  with_files(() => {
    write_file("invoice.csv", "{dated_header}A,0.01\u{a0},\u{a0}2027-01-01,2027-02-01\u{a0}\n")
    write_file("groups.csv", "group,prefix,start,end\nAlpha,44\u{a0},2026-01-01\u{a0},2028-01-01\n")
    expect run_command(arguments).stderr.contains("can't use the terminal")
    picker = start()
    press(picker, "alpha\r", "Saved.")
    expect screen(picker).contains("44     2026-01-01 2028-01-01  0.01")

    write_file("groups.csv", "group,prefix,start,end\nAlpha,4\u{a0}4,2026-01-01,2028-01-01\n")
    expect run_command(arguments) == CommandResult {
      exit_code: 1,
      stderr: "destmap: \"groups.csv\": prefix: must be digits, on line 2\n",
    }
  })
}
