// These tests run the real main on a simulated machine.
import extra/tui
import server/scenarios {
  CommandResult, HostProcess, becomes_true, run_command, start_command, write_file,
}
import ./helpers { ctrl_q, demo_patterns, demo_stock }

with scenarios

const arguments = "depot fault.txt"

fn in_depot(scene: fn()) {
  scenarios.run(main, autostart: false, () => {
    write_file("depot/patterns.csv", demo_patterns)
    write_file("depot/stock.csv", demo_stock)
    scene()
  })
}

fn screen(editor: HostProcess) -> Text {
  var pane = tui.Pane.new(80, 24, 0)
  _ = pane.push(editor.terminal_output().bytes)
  pane.frame(0).text()
}

// Types the keys, and waits for the screen to show the text.
fn press(editor: HostProcess, keys: Str, expected: Str) {
  editor.type_text(keys)
  expect becomes_true(10s, () => screen(editor).contains(expected))
}

fn open_editor() -> HostProcess {
  editor = start_command(arguments, has_terminal: true)
  expect becomes_true(1s, () => screen(editor).contains("fault.txt"))
  editor
}

fn refusal(message: Str) -> CommandResult {
  CommandResult { exit_code: 1, stderr: "proofread: {message}\n" }
}

test "it opens a note, and quits" {
  in_depot(() => {
    write_file("fault.txt", "Wet masks")
    editor = open_editor()
    expect screen(editor).contains("Wet masks")
    editor.type_text(ctrl_q)
    expect editor.wait_for_exit(1s) == 0
  })
}

test "it says which file it can't use" {
  in_depot(() => {
    write_file("fault.txt", [0xff])
    expect run_command(arguments) == refusal(`"fault.txt": it isn't UTF-8 text`)
    write_file("depot/stock.csv", "code,name\nDP-489213-1,Battery\n")
    expect run_command(arguments) == refusal(`stock.csv: line 2: "DP-489213-1" fails its check`)
    write_file("depot/patterns.csv", "name,shape,check\n")
    expect run_command(arguments) == refusal("patterns.csv: it has no patterns")
    scenarios.remove_file("depot/patterns.csv")
    expect run_command(arguments) == refusal(`"depot/patterns.csv": no such file or folder`)
  })
}

test "it says so if there's no terminal" {
  in_depot(() => {
    outcome = run_command(arguments)
    expect outcome.exit_code == 1 and outcome.stderr.contains("can't use the terminal")
  })
}
