// These tests run the real main on a simulated machine.
import unix
import extra/tui
import server/scenarios {
  CommandResult, HostProcess, becomes_true, read_file, run_command, start_command, write_file,
}
import ./helpers {
  ctrl_c, ctrl_d, ctrl_l, ctrl_o, ctrl_q, ctrl_r, ctrl_s, demo_note, demo_patterns, demo_stock,
  escape,
}

with scenarios

const arguments = "depot fault.txt"

fn in_depot(scene: fn()) { in_depot_with(["HOME=/home/ann"], scene) }

fn in_depot_with(settings: [Str], scene: fn()) {
  scenarios.run(main, autostart: false, settings: settings, () => {
    write_file("depot/patterns.csv", demo_patterns)
    write_file("depot/stock.csv", demo_stock)
    scene()
  })
}

fn screen(editor: HostProcess) -> Text {
  var pane = tui.Pane.new(80, 24, 0)
  _ = pane.push(editor.terminal_output().bytes)
  pane.frame(0).text()
}

// Types the keys, and waits for the screen to show the text.
fn press(editor: HostProcess, keys: Str, expected: Str) {
  editor.type_text(keys)
  expect becomes_true(10s, () => screen(editor).contains(expected))
}

fn open_editor() -> HostProcess {
  editor = start_command(arguments, has_terminal: true)
  expect becomes_true(1s, () => screen(editor).contains("fault.txt"))
  editor
}

fn files_in(folder: Str) -> List<Text> {
  names = scenarios.main_host().edit_disk((edit disk) => disk.files.keys())
  names.filter(name => name.starts_with(folder))
}

fn refusal(message: Str) -> CommandResult {
  CommandResult { exit_code: 1, stderr: "proofread: {message}\n" }
}

// Starting, editing and quitting

test "it opens a note, and quits" {
  in_depot(() => {
    write_file("fault.txt", "Wet masks")
    editor = open_editor()
    expect screen(editor).contains("Wet masks")
    editor.type_text(ctrl_q)
    expect editor.wait_for_exit(1s) == 0
  })
}

test "it says which file it can't use" {
  in_depot(() => {
    write_file("fault.txt", [0xff])
    expect run_command(arguments) == refusal(`"fault.txt": it isn't UTF-8 text`)
    write_file("depot/stock.csv", "code,name\nDP-489213-1,Battery\n")
    expect run_command(arguments) == refusal(`stock.csv: line 2: "DP-489213-1" fails its check`)
    write_file("depot/patterns.csv", "name,shape,check\n")
    expect run_command(arguments) == refusal("patterns.csv: it has no patterns")
    scenarios.remove_file("depot/patterns.csv")
    expect run_command(arguments) == refusal(`"depot/patterns.csv": no such file or folder`)
  })
}

test "it says so if there's no terminal" {
  in_depot(() => {
    outcome = run_command(arguments)
    expect outcome.exit_code == 1 and outcome.stderr.contains("can't use the terminal")
  })
}

test "the demo's note is gone through, repaired and saved" {
  in_depot(() => {
    write_file("fault.txt", demo_note)
    editor = open_editor()
    expect screen(editor).contains("Codes: 4 ✓  1 ?  2 ✗")
    for code in ["✗ 9 521234 107428", "? 9 521234 770152", "✗ DP-489213-1", "✗ 9 521234 107428"] {
      press(editor, "\t", "› {code}")
    }

    press(editor, ctrl_r, "› 9 521234 107408  Surgical masks")
    expect screen(editor).contains(`2 typed for 0; "masks" nearby`)
    press(editor, "\r\t\t{ctrl_r}\r", "Codes: 6 ✓  1 ? ─")
    press(editor, ctrl_s, "Saved.")
    expect read_file("fault.txt")
      == demo_note.replace("107428", "107408").replace("DP-489213-1", "DP-482913-1")
  })
}

test "Ctrl-L leaves the repairs open, and a key that quits only closes them at first" {
  quit = each(ctrl_c, ctrl_q)
  in_depot(() => {
    write_file("fault.txt", "DP-489213-1")
    editor = open_editor()
    press(editor, ctrl_r, "Choose a repair")
    editor.type_text(ctrl_l)
    scenarios.wait(1s)
    expect screen(editor).contains("Choose a repair")

    press(editor, quit, "At the cursor")
    expect editor.exit_code() is none and not screen(editor).contains("(modified)")
    editor.type_text(quit)
    expect editor.wait_for_exit(1s) == 0 and read_file("fault.txt") == "DP-489213-1"
  })
}

test "Ctrl-C asks about unsaved changes" {
  in_depot(() => press(open_editor(), "Wet{ctrl_c}", "changes that aren't saved"))
}

test "changes are discarded when the user says so" {
  in_depot(() => {
    editor = open_editor()
    editor.type_text("Oops{ctrl_q}{ctrl_d}")
    expect editor.wait_for_exit(1s) == 0 and read_file("fault.txt") is none
  })
}

// Saving

test "a note is typed, repaired and saved, and outlasts a power cut" {
  in_depot(() => {
    editor = open_editor()
    press(editor, "Wet masks: 9 521234\r107428", "Fails its check")
    press(editor, "{ctrl_r}\r", "Changed to 9 521234 107408, Surgical masks")
    press(editor, ctrl_s, "Saved.")
    scenarios.power_loss()
    expect read_file("fault.txt") == "Wet masks: 9 521234\n107408"
  })
}

test "a save keeps the white space at the end of a note" {
  in_depot(() => {
    write_file("fault.txt", "Wet masks \r\n")
    press(open_editor(), "Bay C \r{ctrl_s}", "Saved.")
    expect read_file("fault.txt") == "Wet masks \r\nBay C \n"
  })
}

test "neither waiting, resizing nor saving repairs a code" {
  in_depot(() => {
    write_file("fault.txt", "Flat:\r\n")
    editor = open_editor()
    press(editor, "DP-489213-1", "1 repair from the stock list")
    editor.resize(70, 24)
    scenarios.wait(1h)
    press(editor, ctrl_q, "changes that aren't saved")
    editor.type_text(ctrl_s)
    expect editor.wait_for_exit(1s) == 0 and read_file("fault.txt") == "Flat:\r\nDP-489213-1"
  })
}

test "a save that fails is reported, and can be tried again" {
  in_depot(() => {
    write_file("fault.txt", "Wet")
    editor = open_editor()
    scenarios.set_disk_fault(:full)
    press(editor, " masks{ctrl_q}{ctrl_s}", "NOT SAVED")
    expect editor.exit_code() is none and read_file("fault.txt") == "Wet"

    scenarios.set_disk_fault(:ok)
    press(editor, ctrl_s, "Saved.")
    expect read_file("fault.txt") == "Wet masks"
  })
}

test "whatever fails in a save, the file has the old note or the new, and the new if it says so" {
  in_depot(() => {
    write_file("fault.txt", "Wet")
    editor = open_editor()
    press(editor, " masks", "Wet masks")
    simulate(() => {
      editor.type_text(ctrl_s)
      scenarios.wait(10s)
    })

    says_saved = screen(editor).contains("Saved.")
    scenarios.power_loss()
    kept = read_file("fault.txt")
    expect kept == "Wet masks" or (kept == "Wet" and not says_saved)
  })
}

test "if two people save at once, one of them is asked before overwriting" {
  in_depot(() => {
    (ann, bo) = (open_editor(), open_editor())
    ann.type_text("Ann{ctrl_s}")
    bo.type_text("Bo{ctrl_s}")
    scenarios.wait(5s)

    (first, second, text) = if read_file("fault.txt") == "Ann" {
      (ann, bo, "Bo")
    } else {
      (bo, ann, "Ann")
    }

    expect screen(first).contains("Saved.") and screen(second).contains("someone else has changed")
    press(second, ctrl_o, "Saved.")
    expect read_file("fault.txt") == text
  })
}

test "Ctrl-O overwrites only the version that it asked about" {
  in_depot(() => {
    editor = open_editor()
    write_file("fault.txt", "Theirs")
    press(editor, "Mine{ctrl_q}{ctrl_s}", "someone else has changed")
    write_file("fault.txt", "Theirs, and more")
    editor.type_text(ctrl_o)
    scenarios.wait(5s)
    expect read_file("fault.txt") == "Theirs, and more"
    expect screen(editor).contains("someone else has changed")

    press(editor, ctrl_o, "Saved.")
    expect read_file("fault.txt") == "Mine"
  })
}

test "a note that would overwrite a colleague's is printed instead" {
  is_signaled = each(false, true)
  in_depot(() => {
    editor = open_editor()
    write_file("fault.txt", "Theirs")
    press(editor, "Mine{ctrl_s}", "someone else has changed")
    press(editor, escape, "next problem")
    if is_signaled { editor.signal(:term) } else { editor.type_text("{ctrl_q}{ctrl_d}") }
    expect editor.wait_for_exit(10s) == if is_signaled { 143 } else { 1 }
    expect read_file("fault.txt") == "Theirs" and screen(editor).starts_with("Mine")
    expect scenarios.count_files_containing("Mine") == if is_signaled { 1 } else { 0 }
  })
}

// Signals, and a terminal that goes away

test "a signal saves the note, without the repair that was being considered" {
  signal = each(unix.SignalKind.term, unix.SignalKind.hup)
  in_depot(() => {
    editor = open_editor()
    press(editor, "DP-489213-1{ctrl_r}", "Repair 1 of 1")
    editor.signal(signal)
    expect editor.wait_for_exit(10s) is not none and read_file("fault.txt") == "DP-489213-1"
  })
}

test "a terminal that goes away saves the note" {
  is_output_lost_first = each(true, false)
  in_depot(() => {
    editor = open_editor()
    press(editor, "Wet masks", "Wet masks")
    if is_output_lost_first {
      editor.close_output()
      editor.resize(70, 24)  // This makes it draw.
      scenarios.wait(1s)
    }

    editor.close_input()
    expect editor.wait_for_exit(10s) is not none and read_file("fault.txt") == "Wet masks"
  })
}

test "a terminal that goes away after a colleague's save loses neither's work" {
  in_depot(() => {
    editor = open_editor()
    press(editor, "Wet masks", "Wet masks")
    write_file("fault.txt", "Theirs")
    editor.close_output()
    editor.signal(:hup)
    expect editor.wait_for_exit(10s) is not none and read_file("fault.txt") == "Theirs"
    expect scenarios.count_files_containing("Wet masks") == 1
  })
}

test "each note that couldn't be saved is kept, and the next run says where" {
  in_depot(() => {
    for text in ["Wet masks", "Torn gloves"] {
      editor = open_editor()
      expect screen(editor).contains("couldn't be saved") == (text == "Torn gloves")
      press(editor, text, text)
      write_file("fault.txt", "Theirs, {text.size}")
      editor.signal(:term)
      expect editor.wait_for_exit(10s) == 143
      expect screen(editor).replace("\n", "").contains("kept in /home/ann/.local/state/proofread/")
    }

    expect scenarios.count_files_containing(each("Wet masks", "Torn gloves")) == 1
    expect screen(open_editor())
      .contains("couldn't be saved are in /home/ann/.local/state/proofread")
  })
}

test "after SIGINT a copy is kept in XDG_STATE_HOME, and the next run says so until a key comes" {
  in_depot_with(["HOME=/home/ann", "XDG_STATE_HOME=/state"], () => {
    write_file("fault.txt", "Wet")
    editor = open_editor()
    press(editor, " masks", "Wet masks")
    write_file("fault.txt", "Theirs")
    editor.signal(:int)
    expect editor.wait_for_exit(10s) == 130 and read_file("fault.txt") == "Theirs"
    expect files_in("/state/proofread") is [kept]
      and kept.ends_with("-fault.txt")
      and read_file(kept) == "Wet masks"

    reopened = open_editor()
    scenarios.wait(1m)
    expect screen(reopened).contains("Notes that couldn't be saved are in /state/proofread")
    press(reopened, "!", "next problem")
    expect not screen(reopened).contains("couldn't be saved")
  })
}

test "no other user can list or enter the folder of rescued notes" {
  in_depot(() => {
    editor = open_editor()
    press(editor, "Wet masks", "Wet masks")
    write_file("fault.txt", "Theirs")
    editor.close_output()
    editor.signal(:hup)
    expect editor.wait_for_exit(10s) is not none

    folder: Path = "/home/ann/.local/state/proofread"
    stat = scenarios.main_host().edit_disk((edit disk) => with unix.FileInfo = edit disk {
      unix.FileInfo.stat(:path(folder), false)
    })

    expect stat is :ok(details) and details.mode == 0o700
    expect files_in(folder.display()) is [kept] and read_file(kept) == "Wet masks"
  })
}

type Interruption = terminated | hung_up | input_closed
type Obstacle = nothing | colleague | forbidden | folder_in_its_place

fn interrupt(editor: HostProcess, interruption: Interruption) {
  match interruption {
    :terminated => editor.signal(:term)
    :hung_up => editor.signal(:hup)
    :input_closed => editor.close_input()
  }
}

test "however it's interrupted and whatever stops a save, what was typed is on the disk" {
  (interruption, obstacle) = (each(Interruption.all), each(Obstacle.all))
  keys = each("", ctrl_s, ctrl_q, "{ctrl_q}{ctrl_s}")
  in_depot(() => {
    editor = open_editor()
    press(editor, "Wet masks", "Wet masks")
    match obstacle {
      :nothing => {}
      :colleague => write_file("fault.txt", "Theirs")
      :forbidden => scenarios.main_host().edit_disk((edit disk) => disk.denied.push("fault.txt"))
      :folder_in_its_place => write_file("fault.txt/other.txt", "Theirs")
    }

    editor.type_text(keys)
    scenarios.wait(5s)
    editor.close_output()
    interrupt(editor, interruption)
    expect editor.wait_for_exit(10s) is not none
    scenarios.power_loss()
    expect scenarios.count_files_containing("Wet masks") == 1
    expect obstacle is not :colleague or read_file("fault.txt") == "Theirs"
  })
}

test "keys that come just as it's interrupted are handled as usual" {
  interruption = each(Interruption.all)
  (keys, expected) = each(
    (" is flat", "DP-489213-1 is flat"),
    ("{ctrl_r}\r{ctrl_s} is flat", "DP-482913-1 is flat"),
    (" oops{ctrl_q}{ctrl_d}", "DP-489213-1"),
  )
  in_depot(() => {
    write_file("fault.txt", "DP-489213-1")
    editor = open_editor()
    editor.type_text(keys)
    interrupt(editor, interruption)
    expect editor.wait_for_exit(10s) is not none and read_file("fault.txt") == expected
  })
}
