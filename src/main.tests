// These tests run the real main on a simulated machine.
import file_details
import sim
import extra/tui
import ./battens { Batten }
import ./cloth { Cloth }
import ./design { Design }
import ./driver { down, left, right }
import ./panel_list
import ./plan { Plan }
import server/scenarios {
  HostProcess, becomes_true, main_host, read_file, remove_file, run_command, start_command, wait,
  write_file,
}

const replace_question = "Replace the saved design?"
const recovered = "Recovered your unsaved changes. Press u to undo them."
const wrong_list = "panels.txt isn't this sail's list. Press s to save a new one."

// This is more than a save and a few drafts take.
const most_file_operations = 150

fn screen(loft: HostProcess) -> Text {
  var pane = tui.Pane.new(80, 24, 0)
  _ = pane.push(loft.terminal_output().bytes)
  pane.frame(0).text()
}

// Types the keys, and waits for the screen to show the text.
fn press(loft: HostProcess, keys: Str, expected: Str) {
  loft.type_text(keys)
  expect becomes_true(2s, () => screen(loft).contains(expected))
}

fn go_back(loft: HostProcess) {
  loft.type_text("\x1b")
  expect becomes_true(2s, () => not screen(loft).contains("go back"))
}

fn leave(loft: HostProcess, keys: Str) -> Int? {
  loft.type_text(keys)
  loft.wait_for_exit(2s)
}

// Ends it without a quit, in each of the ways.
fn interrupt(loft: HostProcess) -> Int? {
  match each("Ctrl-C", "hangup", "SIGTERM") {
    "Ctrl-C" => loft.type_text("\x03")
    "hangup" => loft.signal(:hup)
    else => loft.signal(:term)
  }

  loft.wait_for_exit(2s)
}

fn open_jib(expected: Str) -> HostProcess {
  loft = start_command("jib", has_terminal: true)
  press(loft, "", expected)
  loft
}

fn swung_jib() -> HostProcess {
  loft = open_jib("26.6°")
  press(loft, right, "31.6°")
  loft
}

// Returns a window on the saved starter, and the same design at 45.0°.
fn saved_jib() -> (HostProcess, Text) {
  loft = open_jib("26.6°")
  press(loft, "s", "(saved)")
  (loft, saved_design().replace(`"angle": 266`, `"angle": 450`))
}

// Returns a window whose folder is now called old, and one with a new sail of four corners in jib.
fn two_jibs() -> (HostProcess, HostProcess) {
  first = swung_jib()
  press(first, "s", "(saved)")
  rename("jib", "old")
  second = open_jib("26.6°")
  press(second, "t", "throat")
  (first, second)
}

fn has_in(path: Str, text: Str) -> Bool { read_file(path)?.contains(text) else false }

fn saved_design() -> Text { read_file("jib/design.json") else panic("it was saved") }

// The design, the list and the draft.
fn files_in(sail: Str) -> List<Text?> {
  ["design.json", "panels.txt", "draft.json"].map(name => read_file("{sail}/{name}"))
}

fn read_through_links(path: Path) -> Text {
  main_host().run_function(() => io.read_text(path) catch _ { panic("it can be read") })
}

fn names_in(sail: Path) -> List<Text> {
  main_host().run_function(() => io.list_names(sail) catch _ { panic("it can be listed") })
}

// The draft is of the starter, swung once.
fn wait_for_draft() {
  expect becomes_true(2s, () => has_in("jib/draft.json", `"angle": 316`))
}

fn rename(from: Path, to: Path) {
  main_host().run_function(() => io.rename(from, to) catch _ { panic("it can be renamed") })
}

// It has as many lines of warnings as the screen will show.
fn crowded_design() -> Design {
  var drawn = Design.starter()
  drawn.cloth = Cloth { width: 50, overlap: 20, least_width: 100 }
  drawn.sail.corners[0].hem = 1000
  drawn.battens = List.filled(4, Batten { height: 800, length: 800 })
  drawn
}

fn list_of(drawn: Design) -> Text { panel_list.text(Plan.of(drawn)) }

// Starting and ending

test "it takes just one folder, and makes none if it's given more or fewer" with scenarios {
  scenarios.run(main, autostart: false, () => {
    (arguments, message) = each(("", "too few arguments"), ("jib main", "too many arguments"))
    before = names_in(".")
    ended = run_command(arguments)
    expect ended.exit_code == 2 and ended.stderr.contains(message) and names_in(".") == before
  })
}

test "an ordinary file isn't taken for a folder" with scenarios {
  scenarios.run(main, autostart: false, () => {
    write_file("jib", "shopping list")
    ended = run_command("jib")
    expect ended.exit_code == 1 and ended.stderr.contains("it isn't a folder")
    expect read_file("jib") == "shopping list"
  })
}

test "it says so if there's no terminal" with scenarios {
  scenarios.run(main, autostart: false, () => {
    ended = run_command("jib")
    expect ended.exit_code == 1 and ended.stderr.contains("can't use the terminal")
  })
}

test "a sail can't be open twice at once" with scenarios {
  scenarios.run(main, autostart: false, () => {
    first = swung_jib()
    expect open_jib("already open").wait_for_exit(2s) == 1
    expect leave(first, "qs") == 0
  })
}

test "a file that isn't a design is left alone" with scenarios {
  scenarios.run(main, autostart: false, () => {
    write_file("jib/design.json", "shopping list")
    expect open_jib("can't open design.json").wait_for_exit(2s) == 1
    expect read_file("jib/design.json") == "shopping list"
  })
}

test "the terminal is put back after a quit or SIGTERM" with scenarios {
  scenarios.run(main, autostart: false, () => {
    loft = open_jib("26.6°")
    if each(true, false) { loft.type_text("q") } else { loft.signal(:term) }
    expect loft.wait_for_exit(2s) is not none
    expect screen(loft).is_blank()
  })
}

// Saving and quitting

test "a sail is saved with its list, and opens again" with scenarios {
  scenarios.run(main, autostart: false, () => {
    expect leave(swung_jib(), each("sq", "qs")) == 0
    expect has_in("jib/panels.txt", "laid at 31.6°")
    expect read_file("jib/draft.json") is none
    expect leave(open_jib("31.6°"), "q") == 0
  })
}

test "the example in README.md runs as it's shown" with scenarios {
  scenarios.run(main, autostart: false, () => {
    loft = open_jib("26.6°")
    press(loft, "cc{right}ee2..3f{left.repeat(5)}", "Batten 3 crosses seam 6/7")
    press(loft, down, "No pocket crosses a seam.")
    expect leave(loft, "sq") == 0
    expect has_in(
      "jib/panels.txt",
      """
        Sail: foot 2838, leech 6154, luff 5802, area 10.16 m²
        Hems: foot 0, leech 20, luff 0
        Cloth: 910 wide, 15 overlap, laid at 1.6°
        Cut: 7 panels from 13.57 m of cloth
        """,
    )

    expect has_in(
      "jib/panels.txt",
      """
        PANEL 6: 1182 long, 910 wide
          Lower seam 5/6: 1182 long, 0 across, 0 to 1182 along
          Upper seam 6/7: 518 long, 895 across, 46 to 564 along
                       along  across
          leech         1182       0
                        1163      31
        """,
    )
  })
}

test "an untouched starter is unsaved, but has no changes to ask about" with scenarios {
  scenarios.run(main, autostart: false, () => {
    expect leave(open_jib("(unsaved)"), "q") == 0 and names_in("jib").is_empty()
  })
}

test "nor has a saved design whose list is missing" with scenarios {
  scenarios.run(main, autostart: false, () => {
    expect leave(open_jib("26.6°"), "sq") == 0
    remove_file("jib/panels.txt")

    loft = open_jib(wrong_list)
    wait(2s)
    expect screen(loft).contains("(unsaved)") and read_file("jib/draft.json") is none
    expect leave(loft, "q") == 0 and names_in("jib") == ["design.json"]
  })
}

test "changes are dropped only when that's chosen" with scenarios {
  scenarios.run(main, autostart: false, () => {
    loft = swung_jib()
    wait_for_draft()
    press(loft, "q", "Save your changes?")
    expect leave(loft, "n") == 0
    expect leave(open_jib("26.6°"), "q") == 0
  })
}

test "the title says that a sail with a long name is unsaved" with scenarios {
  scenarios.run(main, autostart: false, () => {
    loft = start_command("customers/anderson/mainsail", has_terminal: true)
    press(loft, right, "(unsaved)")
    expect leave(loft, "qn") == 0
  })
}

test "on a full disk it doesn't quit, and prints the design if it's stopped" with scenarios {
  scenarios.run(main, autostart: false, () => {
    loft = open_jib("26.6°")
    main_host().edit_disk(disk => disk.free_bytes = 0)
    press(loft, "{right}qs", "Not saved")
    expect leave(loft, "\x03") == 1 and loft.terminal_output().contains(`"angle": 316`)
  })
}

test "changes can still be dropped on a full disk" with scenarios {
  scenarios.run(main, autostart: false, () => {
    loft = open_jib("26.6°")
    main_host().edit_disk(disk => disk.free_bytes = 0)
    press(loft, "{right}s", "Not saved")
    expect leave(loft, "qn") == 0
  })
}

test "a hem or a least width is recovered and saved, and a file with one too wide is left alone"
    with scenarios {
  scenarios.run(main, autostart: false, () => {
    (part, steps, shown, field) =
      each(("e", "...", "hem     300 mm", `"hem"`), ("w", "..", "least   300 mm", `"least_width"`))
    first = open_jib("26.6°")
    press(first, part + steps, shown)
    expect leave(first, "\x03") == 130
    expect leave(open_jib("Recovered"), "sq") == 0

    third = open_jib("(saved)")
    press(third, part, shown)
    expect leave(third, "q") == 0

    too_wide = saved_design().replace("{field}: 300", "{field}: 1001")
    write_file("jib/design.json", too_wide)
    expect open_jib("can't open design.json").wait_for_exit(2s) == 1
    expect read_file("jib/design.json") == too_wide
  })
}

// The draft

test "unsaved changes come back after Ctrl-C, a hangup or a kill" with scenarios {
  scenarios.run(main, autostart: false, () => {
    first = swung_jib()
    match each("Ctrl-C", "hangup", "kill") {
      "Ctrl-C" => expect leave(first, "\x03") == 130
      "hangup" => first.signal(:hup)
      else => {
        wait_for_draft()
        first.signal(:kill)
      }
    }

    expect first.wait_for_exit(2s) is not none
    second = open_jib("Recovered")
    press(second, "", "31.6°")
    press(second, "u", "26.6°")
    expect leave(second, "q") == 0 and read_file("jib/draft.json") is none
  })
}

test "the draft is kept behind a page or a question, too" with scenarios {
  scenarios.run(main, autostart: false, () => {
    loft = open_jib("26.6°")
    loft.type_text(right + each("l", "?", "q"))
    wait_for_draft()
    expect leave(loft, "\x03") == 130
  })
}

test "it says when it can't keep a draft, and keeps one once it can" with scenarios {
  scenarios.run(main, autostart: false, () => {
    loft = open_jib("26.6°")
    main_host().edit_disk(disk => disk.free_bytes = 0)
    press(loft, right, "Not saved as a draft")
    main_host().edit_disk(disk => disk.free_bytes = 1_000_000)
    wait_for_draft()
    expect leave(loft, "qn") == 0
  })
}

test "a draft that's removed is back within two seconds, and at Ctrl-C or a signal" with scenarios {
  scenarios.run(main, autostart: false, () => {
    (first, _) = saved_jib()
    press(first, right, "31.6°")
    wait_for_draft()
    remove_file("jib/draft.json")
    wait_for_draft()
    remove_file("jib/draft.json")
    expect interrupt(first) is not none

    second = open_jib("Recovered your unsaved changes")
    press(second, "", "31.6°")
    expect leave(second, "qn") == 0
  })
}

test "another drawing that's put in the draft's place is set aside, and both are kept"
    with scenarios {
  scenarios.run(main, autostart: false, () => {
    (loft, other) = saved_jib()
    press(loft, right, "31.6°")
    wait_for_draft()
    write_file("jib/draft.json", other)
    press(loft, "", "Another draft was put in this folder. It's now draft-1.json.")

    write_file("jib/draft.json", "shopping list")
    expect interrupt(loft) is not none and has_in("jib/draft.json", `"angle": 316`)
    expect read_file("jib/draft-1.json") == other
    expect read_file("jib/draft-2.json") == "shopping list"
  })
}

// A list that isn't the design's

test "a list that's for another design is pointed out, and a save replaces it" with scenarios {
  scenarios.run(main, autostart: false, () => {
    expect leave(open_jib("26.6°"), "sq") == 0
    backup = saved_design()
    expect leave(swung_jib(), "sq") == 0
    write_file("jib/design.json", backup)

    loft = open_jib("(unsaved)")
    press(loft, "", "panels.txt isn't this sail's list")
    expect has_in("jib/panels.txt", "laid at 31.6°")
    press(loft, "s", "(saved)")
    expect has_in("jib/panels.txt", "laid at 26.6°")
    expect leave(loft, "q") == 0
  })
}

test "a list that's for another design is pointed out when a draft is recovered, too"
    with scenarios {
  scenarios.run(main, autostart: false, () => {
    expect leave(open_jib("26.6°"), "sq") == 0
    backup = saved_design()
    expect leave(swung_jib(), "s{right}\x03") == 130
    is_put_back = each(true, false)
    if is_put_back { write_file("jib/design.json", backup) }

    loft = open_jib(recovered)
    expect screen(loft).contains("36.6°") and screen(loft).contains(wrong_list) == is_put_back
    expect leave(loft, "qn") == 0
  })
}

test "whatever a folder holds, opening it shows each message that's due, until a key"
    with scenarios {
  set_time_limit(120s)
  scenarios.run(main, autostart: false, () => {
    choices: List<Design?> = [none, Design.starter(), crowded_design()]
    (saved, listed, draft) = (choices[each(0..3)], choices[each(0..3)], choices[each(0..3)])
    if saved is some(drawn) { write_file("jib/design.json", ledger.to_json(drawn)) }
    if listed is some(drawn) { write_file("jib/panels.txt", list_of(drawn)) }
    if draft is some(drawn) { write_file("jib/draft.json", ledger.to_json(drawn)) }

    loft = open_jib("First seam")
    is_recovered = draft is some(drawn) and drawn != (saved else Design.starter())
    is_list_wrong = saved is not none and listed != saved
    wait(2s)
    expect screen(loft).contains(recovered) == is_recovered
    expect screen(loft).contains(wrong_list) == is_list_wrong

    // Nor does later trouble hide the warning.
    remove_file("jib/design.json")
    remove_file("jib/draft.json")
    main_host().edit_disk(disk => disk.free_bytes = 0)
    wait(2s)
    expect screen(loft).contains(wrong_list) == is_list_wrong

    press(loft, "w", "overlap")
    expect not screen(loft).contains(recovered) and not screen(loft).contains(wrong_list)
    expect leave(loft, "\x03") is not none
  })
}

// A design that's replaced or removed while its sail is open

test "a design that's replaced from outside is saved over only after a yes" with scenarios {
  scenarios.run(main, autostart: false, () => {
    (loft, other) = saved_jib()
    write_file("jib/design.json", other)
    list = read_file("jib/panels.txt")
    if each(true, false) { press(loft, "", "(unsaved)") }

    press(loft, "s", replace_question)
    go_back(loft)
    press(loft, "q", "Save your changes?")
    press(loft, "s", replace_question)
    go_back(loft)
    expect read_file("jib/design.json") == other and read_file("jib/panels.txt") == list

    press(loft, "sy", "(saved)")
    expect has_in("jib/design.json", `"angle": 266`) and read_file("jib/panels.txt") == list
    expect leave(loft, "sq") == 0
  })
}

test "q asks straight after the design is replaced, and a yes saves and quits" with scenarios {
  scenarios.run(main, autostart: false, () => {
    (loft, other) = saved_jib()
    write_file("jib/design.json", other)
    press(loft, "q", "Save your changes?")
    press(loft, each("s", "y"), replace_question)
    expect read_file("jib/design.json") == other
    expect leave(loft, "y") == 0
    expect has_in("jib/design.json", `"angle": 266`) and read_file("jib/draft.json") is none
  })
}

test "n goes back from replacing a design, and doesn't quit" with scenarios {
  scenarios.run(main, autostart: false, () => {
    (loft, other) = saved_jib()
    write_file("jib/design.json", other)
    press(loft, "qs", replace_question)
    loft.type_text("n")
    expect loft.wait_for_exit(2s) is none
    expect screen(loft).contains("26.6°") and not screen(loft).contains("go back")

    expect leave(loft, "qn") == 0
    expect read_file("jib/design.json") == other and has_in("jib/panels.txt", "laid at 26.6°")
    expect read_file("jib/draft.json") is none
  })
}

test "a recovered draft is an edit of the design that's saved by then" with scenarios {
  scenarios.run(main, autostart: false, () => {
    (first, other) = saved_jib()
    write_file("jib/design.json", other)
    expect leave(first, "\x03") == 130

    second = open_jib(recovered)
    expect screen(second).contains("26.6°") and screen(second).contains(wrong_list)
    press(second, "s", "(saved)")
    expect has_in("jib/design.json", `"angle": 266`) and has_in("jib/panels.txt", "laid at 26.6°")

    press(second, "u", "45.0°")
    expect screen(second).contains("(unsaved)")
    press(second, "s", "(saved)")
    expect read_file("jib/design.json") == other and has_in("jib/panels.txt", "laid at 45.0°")
    expect leave(second, "q") == 0
  })
}

test "the same design written again is no change, however it's spaced" with scenarios {
  scenarios.run(main, autostart: false, () => {
    (loft, _) = saved_jib()
    write_file("jib/design.json", saved_design().replace("\n", each("\n", "")))
    wait(2s)
    expect screen(loft).contains("(saved)") and leave(loft, "sq") == 0
  })
}

test "a design that's removed counts as unsaved, and s writes it without asking" with scenarios {
  scenarios.run(main, autostart: false, () => {
    (loft, _) = saved_jib()
    remove_file("jib/design.json")
    press(loft, "", "(unsaved)")
    press(loft, "q", "Save your changes?")
    go_back(loft)
    press(loft, "s", "(saved)")
    expect has_in("jib/design.json", `"angle": 266`) and leave(loft, "q") == 0
  })
}

test "a design that's replaced again during the question is asked about again" with scenarios {
  scenarios.run(main, autostart: false, () => {
    (loft, other) = saved_jib()
    write_file("jib/design.json", "shopping list")
    press(loft, "ss", replace_question)
    write_file("jib/design.json", other)
    press(loft, "y", "Not saved: it has been changed again.")
    expect read_file("jib/design.json") == other
    expect leave(loft, "yq") == 0 and has_in("jib/design.json", `"angle": 266`)
  })
}

test "a design that arrives during a save is kept, unless its own write has begun" with scenarios {
  set_time_limit(120s)
  scenarios.run(main, autostart: false, () => {
    (loft, other) = saved_jib()
    operation = each(1..=most_file_operations)
    (_, is_writing_design) = sim.pause_at_file_operation(
      operation,
      1m,
      () => {
        loft.type_text("{right}s")
        wait(500ms)
      },
      _ => {
        write_file("jib/design.json", other)
        has_in("jib/panels.txt", "didn't finish")
      },
    )

    if operation == most_file_operations { expect is_writing_design is none }
    if is_writing_design == false { expect read_file("jib/design.json") == other }
    expect leave(loft, "\x03") == 130
  })
}

// A folder that's renamed or removed while its sail is open

test "a window whose folder is renamed saves there, and not over a new sail of its name"
    with scenarios {
  scenarios.run(main, autostart: false, () => {
    (first, second) = two_jibs()
    press(second, "s", "(saved)")
    new_files = files_in("jib")

    press(first, right, "36.6°")
    wait(2s)
    expect files_in("jib") == new_files

    press(first, "s", "Saved. This sail's folder has moved, and the panel list is in it.")
    expect files_in("jib") == new_files
    expect has_in("old/design.json", `"angle": 366`) and has_in("old/panels.txt", "laid at 36.6°")
    expect leave(first, "q") == 0 and leave(second, "q") == 0
  })
}

test "nor does it replace or remove the new sail's draft" with scenarios {
  scenarios.run(main, autostart: false, () => {
    (first, second) = two_jibs()
    expect leave(second, "\x03") == 130
    press(first, right, "36.6°")
    wait(2s)
    expect leave(first, "uq") == 0

    third = open_jib("Recovered your unsaved changes")
    press(third, "cccc", "throat")
    expect leave(third, "qn") == 0
  })
}

test "whenever another folder takes the name, the window changes only its own" with scenarios {
  set_time_limit(120s)
  scenarios.run(main, autostart: false, () => {
    loft = swung_jib()
    operation = each(1..=most_file_operations)

    // This writes a draft, saves, writes another, and removes that.
    (_, taken) = sim.pause_at_file_operation(
      operation,
      1m,
      () => for keys in ["", "s", right, "u"] {
        loft.type_text(keys)
        wait(1s)
      },
      _ => {
        rename("jib", "old")
        for name in ["design.json", "panels.txt", "draft.json"] { write_file("jib/{name}", "hers") }
      },
    )

    if operation == most_file_operations { expect taken is none }  // So none was left out.
    expect leave(loft, "{right}\x03") == 130
    if taken is none { return }

    expect files_in("jib") == ["hers", "hers", "hers"]
    expect has_in("old/design.json", `"angle": 316`) and has_in("old/draft.json", `"angle": 366`)
  })
}

test "a design that's a link isn't saved once its folder has moved, but a draft is" with scenarios {
  scenarios.run(main, autostart: false, () => {
    expect leave(open_jib("26.6°"), "sq") == 0
    (design_text, list) = (saved_design(), read_file("jib/panels.txt"))
    rename("jib/design.json", "jib/second.json")
    main_host().run_function(() => {
      file_details.make_symlink("second.json", "jib/design.json") catch _ { panic("it can link") }
    })

    loft = open_jib("(saved)")
    rename("jib", "old")
    press(loft, "{right}s", "\nNot saved: ")
    expect screen(loft).contains("(unsaved)") and read_file("old/panels.txt") == list

    // It's still a link, which `read_file` doesn't follow.
    expect read_through_links("old/design.json") == design_text
    expect read_file("old/design.json") is none
    expect leave(loft, "\x03") == 130 and has_in("old/draft.json", `"angle": 316`)
  })
}

test "if the folder is removed, it warns, and prints the design when it's stopped" with scenarios {
  scenarios.run(main, autostart: false, () => {
    loft = swung_jib()
    if each(true, false) { press(loft, "s", "(saved)") } else { wait_for_draft() }
    main_host().run_function(() => io.remove_tree("jib") catch _ { panic("it can be removed") })
    if each(true, false) {
      press(loft, "", "Not saved as a draft")
      expect screen(loft).contains("(unsaved)")
      press(loft, "q", "Save your changes?")
      go_back(loft)
    }

    expect interrupt(loft) is not none and loft.terminal_output().contains(`"angle": 316`)
  })
}
