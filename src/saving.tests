// What ends up in the file, when whole copies of the program run on one simulated disk.
import sim
import server/scenarios { main_host, read_file, read_file_bytes, run_command, wait, write_file }
import ./commands { sample_file, saved_plan, screen_of, start_potter }
import ./main
import ./samples
import ./store

test "--print needs a plan, and no terminal" with scenarios {
  scenarios.run(main.main, autostart: false, () => {
    expect run_command("glost.json --print").exit_code == 1

    // Even a kill loses nothing that's a moment old.
    potter = start_potter("fj\rS")
    wait(1s)
    potter.signal(:kill)
    expect saved_plan().contains("1 pot, 1 full and 0 half shelves")
  })
}

test "quitting a new file at once prints an empty plan, and writes nothing" with scenarios {
  scenarios.run(main.main, autostart: false, () => {
    potter = start_potter("q", file: "")
    expect potter.wait_for_exit(1m) == 0 and read_file("kiln.json") is none
    expect potter.terminal_output().replace("\r", "").contains("""
      Loading plan, from the bottom shelf up
      0 pots, 0 full and 0 half shelves. Keep a gap of 10 mm.
      """)

    printed = run_command("--print")
    expect printed.exit_code == 1 and printed.stdout == ""
    expect printed.stderr == "kiln: there's no plan in kiln.json\n"
  })
}

test "of two potters who change one file at once, one saves and the other is told" with scenarios {
  is_deleted_once_open = each(false, true)
  scenarios.run(main.main, autostart: false, () => {
    if is_deleted_once_open { expect start_potter("fq").wait_for_exit(1m) == 0 }
    potters = [start_potter(""), start_potter("")]
    if is_deleted_once_open { move_file(none) }
    codes = simulate(only: [], () => {
      potters[0].type_text("b\rq")
      potters[1].type_text("j\rq")
      potters.map(potter => potter.wait_for_exit(1m))
    })

    expect codes == [0, 1] or codes == [1, 0]
    (saved, printed, loser) = if codes[0] == 0 { ("Bowl", "Jar", 1) } else { ("Jar", "Bowl", 0) }
    expect saved_plan().contains(saved) and not saved_plan().contains(printed)
    expect potters[loser].terminal_output().contains("\"name\": \"{printed}\"")
  })
}

test "whatever fails during a save, the file has the old plan or the new one" with scenarios {
  scenarios.run(main.main, autostart: false, () => {
    expect start_potter("b\rq").wait_for_exit(1m) == 0
    potter = start_potter("")
    code = simulate(() => {
      potter.type_text("j\rq")
      potter.wait_for_exit(20m)
    })

    expect saved_plan().contains("#1 Bowl")
    expect code != 0 or saved_plan().contains("#2 Jar")
  })
}

// Nothing is saved while the pots are being placed, which can take a minute.
test "what was typed just before S is in the file when the placing starts" with scenarios {
  sim.set_max_delay(0ms)  // The kill has to come before the timer that starts the placing.
  scenarios.run(main.main, autostart: false, () => {
    potter = start_potter("fj\rS")
    wait(10ms)
    potter.signal(:kill)
    expect saved_plan().contains("1 full and 0 half shelves") and saved_plan().contains("#1 Jar")
  })
}

const changes: List<Text> = ["f", "j\r", "s\r", "+", "b\r", "Su", "w0\r", "u", "x", "d", "X"]

test "a kill right after any change leaves the same plan as quitting would" with scenarios {
  sim.set_max_delay(0ms)
  keys = changes[..each(1..=changes.size)].join("")
  scenarios.run(main.main, autostart: false, () => {
    expect start_potter("{keys}q", "quit.json").wait_for_exit(1m) == 0
    potter = start_potter(keys)
    wait(50ms)  // A save takes about 4 ms on this disk.
    potter.signal(:kill)
    expect saved_plan() == saved_plan("quit.json")
  })
}

test "a signal in the middle of a save loses nothing" with scenarios {
  scenarios.run(main.main, autostart: false, () => {
    potter = start_potter("f")
    wait(1ms * each(2..40))
    potter.signal(:term)
    _ = potter.wait_for_exit(1m)
    expect saved_plan().contains("1 full") and not potter.terminal_output().contains("can't save")
  })
}

test "a save that failed is tried again, without a key" with scenarios {
  scenarios.run(main.main, autostart: false, () => {
    main_host().edit_disk(disk => disk.free_bytes = 0)
    potter = start_potter("f")
    wait(1s)
    expect potter.terminal_output().contains("Not saved")

    main_host().edit_disk(disk => disk.free_bytes = 1_000_000)
    wait(1s)
    expect saved_plan().contains("1 full")
  })
}

// Takes the file from under its name, and keeps it as `new_name` if there is one.
fn move_file(new_name: Text?) {
  main_host().edit_disk(disk => {
    bytes = disk.files.swap_remove("glost.json") else panic("there's no file")
    if new_name is some(name) { disk.files[name] = bytes }
  })
}

test "a file that's renamed or deleted while it's open is written afresh by the next save"
    with scenarios {
  new_name: Text? = each(some("old.json"), none)
  scenarios.run(main.main, autostart: false, () => {
    write_file("glost.json", sample_file)
    potter = start_potter("")
    move_file(new_name)
    potter.type_text("b\r")
    wait(1s)
    expect not potter.terminal_output().contains("Not saved")
    expect saved_plan().contains("#1 ") and saved_plan().contains("#23 Bowl")

    potter.type_text("q")
    expect potter.wait_for_exit(1m) == 0
    expect new_name is none or read_file_bytes("old.json") == sample_file
  })
}

test "a plan that's put in a renamed file's place isn't overwritten" with scenarios {
  other = store.encode(samples.dishes_under_a_bowl())
  scenarios.run(main.main, autostart: false, () => {
    write_file("glost.json", sample_file)
    potter = start_potter("")
    move_file("old.json")
    write_file("glost.json", other)
    potter.type_text("b\r")
    wait(1s)
    expect potter.terminal_output().contains("Not saved")

    potter.type_text("q")
    expect potter.wait_for_exit(1m) == 1
    expect read_file("glost.json") == other and read_file_bytes("old.json") == sample_file
  })
}

test "quitting with nothing to save doesn't bring back a deleted file" with scenarios {
  scenarios.run(main.main, autostart: false, () => {
    potter = start_potter("b\r")
    wait(1s)
    move_file(none)
    potter.type_text("q")
    expect potter.wait_for_exit(1m) == 0 and read_file("glost.json") is none
  })
}

// Moves a folder that holds just kiln.json.
fn move_folder(from: Str, to: Str) {
  main_host().edit_disk(disk => {
    bytes = disk.files.swap_remove("{from}/kiln.json") else panic("there's no file")
    _ = disk.folders.swap_remove(from)
    disk.files["{to}/kiln.json"] = bytes
  })
}

test "a save makes no folder, and works by itself once the file's folder is back" with scenarios {
  scenarios.run(main.main, autostart: false, () => {
    write_file("work/kiln.json", sample_file)
    potter = start_potter("", "work/kiln.json")
    move_folder("work", "away")
    potter.type_text("b\r")
    wait(1s)
    expect screen_of(potter).contains("Not saved")
    expect read_file_bytes("away/kiln.json") == sample_file
    main_host().edit_disk(disk => { expect not disk.is_folder("work") })

    move_folder("away", "work")
    wait(1s)
    expect not screen_of(potter).contains("Not saved")
    expect saved_plan("work/kiln.json").contains("#23 Bowl")

    potter.type_text("q")
    expect potter.wait_for_exit(1m) == 0
  })
}
