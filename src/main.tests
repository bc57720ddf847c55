// These tests run the real main on a simulated machine, where waiting takes no time.
import file_details
import io
import json
import tasks
import unix
import extra/tui
import server/scenarios {
  HostProcess, becomes_true, read_file, run_command, start_command, write_file,
}
import ./expedition { Expedition, expedition_at }
import ./helpers { Tally, down, escape, on_both_duties, report_on, right, up }
import ./quartermaster { Quartermaster }
import ./saved { Saved }

const save_file = "trek/expedition.json"

fn screen(game: HostProcess) -> Text {
  var pane = tui.Pane.new(80, 24, 0)
  _ = pane.push(game.terminal_output().bytes)
  pane.frame(0).text()
}

// Types the keys, and waits for the screen to show the text.
fn press(game: HostProcess, keys: Str, expected: Str) {
  game.type_text(keys)
  expect becomes_true(1s, () => screen(game).contains(expected))
}

// Starts a new expedition, and puts one camel on a route.
fn start_with_route(arguments: Str = "trek") -> HostProcess {
  game = start_command(arguments, has_terminal: true)
  press(game, "", "carry on")
  press(game, "\r{up}", "2 of 3 camels spare")
  game
}

fn quit(game: HostProcess) {
  game.type_text("q")
  expect game.wait_for_exit(1s) == 0
}

fn write_save(expedition: Expedition) {
  write_file(save_file, json.encode(Saved { played_to: Clock.now(), expedition }))
}

fn saved_game() -> Saved {
  json.decode_saved<Saved>(read_file(save_file) else panic("nothing was saved"))
}

fn saved_expedition() -> Expedition { saved_game().expedition }

test "the expedition carries on while the program is closed" with scenarios {
  scenarios.run(main, autostart: false, () => {
    quit(start_with_route())
    _ = tasks.sleep(10m)

    game = start_command("trek", has_terminal: true)
    press(game, "", "While you were away")
    quit(game)
    expect 2400 <= saved_expedition().hour <= 2410 and saved_expedition().plan.depots == [2]
  })
}

test "a closed expedition catches up with one that stayed open" with scenarios {
  scenarios.run(main, autostart: false, () => {
    twin = start_with_route("twin")
    _ = tasks.sleep(save_interval + 100ms)
    write_file(save_file, read_file("twin/expedition.json") else panic("nothing was saved"))
    _ = tasks.sleep(32s)

    game = start_command("trek", has_terminal: true)
    press(game, "", "While you were away")

    // The two draw their frames at different times, so stop them in the middle of an hour.
    _ = tasks.sleep(saved_game().played_to + 33s + 125ms - Clock.now())
    twin.type_text("q")
    quit(game)
    expect twin.wait_for_exit(1s) == 0
    expect read_file(save_file) == read_file("twin/expedition.json")
    expect saved_expedition().crossing.gap.start == 113
  })
}

test "sales are there at the next start, and aren't paid again" with scenarios {
  scenarios.run(main, autostart: false, () => {
    write_save(expedition_at(113, coins: 1060))
    first = start_command("trek", has_terminal: true)
    press(first, "pccccc", " 0 coins")
    press(first, "xx", " 340 coins")
    quit(first)

    second = start_command("trek", has_terminal: true)
    press(second, "", "6 of 6 camels spare")
    press(second, "", " 340 coins")
    quit(second)
  })
}

test "the hire, the duties and my last plan are there at the next start" with scenarios {
  scenarios.run(main, autostart: false, () => {
    write_save(expedition_at(113, coins: 7000))
    first = start_command("trek", has_terminal: true)
    press(first, "p{up}{up}{right}{right}{up}hdb", "160 jars, 22+ h")
    quit(first)

    second = start_command("trek", has_terminal: true)
    press(second, "", "buying on  [d] drafting on")
    press(second, "u", "5 of 8 camels spare")
    press(second, "", "buying on  [d] drafting off")
    quit(second)
    expect saved_expedition().plan.routes == [2, 2, 4, none, none, none, none, none]
  })
}

test "hours that a pause was holding are played at the next start" with scenarios {
  scenarios.run(main, autostart: false, () => {
    write_save(expedition_at(113, coins: 24))
    _ = tasks.sleep(24h * 10)
    came_back = Clock.now()
    first = start_command("trek", has_terminal: true)
    _ = tasks.sleep(200ms)
    first.type_text("p")
    _ = tasks.sleep(4s)
    quit(first)
    expect saved_expedition().hour <= 111 + 200_000

    second = start_command("trek", has_terminal: true)
    _ = tasks.sleep(5s)
    quit(second)

    // The clock is read once a frame, so the last hour may be left for the next start.
    due = 111 + 3_456_000 + (Clock.now() - came_back - 4s) / 250ms
    expect due - 1 <= saved_expedition().hour <= due
  })
}

test "Esc and any key that are read together act as they do one by one" with scenarios {
  scenarios.run(main, autostart: false, () => {
    dialog = each("", "l")
    key = each("cxshbdu+-pl?q \t\r\x03\x1b".chars.map(letter => "{letter}") + [up, down, right])
    write_save(expedition_at(113, coins: 7000))
    write_file("twin/expedition.json", read_file(save_file) else panic("nothing was saved"))
    _ = tasks.sleep(1m)

    together = start_command("trek", has_terminal: true)
    apart = start_command("twin", has_terminal: true)
    together.type_text("p{dialog}")
    apart.type_text("p{dialog}{escape}")
    _ = tasks.sleep(200ms)
    together.type_text("{escape}{key}")
    apart.type_text(key)
    _ = tasks.sleep(200ms)
    expect screen(together) == screen(apart) and together.exit_code() == apart.exit_code()

    for game in [together, apart] {
      game.type_text("q")
      expect game.wait_for_exit(1s) is not none
    }

    played_or_left = saved_expedition().hour - 111 + (Clock.now() - saved_game().played_to) / 250ms
    expect (played_or_left < 240) == (dialog.is_empty() or key == escape)
  })
}

test "a crash, a power cut or a bad disk leaves the old save or the new one" with scenarios {
  scenarios.run(main, autostart: false, () => {
    quit(start_with_route())
    game = start_command("trek", has_terminal: true)
    press(game, up, "1 of 3 camels spare")
    exit_code = simulate(() => {
      game.type_text("q")
      game.wait_for_exit(20m)
    })

    scenarios.power_loss()
    on_route = saved_expedition().plan.camels_on(2)
    expect on_route == 2 or (on_route == 1 and exit_code != 0)
  })
}

test "closing the terminal saves the last order" with scenarios {
  scenarios.run(main, autostart: false, () => {
    game = start_with_route()
    game.signal(:hup)
    expect game.wait_for_exit(1s) == 129 and saved_expedition().plan.depots == [2]
  })
}

test "Ctrl-C and SIGTERM save the last order" with scenarios {
  scenarios.run(main, autostart: false, () => {
    game = start_with_route()
    if each(true, false) {
      game.type_text("\x03")
      expect game.wait_for_exit(1s) == 130
    } else {
      game.signal(:term)
      expect game.wait_for_exit(1s) == 143
    }

    expect saved_expedition().plan.depots == [2]
  })
}

test "a signal in the middle of a save loses no order" with scenarios {
  scenarios.run(main, autostart: false, () => {
    first_autosave = Clock.now() + save_interval
    game = start_with_route()
    scenarios.main_host().set_disk_fault(:slow(200ms))
    if each(true, false) {
      game.type_text("q")
    } else {
      _ = tasks.sleep(first_autosave - Clock.now())
    }

    _ = tasks.sleep(100ms)
    expect read_file(save_file) is none

    game.signal(:term)
    expect game.wait_for_exit(time_to_stop) == 143 and saved_expedition().plan.depots == [2]
  })
}

test "orders don't wait for a slow disk between autosaves" with scenarios {
  scenarios.run(main, autostart: false, () => {
    game = start_with_route()
    scenarios.main_host().set_disk_fault(:slow(200ms))
    for _ in 0..20 {
      for (key, expected) in [(up, "1 of 3 camels spare"), (down, "2 of 3 camels spare")] {
        game.type_text(key)
        _ = tasks.sleep(30ms)
        expect screen(game).contains(expected)
      }
    }

    quit(game)
  })
}

test "a last save that fails is reported, and the game still ends by its signal" with scenarios {
  scenarios.run(main, autostart: false, () => {
    game = start_with_route()
    scenarios.main_host().edit_disk(disk => disk.free_bytes = 0)
    game.signal(:term)
    expect game.wait_for_exit(1s) == 143 and screen(game).contains("can't save the expedition")
  })
}

test "a kill loses no order that's more than a few seconds old" with scenarios {
  scenarios.run(main, autostart: false, () => {
    game = start_with_route()
    _ = tasks.sleep(save_interval + 500ms)
    game.signal(:kill)
    _ = game.wait_for_exit(1s)
    press(start_command("trek", has_terminal: true), "", "2 of 3 camels spare")
  })
}

test "a second copy is kept out of an expedition that's open" with scenarios {
  scenarios.run(main, autostart: false, () => {
    first = start_with_route()
    second = start_command("trek", has_terminal: true)
    expect second.wait_for_exit(1s) == 1 and screen(second).contains("open somewhere else")
    quit(first)
    expect saved_expedition().plan.depots == [2]
  })
}

test "a game whose folder is moved doesn't save over the one that takes its place" with scenarios {
  scenarios.run(main, autostart: false, () => {
    first = start_with_route()
    io.rename("trek", "old_trek")

    second = start_with_route()
    press(second, up, "1 of 3 camels spare")
    quit(second)
    newer = read_file(save_file)
    quit(first)
    expect read_file(save_file) == newer
    moved = read_file("old_trek/expedition.json") else panic("the first game wasn't saved")
    expect json.decode_saved<Saved>(moved).expedition.plan.camels_on(2) == 1
  })
}

test "with no folder named, it's saved under the home folder" with scenarios {
  scenarios.run(main, autostart: false, settings: ["HOME=/home/ann"], () => {
    quit(start_with_route(""))
    expect read_file("/home/ann/.local/state/wells/expedition.json") is not none
  })
}

test "XDG_STATE_HOME comes before the home folder" with scenarios {
  scenarios.run(
    main,
    autostart: false,
    settings: ["XDG_STATE_HOME=/state", "HOME=/home/ann"],
    () => {
      io.make_folders("/home/ann")
      quit(start_with_route(""))
      expect read_file("/state/wells/expedition.json") is not none
      expect io.list_names("/home/ann").is_empty()
    },
  )
}

test "with no folder named and no home folder, it doesn't start" with scenarios {
  scenarios.run(main, autostart: false, () => {
    outcome = run_command("")
    expect outcome.exit_code == 2
    expect outcome.stderr == "wells: HOME: it isn't set, so name a folder for the expedition\n"
  })
}

test "the folder may be a link, but the file in it may not" with scenarios {
  scenarios.run(main, autostart: false, () => {
    quit(start_with_route())
    file_details.make_symlink("trek", at: "shortcut")
    game = start_command("shortcut", has_terminal: true)
    press(game, up, "1 of 3 camels spare")
    quit(game)
    expect saved_expedition().plan.camels_on(2) == 2

    link: Path = "other/expedition.json"
    io.make_folders("other")
    file_details.make_symlink("../trek/expedition.json", at: link)
    before = (io.read_text(link), file_details.link_target(link))
    refused = start_command("other", has_terminal: true)
    expect refused.wait_for_exit(1s) == 1
    expect screen(refused).contains("can't read the saved expedition")
    expect read_file(save_file) == before.0 and file_details.link_target(link) == before.1
  })
}

test "a damaged file is left alone" with scenarios {
  scenarios.run(main, autostart: false, () => {
    write_file(save_file, "shopping list")
    game = start_command("trek", has_terminal: true)
    expect game.wait_for_exit(1s) == 1 and screen(game).contains("can't read the saved expedition")
    expect read_file(save_file) == "shopping list"
  })
}

test "a save that fails is reported, and the game goes on" with scenarios {
  scenarios.run(main, autostart: false, () => {
    game = start_with_route()
    scenarios.main_host().edit_disk(disk => disk.free_bytes = 0)
    _ = tasks.sleep(save_interval)
    press(game, "", "Not saved")
    game.type_text("q")
    expect game.wait_for_exit(1s) == 1 and screen(game).contains("can't save the expedition")
  })
}

test "a save that fails at Ctrl-Z is reported" with scenarios {
  scenarios.run(main, autostart: false, () => {
    game = start_with_route()
    scenarios.main_host().edit_disk(disk => disk.free_bytes = 0)
    game.type_text("\x1a")
    _ = tasks.sleep(100ms)
    game.signal(:cont)
    press(game, "", "Not saved")
  })
}

test "it says so if there's no terminal" with scenarios {
  scenarios.run(main, autostart: false, () => {
    outcome = run_command("trek")
    expect outcome.exit_code == 1 and outcome.stderr.contains("can't use the terminal")
  })
}

fn open_busy_game_after(absence: Duration) -> HostProcess {
  write_save(expedition_at(113, coins: 24, quartermaster: on_both_duties))
  _ = tasks.sleep(absence)
  start_command("trek", has_terminal: true)
}

// Starts the game, and quits after its first frame that isn't catching up.
fn report_at_next_start() -> Tally {
  game = start_command("trek", has_terminal: true)
  _ = tasks.sleep(75ms)
  while screen(game).contains("Catching up") { _ = tasks.sleep(50ms) }
  told = report_on(screen(game))
  quit(game)
  told
}

test "a report that the log was hiding is there at the next start" with scenarios {
  scenarios.run(main, autostart: false, () => {
    first = open_busy_game_after(24h * 3)
    press(first, "l", "Left in sand")
    _ = tasks.sleep(2s)
    quit(first)
    expect report_at_next_start() is Tally { records: 13, camels: 28, saddles: 14, .. }
  })
}

test "being suspended for more than five seconds is reported as an absence" with scenarios {
  scenarios.run(main, autostart: false, () => {
    (suspension, well, expected) =
      each((20s, 181, Tally { miles: 181 - 127, camels: 2 }), (4s, 139, Tally {}))
    write_save(expedition_at(127, coins: 42, quartermaster: Quartermaster { is_buying: true }))
    game = start_command("trek", has_terminal: true)
    game.type_text("\x1a")
    _ = tasks.sleep(100ms)
    game.signal(:stop)  // By itself, a simulated Ctrl-Z lasts only a second.
    _ = tasks.sleep(suspension)
    game.signal(:cont)
    _ = tasks.sleep(100ms)
    expect report_on(screen(game)) == expected
    quit(game)
    expect saved_expedition().crossing.gap.start == well
  })
}

test "however and whenever the game ends, I'm told of everything once" with scenarios {
  scenarios.run(main, autostart: false, () => {
    first = open_busy_game_after(100s)
    first.type_text(each("", "l", "?", "p"))

    // It ends before it has played a frame, straight after the one that catches up, or later.
    _ = tasks.sleep(each(25ms, 75ms, 175ms))
    seen = report_on(screen(first))
    (keys, signal): (Str, unix.SignalKind?) = each(
      ("q", none),
      ("\rq", none),
      ("\r\x03", none),
      ("", :hup),
      ("", :term),
      ("\x1a", :kill),
      ("\r\x1a", :kill),
    )
    first.type_text(keys)
    if signal is some(:kill) { _ = tasks.sleep(100ms) }
    if signal is some(sent) { first.signal(sent) }
    expect first.wait_for_exit(1s) is not none

    _ = tasks.sleep(1m)
    rest = report_at_next_start()
    reached = saved_expedition()
    expect seen.miles + rest.miles == reached.crossing.gap.start - 113
    expect seen.records + rest.records == reached.log.size - 5
    expect seen.camels + rest.camels == reached.plan.herd_size() - 3
    expect seen.saddles + rest.saddles == (reached.crossing.capacity - 8) / 2
  })
}
