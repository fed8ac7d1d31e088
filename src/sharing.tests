// Runs several copies of the program on one simulated machine, where they may share a notebook.
import extra/tui
import server/scenarios { HostProcess, becomes_true, read_file, start_command }
import ./main
import ./window { pasted }

fn screen(window: HostProcess) -> Text {
  var pane = tui.Pane.new(80, 24, 0)
  _ = pane.push(window.terminal_output().bytes)
  pane.frame(0).text()
}

fn started(arguments: Str = "") -> HostProcess {
  window = start_command(arguments, has_terminal: true)
  expect becomes_true(5s, () => screen(window).contains("Crossings"))
  window
}

test "two saves at the same time are both kept" with scenarios {
  scenarios.run(main.main, autostart: false, () => {
    (first, second) = (started(), started())
    first.type_text("1 1 2 2 sone\r")
    second.type_text("1 2 2 1 stwo\r")
    expect becomes_true(
      5s,
      () => screen(first).contains("Saved as") and screen(second).contains("Saved as"),
    )
    expect read_file("notebook.json") is some(saved)
      and saved.contains(`"one"`)
      and saved.contains(`"two"`)
  })
}

test "of two saves under one name at the same time, the later one asks" with scenarios {
  scenarios.run(main.main, autostart: false, () => {
    (first, second) = (started(), started())
    first.type_text("1 1 2 2 skink\r")
    second.type_text("1 2 2 1 skink\r")
    expect becomes_true(5s, () => {
      both = screen(first) + screen(second)
      both.count("Saved as") == 1 and both.count("Are you sure?") == 1
    })
  })
}

test "of two tables that are added at the same time, neither replaces the other's knots"
    with scenarios {
  scenarios.run(main.main, autostart: false, () => {
    (first, second) = (started(), started())
    first.type_text("o{pasted("one: 1 1 2 2\rboth: 1 1 2 2")}y")
    second.type_text("o{pasted("two: 1 1 2 2\rboth: 1 2 2 1")}y")
    expect becomes_true(5s, () => {
      both = screen(first) + screen(second)
      both.contains("Added: 2. Already there: 0. Taken: 0.")
        and both.contains("Added: 1. Already there: 0. Taken: 1 (both).")
    })

    expect read_file("notebook.json") is some(saved)
      and [`"one"`, `"two"`, `"both"`].all(name => saved.contains(name))
  })
}

test "a notebook that's named as an argument is only seen by copies that name it" with scenarios {
  scenarios.run(main.main, autostart: false, () => {
    first = started("links.json")
    first.type_text("4 1 3 2 2 3 1 4sHopf\rq")
    expect first.wait_for_exit(5s) == 0
    expect read_file("notebook.json") is none
    expect read_file("links.json")
      == `{"knots":{"Hopf":[{"strands":[4,1,3,2],"under":"first_and_third"},`
        + `{"strands":[2,3,1,4],"under":"first_and_third"}]}}`
        + "\n"

    (arguments, listed) = each(("links.json", "Hopf  "), ("", "No knots have been saved yet."))
    again = started(arguments)
    again.type_text("o")
    expect becomes_true(5s, () => screen(again).contains(listed))
  })
}
