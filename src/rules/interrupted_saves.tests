// Her files are kept whatever happens during a save.
import sim
import server/scenarios {
  CommandResult, check_concurrent, read_file, run_command, start_command, write_file,
}
import ../main {
  leftover_warning, saved_pages, study, study_plan, study_warnings, two_bars, two_bars_plan,
  with_tool,
}

// --- Another run, or her editor, saves at the same time ---

test "two runs at once leave one plan's pages" with scenarios {
  with_tool(() => check_concurrent("study -o out", "short -o out"))
}

test "a page that she saves just after the old one has gone is kept, and is in the way"
    with scenarios {
  with_tool(() => {
    _ = run_command("study -o out")
    for operation in 1..1000 {
      (result, was_gone) = sim.pause_at_file_operation(
        operation,
        1m,
        () => run_command("study -o out"),
        _ => {
          is_gone = read_file("out/page-003.svg") is none
          if is_gone { write_file("out/page-003.svg", "her own") }
          is_gone
        },
      )

      if was_gone == false { continue }
      expect read_file("out/page-003.svg") == "her own"
      expect result.exit_code == 3 and result.stderr.contains("page-003.svg")
      expect saved_pages() == [1, 2, 3] and not result.stderr.contains("nothing was saved")
      return
    }

    panic("the old page never went")
  })
}

// The earlier plan has pages 2 to 6, and the study has 1 to 5.
test "a page that she saves at any point in a run is kept, and named unless she saved over a new one"
    with scenarios {
  number = each(1, 3, 6)
  name = "page-00{number}.svg"
  with_tool(() => {
    _ = run_command("study -o new")
    for operation in 1..1000 {
      _ = run_command("- -o out", input: study.replace("single", "left"))
      (result, met) = sim.pause_at_file_operation(
        operation,
        1m,
        () => run_command("study -o out"),
        _ => {
          found = read_file("out/{name}")
          write_file("out/{name}", "her own")
          found is not none and found == read_file("new/{name}")
        },
      )

      was_new = met else return
      expect read_file("out/{name}") == "her own"
      if was_new {
        expect result == CommandResult { stdout: study_plan, stderr: study_warnings }
      } else if number == 6 {
        expect result
          == CommandResult { stdout: study_plan, stderr: leftover_warning(name) + study_warnings }
      } else {
        saved = [1, 2, 3, 4, 5].count(page => {
          read_file("out/page-00{page}.svg") == read_file("new/page-00{page}.svg")
        })

        what = if saved == 0 { "nothing was saved" } else { "only {saved} of 5 pages" }
        expect result.exit_code == 3 and result.stderr.starts_with("castoff: {name} ")
        expect result.stderr.contains(what)
      }

      scenarios.remove_file("out/{name}")
    }

    panic("the run never ended")
  })
}

// --- The run is killed ---

test "a run that's killed at any point leaves nothing in the way of the next" with scenarios {
  with_tool(() => {
    _ = run_command("short -o out")
    for operation in 1..1000 {
      process = start_command("short -o out")
      (_, killed) = sim.pause_at_file_operation(
        operation,
        1m,
        () => process.wait_for_exit(1m),
        caller => sim.kill(caller),
      )
      if killed is none { return }
      expect run_command("short -o out").exit_code == 0
      expect saved_pages() == [2] and read_file("out/page-002.svg.castoff-old") is none
    }

    panic("the run never ended")
  })
}

test "a page that a killed run left aside gets its name back, unless she has used that since"
    with scenarios {
  with_tool(() => {
    _ = run_command("short -o out")
    page = read_file("out/page-002.svg") else panic("it was saved")
    scenarios.remove_file("out/page-002.svg")
    write_file("out/page-002.svg.castoff-old", page)
    write_file("out/page-003.svg.castoff-old", "her own")
    result = run_command("short -o out")
    expect result.exit_code == 0 and result.stderr == leftover_warning("page-003.svg")
    expect read_file("out/page-002.svg") == page and read_file("out/page-003.svg") == "her own"

    write_file("out/page-003.svg.castoff-old", "her draft")
    expect run_command("short -o out") == CommandResult {
      exit_code: 3,
      stderr: "castoff: page-003.svg.castoff-old is an earlier version of page-003.svg "
        + "and is in the way, so nothing was saved\n",
    }

    expect read_file("out/page-003.svg.castoff-old") == "her draft"
    expect read_file("out/page-003.svg") == "her own" and saved_pages() == [2, 3]
  })
}

test "her page that was left aside is named by each save that doesn't need it" with scenarios {
  with_tool(() => {
    write_file("out/page-002.svg.castoff-old", "<svg/>\n")
    stderr = leftover_warning("page-002.svg")
    expect run_command("- --out out", input: two_bars)
      == CommandResult { stdout: two_bars_plan, stderr }
    expect saved_pages() == [1, 2] and read_file("out/page-002.svg") == "<svg/>\n"
    expect read_file("out/page-002.svg.castoff-old") is none

    stdout = "Page 1: bars 1-9\n  line  1: bars 1-9\n1 page, 0 turns, 0 hurried\n"
    expect run_command("- --out out", input: "meter 3/4\ntempo 4 = 96\nR*8 | 2.\n")
      == CommandResult { stdout, stderr }
    expect read_file("out/page-001.svg")?.contains(">1-8<") == true
    expect saved_pages() == [1, 2] and read_file("out/page-002.svg") == "<svg/>\n"
  })
}
