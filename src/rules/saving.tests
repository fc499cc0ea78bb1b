// Saving replaces castoff's own pages, and never a file that she made or changed.
import server/scenarios { CommandResult, read_file, run_command, start_command, write_file }
import ../main {
  leftover_warning, saved_pages, short, study, study_plan, study_warnings, two_bars, two_bars_plan,
  with_tool,
}

// --- Castoff's own pages ---

test "each page is saved, and none is left over from an earlier plan" with scenarios {
  with_tool(() => {
    expect run_command("study -o out")
      == CommandResult { stdout: study_plan, stderr: study_warnings }
    expect saved_pages() == [1, 2, 3, 4, 5]
    expect read_file("out/page-004.svg")?.contains("HURRIED TURN: 0.313 s available") == true
    expect run_command("short -o out").exit_code == 0
    expect saved_pages() == [2]
  })
}

// The checksum is written out, so that a change to it can't disown the pages that she already has.
test "a page that an earlier version saved is still known as castoff's" with scenarios {
  with_tool(() => {
    write_file("out/page-002.svg", "<svg/>\n<!-- castoff 5a8a4f9f1f0cd1b9 -->\n")
    expect run_command("- -o out", input: two_bars) == CommandResult { stdout: two_bars_plan }
    expect saved_pages() == [1]
  })
}

test "a part that's refused leaves the pages as they were" with scenarios {
  with_tool(() => {
    _ = run_command("short -o out")
    expect run_command("- -o out", input: "{short} 4").exit_code == 1
    expect saved_pages() == [2]
    expect run_command("short -o study").exit_code == 3
  })
}

// --- Her files are kept ---

test "nothing is saved if her file has the first page's name" with scenarios {
  with_tool(() => {
    write_file("out/page-001.svg", "<svg/>\n")
    expect run_command("- --out out", input: two_bars) == CommandResult {
      exit_code: 3,
      stderr: "castoff: page-001.svg isn't a page as castoff left it, so nothing was saved\n",
    }

    expect saved_pages() == [1] and read_file("out/page-001.svg") == "<svg/>\n"
  })
}

test "other files are never replaced or removed" with scenarios {
  with_tool(() => {
    _ = run_command("short -o out")
    write_file("out/page-005.svg", "her own")
    expect run_command("study -o out") == CommandResult {
      exit_code: 3,
      stderr: "castoff: page-005.svg isn't a page as castoff left it, so nothing was saved\n",
    }

    expect run_command("short -o out").exit_code == 0
    expect saved_pages() == [2, 5] and read_file("out/page-005.svg") == "her own"
  })
}

test "a page that she has drawn on, and her copy of a page, are kept" with scenarios {
  with_tool(() => {
    _ = run_command("short -o out")
    page = read_file("out/page-002.svg") else panic("it was saved")
    with_notes = page.replace("</svg>", `<circle cx="40" cy="30" r="1"/></svg>`)
    write_file("out/page-2.svg", page)
    write_file("out/page-002.svg", with_notes)
    exit_code = run_command("short -o out").exit_code
    expect read_file("out/page-2.svg") == page
    expect read_file("out/page-002.svg") == with_notes and exit_code == 3
  })
}

type Change = insert(u8) | flip_bit | cut_short | rename(u8)

test "a page that's changed in any way is hers" (change: Change, position: u16) with scenarios {
  with_tool(() => {
    _ = run_command("short -o out")
    var name = "out/page-002.svg"
    var hers = scenarios.read_file_bytes(name) else panic("it was saved")

    // Small numbers are drawn most often, so these count back from the end.
    at = hers.size - 1 - Int(position) % hers.size
    match change {
      :insert(byte) => hers.insert(at + 1, byte)
      :flip_bit => hers[at] = hers[at] ^ 1
      :cut_short => hers.truncate(at)
      :rename(number) => name = "out/page-{(Int(number) + 3).zero_pad(3)}.svg"
    }

    write_file(name, hers)
    _ = run_command("study -o out")
    expect scenarios.read_file_bytes(name) == hers
  })
}

// --- Leftovers are named ---

test "a page that she has drawn on is named when a shorter plan leaves it behind" with scenarios {
  with_tool(() => {
    _ = run_command("study -o out")
    page = read_file("out/page-003.svg") else panic("it was saved")
    write_file("out/page-003.svg", page.replace("</svg>", `<circle r="1"/></svg>`))
    expect run_command("- -o out", input: two_bars)
      == CommandResult { stdout: two_bars_plan, stderr: leftover_warning("page-003.svg") }

    expect saved_pages() == [1, 3]
  })
}

// Her files, in order of name. The study needs none of these names.
table HerFile | file: Str                       | is_like_a_page: Bool {
  notes       | "notes.txt"                     | false
  no_number   | "page-.svg"                     | false
  zero        | "page-000.svg"                  | true
  picture     | "page-001.png"                  | false
  next        | "page-006.svg"                  | true
  draft       | "page-007-draft.svg"            | false
  far         | "page-1000.svg"                 | true
  unpadded    | "page-2.svg"                    | true
  stamped     | "page-20270107132500000000.svg" | true
}

test "a save names, in order, each page in the folder that isn't in its plan" (
  files: List<HerFile>,
  is_first_save: Bool,
  is_output_lost: Bool,
) with scenarios {
  with_tool(() => {
    // This leaves pages 2 to 6, and the study doesn't need the last.
    if not is_first_save {
      _ = run_command("- -o out", input: study.replace("single", "left"))
    }

    for hers in files { write_file("out/{hers.file}", "her own") }
    leftovers = HerFile.all.filter(hers => hers.is_like_a_page and files.has(hers))
    warnings = leftovers.map(hers => leftover_warning(hers.file)).join("")
    if is_output_lost {
      process = start_command("study -o out")
      process.close_output()
      expect process.wait_for_exit(1m) == 3 and process.stderr().starts_with(warnings)
    } else {
      expect run_command("study -o out")
        == CommandResult { stdout: study_plan, stderr: warnings + study_warnings }
    }

    for hers in files { expect read_file("out/{hers.file}") == "her own" }
    expect saved_pages().has(6) == files.has(:next)
  })
}
