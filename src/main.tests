// These tests run the real main on a simulated machine, as do some of those in rules/.
import tasks
import server/scenarios { CommandResult, read_file, run_command, start_command, write_file }
import ./drawing
import ./testing/parts { common_time, one_bar_lines }

// --- For every test of the command ---

// One bar fills each page, and each page is turned.
pub const study = """
  title Study & <Fugue>
  paper 110x80
  staves 1
  opening single
  meter 4/4
  tempo 4 = 48
  32*8 r2. | 16*14 r8 | r2 32*16 | 16*15 r16 | 16*16
  """

pub const study_plan = """
  Page 1: bar 1
    line  1: bar 1
    Turn: 3.75 s of rest
  Page 2: bar 2
    line  1: bar 2
    V.S. Turn at once: 3.125 s of rest, counting the next page
  Page 3: bar 3
    line  1: bar 3
    HURRIED TURN: 0 s available, 3 s needed
  Page 4: bar 4
    line  1: bar 4
    HURRIED TURN: 0.313 s available, 3 s needed
  Page 5: bar 5
    line  1: bar 5
  5 pages, 4 turns, 2 hurried

  """

pub const study_warnings = """
  castoff: page 3, after bar 3: HURRIED TURN: 0 s available, 3 s needed
  castoff: page 4, after bar 4: HURRIED TURN: 0.313 s available, 3 s needed

  """

pub const short = "opening left\nmeter 2/4\ntempo 4 = 60\n4 4"

pub const two_bars = "meter 3/4\ntempo 4 = 96\n4 4 4 | 2.\n"

pub const two_bars_plan = "Page 1: bars 1-2\n  line  1: bars 1-2\n1 page, 0 turns, 0 hurried\n"

pub fn with_tool(scene: fn()) {
  scenarios.run(main, autostart: false, files: [("study", study), ("short", short)], scene)
}

pub fn run_with_one_bar_lines(setup: Str, music: Str) -> CommandResult {
  run_command("-", input: "{one_bar_lines}{setup}\n{common_time}{music}\n")
}

pub fn saved_pages() -> List<Int> {
  [1, 2, 3, 4, 5, 6].filter(number => read_file("out/page-00{number}.svg") is not none)
}

pub fn leftover_warning(name: Str) -> Text {
  "castoff: {name} was kept, but isn't part of the new plan\n"
}

// --- Input, output and exit codes ---

test "the plan is printed, and hurried turns are also warnings" with scenarios {
  with_tool(() => {
    expected = CommandResult { stdout: study_plan, stderr: study_warnings }
    expect run_command("study") == expected
    expect run_command("-", input: study) == expected
  })
}

test "a part may have CR LF, nested tuplets and double dots" with scenarios {
  with_tool(() => {
    setup = "paper A5 landscape\r\nmeter 2/4\r\ntempo 4 = 60\r\n"
    write_file("trio.txt", setup + "3:2(4 3:2(8 8 8) 4) # nested\r\n4.. 16\r\n")
    expect run_command("trio.txt") == CommandResult { stdout: two_bars_plan }
  })
}

test "mistakes and missing files have their own exit codes" with scenarios {
  with_tool(() => {
    expect run_command("-", input: "meter 3/4\ntempo 4 = 60\n2 | 2. | 2 4.") == CommandResult {
      exit_code: 1,
      stderr: "castoff: line 3: bar 1: it adds up to 1/2, but its meter is 3/4\n"
        + "castoff: line 3: bar 3: it adds up to 7/8, but its meter is 3/4\n",
    }

    expect run_command("x")
      == CommandResult { exit_code: 2, stderr: "castoff: \"x\": no such file or folder\n" }
    expect run_command("").exit_code == 2
    expect run_command("--help").stdout.contains("usage")
  })
}

test "a plan that can't be printed is a failure" with scenarios {
  with_tool(() => {
    process = start_command("study")
    process.close_output()
    expect process.wait_for_exit(1m) == 3
  })
}

// --- Damaged input ---

const every_feature = """
  title T #2
  paper 120x99.5 # comment
  staff 6.5 mm
  margin 9
  clef 8
  spacing 2
  tightest 10%
  staves 2
  turn 2
  opening left
  meter 3/4
  tempo 4. = 60
  keep 2
  partial 1/8
  8 | 3:2(8 r8 5:4(32*5)) 4. r8 || R*12 | R |: R | [1 2. :|: [2 R :|
  """

test "a damaged part is cast off or refused" (position: u16, new_byte: u8?) {
  var input = copy every_feature.bytes
  index = Int(position) % input.size
  if new_byte is some(byte) { input[index] = byte } else { input.truncate(index) }
  _ = tasks.isolated(limits: tasks.Limits { cpu: :total(5s), memory: 1 << 28 }, () => {
    music = part.read_part(input.utf8_lossy()) catch _ { return 0 }
    pages = plan.cast_off(music) catch _ { return 0 }
    report.describe(music.sheet, pages).size + drawing.draw(music.sheet, pages, 0).size
  })
}
