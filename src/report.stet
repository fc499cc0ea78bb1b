// The plan in words: which bars go on each line, and how each turn works out.
import ./part { name_bars }
import ./plan { Jump, Page }
import ./sheet { Sheet }
import ./spacing { Line }
import ./turns { Turn, seconds }

pub fn turn_note(turn: Turn, sheet: Sheet) -> Text {
  rest = seconds(turn.available)
  match turn.verdict {
    :in_time => "Turn: {rest} of rest"
    :at_once => "V.S. Turn at once: {rest} of rest, counting the next page"
    :hurried => "HURRIED TURN: {rest} available, {seconds(sheet.turn_time)} needed"
  }
}

pub fn jump_heading(jump: Jump) -> Text {
  "After bar {jump.after_bar}, {if jump.is_back { "back" } else { "on" }} to page {jump.to_page}."
}

pub fn jump_note(jump: Jump, sheet: Sheet) -> Text {
  "{jump_heading(jump)} {turn_note(jump.turn, sheet)}"
}

// Returns a line for each turn that's hurried.
pub fn warnings(sheet: Sheet, pages: [Page]) -> List<Text> {
  var lines = List<Text>()
  for page in pages {
    for jump in page.jumps {
      if jump.turn.verdict is :hurried {
        lines.push("page {page.number}: {jump_note(jump, sheet)}")
      }
    }

    if page.turn is some(turn) and turn.verdict is :hurried {
      lines.push("page {page.number}, after bar {page.last_bar_number()}: {turn_note(turn, sheet)}")
    }
  }

  lines
}

fn bar_numbers(lines: [Line]) -> Text {
  name_bars(lines[0].bars[0].bar.number, lines[lines.size - 1].last_bar_number())
}

pub fn describe(sheet: Sheet, pages: [Page]) -> Text {
  var text = ""
  for page in pages {
    text.add("Page {page.number}: {bar_numbers(page.lines)}\n")
    for index, line in page.lines {
      text.add("  line {"{index + 1}".pad_start(2)}: {bar_numbers([line])}\n")
    }

    for jump in page.jumps { text.add("  {jump_note(jump, sheet)}\n") }
    if page.turn is some(turn) { text.add("  {turn_note(turn, sheet)}\n") }
  }

  page_count = pages.size.with_noun("page", "pages")
  notes = pages.count(page => page.turn is not none) + pages.sum(page => page.jumps.size)
  turn_count = notes.with_noun("turn", "turns")
  text + "{page_count}, {turn_count}, {warnings(sheet, pages).size} hurried\n"
}
