// Saves the pages, so that a folder never mixes two plans unnoticed, or loses someone else's file.
import io
import xxh
import ./drawing
import ./plan { Page }
import ./sheet { Sheet }

pub data InTheWay { name: Text }

fn file_name(page: Page) -> Text { "page-{page.number.zero_pad(3)}.svg" }

fn is_page_name(name: Str) -> Bool {
  number = name.strip_prefix("page-")?.strip_suffix(".svg") else return false
  not number.is_empty() and number.bytes.all(byte => byte.is_digit())
}

// A page's last line, which no longer matches if the file is changed or copied to another name.
fn seal(name: Str, svg: [u8]) -> Text {
  "<!-- castoff {xxh.xxh64(svg, seed: xxh.xxh64(name)).hex(16)} -->\n"
}

fn is_own_page(name: Str, contents: [u8]) -> Bool {
  svg_size = Size.of(contents.size - seal(name, []).size) else return false
  contents.ends_with(seal(name, contents[..svg_size]))
}

// Returns the leftovers in order: her own files that are named like pages, but aren't in this plan.
pub fn save_pages(folder: Path, sheet: Sheet, pages: [Page]) -> List<Text> {
  claim before io.remove(_, _) { io.save never called }
  claim if fails InTheWay { .. } { io.remove never called and io.save never called }
  claim if succeeds { io.save.calls.size == pages.size }

  // She may save under a page's name at any time, so what has one is never replaced or removed.
  claim never uses files except [
    files.read, io.make_folders, io.lock, io.save_new, io.rename_new, io.remove,
  ]

  claim before io.remove(removed, _) { io.rename_new(to: removed) returned _ }

  io.make_folders(folder)
  _lock = io.lock("{folder}/")
  names = Set.of(pages.map(page => file_name(page)))
  var earlier_pages = List<Text>(), leftovers = List<Text>()
  for name in io.list_names(folder) {
    if not is_page_name(name) { continue }
    if is_own_page(name, io.read("{folder}/{name}")) {
      earlier_pages.push(name)
    } else if names.has(name) {
      fail InTheWay { name }
    } else {
      leftovers.push(name)
    }
  }

  // These go first, so that a run that's cut short leaves pages missing, but no bar on two pages.
  for name in earlier_pages { io.remove("{folder}/{name}") }
  for index, page in pages {
    name = file_name(page)
    svg = drawing.draw(sheet, pages, index)
    io.save("{folder}/{name}", svg + seal(name, svg))
  }

  leftovers
}
