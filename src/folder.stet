// Saves the pages, so that a folder never mixes two plans or loses someone else's file.
import io
import ./drawing
import ./plan { Page }
import ./sheet { Sheet }

pub data InTheWay { name: Text }

fn file_name(page: Page) -> Text { "page-{page.number.zero_pad(3)}.svg" }

fn is_page_name(name: Str) -> Bool {
  name.strip_prefix("page-")?.strip_suffix(".svg")?.parse_digits(10) is not none
}

pub fn save_pages(folder: Path, sheet: Sheet, pages: [Page]) {
  claim before io.remove(_, _) { io.save never called }
  claim if fails InTheWay { .. } { io.remove never called and io.save never called }
  claim if succeeds { io.save.calls.size == pages.size }

  io.make_folders(folder)
  _lock = io.lock("{folder}/")
  names = Set.of(pages.map(page => file_name(page)))
  var earlier_pages = List<Text>()
  for name in io.list_names(folder) {
    if not is_page_name(name) { continue }
    if drawing.is_own_page(io.read("{folder}/{name}")) {
      earlier_pages.push(name)
    } else if names.has(name) {
      fail InTheWay { name }
    }
  }

  // These go first, so that a run that's cut short leaves pages missing, but no bar on two pages.
  for name in earlier_pages { io.remove("{folder}/{name}") }
  for index, page in pages {
    io.save("{folder}/{file_name(page)}", drawing.draw(sheet, pages, index))
  }
}
