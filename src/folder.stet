// Saves the pages, so that a folder never mixes two plans unnoticed, or loses someone else's file.
import io
import xxh
import ./drawing
import ./plan { Page }
import ./sheet { Sheet }

// Her file has a name that the plan needs. It was found before any page was removed.
pub data InTheWay { name: Text }

// She saved a file under such a name during the run, which had saved this many pages.
pub data Interrupted { name: Text, saved: Size }

// A file that was moved aside can't have its name back, because she has saved another under it.
pub data LeftAside { name: Text, aside: Text }

// An earlier page has this after its name while it's checked for the last time.
const aside_suffix = ".castoff-old"

fn file_name(page: Page) -> Text { "page-{page.number.zero_pad(3)}.svg" }

fn is_page_name(name: Str) -> Bool {
  number = name.strip_prefix("page-")?.strip_suffix(".svg") else return false
  not number.is_empty() and number.bytes.all(byte => byte.is_digit())
}

// A page's last line, which no longer matches if the file is changed or copied to another name.
fn seal(name: Str, svg: [u8]) -> Text {
  "<!-- castoff {xxh.xxh64(svg, seed: xxh.xxh64(name)).hex(16)} -->\n"
}

fn is_own_page(name: Str, contents: [u8]) -> Bool {
  svg_size = Size.of(contents.size - seal(name, []).size) else return false
  contents.ends_with(seal(name, contents[..svg_size]))
}

// A page that another program has open for writing may be about to change. Not every system can
// tell, and README.md gives that as a limit.
fn is_untouched(name: Str, file: Path) -> Bool {
  io.is_open_for_writing(file) != true and is_own_page(name, io.read(file))
}

fn put_back(folder: Path, name: Str) {
  aside = "{name}{aside_suffix}"
  io.rename_new("{folder}/{aside}", "{folder}/{name}") catch io.Error { reason: :exists, .. } {
    fail LeftAside { name, aside }
  }
}

// Returns false, and keeps the file, if she has changed it. A check and a removal can't be one
// step, so it's first moved to where her saves won't reach it.
fn remove_if_untouched(folder: Path, name: Str) -> Bool {
  aside: Path = "{folder}/{name}{aside_suffix}"
  io.rename_new("{folder}/{name}", aside, durable: false) catch io.Error { reason: :missing, .. } {
    return true
  }

  is_own = is_untouched(name, aside) catch e {
    put_back(folder, name)
    fail e
  }

  if is_own { io.remove(aside) } else { put_back(folder, name) }
  is_own
}

// Returns the leftovers in order: her own files that are named like pages, but aren't in this plan.
pub fn save_pages(folder: Path, sheet: Sheet, pages: [Page]) -> List<Text> {
  claim before io.remove(_, _) { io.save_new never called }
  claim if fails InTheWay { .. } { io.remove never called and io.save_new never called }
  claim if succeeds { io.save_new.calls.size == pages.size }

  // She may save under a page's name at any time, so what has one is never replaced or removed.
  claim never uses files except [
    files.read,
    io.make_folders,
    io.lock,
    io.save_new,
    io.rename_new,
    io.remove,
  ]

  claim before io.remove(removed, _) {
    io.rename_new(to: removed) returned _ and last is_untouched(file: removed) returned true
  }

  io.make_folders(folder)
  _lock = io.lock("{folder}/")

  // A run that was killed may have left a page aside, and it could be hers.
  for aside in io.list_names(folder) {
    if aside.strip_suffix(aside_suffix) is some(name) and is_page_name(name) {
      put_back(folder, name)
    }
  }

  names = Set.of(pages.map(page => file_name(page)))
  var earlier_pages = List<Text>()
  for name in io.list_names(folder) {
    if not is_page_name(name) { continue }
    if is_untouched(name, "{folder}/{name}") {
      earlier_pages.push(name)
    } else if names.has(name) {
      fail InTheWay { name }
    }
  }

  // These go first, so that a run that's cut short leaves pages missing, but no bar on two pages.
  for name in earlier_pages {
    if not remove_if_untouched(folder, name) and names.has(name) {
      fail Interrupted { name, saved: 0 }
    }
  }

  for index, page in pages {
    name = file_name(page)
    svg = drawing.draw(sheet, pages, index)
    io.save_new("{folder}/{name}", svg + seal(name, svg)) catch io.Error { reason: :exists, .. } {
      fail Interrupted { name, saved: index }
    }
  }

  io.list_names(folder).filter(name => is_page_name(name) and not names.has(name))
}
