// Saves an edition's dummies in a folder, with their plan.
import io
import ./edition { Edition }
import ./overview
import ./pen
import ./plan { Plan }
import ./plan_file
import ./sheet { Scale }

// Returns the saved plan's bytes. If its revision will replace it, the folder is locked first, so
// that no other run can save a plan in between.
pub fn read_plan(kept_folder: Path, out_folder: Path) -> (List<u8>, io.Lock?) {
  // If the output folder can't be looked at, saving will say so.
  is_in_place = io.is_same_file(kept_folder, out_folder) catch _ { false }
  lock = if is_in_place { io.lock("{out_folder}/") } else { none }
  (io.read("{kept_folder}/{plan_file.name}"), lock)
}

// Dummies can always be made again, so only the plan is synced.
pub fn save_dummies(folder: Path, tonight: Edition, plan: Plan, scale: Scale, take lock: io.Lock?) {
  io.make_folders(folder, durable: false)

  // Two runs take turns, so that the folder doesn't end up with pages of both.
  _lock = lock else io.lock("{folder}/")
  for number in 1..=tonight.pages.size {
    svg = sheet.page_sheet(tonight, plan, number, scale)
    io.save("{folder}/{page_file(number)}", svg, durable: false)
  }

  io.save("{folder}/overview.svg", overview.overview_sheet(tonight, plan, scale), durable: false)
  remove_pages_after(folder, tonight.pages.size)

  // This comes last, so that the old plan stays if any dummy can't be saved.
  io.save("{folder}/{plan_file.name}", plan_file.encode(tonight, plan))
}

fn page_file(number: Int) -> Text { "page-{number.zero_pad(2)}.svg" }

fn page_number(file: Str) -> Int? {
  number = try (try (try file.strip_prefix("page-")).strip_suffix(".svg")).to_int()
  if page_file(number) == file { number } else { none }
}

// The last pages of a longer edition would pass for tonight's. Only this program's own are removed.
fn remove_pages_after(folder: Path, last_page: Int) {
  for entry in io.list(folder) {
    number = page_number(entry.name) else continue
    file: Path = "{folder}/{entry.name}"
    if number > last_page and entry.stat.kind == :file and pen.is_document(io.read(file)) {
      io.remove(file, durable: false)
    }
  }
}
