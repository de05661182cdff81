// The logbook on disk, which several games may share.
import io
import json { Json }
import ./logbook { Best, Logbook }
import ./plan { Burn, Plan }
import ./tours

// The puffs are narrower than an Int so that adding them up can't overflow, whatever the file has.
data SavedBurn { tick: Int, x: i32, y: i32 }

// The score is only there to show up damage to the burns.
data SavedBest { tour: Text, score: Int, burns: List<SavedBurn> }

data SavedLogbook { bests: List<SavedBest> }
SavedLogbook is Json { is_saved = true }

pub table Damage | message: LogLine {
  malformed      | "it's damaged, or isn't a logbook"
  unknown_tour   | "it has a tour that this game doesn't"
  repeated_tour  | "it has a tour twice"
  forbidden_plan | "it has a plan that the rules forbid"
  wrong_score    | "a plan in it has the wrong score"
}

fn encode(book: Logbook) -> List<u8> {
  bests = book.bests.map((tour, best) => {
    burns = best.plan.ticks().map(tick => {
      burn = best.plan.burn_at(tick)
      SavedBurn { tick, x: i32(burn.x), y: i32(burn.y) }
    })

    SavedBest { tour: tours.all[tour].title, score: best.score, burns }
  })

  concat([json.encode(SavedLogbook { bests }), "\n"])
}

fn decode(contents: [u8]) -> Logbook {
  saved = json.decode_saved<SavedLogbook>(contents) catch _ { fail Damage.malformed }
  var book = Logbook.new()
  for best in saved.bests {
    tour = tours.all.find_where(each => each.title == best.tour) else fail Damage.unknown_tour
    plan = decode_plan(best.burns)
    if not plan.is_allowed_on(tours.all[tour]) { fail Damage.forbidden_plan }
    if book.bests.has(tour) { fail Damage.repeated_tour }

    flown = Best.from_plan(tours.all[tour], plan)
    if flown.score != best.score { fail Damage.wrong_score }
    book.offer(tour, flown)
  }

  book
}

fn decode_plan(burns: [SavedBurn]) -> Plan {
  var plan = Plan.new()
  for saved in burns {
    burn = Burn { x: saved.x, y: saved.y }
    if burn == Burn {} or plan.burns.has(saved.tick) { fail Damage.forbidden_plan }
    plan.set(saved.tick, burn)
  }

  plan
}

// `own_folder` is the folder that it's in, if that's the game's to make.
pub data LogbookFile { path: Path, own_folder: Path? = none }

// A missing logbook is an empty one.
pub fn LogbookFile.load(self) -> Logbook {
  claim never uses files except [files.read]

  // A pipe or a device could be read forever.
  if io.stat(@path) is some(found) and found.kind is not :file | :folder {
    fail io.error(@path, :not_file)
  }

  contents = io.read(@path) catch io.Error { reason: :missing, .. } { return Logbook.new() }
  decode(contents)
}

// How long a save waits for another game's. The screen stands still meanwhile.
const longest_wait = 2s

// Saves a plan if it's a new best, and any of the game's `listed` bests that the file lacks or has
// a lower score for. On a tie, the file keeps its plan and `listed` keeps its own.
pub fn LogbookFile.save(self, edit listed: Logbook, tour: Size, plan: Plan) {
  claim listed.keeps_bests_of(old listed)

  // The game learns of other games' bests, even if the save then fails.
  stored = @load()
  listed.merge(stored)

  // With nothing to save, it doesn't matter whether the file can be written.
  flown = Best.from_plan(tours.all[tour], plan)
  if not stored.would_keep(tour, flown) and not stored.would_keep_any(listed) { return }

  if @own_folder is some(folder) { io.make_folders(folder) }
  io.update(@path, wait: longest_wait, contents => {
    // Another game may have saved since that look, so learn from the file again while holding it.
    var latest = if contents is some(saved) { decode(saved) } else { Logbook.new() }
    listed.merge(latest)

    // The file gets back the bests that it has lost, and then the new plan if that beats them.
    latest.merge(listed)
    latest.offer(tour, flown)
    encode(latest)
  })

  // The game lists its own plan only once that's on disk.
  listed.offer(tour, flown)
}
