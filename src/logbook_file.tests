import sim
import system { FakeDisk, FakeLog }
import tasks
import ./samples { Outing, opening }

with Fs, Disk, FileInfo, FileControl = FakeDisk.new(), Log = FakeLog.new()

fn file() -> LogbookFile { LogbookFile { path: "book" } }

// Finishes a tour in a game that knows of no bests, and returns those that it knows afterward.
fn finish(tour: Size, plan: Plan) -> Logbook {
  var listed = Logbook.new()
  file().save(edit listed, tour, plan)
  listed
}

// On First Skim, 8 puffs win bronze, 14 score 950, and 28 score nothing.
fn braking(puffs: Int) -> Plan { opening("First Skim", 0, -puffs).plan }

const entry = `{"tour":"First Skim","score":950,"burns":[{"tick":0,"x":0,"y":-14}]}`

fn holding(entries: Str) -> Text { `{"bests":[` + entries + "]}\n" }

fn with_burn(burn: Str) -> Text { holding(entry.replace("}]", "},{burn}]")) }

test "a missing logbook is empty, and stays missing until there's something to save" {
  expect file().load().bests.is_empty() and not Fs.files.has("book")
  expect finish(0, braking(14)).bests[0].score == 950
  expect io.read_text("book") == holding(entry)
}

test "any flight's plan reads back, with the score that it won" (outing: Outing) {
  flown = outing.fly(_ => {})
  tour = tours.all.find(flown.tour) else panic("it's a real tour")
  _ = finish(tour, flown.plan)
  expect file().load().bests[tour] == Best { plan: flown.plan, score: flown.score() }
}

test "a bad logbook is refused, and never saved over" {
  cases: List<(Text, Damage)> = [
    ("comet", :malformed),
    ("", :malformed),
    (`{}`, :malformed),
    (`{"bests":[],"more":1}`, :malformed),
    (holding(entry + `],"bests":[`), :malformed),
    (holding(entry) + "x", :malformed),
    (with_burn(`{"tick":9,"x":-9223372036854775808,"y":0}`), :malformed),
    (holding(entry.replace("First", "Last")), :unknown_tour),
    (holding("{entry},{entry}"), :repeated_tour),
    (with_burn(`{"tick":9,"x":9,"y":-8}`), :forbidden_plan),
    (with_burn(`{"tick":9,"x":-2147483648,"y":2147483647}`), :forbidden_plan),
    (with_burn(`{"tick":9,"x":0,"y":0}`), :forbidden_plan),
    (with_burn(`{"tick":0,"x":1,"y":0}`), :forbidden_plan),
    (with_burn(`{"tick":-1,"x":1,"y":0}`), :forbidden_plan),
    (with_burn(`{"tick":3240,"x":1,"y":0}`), :forbidden_plan),
    (holding(entry.replace("950", "1380")), :wrong_score),
    (holding(entry.replace("-14", "-18")), :wrong_score),
  ]

  for (contents, damage) in cases {
    io.save("book", contents)
    expect decode(contents) fails damage
    expect file().load() fails Damage(_)
    expect finish(1, Plan.new()) fails Damage(_)
    expect io.read_text("book") == contents
  }
}

test "a device isn't a logbook" {
  expect LogbookFile { path: "/dev/null" }.load() fails io.Error { reason: :not_file, .. }
}

test "a plan may use every puff, and the last tick" {
  io.save("book", with_burn(`{"tick":3239,"x":16,"y":0}`))
  expect file().load().bests[0].plan.puffs() == 30
}

test "a logbook that's cut short anywhere is refused" {
  whole = holding(entry)
  for size in 0..whole.trim().size { expect decode(whole.bytes[..size]) fails Damage.malformed }
}

test "a full disk fails a save, but only if there's something to save" {
  io.save("book", holding(entry))
  Fs.free_bytes = 0
  expect finish(0, braking(8)).bests[0].score == 950
  expect finish(1, Plan.new()) fails io.Error { reason: :full, .. }
  expect io.read_text("book") == holding(entry)
}

test "games that save at the same time lose no best, whatever fails" {
  set_time_limit(120s)
  finishes: List<(Size, Plan)> = [(0, braking(14)), (0, braking(28)), (1, Plan.new())]
  scores = simulate(() => tasks.map(finishes, ((tour, plan)) => {
    book = finish(tour, plan) catch _ { return none }
    some(book.bests[tour].score)
  }))

  book = file().load()
  for at, reported in scores {
    if reported is some(score) { expect book.bests[finishes[at].0].score >= score }
  }
}

test "games that put back lost bests at the same time lose none, whatever fails" {
  set_time_limit(120s)
  var books = List<Logbook>()
  for (tour, plan) in [(0, braking(14)), (0, braking(28)), (1, Plan.new())] {
    books.push(finish(tour, plan))
    io.remove("book")
  }

  outcomes = simulate(() => tasks.map(books, book => {
    var listed = book
    file().save(edit listed, 0, braking(29)) catch _ { return false }
    true
  }))

  saved = file().load()
  for at, is_saved in outcomes {
    if not is_saved { continue }
    for tour, best in books[at].bests { expect saved.bests[tour].score >= best.score }
  }
}

test "a power cut at any point in a save leaves the old best or the new one" {
  (older, newer) = (braking(28), braking(14))
  _ = finish(0, older)
  Disk.power_loss_after = each(0..12)
  saved = some(finish(0, newer)) catch _ { none }
  Disk.restart(each(0..6))

  plan = file().load().bests[0].plan
  expect plan == newer or (plan == older and saved is none)
}
