// Two games share a logbook that others meddle with, beside a plain model of who has which best.
import system { FakeDisk, FakeLog }
import ./logbook { Best }
import ./samples { opening }

with Fs, Disk, FileInfo, FileControl = FakeDisk.new(), Log = FakeLog.new()

// On First Skim the first two tie, since both crash before any ring.
table Attempt | tour: Size | puffs: Int {
  crash       | 0          | 28
  other_crash | 0          | 29
  bronze      | 0          | 8
  silver      | 0          | 14
  elsewhere   | 1          | 0
}

fn Attempt.flown(self) -> Flight {
  var flight = opening(tours.all[@tour].title, 0, -@puffs)
  flight.coast_to_end()
  flight
}

type Mishap = nothing | deleted | replaced(Attempt) | damaged | full_disk

// Something happens to the logbook, and then one of the games finishes a tour.
type Turn { mishap: Mishap, game: Int where 0 <= it <= 1, attempt: Attempt }

type Bests = Map<Size, Best>

fn Attempt.alone(self) -> Bests {
  flight = @flown()
  Map.of_pairs([(@tour, Best { plan: flight.plan, score: flight.score() })])
}

// Returns each tour's highest score in any of these. On a tie, the earliest has it.
fn highest(books: [Bests]) -> Bests {
  var bests = Bests()
  for tour in 0..tours.all.size {
    rivals = books.filter_map(book => book.get(tour))
    winner = rivals.first_where(one => rivals.all(other => other.score <= one.score)) else continue
    bests[tour] = winner
  }

  bests
}

// Finishes a tour, and returns whether the save worked.
fn App.fly(edit self, attempt: Attempt) -> Bool {
  @chosen = attempt.tour
  @stage = :playing(Play.new(attempt.flown()))
  @finish()
  @stage is :ended(results) and results.save_failure is none
}

fn open_app() -> App { App.open(LogbookFile { path: "book" }) }

test "whatever happens to the logbook, each game keeps and saves the bests that it has seen" (
  turns: List<Turn>,
) {
  set_time_limit(120s)
  var games = [open_app(), open_app()], listed = [Bests(), Bests()]

  // This is none while the logbook is damaged.
  var on_disk: Bests? = Bests()
  for turn in turns.first_items(8) {
    Fs.free_bytes = 1_000_000
    match turn.mishap {
      :nothing => {}
      :deleted => {
        io.remove("book")
        on_disk = Bests()
      }
      :replaced(attempt) => {
        io.remove("book")
        var stranger = open_app()
        expect stranger.fly(attempt)
        on_disk = attempt.alone()
      }
      :damaged => {
        io.save("book", "comet")
        on_disk = none
      }
      :full_disk => Fs.free_bytes = 0
    }

    is_saved = games[turn.game].fly(turn.attempt)
    if on_disk is some(found) {
      edit own = listed[turn.game]
      wanted = highest([found, own, turn.attempt.alone()])
      expect is_saved == (wanted == found or turn.mishap is not :full_disk)

      stored = if is_saved { wanted } else { found }
      expect open_app().logbook.bests == stored
      own = highest([own, stored])
      on_disk = stored
    } else {
      expect not is_saved and io.read_text("book") == "comet"
    }

    expect games[turn.game].logbook.bests == listed[turn.game]
  }
}
