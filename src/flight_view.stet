// The screen of a flight in progress, and its keys.
import extra/term_ui as ui
import extra/tui { Key, Run }
import ./body { Mass }
import ./chart
import ./flight { Direction, Flight }
import ./lines { bright, faint, plain }
import ./palette
import ./play { Play }

const gauge_width = 20

const jet_keys: [(Key, Direction); 8] = [
  (:left, :left),
  (:right, :right),
  (:up, :up),
  (:down, :down),
  (:char('a'), :left),
  (:char('d'), :right),
  (:char('w'), :up),
  (:char('s'), :down),
]

pub fn show(edit current: Play) {
  draw(current)
  handle_keys(edit current)
  if not current.is_paused and ui.every("beat", play.beat) { current.run_beat() }
}

fn draw(current: Play) {
  lines.show(heading(current))
  notice = ask_for_puffs(current.excess_puffs)
  ui.canvas((edit frame) => {
    chart.draw_flight(edit frame, current.flight, current.forecast, current.is_close_up, notice)
  })

  lines.show(leader_line(current.flight))
  lines.show(followers_line(current.flight))
  lines.show(forecast_line(current.flight, current.forecast))
  lines.show_both(
    next_burn_line(current.flight),
    lines.key_runs([
      (", .", "±0.1 day"),
      ("< >", "±1 day"),
      ("[ ]", "to burn"),
      ("x", "drop rest"),
    ]),
  )
  lines.key_help([
    ("←↑↓→", "jets"),
    ("space", if current.is_paused { "go" } else { "pause" }),
    ("f", "fast"),
    ("z", "zoom"),
    ("e", "end"),
    ("r", "day 0"),
    ("u", "undrop"),
    ("m", "menu"),
    ("q", "quit"),
  ])
}

fn handle_keys(edit current: Play) {
  // `u`'s message lasts until the next key, even one that does nothing else.
  ui.intercept_keys(event => {
    if event is :key(_, _) { current.forget_refusal() }
    false
  })

  for (key, direction) in jet_keys {
    if ui.is_pressed(key) { current.add_puff(direction) }
  }

  if ui.is_pressed(:char('x')) { current.drop_burns() }
  if ui.is_pressed(:char('u')) { current.put_back_burns() }
  if ui.is_pressed(:char(' ')) { current.is_paused = not current.is_paused }
  if ui.is_pressed(:char('f')) { current.is_fast = not current.is_fast }
  if ui.is_pressed(:char('z')) { current.is_close_up = not current.is_close_up }
}

fn ask_for_puffs(count: Size) -> Run? {
  if count == 0 { return none }
  puffs = count.with_noun("puff", "puffs")
  bright("To undrop, take back {puffs} with the opposite keys ", palette.danger)
}

fn heading(current: Play) -> List<Run> {
  shown = current.flight
  day = if current.is_paused {
    lines.day_text(shown.tick)
  } else {
    lines.rough_day_text(shown.tick)
  }

  burn = lines.burn_text(shown.burn())
  [
    bright(shown.tour.title),
    faint("   Day "),
    plain("{day}/{shown.tour.days}"),
    faint("   Score "),
    bright("{shown.score()}", palette.ring),
    faint("   Jets "),
    plain("{shown.puffs_left()}"),
    bright(if burn.is_empty() { "" } else { " {burn}" }),
    bright(if current.is_paused { "   PAUSED" } else { "" }),
    bright(if current.is_fast { "   FAST" } else { "" }),
  ]
}

fn leader_line(shown: Flight) -> List<Run> {
  leader = shown.bodies[shown.leader() else return []]
  tide = leader.tide(shown.tour.planets)
  runs: List<Run> = [
    faint("Leader  "),
    bright(leader.name().pad_end(5)),
    faint(" mass "),
    plain("{leader.mass}".pad_end(2)),
    faint("  tide "),
    plain("{tide}".pad_start(3) + " "),
  ]
  strength = body.strength(leader.mass) else return runs + [plain(" solid: too small to split")]
  runs + gauge(tide, strength) + [faint(" strength "), plain("{strength}")]
}

// Nothing flies with more tide than strength, so this can't overflow its width.
fn gauge(tide: Int, strength: Int) -> List<Run> {
  filled = tide * gauge_width / strength
  tint = palette.ring.mix(palette.danger, F64(tide) / F64(strength))
  [bright("━".repeat(filled), tint), faint("┄".repeat(gauge_width - filled) + "┫")]
}

// Bodies of one mass have one strength, so each mass is shown once, with the worst tide on any.
fn followers_line(shown: Flight) -> List<Run> {
  leader = shown.leader() else return []
  var groups = Map<Mass, (Int, Int)>()
  for follower in shown.bodies[leader + 1..] {
    if not follower.is_flying() { continue }
    edit group = groups.get_or_insert(follower.mass, (0, 0))
    group = (group.0 + 1, max(group.1, follower.tide(shown.tour.planets)))
  }

  if groups.is_empty() { return [faint("Behind  nothing")] }
  var runs: List<Run> = [faint("Behind")]
  for mass in groups.keys().sorted().reversed() {
    (count, tide) = groups[mass]
    strain = if body.strength(mass) is some(strength) { "{tide}/{strength}" } else { "solid" }
    runs += [plain("  {count}×"), faint(" mass {mass} "), plain(strain)]
  }

  runs
}

fn forecast_line(shown: Flight, forecast: Flight) -> List<Run> {
  crashes = forecast.crash_count() - shown.crash_count()
  horizon = if forecast.is_over() { "by the end" } else { "in {play.forecast_days} days" }
  [
    faint("Ahead   "),
    plain(forecast.flying_count().with_noun("piece", "pieces")),
    faint(" flying and "),
    bright("+{forecast.score() - shown.score()}", palette.ring),
    faint(" points {horizon}"),
    bright(if crashes > 0 { "   {crashes} will crash" } else { "" }, palette.danger),
  ]
}

// The present burn is in the heading, so this has the one after it.
fn next_burn_line(shown: Flight) -> List<Run> {
  tick = shown.plan.tick_after(shown.tick) else return [faint("Next    no burn")]
  [faint("Next  "), bright("◆ ", palette.jets), plain(lines.dated_burn(shown.plan, tick))]
}
