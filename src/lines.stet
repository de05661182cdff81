// Rows of text in the game's few styles, for the screens to share.
import extra/term_ui as ui
import extra/tui { Run }
import ./palette { Tint }
import ./plan { Burn, Plan }
import ./space
import ./tour { Targets }

pub fn plain(text: Str) -> Run { Run { text, style: palette.style(palette.ice, 0.85) } }

pub fn faint(text: Str) -> Run { Run { text, style: palette.style(palette.ice, 0.55) } }

pub fn bright(text: Str, tint: Tint = palette.ice) -> Run {
  Run { text, style: palette.style(tint, bold: true) }
}

pub fn show(take runs: List<Run>, align: ui.Align = :left) {
  ui.styled_text(runs, wraps: false, align: align)
}

// Shows one row, with some text at each end.
pub fn show_both(take left: List<Run>, take right: List<Run>) {
  ui.row(() => {
    show(left)
    ui.styled_text(right, wraps: false, align: :right, width: :fill)
  })
}

// A list's selected item is in reverse video, where several colors would look like a patchwork.
pub fn show_item(take runs: List<Run>, is_selected: Bool) {
  show(if is_selected { runs.map(run => bright(run.text)) } else { runs })
}

// Lists keys beside what they do.
pub fn key_help(keys: [(Str, Str)]) { show(key_runs(keys)) }

pub fn key_runs(keys: [(Str, Str)]) -> List<Run> {
  var runs = List<Run>()
  for (key, action) in keys {
    if not runs.is_empty() { runs.push(faint("  ")) }
    runs += [plain(key), faint(" {action}")]
  }

  runs
}

// Shows the medal that a score has won, and the score for the next one.
pub fn standing(targets: Targets, score: Int) -> List<Run> {
  var runs = List<Run>()
  if targets.won(score) is some(medal) {
    runs.push(bright("★ {medal.name}  ", palette.medal(medal)))
  }

  if targets.next(score) is some(medal) {
    runs.push(faint("{medal.name} at {targets.score_for(medal)}"))
  }

  runs
}

// Gives a moment in days, rounded down to a tenth. Many moments look alike, so it's only for the
// running clock.
pub fn rough_day_text(tick: Int) -> Text {
  tenths = tick * 10 / space.ticks_per_day
  "{tenths / 10}.{tenths % 10}"
}

// Gives a moment in days, so that it looks like no other. One that's between two tenths is rounded
// down to a thousandth.
pub fn day_text(tick: Int) -> Text {
  if tick * 10 % space.ticks_per_day == 0 { return rough_day_text(tick) }
  thousandths = tick * 1000 / space.ticks_per_day
  "{thousandths / 1000}.{(thousandths % 1000).zero_pad(3)}"
}

// Gives a burn as in "→7 ↑5". One of no puffs gives an empty text.
pub fn burn_text(burn: Burn) -> Text {
  var arrows = List<Text>()
  if burn.x != 0 {
    arrows.push(if burn.x < 0 { "←{-burn.x}" } else { "→{burn.x}" })
  }

  if burn.y != 0 {
    arrows.push(if burn.y < 0 { "↑{-burn.y}" } else { "↓{burn.y}" })
  }

  arrows.join(" ")
}

pub fn dated_burn(plan: Plan, tick: Int) -> Text {
  "{burn_text(plan.burn_at(tick))} on day {day_text(tick)}"
}
