// Only the built program is held to the limits in package.stet, which decide what links it follows.
// So this tries it with each way of keeping a default logbook, in each default place.
import exec
import file_details
import io
import system
import ./game

type Layout =
  | empty_home
  | plain_file
  | linked_file
  | relative_link
  | link_to_link
  | link_to_missing_file
  | linked_folder
  | linked_data_folder

const empty_logbook = `{"bests":[]}`

// `data` is the folder that `comets` belongs in. Returns where the logbook's bytes should end up.
fn set_up(layout: Layout, home: Path, data: Path) -> Path {
  usual: Path = "{data}/comets/logbook.json"
  if layout is :empty_home { return usual }

  linked: Path = "{home}/dot/c.json"
  io.make_folders("{home}/dot")
  io.make_folders("{data}/comets")
  io.save(linked, empty_logbook)
  match layout {
    :empty_home | :plain_file => {
      io.save(usual, empty_logbook)
      return usual
    }
    :linked_file => file_details.make_symlink(linked, usual)
    :relative_link => file_details.make_symlink("../../../dot/c.json", usual)
    :link_to_link => {
      file_details.make_symlink(linked, "{home}/between")
      file_details.make_symlink("{home}/between", usual)
    }
    :link_to_missing_file => {
      io.remove(linked)
      file_details.make_symlink(linked, usual)
    }
    :linked_folder => {
      io.remove("{data}/comets")
      file_details.make_symlink("{home}/dot", "{data}/comets")
      return "{home}/dot/logbook.json"
    }
    :linked_data_folder => {
      io.remove_tree(data)
      file_details.make_symlink("{home}/dot", data)
      return "{home}/dot/comets/logbook.json"
    }
  }

  linked
}

fn variable(name: system.Setting, value: Path) -> exec.EnvVar {
  exec.EnvVar { name, value: system.any_setting(value.display()) }
}

fn try_layout(layout: Layout, uses_xdg: Bool, is_named: Bool) {
  Log.line("{layout}, with XDG_DATA_HOME: {uses_xdg}, with --logbook: {is_named}")
  io.with_temp_folder(home => {
    data: Path = if uses_xdg { "{home}/my/data" } else { "{home}/.local/share" }
    xdg = if uses_xdg { variable("XDG_DATA_HOME", data) } else { exec.unset("XDG_DATA_HOME") }
    settings: List<exec.EnvVar> = [variable("HOME", home), xdg]
    usual: Path = "{data}/comets/logbook.json"
    named: Path? = if is_named { usual } else { none }
    stored = set_up(layout, home, data)

    game.play(named, [("\r" + "w".repeat(14) + "e", "Final score 950")], settings)
    if not io.read_text(stored).contains(`"score":950`) { panic("the best wasn't saved there") }
    if not io.is_same_file(usual, stored) { panic("a link was replaced") }
    game.play(named, [("", "best 950")], settings)
  })
}

fn main() {
  for layout in Layout.all {
    for uses_xdg in [false, true] {
      try_layout(layout, uses_xdg, is_named: false)

      // Only the default logbook's folder is made.
      if layout is not :empty_home | :linked_data_folder {
        try_layout(layout, uses_xdg, is_named: true)
      }
    }
  }
}
