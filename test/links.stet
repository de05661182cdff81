// Only the built program is held to the limits in package.stet, which decide what links it follows.
import exec
import file_details
import io
import system
import ./game

fn variable(name: system.Setting, value: Path) -> exec.EnvVar {
  exec.EnvVar { name, value: system.any_setting(value.display()) }
}

fn main() {
  io.with_temp_folder(home => {
    (link, target): (Path, Path) = ("{home}/.local/share/comets/logbook.json", "{home}/dot/c.json")
    io.make_folders("{home}/.local/share/comets")
    io.make_folders("{home}/dot")
    io.save(target, `{"bests":[]}`)
    file_details.make_symlink(target, link)

    settings = [variable("HOME", home), exec.unset("XDG_DATA_HOME")]
    game.play(none, [("\r" + "w".repeat(14) + "e", "Final score 950"), ("m", "best 950")], settings)
    if file_details.link_target(link) != target.display().bytes { panic("the link has changed") }
    if not io.read_text(target).contains(`"score":950`) { panic("the best wasn't saved") }
  })
}
