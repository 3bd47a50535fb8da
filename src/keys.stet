// Keys that a terminal can send in more than one way.
import extra/term_ui as ui

// Under tmux, the keypad's Enter arrives as a line feed, which is Ctrl-J.
pub fn is_enter_pressed(help: Str) -> Bool {
  ui.is_pressed(:enter, help: help) or ui.is_pressed(:char('j'), mods: :ctrl)
}
