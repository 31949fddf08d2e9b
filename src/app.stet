// What the technician is looking at. This module knows nothing about the terminal.
import ./street { Street }

pub type App { pub readonly street: Street, pub readonly selected: Size = 0 }

pub fn App.new(take layout: Street) -> App { App { street: layout } }

// Moves the selection along the street, and stops at its ends.
pub fn App.move_selection(edit self, step: Int) {
  @selected = (@selected + step).clamp(0, @street.junctions.size - 1)
}
