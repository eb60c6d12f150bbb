// The level that's open.
import ./rules/levels { levels }

pub var level_number = 0
pub live level = levels[@level_number]

pub fn open_level(number: Int) { @level_number = number }
