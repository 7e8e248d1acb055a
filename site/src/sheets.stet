// Which dialog is open over the game.
pub type Sheet = levels | help | maker

pub var current: Sheet? = none

pub fn open(sheet: Sheet) { @current = sheet }

pub fn close() { @current = none }
