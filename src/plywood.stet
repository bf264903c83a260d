// The sheets of plywood that the parts are cut from.
import ./geometry { Mm }

const sheet_length: Mm = 2440
const sheet_width: Mm = 1220

pub fn fits_sheet(length: Mm, width: Mm) -> Bool {
  claim result == ((length <= 2440 and width <= 1220) or (length <= 1220 and width <= 2440))

  max(length, width) <= sheet_length and min(length, width) <= sheet_width
}
