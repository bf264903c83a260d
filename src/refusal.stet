// Why a change to a design can't be made.
pub table Refusal | message: Str {
  no_room         | "There's no room for that."
  locked          | "A locked opening would have to change. Unlock one first."
  outer_board     | "The outer boards stay against the alcove."
  carries_boards  | "Other boards end on this one. Remove them first."
  does_not_add_up | "The openings and boards don't add up to the outside size."
}
