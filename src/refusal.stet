// Why a change to a design can't be made.
pub table Refusal | message: Str {
  no_room         | "There's no room for that."
  locked          | "A locked opening would have to change. Unlock one first."
  outer_board     | "The outer boards stay against the alcove."
  carries_boards  | "Other boards end on this one. Remove them first."
  nothing_beyond  | "There's no opening past that end."
  empty_opening   | "There's nothing in this opening."
  groove_too_deep | "A groove has to be shallower than the stock is thick."
  grooves_meet    | "Grooves from both faces would cut a board in two. Make them shallower."
  joints_clash    | "A board would be cut where another meets it from the other side."
  joints_differ   | "That would line up two joints that are made differently."
  no_board_width  | "The back would leave the boards no width."
  no_bearer       | "The plinth's bearers would have no length."
  nothing_to_undo | "There's nothing to undo."
  nothing_to_redo | "There's nothing to redo."
  wrong_joints    | "The joints aren't where the boards meet."
  too_large       | "The alcove would be over 100 m."
  does_not_add_up | "The openings and boards don't add up to the outside size."
}
