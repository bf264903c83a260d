// A design together with what's worked out from it.
import ./boards { Parts }
import ./design { Design }
import ./geometry { Axis }
import ./sag { Estimate }
import ./weakness { Weakness, find_weaknesses, weakest_by_board }

pub type Plan {
  pub readonly design: Design,
  pub readonly parts: Parts,
  pub readonly sags: List<Estimate>,
  // Every weak groove, and the weakest in each board that has any.
  pub readonly weaknesses: List<Weakness>,
  pub readonly weak_boards: List<Weakness>,
}

pub fn Plan.new(take design: Design) -> Plan {
  parts = Parts(design)
  sags = sag.estimates(design, parts.boards)
  weaknesses = find_weaknesses(parts.fixings, design.layout.thickness, design.stock.groove_depth)
  weak_boards = weakest_by_board(weaknesses)
  Plan { design, parts, sags, weaknesses, weak_boards }
}

// The board to the left of an opening (x) or under it (y), at its bottom left corner.
pub fn Plan.board_before(self, opening: Size, axis: Axis) -> Size {
  edge = @design.layout.edge(@design.layout.openings[opening], axis.other(), :low)
  @parts.boards.find_where(board => board.lies_against(edge))
    else panic("an opening has a board on every side")
}
