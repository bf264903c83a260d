// Keeps the selection on the same wood through a change.
import ./boards { Board }
import ./geometry { Point, Side }
import ./layout { Layout }
import ./movement { find_moves }
import ./plan { Plan }
import ./selection { Target, centre, nearest }

// What a target has become. Boards and joints may have any new name or place. In place of a board
// that's removed, or an opening that's divided, it's the nearest.
pub fn follow(before: Plan, after: Plan, target: Target) -> Target {
  (was, now) = (before.design.layout, after.design.layout)
  added = now.openings.size - was.openings.size
  match target {
    :opening(_) if added == 0 => target
    :board(index) if added >= 0 => :board(follow_board(was, after, before.parts.boards[index]))
    :joint(point) if added == 0 => :joint(follow_joint(was, now, point))
    else => nearest(after, target.mode(), centre(before, target))
  }
}

// If a crossing has parted, this is the first of its joints.
fn follow_joint(before: Layout, after: Layout, joint: Point) -> Point {
  find_moves(before, after, :y).filter_map(move => move.carry(joint)).first()
    else panic("a joint is at the end of an upright edge")
}

// The board that reaches both of the joints that were at this one's ends. There's none if another
// cut has come between those, and then it's the one that lies against most of the same openings.
fn follow_board(before: Layout, after: Plan, board: Board) -> Size {
  moves =
    find_moves(before, after.design.layout, board.axis).filter(move => board.lies_against(move.was))
  ends = Side.all.flat_map(end => moves.filter_map(move => move.carry(board.end(end))))
  after.parts.boards.find_max_by(other => {
    reaches_ends = other.axis == board.axis and ends.all(end => other.reaches(end))
    (reaches_ends, moves.count(move => other.lies_against(move.now)))
  }) else panic("a design has boards")
}
