// The names of a town's parts, and the reasons for which a call may be refused.

// Lanes and junctions are numbered from 0 in the order they were added, so `Int(lane)` can index a
// game's own lists.
pub type LaneId = distinct Int
pub type JunctionId = distinct Int

pub type Problem =
  | unknown_junction(JunctionId)
  | unknown_lane(LaneId)
  | no_cells
  | too_large
  | lanes_dont_meet(LaneId, LaneId)
  | dead_end(LaneId)
  | no_ticks
  | not_an_approach(LaneId, JunctionId)
  | unknown_cell(LaneId, Int)
  | cell_is_taken(LaneId, Int)
  | cell_is_empty(LaneId, Int)
  | removed_lane(LaneId)
  | out_of_date

Problem is Shown {
  fn text(self) -> Text {
    match self {
      :unknown_junction(junction) => "there's no junction {junction}"
      :unknown_lane(lane) => "there's no lane {lane}"
      :no_cells => "a lane needs at least one cell"
      :too_large => "a town's cells and lanes must add up to at most 4,294,967,040"
      :lanes_dont_meet(from, to) => "lane {to} doesn't start where lane {from} ends"
      :dead_end(lane) => "lane {lane} needs a turn or an exit with a share above 0"
      :no_ticks => "a signal, each of its phases and an entrance's rate need at least one tick"
      :not_an_approach(lane, junction) => "lane {lane} doesn't end at junction {junction}"
      :unknown_cell(lane, cell) => "lane {lane} has no cell {cell}"
      :cell_is_taken(lane, cell) => "there's already a car in cell {cell} of lane {lane}"
      :cell_is_empty(lane, cell) => "there's no car in cell {cell} of lane {lane}"
      :removed_lane(lane) => "lane {lane} has been removed"
      :out_of_date => "the numbers that this change gave out aren't the town's next ones"
    }
  }
}
