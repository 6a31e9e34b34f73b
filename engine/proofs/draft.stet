// What a draft leaves alone, whatever its edits.
part of draft

pub spec fn Draft.length(self, lane: Int) -> Int { Int(@streets.lengths.get(lane) else 0) }

pub spec fn Draft.touches(self, lane: Size) -> Bool { @lanes.has(lane) }

pub spec fn Draft.has_removed(self, lane: Size) -> Bool { @touches(lane) and @length(lane) == 0 }

// The draft has each lane that's new or has lost cells, and takes cars only from one that has.
pub spec fn Draft.is_of(self, before: Streets) -> Bool {
  count = before.lengths.size
  count <= @streets.lengths.size
    and (every lane in count..@streets.lengths.size { @touches(lane) })
    and (every lane, length in before.lengths {
      @length(lane) == length or @length(lane) < length and @touches(lane)
    })
    and every number, lane in @lanes {
      number < @streets.lengths.size
        and if lane.stretch is some(stretch) {
          stretch.lane < count
            and 0 < before.lengths[stretch.lane]
            and (stretch.lane == number
              or number >= count and @length(stretch.lane) < before.lengths[stretch.lane])
        }
    }
}

// Only the lanes that these edits name have lost cells or been removed.
pub spec fn Draft.cuts_only(self, edits: [Edit], before: Streets) -> Bool {
  (every lane, length in before.lengths {
    @length(lane) == length or any each in edits { each.cuts(lane) }
  })
    and every lane in 0..@streets.lengths.size {
      if @has_removed(lane) {
        any each in edits { each.removes(lane) }
      }
    }
}

// Only a lane that has lost cells has lost its stop line, and only to a new lane.
pub spec fn Draft.are_heirs(self, heirs: Map<Size, Size?>, before: Streets) -> Bool {
  every lane, heir in heirs {
    lane < before.lengths.size
      and @length(lane) < before.lengths[lane]
      and if heir is some(rest) { rest >= before.lengths.size }
  }
}

// The heading that a touched lane had, if it's still offered and the lane hasn't been split.
pub spec fn Draft.offered_heading(self, number: Size) -> u32? {
  lane = try @lanes.get(number)
  is_offered = lane.next_part is none and lane.turns.any(turn => turn.to == lane.deal.heading)
  if is_offered { lane.deal.heading } else { none }
}

// If the lane is heading for one that has cells, it's still offered that turn.
pub spec fn Draft.keeps_heading(self, lane: Size, turns: Turns) -> Bool {
  to = turns.target(lane)
  if @touches(lane) and to != out_of_town and @length(to) > 0 { @offered_heading(lane) == to }
}

// Any lanes that have been touched since `earlier` are as they are in the town.
spec fn Draft.has_only_touched(self, earlier: Draft, before: Streets, turns: Turns) -> Bool {
  @is_of(before)
    and identical(@streets, earlier.streets)
    and every lane in 0..@streets.lengths.size {
      earlier.touches(lane) or not @has_removed(lane) and @keeps_heading(lane, turns)
    }
}
