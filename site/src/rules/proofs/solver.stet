// Why the search misses nothing. Take any finished board, and call it the goal. Each of its pieces
// is among the layings, and one of them covers the first dark bar, so the search tries that one
// unless it has already succeeded. What's left of the goal then covers what's left of the dark.
part of solver

// The search's layings are all the ways to lay each unplaced piece, and no others.
spec fn Search.is_for(self, board: Board) -> Bool {
  @lit == bar_sets.lit(board)
    and @bar_count == board.wires.sum(wire => wire.bars.size)
    and are_layings_of(board, @layings)
    and every piece in 0..board.wires.size { has_every_laying(board, @layings, piece) }
}

spec fn is_laying_of(board: Board, laying: Laying) -> Bool {
  0 <= laying.piece < board.wires.size
    and board.spots[laying.piece] is none
    and lines_up(board.question, board.wires[laying.piece], laying.spot)
    and laying.bars == covered(board.wires[laying.piece], laying.spot)
}

spec fn are_layings_of(board: Board, layings: Layings) -> Bool {
  layings.size == max_bars and every filed in layings {
    every laying in filed { is_laying_of(board, laying) }
  }
}

spec fn is_filed(layings: Layings, piece: Int, bars: Bars) -> Bool {
  layings.size == max_bars and bars != 0 and any laying in layings[bar_sets.first(bars)] {
    laying.piece == piece and laying.bars == bars
  }
}

spec fn keeps_filed(before: Layings, after: Layings) -> Bool {
  every piece: Int {
    every bars: Bars {
      if is_filed(before, piece, bars) { is_filed(after, piece, bars) }
    }
  }
}

spec fn has_every_laying(board: Board, layings: Layings, piece: Int) -> Bool {
  require 0 <= piece < board.wires.size

  board.spots[piece] is not none or every spot: Spot {
    if board.has_room(piece, spot) { is_filed(layings, piece, covered(board.wires[piece], spot)) }
  }
}

// No piece is used twice, and no bar.
spec fn are_apart(chosen: [Laying]) -> Bool {
  every later in 0..chosen.size {
    every earlier in 0..later {
      chosen[earlier].piece != chosen[later].piece
        and are_disjoint(chosen[earlier].bars, chosen[later].bars)
    }
  }
}

spec fn is_a_choice(layings: Layings, chosen: [Laying]) -> Bool {
  layings.size == max_bars and are_apart(chosen) and every laying in chosen {
    any filed in layings { filed.has(laying) }
  }
}

spec fn covers(chosen: [Laying], bit: Bit) -> Bool {
  any laying in chosen { has(laying.bars, bit) }
}

// The later choice covers the earlier one's bars and the dark ones, and no others.
spec fn adds(earlier: [Laying], later: [Laying], dark: Bars) -> Bool {
  every bit: Bit {
    covers(later, bit) == (has(dark, bit) or covers(earlier, bit))
  }
}

// The later board has the earlier one's bars lit and the chosen ones, and no others.
spec fn lights(earlier: Board, later: Board, chosen: [Laying]) -> Bool {
  every bit: Bit {
    has(bar_sets.lit(later), bit) == (has(bar_sets.lit(earlier), bit) or covers(chosen, bit))
  }
}

// The piece hasn't been chosen, and the goal has it wholly on dark bars.
spec fn is_still_needed(goal: Board, piece: Int, dark: Bars, chosen: [Laying]) -> Bool {
  0 <= piece < goal.wires.size
    and is_within(bars_of(goal, piece), dark)
    and every laying in chosen { laying.piece != piece }
}

// Each dark bar has a piece of the goal that the search could still lay on it.
spec fn is_in_reach(layings: Layings, goal: Board, dark: Bars, chosen: [Laying]) -> Bool {
  every bit: Bit {
    if has(dark, bit) {
      any piece in 0..goal.wires.size {
        has(bars_of(goal, piece), bit)
          and is_still_needed(goal, piece, dark, chosen)
          and is_filed(layings, piece, bars_of(goal, piece))
      }
    }
  }
}

spec fn can_cover(layings: Layings, dark: Bars, chosen: [Laying]) -> Bool {
  any goal: Board { is_in_reach(layings, goal, dark, chosen) }
}

spec fn leads_to(goal: Board, laying: Laying, dark: Bars, chosen: [Laying]) -> Bool {
  is_still_needed(goal, laying.piece, dark, chosen) and bars_of(goal, laying.piece) == laying.bars
}

spec fn are_dead_ends(layings: Layings, tried: [Laying], dark: Bars, chosen: [Laying]) -> Bool {
  every goal: Board {
    if is_in_reach(layings, goal, dark, chosen) {
      every laying in tried { not leads_to(goal, laying, dark, chosen) }
    }
  }
}

// None of the tests in `finish` turns down a statement that can be made.
proof fn goals_pass_each_test(search: Search, board: Board, statement: List<Digit>) {
  require search.is_for(board)
  claim every goal: Board {
    if goal.builds_on(board) and goal.makes(statement) {
      bar_sets.spelling_size(statement) == search.bar_count
        and is_within(search.lit, bar_sets.spelling(statement))
        and is_in_reach(search.layings, goal, without(bar_sets.spelling(statement), search.lit), [])
    }
  } by {
    bar_sets.spells_by_bits(goal, statement)
    bar_sets.all_placed_by_count(goal)
    goal_is_in_reach(search, board, goal)
  }
}

proof fn goal_is_in_reach(search: Search, board: Board, goal: Board) {
  require search.is_for(board), goal.builds_on(board)
  claim is_within(search.lit, bar_sets.lit(goal))
  claim is_in_reach(search.layings, goal, without(bar_sets.lit(goal), search.lit), [])

  bar_sets.lit_by_pieces(goal)
  bar_sets.lit_by_pieces(board)
  prove every piece in 0..board.wires.size {
    if board.spots[piece] is not none { bars_of(board, piece) == bars_of(goal, piece) }
  }

  prove every piece in 0..board.wires.size {
    if board.spots[piece] is none { are_disjoint(bars_of(goal, piece), search.lit) }
  }

  prove every piece in 0..board.wires.size {
    if board.spots[piece] is none and goal.spots[piece] is not none {
      is_filed(search.layings, piece, bars_of(goal, piece))
    }
  } by {
    if goal.spots[piece] is some(spot) { fits_on_the_way(board, goal, piece, spot) }
  }
}

proof fn goals_stay_in_reach(
  layings: Layings,
  dark: Bars,
  before: [Laying],
  laying: Laying,
  after: [Laying],
) {
  require after == before + [laying]
  claim every goal: Board {
    if is_in_reach(layings, goal, dark, before) and leads_to(goal, laying, dark, before) {
      is_in_reach(layings, goal, without(dark, laying.bars), after)
    }
  } by {
    bar_sets.lit_by_pieces(goal)
  }
}

proof fn goals_need_the_first_bar(layings: Layings, dark: Bars, chosen: [Laying]) {
  require layings.size == max_bars, dark != 0
  claim every goal: Board {
    if is_in_reach(layings, goal, dark, chosen) {
      any laying in layings[bar_sets.first(dark)] { leads_to(goal, laying, dark, chosen) }
    }
  }
}
