// Each rhythm at a distance is in just one branch of the search.
part of nearest

spec fn lists_sizes(mine: Rhythm, sizes: [Int]) -> Bool {
  sizes.all_distinct(size => size)
    and every size in sizes { 1 < size < mine.cycle }
    and every other: Rhythm {
      if could_offer(mine, other) { sizes.has(other.beats.size) }
    }
}

// Says whether the quota shares out just my strikes and my rests, from this beat on.
spec fn Quota.is_for(self, mine: Rhythm, beat: Int) -> Bool {
  0 <= beat <= mine.cycle
    and @keep >= 0
    and @drop >= 0
    and @fill >= 0
    and @leave >= 0
    and @keep + @drop == count_from(beat, mine, true, mine, true)
    and @fill + @leave == count_from(beat, mine, false, mine, false)
}

spec fn Quota.is_met_by(self, other: Rhythm, mine: Rhythm, beat: Int) -> Bool {
  @keep == count_from(beat, mine, true, other, true)
    and @drop == count_from(beat, mine, true, other, false)
    and @fill == count_from(beat, mine, false, other, true)
    and @leave == count_from(beat, mine, false, other, false)
}

spec fn is_in_branch(other: Rhythm, mine: Rhythm, chosen: [Int], beat: Int, quota: Quota) -> Bool {
  opaque

  other.cycle == mine.cycle
    and every earlier in 0..beat { other.beats.has(earlier) == chosen.has(earlier) }
    and quota.is_met_by(other, mine, beat)
}

proof fn beats_are_those_struck(rhythm: Rhythm) {
  spec struck = range_list(0, rhythm.cycle).filter(beat => rhythm.beats.has(beat))

  claim rhythm.beats == struck

  prove every beat in rhythm.beats { struck.has(beat) } by {
    prove range_list(0, rhythm.cycle)[beat] == beat
  }

  same_members_sorted(rhythm.beats, struck, (a, b) => a < b)
}

proof fn same_strikes_same_rhythm(first: Rhythm, second: Rhythm) {
  require first.cycle == second.cycle
  require every beat in 0..first.cycle { first.beats.has(beat) == second.beats.has(beat) }
  claim first == second

  beats_are_those_struck(first)
  beats_are_those_struck(second)
}

proof fn counts_add_up(mine: Rhythm, other: Rhythm) {
  spec kept = count_from(0, mine, true, other, true)
  spec dropped = count_from(0, mine, true, other, false)
  spec filled = count_from(0, mine, false, other, true)

  require other.cycle == mine.cycle

  claim kept + dropped == mine.beats.size and kept + filled == other.beats.size
  claim kept + dropped + filled + count_from(0, mine, false, other, false) == mine.cycle

  beats_are_those_struck(mine)
  beats_are_those_struck(other)
}

proof fn none_is_unchanged(mine: Rhythm) {
  require has_no_canon(mine)
  claim every other: Rhythm {
    if could_offer(mine, other) { changes_between(mine, other) >= 1 }
  } by {
    if changes_between(mine, other) < 1 { same_strikes_same_rhythm(mine, other) }
  }
}

proof fn size_divides_the_cycle(mine: Rhythm) {
  claim every other: Rhythm {
    if could_offer(mine, other) { mine.cycle % other.beats.size == 0 }
  } by {
    if mine.cycle % other.beats.size != 0 { obstacles.uneven_has_no_canon(other) }
  }
}

proof fn counted_if_there(mine: Rhythm, other: Rhythm, first: Int, beat: Int) {
  require first <= beat < mine.cycle
  claim count_from(first, mine, mine.beats.has(beat), other, other.beats.has(beat)) > 0

  prove range_list(first, mine.cycle)[beat - first] == beat
}

proof fn branch_has_one_rhythm(only: Rhythm, mine: Rhythm, beat: Int, quota: Quota) {
  require only.cycle == mine.cycle, are_rising(beat, only.beats)
  require quota.is_for(mine, beat), quota.keep == 0, quota.fill == 0
  claim is_in_branch(only, mine, only.beats, beat, quota)
  claim every other: Rhythm {
    if is_in_branch(other, mine, only.beats, beat, quota) { other == only }
  } by {
    prove every later in beat..mine.cycle { not other.beats.has(later) } by {
      counted_if_there(mine, other, beat, later)
    }

    same_strikes_same_rhythm(other, only)
  }
}

proof fn count_takes_a_step(mine: Rhythm, other: Rhythm, beat: Int) {
  require 0 <= beat < mine.cycle
  claim every in_mine: Bool {
    every in_other: Bool {
      count_from(beat, mine, in_mine, other, in_other)
        == count_from(beat + 1, mine, in_mine, other, in_other)
          + Int(mine.beats.has(beat) == in_mine and other.beats.has(beat) == in_other)
    }
  }
}

proof fn branch_splits(mine: Rhythm, chosen: [Int], beat: Int, quota: Quota) {
  spec struck = quota.after_strike(mine.beats.has(beat))
  spec silent = quota.after_rest(mine.beats.has(beat))

  require are_rising(beat, chosen), quota.is_for(mine, beat), quota.keep + quota.fill > 0

  claim beat < mine.cycle
  claim if struck is some(left) { left.is_for(mine, beat + 1) }
  claim if silent is some(left) { left.is_for(mine, beat + 1) }
  claim every other: Rhythm {
    (struck is some(left) and is_in_branch(other, mine, chosen + [beat], beat + 1, left))
      == (is_in_branch(other, mine, chosen, beat, quota) and other.beats.has(beat))
  } by {
    count_takes_a_step(mine, other, beat)
  }

  claim every other: Rhythm {
    (silent is some(left) and is_in_branch(other, mine, chosen, beat + 1, left))
      == (is_in_branch(other, mine, chosen, beat, quota) and not other.beats.has(beat))
  } by {
    count_takes_a_step(mine, other, beat)
  }

  count_takes_a_step(mine, mine, beat)
}

proof fn cutting_short_leaves_one_out(offers: [Offer], most: Int, mine: Rhythm, changes: Int) {
  require are_all_at(offers, mine, changes), has_no_repeats(offers), most >= 0
  claim if most < offers.size { not none_is_missing(offers[..most], mine, changes) }
}
