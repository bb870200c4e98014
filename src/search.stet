// A backtracking search for every canon that has a voice entering on each of some fixed beats.
//
// It fills the gap that has the fewest ways left to fill it, so that forced entries and dead ends
// show at once. But a wrong entry can still show only after millions of steps, so it tries the
// guide's entries first. It goes a step at a time, and leaves it to its caller to watch the clock.
part proofs/search

import ./board { Board, Choice, collide, collision_is_blocked }
import ./canon { is_canon, is_struck, plays }
import ./clashes { Clashes }
import ./entries { has_entries, hit, rest }
import ./guide { Guide }
import ./rhythm { Rhythm, are_rising }

pub type Step = searching | found(List<u8>) | finished

pub type Search {
  board: Board,
  guide: Guide,
  // The entries of the first voices to be chosen, which are never taken back.
  pub readonly fixed: List<Int>,
  choices: List<Choice> = [],
  is_finished: Bool = false,
}
  claim are_rising(@board.rhythm.cycle, @fixed)
  claim every i in 0..min(@fixed.size, @choices.size) {
    @choices[i].enters and @choices[i].entry == @fixed[i]
  }
  claim every choice in @choices { 0 <= choice.entry < @board.rhythm.cycle }
  claim is_tallied(@board, @choices)
  claim voices_keep_apart(@board.rhythm, @choices)

spec fn is_tallied(board: Board, choices: [Choice]) -> Bool {
  every beat in 0..board.rhythm.cycle {
    board.strikes[beat] == choices.count(choice => choice.sounds(board.rhythm, beat))
      and board.blockers[beat]
        == choices.count(choice => choice.blocks(board.rhythm.cycle, board.ruled_out, beat))
  }
}

spec fn voices_keep_apart(rhythm: Rhythm, choices: [Choice]) -> Bool {
  every first in choices {
    every second in choices {
      if first.enters and second.enters and collide(rhythm, first.entry, second.entry) {
        first.entry == second.entry
      }
    }
  }
}

spec fn follows(target: [u8], choices: [Choice]) -> Bool {
  every choice in choices { (target.get(choice.entry) == hit) == choice.enters }
}

// Says whether the target lies down a branch that backtracking from these choices has yet to take.
spec fn is_postponed(target: [u8], choices: [Choice], fixed_count: Int) -> Bool {
  if choices.size == 0 or choices.size <= fixed_count { return false }
  earlier = choices[..choices.size - 1]
  latest = choices[choices.size - 1]
  is_postponed(target, earlier, fixed_count)
    or (follows(target, earlier) and latest.enters and target.get(latest.entry) != hit)
}

pub spec fn Search.rhythm(self) -> Rhythm { @board.rhythm }

// Says whether the search has yet to get past the target.
pub spec fn Search.is_ahead(self, target: [u8]) -> Bool {
  not @is_finished
    and has_entries(target, @fixed)
    and (follows(target, @choices) or is_postponed(target, @choices, @fixed.size))
}

// Says whether the target has just the guide's entries, and every choice so far agrees with it.
pub spec fn Search.is_heading_for(self, target: [u8]) -> Bool {
  @guide.matches(target)
    and not @is_finished
    and has_entries(target, @fixed)
    and follows(target, @choices)
}

pub fn Search.new(clashes: Clashes, take guide: Guide, take fixed: List<Int>) -> Search {
  require clashes.is_complete()
  proved require are_rising(clashes.rhythm.cycle, fixed)
  claim identical(result.rhythm(), clashes.rhythm) and result.fixed == fixed
  claim every target: List<u8> {
    if has_entries(target, fixed) { result.is_ahead(target) }
  }

  claim every target: List<u8> {
    if has_entries(target, fixed) and guide.matches(target) { result.is_heading_for(target) }
  }

  Search { board: Board(clashes.rhythm, clashes.ruled_out(fixed.size)), guide, fixed }
}

pub fn Search.step(edit self) -> Step {
  claim identical(@rhythm(), (old self).rhythm()) and @fixed == old @fixed
  claim if result is :found(marks) { is_canon(@rhythm(), marks) and has_entries(marks, @fixed) }

  // The search never gets past a canon without finding it, or finishes with one still ahead.
  claim every target: List<u8> {
    if is_canon(@rhythm(), target) and (old self).is_ahead(target) {
      result is not :finished and (result == :found(target) or @is_ahead(target))
    }
  }

  // If the guide is a canon, the search takes no voice back, and tries no other, until it finds it.
  claim identical(@guide, old @guide)
  claim every target: List<u8> {
    if is_canon(@rhythm(), target) and (old self).is_heading_for(target) {
      result == :found(target)
        or (result is :searching
          and @is_heading_for(target)
          and @choices.size >= (old @choices).size)
    }
  }

  if @is_finished { return :finished }
  if @fixed.get(@choices.size) is some(entry) {
    prove every target: List<u8> {
      if is_canon(@rhythm(), target) and has_entries(target, @fixed) { @board.blockers[entry] == 0 }
    } by {
      new_voice_is_open(@board, @choices, target, entry)
    }

    if @board.blockers[entry] != 0 { return :finished }
    @choose(Choice { entry, enters: true })
    return :searching
  }

  if not @board.catch_up() { return :searching }

  gap = @board.hardest_gap() else {
    canon = @entry_marks()
    proof full_board_is_a_canon(@board, @choices, canon)
    prove every target: List<u8> {
      if is_canon(@rhythm(), target) and follows(target, @choices) { target == canon }
    } by {
      no_canon_contains_another(@rhythm(), canon, target)
    }

    @backtrack()
    return :found(canon)
  }

  open = @board.open_entry(gap, @guide)
  prove every target: List<u8> {
    if is_canon(@rhythm(), target) and follows(target, @choices) {
      open is some(entry) and if @guide.matches(target) { target[entry] == hit }
    }
  } by {
    canon_has_an_open_entry(@board, @choices, gap, target)
  }

  if open is some(entry) { @choose(Choice { entry, enters: true }) } else { @backtrack() }

  :searching
}

spec fn marks_voices(marks: [u8], choices: [Choice]) -> Bool {
  every entry, mark in marks {
    mark
      == if any choice in choices { choice.enters and choice.entry == entry } { hit } else { rest }
  }
}

fn Search.entry_marks(self) -> List<u8> {
  claim result.size == @board.rhythm.cycle and marks_voices(result, @choices)

  var marks = List.filled(@board.rhythm.cycle, rest)
  for choice in @choices {
    if choice.enters { marks[choice.entry] = hit }
  }

  marks
}

// Takes out the latest voice, and rules out its entry. If only the fixed voices are left, the
// search has finished.
fn Search.backtrack(edit self) {
  claim identical(@rhythm(), (old self).rhythm())
  claim every target: List<u8> {
    if (old self).is_ahead(target) and is_postponed(target, old @choices, @fixed.size) {
      @is_ahead(target)
    }
  }

  while @choices.size > @fixed.size {
    invariant every target: List<u8> {
      if is_postponed(target, old @choices, @fixed.size) {
        is_postponed(target, @choices, @fixed.size)
      }
    }

    undone = @undo()
    if undone.enters {
      @choose(Choice { entry: undone.entry, enters: false })
      return
    }
  }

  @is_finished = true
}

fn Search.choose(edit self, choice: Choice) {
  require 0 <= choice.entry < @board.rhythm.cycle
  require not choice.enters or @board.blockers[choice.entry] == 0
  proved require if @fixed.get(@choices.size) is some(entry) {
    choice.enters and choice.entry == entry
  }

  claim identical(@rhythm(), (old self).rhythm()) and @choices == old @choices + [choice]

  prove every made in @choices {
    if choice.enters {
      not made.blocks(@rhythm().cycle, @board.ruled_out, choice.entry)
    }
  }

  prove every made in @choices {
    if choice.enters and made.enters { not collide(@rhythm(), made.entry, choice.entry) }
  } by {
    collision_is_blocked(@board, made.entry, choice.entry)
  }

  @choices.push(choice)
  @board.tally(choice, 1)
}

fn Search.undo(edit self) -> Choice {
  claim identical(@rhythm(), (old self).rhythm()) and old @choices == @choices + [result]

  choice = @choices.pop() else panic("there's a choice to undo")
  @board.tally(choice, -1)
  choice
}
