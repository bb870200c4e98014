// A backtracking search for every canon that has a voice entering on beat 0.
//
// It fills the gap that has the fewest ways left to fill it, so that forced entries and dead ends
// show at once. It goes a step at a time, and leaves it to its caller to watch the clock.
import ./board { Board, Choice }
import ./entries { hit, rest }
import ./rhythm { Rhythm }

pub type Step = searching | found(List<u8>) | finished

pub type Search {
  board: Board,
  choices: List<Choice>,  // This is empty once the search has finished.
}

pub fn Search.new(rhythm: Rhythm) -> Search {
  var search = Search { board: Board(rhythm), choices: [] }
  search.choose(Choice { entry: 0, enters: true })
  search
}

pub fn Search.step(edit self) -> Step {
  if @choices.is_empty() { return :finished }

  gap = @board.hardest_gap() else {
    canon = @entry_pattern()
    @backtrack()
    return :found(canon)
  }

  if @board.open_entry(gap) is some(entry) {
    @choose(Choice { entry, enters: true })
  } else {
    @backtrack()
  }

  :searching
}

fn Search.entry_pattern(self) -> List<u8> {
  var pattern = List.filled(@board.rhythm.cycle, rest)
  for choice in @choices {
    if choice.enters { pattern[choice.entry] = hit }
  }

  pattern
}

// Takes out the latest voice, and rules out its entry. The first voice's is never ruled out, since
// any canon can be rotated to have a voice on beat 0.
fn Search.backtrack(edit self) {
  while not @choices.is_empty() {
    undone = @undo()
    if undone.enters and not @choices.is_empty() {
      @choose(Choice { entry: undone.entry, enters: false })
      return
    }
  }
}

fn Search.choose(edit self, choice: Choice) {
  @choices.push(choice)
  @board.tally(choice, 1)
}

fn Search.undo(edit self) -> Choice {
  choice = @choices.pop() else panic("there's a choice to undo")
  @board.tally(choice, -1)
  choice
}
