// Where a game's steps lead, and the rule for undo that follows. This is only for the prover.
part of session

// Any command that the game outlasts is undone without a trace, or else left no trace to undo.
pub fn undo_leaves_no_trace(before: Session, parsed: Command) -> ProofOnly<Bool> {
  require not before.is_over(), parsed != :undo

  claim succeeds and result

  var game = copy before
  _ = game.obey(parsed) catch _ { [] }
  if game.is_over() { return proof_only(true) }
  if game.farm != before.farm or game.diary != before.diary { _ = game.obey(:undo) }
  proof_only(identical(game, before))
}

data Position { farm: Farm, diary: List<Lines> }

spec fn is_at(position: Position?, farm: Farm, diary: [Lines]) -> Bool {
  position is some(found) and identical(found.farm, farm) and found.diary == diary
}

spec fn is_going(position: Position?) -> Bool {
  position is some(found) and found.farm.standing == :renting
}

// This is none if a step is refused, or goes on past the game's end.
spec fn played(seed: u64, steps: [Step]) -> Position? {
  last = steps.last() else return Position { farm: Farm.new(seed), diary: [] }
  before = try played(seed, steps[..steps.size - 1])
  if before.farm.standing == :renting { after_step(before, last) } else { none }
}

spec fn after_step(start: Position, step: Step) -> Position? {
  match step {
    :act(action) => after_action(start, action)
    :next => after_night(start, is_tended: false)
    :tend_for(days) => after_tending(start, days)
    :tend => after_night(start, is_tended: true)
  }
}

spec fn after_tending(start: Position, days: Int) -> Position? {
  if days <= 0 { return start }
  after_night(try after_tending(start, days - 1), is_tended: true)
}

// These two are ordinary functions, since a claim can't make a call that edits.
fn after_action(start: Position, action: Action) -> Position? {
  var farm = start.farm
  _ = actions.carry_out(edit farm, action) catch _ { return none }
  Position { farm, diary: start.diary }
}

fn after_night(start: Position, is_tended: Bool) -> Position? {
  if start.farm.standing != :renting { return none }
  var farm = start.farm, diary = start.diary
  _ = if is_tended { tend_one_day(edit farm, edit diary) } else { sleep(edit farm, edit diary) }
  Position { farm, diary }
}

// A game that is still going was going after each of its steps.
proof fn was_going(seed: u64, steps: [Step], count: Int) {
  require 0 <= count <= steps.size

  claim if is_going(played(seed, steps)) { is_going(played(seed, steps[..count])) }

  if count < steps.size { was_going(seed, steps[..steps.size - 1], count) }
}

proof fn stays_over(start: Position, day: Int, days: Int) {
  require 0 <= day < days, not is_going(after_tending(start, day))

  claim after_tending(start, days) is none

  if day < days - 1 { stays_over(start, day, days - 1) }
}
