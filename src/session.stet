// One game, as a conversation: a line goes in, and lines come out.
part history

import ./actions
import ./command { Action, Command, Days }
import ./concern { Concern, concerns, warnings }
import ./diary { entry }
import ./farm { Farm, Night, Refusal }
import ./manual
import ./pages
import ./plan
import ./wording { Lines, paragraph }

// One line that changed a game.
pub type Step =
  | act(Action)
  | next
  | tend_for(Days)  // the days that passed, which may be fewer than were asked for
  | tend            // one day, from an older save that didn't record where its lines began

pub type Session {
  pub readonly farm: Farm,
  pub readonly diary: List<Lines> = [],  // an entry for each day that has passed
  pub readonly steps: List<Step> = [],   // every change that hasn't been taken back
  pub readonly has_quit: Bool = false,
}
  // The seed and the steps decide all of the farm and the diary.
  claim is_at(played(@farm.seed, @steps), @farm, @diary)

pub fn Session.new(seed: u64) -> Session { Session { farm: Farm.new(seed) } }

// Plays a game again from its first morning. Returns none if a step is refused, or ends the game.
pub fn Session.replay(seed: u64, steps: [Step]) -> Session? {
  claim if result is some(game) { not game.is_over() }
  claim if result is some(game) { game.farm.seed == seed and game.steps == steps }
  claim (result is not none) == is_going(played(seed, steps))

  var farm = Farm.new(seed), diary = List<Lines>()
  for at, step in steps {
    invariant is_at(played(seed, steps[..at]), farm, diary)
    invariant farm.seed == seed and farm.standing == :renting

    proof was_going(seed, steps, at + 1)
    if not replay_step(edit farm, edit diary, step) or farm.standing != :renting { return none }
  }

  Session { farm, diary, steps }
}

// Returns false if the step is refused, or the game ends before it does.
fn replay_step(edit farm: Farm, edit diary: List<Lines>, step: Step) -> Bool {
  require farm.standing == :renting

  claim farm.seed == (old farm).seed
  claim if result {
    is_at(after_step(Position { farm: old farm, diary: old diary }, step), farm, diary)
  } else {
    after_step(Position { farm: old farm, diary: old diary }, step) is none
  }

  spec start = Position { farm, diary }
  match step {
    :act(action) => _ = actions.carry_out(edit farm, action) catch _ { return false }
    :next => _ = sleep(edit farm, edit diary)
    :tend_for(days) => for day in 0..days {
      invariant is_at(after_tending(start, day), farm, diary)

      if farm.standing != :renting {
        proof stays_over(start, day, days)
        return false
      }

      _ = tend_one_day(edit farm, edit diary)
    }
    :tend => _ = tend_one_day(edit farm, edit diary)
  }

  true
}

pub fn Session.is_over(self) -> Bool { @has_quit or @farm.standing != :renting }

pub fn Session.respond(edit self, line: Str) -> Lines {
  require not @is_over()

  claim terminates

  // A line that's blank, mistaken or refused changes nothing: not the farm, the date or the diary.
  claim Session.obey returned _ or identical(self, old self)
  claim if @has_quit { @farm.standing == :renting }

  if line.is_blank() { return [] }
  parsed = command.parse(line, @farm.day) catch mistake { return paragraph(mistake.advice) }
  @obey(parsed) catch refusal { paragraph(actions.explain(refusal, @farm)) }
}

fn Session.obey(edit self, parsed: Command) -> Lines {
  require @farm.standing == :renting

  claim if fails { identical(self, old self) }

  // Nor does reading a page change anything.
  claim parsed is :act(_) | :next | :tend(_) | :undo | :quit or identical(self, old self)

  // Nor does quitting win or lose the game.
  claim if @has_quit and not old @has_quit { identical(@farm, old @farm) }

  // The farm and the diary never change unless a step is added or removed, which brings on a save.
  claim @steps.size != (old @steps).size or (@farm == old @farm and @diary == old @diary)

  // A line that passes any days is one step, however many they are.
  claim if parsed is :next | :tend(_) { succeeds and @steps.size == (old @steps).size + 1 }

  // `undo` takes off the last step. Any other line adds one just if it changes the farm or diary.
  claim @farm.seed == (old @farm).seed
  claim if parsed == :undo {
    fails == (old @steps).is_empty()
      and (fails or (@steps == (old @steps)[..(old @steps).size - 1] and not @has_quit))
  } else {
    (@steps == old @steps and identical(@farm, old @farm) and @diary == old @diary)
      or (@steps.size == (old @steps).size + 1
        and @steps[..@steps.size - 1] == old @steps
        and (@farm != old @farm or @diary != old @diary))
  }

  match parsed {
    :act(action) => {
      earlier = concerns(@farm)
      before = copy @farm
      reply = actions.perform(edit @farm, action)

      // `==` overlooks a Map's order, and a line that isn't recorded mustn't change even that.
      if @farm != before { @steps.push(:act(action)) } else { @farm = before }
      if has_new_concern(concerns(@farm), earlier) { reply + warnings(@farm) } else { reply }
    }
    :next => {
      _ = sleep(edit @farm, edit @diary)
      @steps.push(:next)
      @wake(1)
    }
    :tend(days) => {
      passed = tend(edit @farm, edit @diary, days)
      @steps.push(:tend_for(passed))
      @wake(passed)
    }
    :undo => {
      @undo()
      paragraph("You think better of it.") + pages.morning(@farm)
    }
    :look => pages.morning(@farm)
    :trees => pages.trees(@farm)
    :plan => plan.page(@farm)
    :ledger => pages.ledger(@farm)
    :notes(days) => if @diary.is_empty() { ["There are no notes yet."] } else { @read_back(days) }
    :help => manual.help()
    :guide => manual.guide()
    :quit => {
      @has_quit = true
      ["You bank the stoves and close the door."]
    }
  }
}

// This plays all but the last step again, so no earlier farm has to be kept, or saved.
fn Session.undo(edit self) {
  claim fails == (old @steps).is_empty()

  if @steps.is_empty() { fail Refusal.nothing_to_take_back }
  self = Session.replay(@farm.seed, @steps[..@steps.size - 1])
    else panic("these steps have been played before")
}

fn sleep(edit farm: Farm, edit diary: List<Lines>) -> Night {
  require farm.standing == :renting

  claim farm.standing == :renting or not result.events.is_empty()

  evening = copy farm
  night = farm.pass_night()
  diary.push(entry(evening, night, farm))
  night
}

fn tend_one_day(edit farm: Farm, edit diary: List<Lines>) -> Night {
  require farm.standing == :renting

  farm.pick_and_feed()
  sleep(edit farm, edit diary)
}

// Does the daily round until the days are up or `stops_tending` says so. Returns how many passed.
fn tend(edit farm: Farm, edit diary: List<Lines>, days: Days) -> Days {
  require farm.standing == :renting

  claim succeeds and farm.seed == (old farm).seed and diary.size == (old diary).size + result
  claim is_at(after_tending(Position { farm: old farm, diary: old diary }, result), farm, diary)

  // It never goes on into a day that warns of rain or of too few leaves, or that has any concern
  // that wasn't there when it began.
  claim before tend_one_day(morning, _) {
    tend_one_day never called or may_go_on(concerns(old farm), concerns(morning))
  }

  spec start = Position { farm, diary }
  for day in 1..=days {
    // So far it has done just what a replay of that many days would.
    invariant is_at(after_tending(start, day - 1), farm, diary)
    invariant if day == 1 {
      tend_one_day never called and identical(farm, old farm)
    } else {
      may_go_on(concerns(old farm), concerns(farm))
    }

    earlier = concerns(farm)
    night = tend_one_day(edit farm, edit diary)
    if stops_tending(night, farm, earlier) { return day }
  }

  days
}

spec fn may_go_on(seen: [Concern], found: [Concern]) -> Bool {
  every concern in found {
    seen.has(concern) and concern is not :rain_is_coming | :grove_is_short | :hands_are_short
  }
}

// `tend` stops for the night's news, for any daily concern in the morning, and for any other that
// wasn't among the `earlier` ones, from the day before.
fn stops_tending(night: Night, morning: Farm, earlier: [Concern]) -> Bool {
  claim result or may_go_on(earlier, concerns(morning))

  if has_news(night) { return true }
  found = concerns(morning)
  found.any(concern => concern.is_daily()) or has_new_concern(found, earlier)
}

// A concern is shown as soon as it begins, by night or by day, so the player has seen the earlier
// ones.
fn has_new_concern(found: [Concern], earlier: [Concern]) -> Bool {
  found.any(concern => not earlier.has(concern))
}

fn has_news(night: Night) -> Bool {
  not night.events.is_empty()
    or night.trays.any(note => note.fates.any(fate => fate is :starved | :sickened))
}

fn Session.read_back(self, days: Days) -> Lines { @diary.last_items(days).flat_map(day => day) }

fn Session.wake(self, days: Days) -> Lines {
  if @is_over() {
    @read_back(days) + List.filled(1, "") + pages.ledger(@farm)
  } else {
    @read_back(days) + pages.morning(@farm)
  }
}
