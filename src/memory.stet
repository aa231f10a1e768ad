// All that's remembered from one run to the next: what robots saw, what people closed, and who
// is out on a round.
part memory/holds, memory/rounds, memory/forgetting

import json { Json }
import ./area { Area }
import ./history { Blockage, History, Obstacle }
import ./robots { Robots }
import ./round { Round, are_apart }
import ./rows { Problem }

pub type Outcome = passed | blocked(Obstacle)

// What a robot found. A report has no way to speak for a person.
pub data Report { stretch: Text, at: Moment, outcome: Outcome }

pub type Change =
  | learn(reports: List<Report>, now: Moment)
  | close(stretch: Text, hold: Hold)
  | reopen(stretch: Text, by: Text?, at: Moment)  // `by` is whose closure to lift
  | dispatch(robots: Robots, max_stops: Size, now: Moment)
  | recall(robot: Text, at: Moment)
  | rename(from: Text, to: Text, at: Moment)

// Stretches are known by their ids, so the memory outlasts changes to the map. Only `rounds` has a
// default, for memories from before there were any. One that lacks another field is damaged.
pub type Memory {
  pub readonly histories: Map<Text, History>,
  pub readonly holds: Map<Text, Holds>,
  pub readonly rounds: List<Round> = [],  // in the order in which they were saved
}

pub Memory is Json { is_saved = true }

pub fn Memory.new() -> Memory { Memory { histories: Map(), holds: Map() } }

pub spec fn Memory.has_blockage(self, stretch: Text, blockage: Blockage) -> Bool {
  @histories.get(stretch) is some(history) and history.blockages.has(blockage)
}

pub spec fn Memory.was_passed_after(self, stretch: Text, moment: Moment) -> Bool {
  @histories.get(stretch) is some(history) and history.was_passed_after(moment)
}

// Whether a stop would be answered, if `a` and `b` were one stretch.
spec fn Memory.is_answered_as_one(self, stretch: Text, a: Text, b: Text, sent_at: Moment) -> Bool {
  if stretch == a or stretch == b {
    @is_answered(a, sent_at) or @is_answered(b, sent_at)
  } else {
    @is_answered(stretch, sent_at)
  }
}

// Whether that one stretch would be ahead as a stop.
spec fn Memory.heads_for_either(self, round: Round, a: Text, b: Text, now: Moment) -> Bool {
  now < round.until() and any i, stop in round.stops {
    (stop.stretch == a or stop.stretch == b) and any j in 0..=i {
      not @is_answered_as_one(round.stops[j].stretch, a, b, round.sent_at)
    }
  }
}

spec fn Memory.would_share_stop(self, a: Text, b: Text, now: Moment) -> Bool {
  any first in @rounds {
    any second in @rounds {
      first.robot != second.robot
        and @heads_for_either(first, a, b, now)
        and @heads_for_either(second, a, b, now)
    }
  }
}

pub spec fn time_of(change: Change) -> Moment {
  match change {
    :learn(_, now) => now
    :close(_, hold) => hold.at
    :reopen(_, _, at) => at
    :dispatch(_, _, now) => now
    :recall(_, at) => at
    :rename(_, _, at) => at
  }
}

spec fn Change.moves(self, stretch: Text) -> Bool {
  self is :rename(from, _, _) and from == stretch
}

// The name whose memory this stretch takes over.
spec fn Change.old_name_of(self, stretch: Text) -> Text? {
  if self is :rename(from, to, _) and to == stretch { from } else { none }
}

spec fn Change.with_new_names(self, round: Round) -> Round {
  if self is :rename(from, to, _) { round.renamed(from, to) } else { round }
}

spec fn Report.tells_of(self, stretch: Text, blockage: Blockage) -> Bool {
  @stretch == stretch and @at == blockage.at and @outcome == :blocked(blockage.obstacle)
}

spec fn Report.is_passage_after(self, stretch: Text, moment: Moment) -> Bool {
  @stretch == stretch and @at > moment and @outcome is :passed
}

spec fn Change.tells_of(self, stretch: Text, blockage: Blockage) -> Bool {
  self is :learn(reports, _) and any report in reports { report.tells_of(stretch, blockage) }
}

spec fn Change.has_passage_after(self, was: Memory, stretch: Text, moment: Moment) -> Bool {
  match self {
    :learn(reports, _) => any report in reports { report.is_passage_after(stretch, moment) }
    :close(_, _) | :dispatch(_, _, _) | :recall(_, _) | :rename(_, _, _) => false
    :reopen(reopened, by, at) =>
      reopened == stretch and at > moment and was.is_last_word(stretch, by)
  }
}

// The memory gains the blockages and the passages that the change brings, and no others. It loses
// no blockage, and no passage that could clear one, though a rename moves them to the new name. But
// a stretch that gains a blockage by a report loses the passages that are later than the clock.
pub spec fn keeps_sightings(was: Memory, now: Memory, change: Change, clock: Moment) -> Bool {
  (every stretch: Text, blockage: Blockage {
    now.has_blockage(stretch, blockage)
      == ((was.has_blockage(stretch, blockage) and not change.moves(stretch))
        or (change.old_name_of(stretch) is some(from) and was.has_blockage(from, blockage))
        or change.tells_of(stretch, blockage))
  })
    and every stretch: Text, moment: Moment {
      now.was_passed_after(stretch, moment)
        == ((was.keeps_passage_after(stretch, moment, change, clock) and not change.moves(stretch))
          or (change.old_name_of(stretch) is some(from) and was.was_passed_after(from, moment))
          or change.has_passage_after(was, stretch, moment))
    }
}

// Nothing is left under the old name. Every third stretch keeps just the reports and the closure
// that it had, and `keeps_rounds` says that it keeps its places.
pub spec fn moves_one_stretch(was: Memory, now: Memory, from: Text, to: Text) -> Bool {
  not now.histories.has(from)
    and not now.holds.has(from)
    and (every round in now.rounds { not round.mentions(from) })
    and every third: Text {
      third == from
        or third == to
        or (identical(now.histories.get(third), was.histories.get(third))
          and now.holds.get(third) == was.holds.get(third))
    }
}

pub fn Memory.is_closed(self, stretch: Text) -> Bool {
  claim succeeds
    and result
      == (@holds.has(stretch) or any blockage: Blockage {
        @has_blockage(stretch, blockage) and not @was_passed_after(stretch, blockage.at)
      })

  @holds.has(stretch) or (@histories.get(stretch) is some(history) and history.is_blocked())
}

// `clock` is the computer's, whatever time the change is dated with.
pub fn Memory.apply(edit self, change: Change, clock: Moment) {
  claim if succeeds { keeps_holds(old self, self, change) }
  claim if succeeds { loses_no_closure(old self, self, change) }
  claim if succeeds { keeps_sightings(old self, self, change, clock) }
  claim if succeeds { heeds_new_blockages(old self, self, change, clock) }

  // All that's refused is a reopening that's barred, the recall of a robot that isn't out, and a
  // rename that has nothing to move or would put a stop in two rounds.
  claim fails == match change {
    :reopen(stretch, by, at) => (old self).bars_reopening(stretch, by, at, clock)
    :recall(robot, at) => not any round in old @rounds {
      round.robot == robot and (old self).is_out(round, at)
    }
    :rename(from, to, at) =>
      not (old self).remembers(from, at) or (old self).would_share_stop(from, to, at)
    :learn(_, _) | :close(_, _) | :dispatch(_, _, _) => false
  }

  claim if fails { identical(self, old self) }

  // A blockage stands exactly if no newer passage is believed, whichever run brought each of them.
  claim if change is :learn(reports, _) {
    every stretch: Text, blockage: Blockage {
      is_known = (old self).has_blockage(stretch, blockage)
        or any report in reports { report.tells_of(stretch, blockage) }
      is_outdated = (old self).keeps_passage_after(stretch, blockage.at, change, clock)
        or any report in reports { report.is_passage_after(stretch, blockage.at) }
      (@has_blockage(stretch, blockage) and not @was_passed_after(stretch, blockage.at))
        == (is_known and not is_outdated)
    }
  }

  claim if succeeds { keeps_rounds(old self, self, change) }
  claim if are_apart(old @rounds) { are_apart(@rounds) }
  claim if succeeds and change is :rename(from, to, _) and from != to {
    moves_one_stretch(old self, self, from, to)
  }

  claim if change is :close(stretch, _) { succeeds and @holds.has(stretch) }
  claim if change is :reopen(stretch, by, _) and succeeds {
    @holds.has(stretch) == not (old self).is_last_word(stretch, by)
  }

  match change {
    :learn(reports, now) => @learn(reports, now, clock)
    :close(stretch, hold) => @close(stretch, hold)
    :reopen(stretch, by, at) => @reopen(stretch, by, at, clock)
    :dispatch(_, _, _) => {}  // Making its rounds takes the map, so they come by `send_out`.
    :recall(robot, at) => @recall(robot, at)
    :rename(from, to, at) => @rename(from, to, at)
  }

  prove every round in @rounds {
    any saved in old @rounds { round == change.with_new_names(saved) }
  }

  @forget_finished_rounds(change.time())
}

fn Change.time(self) -> Moment {
  match self {
    :learn(_, at) | :recall(_, at) => at
    :reopen(_, _, at) | :dispatch(_, _, at) | :rename(_, _, at) => at
    :close(_, hold) => hold.at
  }
}

fn Memory.rename(edit self, from: Text, to: Text, at: Moment) {
  claim fails == (not (old self).remembers(from, at) or (old self).would_share_stop(from, to, at))
  claim if fails { identical(self, old self) }
  claim if succeeds { keeps_holds(old self, self, :rename(from, to, at)) }
  claim if succeeds { loses_no_closure(old self, self, :rename(from, to, at)) }
  claim if succeeds {
    every clock: Moment {
      keeps_sightings(old self, self, :rename(from, to, at), clock)
    }
  }

  claim if succeeds and from != to { moves_one_stretch(old self, self, from, to) }
  claim if succeeds {
    @rounds == (old @rounds).map(round => round.renamed(from, to))
  }

  claim if succeeds and are_apart(old @rounds) { are_apart(@rounds_out(at)) }

  if not @remembers(from, at) {
    fail Problem { message: "nothing is remembered under {from}" }
  }

  var renamed = self
  renamed.move_stretch(from, to)
  renamed.rounds = @rounds.map(round => round.renamed(from, to))

  // Which stops are ahead can only be told now, since either name's reports can answer them.
  out = renamed.rounds_out(at)

  // A round heads for the new name exactly if it headed for either, and it gains no other stop.
  prove every k, round in @rounds {
    @heads_for_either(round, from, to, at) == renamed.heads_for(renamed.rounds[k], to, at)
  } by {
    heads_for_new_name(self, renamed, round, renamed.rounds[k], from, to, at)
  }

  prove if are_apart(@rounds) { out.all_distinct(round => round.robot) }
  prove every rest in out {
    any round in @rounds {
      rest.robot == round.robot
        and every stop in rest.stops { stop.stretch == to or round.stops_at(stop.stretch) }
    }
  } by {
    // Taking the rounds one at a time keeps this search short.
    prove every k, round in renamed.rounds {
      round.robot == @rounds[k].robot
        and every stop in round.stops { stop.stretch == to or @rounds[k].stops_at(stop.stretch) }
    }
  }

  prove every k, round in @rounds {
    if @heads_for_either(round, from, to, at) {
      renamed.rounds[k].robot == round.robot
        and any rest in out { rest.robot == round.robot and rest.stops_at(to) }
    }
  }

  check_one_robot_stops_at(out, to)
  prove if are_apart(@rounds) { are_apart(out) }
  self = renamed
}

proof fn heads_for_new_name(
  was: Memory,
  now: Memory,
  round: Round,
  renamed: Round,
  from: Text,
  to: Text,
  at: Moment,
) {
  require renamed.sent_at == round.sent_at and renamed.meters == round.meters
  require renamed.stops.size == round.stops.size
  require every i, stop in round.stops {
    renamed.stops[i].stretch == if stop.stretch == from { to } else { stop.stretch }
  }

  require every stretch: Text, sent_at: Moment {
    (stretch == from and from != to)
      or now.is_answered(stretch, sent_at) == was.is_answered_as_one(stretch, from, to, sent_at)
  }

  claim was.heads_for_either(round, from, to, at) == now.heads_for(renamed, to, at)
}

// While the old name was off the map, another robot may have been sent to try the new one.
fn check_one_robot_stops_at(rounds: [Round], stretch: Text) {
  claim fails == any first in rounds {
    any second in rounds {
      first.robot != second.robot and first.stops_at(stretch) and second.stops_at(stretch)
    }
  }

  trying = rounds.filter(round => round.stops.any(stop => stop.stretch == stretch))
  first = trying.first() else return
  second = trying.first_where(round => round.robot != first.robot) else return
  fail Problem {
    message: "{stretch} would be a stop for both {first.robot} and {second.robot}. Recall one of "
      + "them first",
  }
}

fn Memory.remembers(self, stretch: Text, now: Moment) -> Bool {
  claim if @histories.has(stretch) or @holds.has(stretch) { result }
  claim if not @histories.has(stretch) and not @holds.has(stretch) {
    result == any rest in @rounds_out(now) {
      rest.home.has(stretch)
        or any stop in rest.stops { stop.stretch == stretch or stop.route.has(stretch) }
    }
  }

  @histories.has(stretch)
    or @holds.has(stretch)
    or @rounds_out(now).any(round => round.mentions(stretch))
}

// The new name may have news of its own by now, and none of that is lost.
fn Memory.move_stretch(edit self, from: Text, to: Text) {
  claim every at: Moment { keeps_holds(old self, self, :rename(from, to, at)) }
  claim every at: Moment { loses_no_closure(old self, self, :rename(from, to, at)) }
  claim from == to or (not @histories.has(from) and not @holds.has(from))
  claim every third: Text {
    third == from
      or third == to
      or (identical(@histories.get(third), (old @histories).get(third))
        and @holds.get(third) == (old @holds).get(third))
  }

  claim every stretch: Text, blockage: Blockage {
    @has_blockage(stretch, blockage)
      == (((old self).has_blockage(stretch, blockage) and stretch != from)
        or (stretch == to and (old self).has_blockage(from, blockage)))
  }

  claim every stretch: Text, moment: Moment {
    @was_passed_after(stretch, moment)
      == (((old self).was_passed_after(stretch, moment) and stretch != from)
        or (stretch == to and (old self).was_passed_after(from, moment)))
  }

  if @histories.swap_remove(from) is some(history) {
    @histories.get_or_insert(to, History()).add_all(history)
  }

  // The new name was closed after the old one had left the map, so its closures win a tie.
  moved = @holds.swap_remove(from) else return
  @holds[to] = merged(moved.list, @holds_on(to))
}

fn Memory.learn(edit self, reports: [Report], now: Moment, clock: Moment) {
  @forget_future_passages(reports, clock)
  @record_all(reports)
  @forget_routine_passages(now - detail_period)
}

fn Memory.record_all(edit self, reports: [Report]) {
  // The memory gains what the reports say and nothing else, and loses nothing.
  claim every stretch: Text, blockage: Blockage {
    @has_blockage(stretch, blockage)
      == ((old self).has_blockage(stretch, blockage)
        or any report in reports { report.tells_of(stretch, blockage) })
  }

  claim every stretch: Text, moment: Moment {
    @was_passed_after(stretch, moment)
      == ((old self).was_passed_after(stretch, moment)
        or any report in reports { report.is_passage_after(stretch, moment) })
  }

  for report in reports { @record(report) }
}

fn Memory.record(edit self, report: Report) {
  claim every stretch: Text, blockage: Blockage {
    @has_blockage(stretch, blockage)
      == ((old self).has_blockage(stretch, blockage) or report.tells_of(stretch, blockage))
  }

  claim every stretch: Text, moment: Moment {
    @was_passed_after(stretch, moment)
      == ((old self).was_passed_after(stretch, moment) or report.is_passage_after(stretch, moment))
  }

  edit history = @histories.get_or_insert(report.stretch, History())
  match report.outcome {
    :passed => history.add_passage(report.at)
    :blocked(obstacle) => history.add_blockage(Blockage { at: report.at, obstacle })
  }
}

// The harm that must never happen: robots are sent into an obstacle because of stale good news.
pub fn older_passage_never_overrides(
  take memory: Memory,
  stretch: Text,
  passed_at: Moment,
  blockage: Blockage,
  passage_arrives_first: Bool,
  now: Moment,
  clock: Moment,
) -> Bool {
  proved require passed_at <= blockage.at and not memory.was_passed_after(stretch, blockage.at)
  claim succeeds and result

  passage = Report { stretch, at: passed_at, outcome: :passed }
  failure = Report { stretch, at: blockage.at, outcome: :blocked(blockage.obstacle) }
  (first, second) = if passage_arrives_first { (passage, failure) } else { (failure, passage) }
  memory.apply(:learn([first], now), clock)
  memory.apply(:learn([second], now), clock)
  memory.is_closed(stretch)
}

// Nor may a rename open a sidewalk that was closed under either name, but for a robots' closure
// that a later passage under the other one has cleared. And it closes none that was open under
// both.
pub fn rename_opens_nothing(
  take memory: Memory,
  from: Text,
  to: Text,
  at: Moment,
  clock: Moment,
) -> Bool {
  claim if succeeds and ((old memory).holds.has(from) or (old memory).holds.has(to)) { result }
  claim if succeeds {
    every blockage: Blockage {
      if ((old memory).has_blockage(from, blockage) or (old memory).has_blockage(to, blockage))
          and not (old memory).was_passed_after(from, blockage.at)
          and not (old memory).was_passed_after(to, blockage.at) {
        result
      }
    }
  }

  claim if succeeds and result { (old memory).is_closed(from) or (old memory).is_closed(to) }

  memory.apply(:rename(from, to, at), clock)
  memory.is_closed(to)
}
