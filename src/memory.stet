// All that's remembered from one run to the next: what robots saw, what people closed, and who
// is out on a round. This file has the one way to change it, and each part has one subject.
part memory/reports, memory/forgetting, memory/holds, memory/rounds, memory/renames

import json { Json }
import ./area { Area }
import ./history { Blockage, History, Obstacle }
import ./robots { Robots }
import ./round { Round, are_apart }
import ./rows { Problem }

pub type Change =
  | learn(reports: List<Report>, now: Moment)
  | close(stretch: Text, hold: Hold)
  | reopen(stretch: Text, by: Text?, at: Moment)  // `by` is whose closure to lift
  | dispatch(robots: Robots, max_stops: Size, now: Moment)
  | recall(robot: Text, at: Moment)
  | rename(from: Text, to: Text, at: Moment)

// Stretches are known by their ids, so the memory outlasts changes to the map. Only `rounds` has a
// default, for memories from before there were any. One that lacks another field is damaged.
pub type Memory {
  pub readonly histories: Map<Text, History>,
  pub readonly holds: Map<Text, Holds>,
  pub readonly rounds: List<Round> = [],  // in the order in which they were saved
}

pub Memory is Json { is_saved = true }

pub fn Memory.new() -> Memory { Memory { histories: Map(), holds: Map() } }

pub spec fn time_of(change: Change) -> Moment {
  match change {
    :learn(_, now) => now
    :close(_, hold) => hold.at
    :reopen(_, _, at) => at
    :dispatch(_, _, now) => now
    :recall(_, at) => at
    :rename(_, _, at) => at
  }
}

pub fn Memory.is_closed(self, stretch: Text) -> Bool {
  claim succeeds
    and result
      == (@holds.has(stretch) or any blockage: Blockage {
        @has_blockage(stretch, blockage) and not @was_passed_after(stretch, blockage.at)
      })

  @holds.has(stretch) or (@histories.get(stretch) is some(history) and history.is_blocked())
}

// `clock` is the computer's, whatever time the change is dated with.
pub fn Memory.apply(edit self, change: Change, clock: Moment) {
  claim if succeeds { keeps_holds(old self, self, change) }
  claim if succeeds { loses_no_closure(old self, self, change) }
  claim if succeeds { keeps_sightings(old self, self, change, clock) }
  claim if succeeds { heeds_new_blockages(old self, self, change, clock) }

  // All that's refused is a reopening that's barred, the recall of a robot that isn't out, and a
  // rename that has nothing to move or would put a stop in two rounds.
  claim fails == match change {
    :reopen(stretch, by, at) => (old self).bars_reopening(stretch, by, at, clock)
    :recall(robot, at) => not any round in old @rounds {
      round.robot == robot and (old self).is_out(round, at)
    }
    :rename(from, to, at) =>
      not (old self).remembers(from, at) or (old self).would_share_stop(from, to, at)
    :learn(_, _) | :close(_, _) | :dispatch(_, _, _) => false
  }

  claim if fails { identical(self, old self) }

  // A blockage stands exactly if no newer passage is believed, whichever run brought each of them.
  claim if change is :learn(reports, _) {
    every stretch: Text, blockage: Blockage {
      is_known = (old self).has_blockage(stretch, blockage)
        or any report in reports { report.tells_of(stretch, blockage) }
      is_outdated = (old self).keeps_passage_after(stretch, blockage.at, change, clock)
        or any report in reports { report.is_passage_after(stretch, blockage.at) }
      (@has_blockage(stretch, blockage) and not @was_passed_after(stretch, blockage.at))
        == (is_known and not is_outdated)
    }
  }

  claim if succeeds { keeps_rounds(old self, self, change) }
  claim if are_apart(old @rounds) { are_apart(@rounds) }
  claim if succeeds and change is :rename(from, to, _) and from != to {
    moves_one_stretch(old self, self, from, to)
  }

  claim if change is :close(stretch, _) { succeeds and @holds.has(stretch) }
  claim if change is :reopen(stretch, by, _) and succeeds {
    @holds.has(stretch) == not (old self).is_last_word(stretch, by)
  }

  match change {
    :learn(reports, now) => @learn(reports, now, clock)
    :close(stretch, hold) => @close(stretch, hold)
    :reopen(stretch, by, at) => @reopen(stretch, by, at, clock)
    :dispatch(_, _, _) => {}  // Making its rounds takes the map, so they come by `send_out`.
    :recall(robot, at) => @recall(robot, at)
    :rename(from, to, at) => @rename(from, to, at)
  }

  prove every round in @rounds {
    any saved in old @rounds { round == change.with_new_names(saved) }
  }

  @forget_finished_rounds(change.time())
}

fn Change.time(self) -> Moment {
  match self {
    :learn(_, at) | :recall(_, at) => at
    :reopen(_, _, at) | :dispatch(_, _, at) | :rename(_, _, at) => at
    :close(_, hold) => hold.at
  }
}
