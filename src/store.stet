// An area's folder, which has the map that people keep and the memory that this program keeps.
import io
import json
import ./area { Area }
import ./dispatch
import ./memory {
  Change, Memory, heeds_new_blockages, keeps_holds, keeps_rounds, keeps_sightings, loses_no_closure,
  moves_one_stretch,
}
import ./messages
import ./off_map
import ./plan { open_flags }
import ./round { are_apart }
import ./rows { Problem }
import ./tour { can_complete }

pub fn load_area(folder: Path) -> Area {
  Area.parse(
    io.read_text("{folder}/stretches.csv"),
    io.read_text("{folder}/addresses.csv"),
    io.read_text("{folder}/depots.csv"),
  )
}

spec fn reads_back(saved: [u8], loaded: Memory) -> Bool {
  every memory: Memory {
    if json.spells(saved, memory) { loaded == memory }
  }
}

pub data Loaded { memory: Memory, was_missing: Bool }

// A rename may have been saved since `area` was read, and the memory would then know a sidewalk by
// a name that `area` doesn't. The map is always edited before a rename, so that shows in the map.
pub fn load_and_recheck_map(folder: Path, area: Area) -> Loaded {
  claim before io.read_text(_, _) { read_memory_file returned _ }
  claim if succeeds {
    last read_memory_file returned loaded
      and identical(loaded, result)
      and last io.read_text(_, _) returned stretches_csv
      and last Area.first_changed_in(checked, later_csv) returned none
      and identical(checked, area)
      and later_csv == stretches_csv
  }

  loaded = read_memory_file(folder)
  if area.first_changed_in(io.read_text("{folder}/stretches.csv")) is some(stretch) {
    fail Problem {
      message: "{stretch} changed on the map during this run, so nothing was saved. Run it again",
    }
  }

  loaded
}

fn read_memory_file(folder: Path) -> Loaded {
  // It's the memory that was written to the file. An empty one is only made up if nothing at all
  // has that name, not even a broken link.
  claim if succeeds {
    if result.was_missing {
      io.exists returned false
        and result.memory.holds.is_empty()
        and result.memory.histories.is_empty()
        and result.memory.rounds.is_empty()
    } else {
      last io.read(_, _) returned saved and reads_back(saved, result.memory)
    }
  }

  claim if succeeds { json.decode_saved<Memory> never failed }

  file: Path = "{folder}/memory.json"
  if not io.exists(file) { return Loaded { memory: Memory(), was_missing: true } }

  // Starting afresh from here on would reopen everything that people have closed.
  saved = io.read(file)
  memory = json.decode_saved<Memory>(saved) catch e {
    fail Problem { message: "memory.json is damaged: {e}" }
  }

  Loaded { memory, was_missing: false }
}

// For a run that changes nothing.
pub fn load_and_warn_if_missing(folder: Path, area: Area) -> Memory {
  Loaded { memory, was_missing } = load_and_recheck_map(folder, area)
  if was_missing { warn_of_no_memory() }
  memory
}

// Every change is saved here. Runs take turns, and nothing is saved if the change is refused.
pub fn change_memory(folder: Path, area: Area, change: Change, rule: off_map.Rule) -> Memory {
  proved require if change is :learn(_, _) | :dispatch(_, _, _) { rule is :refuse }

  // Saving: the lock is taken, the memory is read and checked against this map, and then the clock
  // is read. The memory that's returned has been saved.
  claim never uses files except [files.read, io.lock, save_memory]
  claim before load_and_recheck_map(_, _) { io.lock returned _ }
  claim before Clock.now { load_and_recheck_map returned _ }
  claim before Memory.apply(_, _, clock) { last Clock.now returned clock }
  claim before save_memory(_, _) {
    last load_and_recheck_map(_, checked) returned _ and identical(checked, area)
  }

  claim if succeeds {
    last save_memory(_, saved) returned _ and identical(saved, result)
  }

  // Reports: none is lost or made up, and no passage from the future hides a new blockage.
  claim before save_memory(_, now) {
    last load_and_recheck_map returned was
      and last Clock.now returned clock
      and keeps_sightings(was.memory, now, change, clock)
      and heeds_new_blockages(was.memory, now, change, clock)
  }

  // People's closures: each is kept until it's lifted, by a reopening that isn't barred.
  claim before save_memory(_, now) {
    last load_and_recheck_map returned was
      and keeps_holds(was.memory, now, change)
      and loses_no_closure(was.memory, now, change)
      and last Clock.now returned clock
      and if change is :reopen(stretch, by, at) {
        not was.memory.bars_reopening(stretch, by, at, clock)
      }
  }

  // Names that have left the map: a person's closure of one keeps reports and rounds from being
  // saved. One can be reopened exactly if it's closed, and renaming it moves no other stretch.
  claim before save_memory(_, now) {
    last load_and_recheck_map returned was and match change {
      :learn(_, _) | :dispatch(_, _, _) => now.has_every_hold_on(area)
      :reopen(stretch, _, _) => area.has_stretch(stretch) or was.memory.is_closed(stretch)
      :rename(from, to, _) => from == to or moves_one_stretch(was.memory, now, from, to)
      :close(_, _) | :recall(_, _) => true
    }
  }

  claim before Area.check_has_stretch(_, stretch) {
    last load_and_recheck_map returned was and not was.memory.is_closed(stretch)
  }

  // Rounds: each is kept until it's over, and no save gives a robot two, or puts a stretch in two.
  // A dispatch saves those that were made for it.
  claim before save_memory(_, now) {
    last load_and_recheck_map returned was
      and keeps_rounds(was.memory, now, change)
      and (are_apart(now.rounds) or not are_apart(was.memory.rounds))
      and if change is :dispatch(_, max_stops, _) {
        last dispatch.new_rounds(_, _, _, limit, _) returned made
          and limit == max_stops
          and every round in made { now.rounds.has(round) }
      }
  }

  // Only a dispatch sends robots out, and only on rounds that they can complete as things stand.
  claim before Memory.send_out(memory, rounds) {
    change is :dispatch(robots, _, now) and every round in rounds {
      robots.get(round.robot) is some(robot)
        and can_complete(robot, round, area, open_flags(area, memory))
        and round.sent_at == now
        and every stop in round.stops { not memory.holds.has(stop.stretch) }
    }
  }

  _lock = io.lock("{folder}/")
  loaded = load_and_recheck_map(folder, area)
  var memory = take loaded.memory
  if rule is :refuse { off_map.check_holds(area, memory) }

  // A stretch that has left the map can be reopened if it's closed, since it may be gone for good.
  if change is :reopen(stretch, _, _) and not memory.is_closed(stretch) {
    area.check_has_stretch(stretch)
  }

  // By an earlier reading of the clock, what another run has just saved would seem to be from the
  // future.
  clock = Clock.now()
  warn_of_late_blockages(memory, change)
  warn_of_future_passages(memory, change, clock)
  memory.apply(change, clock)
  if change is :dispatch(robots, max_stops, now) {
    memory.send_out(dispatch.new_rounds(area, memory, robots, max_stops, now))
  }

  if loaded.was_missing { warn_of_no_memory() }
  save_memory(folder, memory)
  memory
}

// This has to come before the save, since no later run can tell that the memory was missing.
fn warn_of_no_memory() {
  messages.say("there was no memory.json, so this run started with nothing closed")
}

// This has to come before the save, since the same blockages aren't late a second time.
fn warn_of_late_blockages(memory: Memory, change: Change) {
  since = memory.earliest_late_blockage(change) else return
  messages.say(
    "some blockages came over three days late, so the lifetimes may be wrong until you update "
      + "again with the passages since {since}"
  )
}

// This has to come before the save, since no later run can tell that there were such passages.
fn warn_of_future_passages(memory: Memory, change: Change, clock: Moment) {
  :learn(reports, _) = change else return
  for stretch in memory.stretches_losing_future_passages(reports, clock) {
    messages.say(
      "{stretch} has a new blockage, so its passages and reopenings that are dated later than this "
        + "computer's clock are forgotten"
    )
  }
}

fn save_memory(folder: Path, memory: Memory) {
  claim never uses files except [io.save]

  // What's written reads back as this memory.
  claim before io.save(_, text, _) { json.spells(text, memory) }
  claim if succeeds { io.save returned _ }

  io.save("{folder}/memory.json", json.encode(memory))
}
