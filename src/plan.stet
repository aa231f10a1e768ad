// What a run tells the fleet. It's worked out afresh each time, from the map and the memory.
//
// Three types tell of a closed stretch:
// - A Blockage (history.stet) is one report that a robot couldn't get through. It's saved for good,
//   and closes its stretch until there's a later passage.
// - A Hold (memory/holds.stet) is one person's closure of a stretch. It's saved until it's lifted.
// - A Closure (closure.stet) is a plan's entry for a stretch that either of those has closed, with
//   its cause and its effect. It's never saved.
//
// Four are stages of a robot's round of rechecks, in this order:
// - A Draft (dispatch.stet) is a round that may yet get more stops, while a dispatch shares them.
// - A Tour (tour.stet) is a finished round by positions in the Area, where it's checked.
// - A Round (round.stet) is that tour by names. It's the only one of the four that's saved.
// - An Outing (outing.stet) is a plan's entry for a Round: what's ahead, and what calls it back.
import ./area { Area }
import ./closure { Closure, list_closures }
import ./lifetimes { Lifetimes }
import ./memory { Memory }
import ./outing { Outing }
import ./reach { Reach, can_reach }
import ./rechecks { Recheck }
import ./round { Round, has_stop_at }

pub data Plan {
  closures: List<Closure>,
  rechecks: List<Recheck>,  // the most promising first
  outings: List<Outing>,
  cut_off: List<Text>,  // addresses
  lifetimes: Lifetimes,
}

pub fn Plan.new(area: Area, memory: Memory, now: Moment, max_rechecks: Size) -> Plan {
  // Each recheck has a route over open sidewalks, to a closure that isn't a person's, and that no
  // robot is on its way to.
  claim result.rechecks.size <= max_rechecks
  claim every recheck in result.rechecks {
    area.stretches.get(recheck.stretch) is some(stretch)
      and memory.is_closed(stretch.id)
      and not memory.holds.has(stretch.id)
      and not has_stop_at(memory.rounds_out(now), stretch.id)
      and (recheck.junction == stretch.from or recheck.junction == stretch.to)
      and recheck.route.leads_to(area, open_flags(area, memory), recheck.junction)
  }

  // No stretch is tried twice. While there's room, no blockage that's due and in reach is left out,
  // unless a robot is on its way there.
  claim result.rechecks.all_distinct(recheck => recheck.stretch)
  claim result.rechecks.size == max_rechecks or every closure in result.closures {
    if closure.cause is :robots(belief)
        and belief.next_look <= now
        and area.stretches.get(closure.stretch) is some(stretch)
        and (can_reach(area, open_flags(area, memory), stretch.from)
          or can_reach(area, open_flags(area, memory), stretch.to)) {
      rechecks.has_stretch(result.rechecks, closure.stretch)
        or has_stop_at(memory.rounds_out(now), stretch.id)
    }
  }

  claim rechecks.is_best_first(
    result.rechecks,
    result.closures,
    memory.rounds_out(now),
    area,
    open_flags(area, memory),
    now,
  )

  // Every round that's out is shown, in order, and no route of theirs meets a closure.
  claim result.outings.size == memory.rounds_out(now).size
  claim every i, outing in result.outings { outing.is_of(memory.rounds_out(now)[i], area, memory) }
  claim every outing in result.outings { outing.is_safe(memory) }

  // Every cut-off address is listed, and no other.
  claim every address in area.addresses {
    can_reach(area, open_flags(area, memory), address.junction) or result.cut_off.has(address.name)
  }

  claim every name in result.cut_off {
    any address in area.addresses {
      address.name == name and not can_reach(area, open_flags(area, memory), address.junction)
    }
  }

  // Every closed stretch is listed, and no other.
  claim every i, stretch in area.stretches {
    memory.is_closed(stretch.id) == any closure in result.closures { closure.stretch == i }
  }

  // Each is listed once, as a person's closure exactly if it is one.
  claim result.closures.all_distinct(closure => closure.stretch)
  claim every closure in result.closures {
    area.stretches.get(closure.stretch) is some(stretch)
      and closure.names_holds(memory.holds.get(stretch.id))
  }

  claim every closure in result.closures { closure.is_due_in_time(area, memory) }

  reach = Reach(area, open_flags(area, memory))
  lifetimes = Lifetimes.learn(memory)
  closures = list_closures(reach, memory, lifetimes, now)
  rounds = memory.rounds_out(now)
  chosen = rechecks.choose(closures, rounds, reach, now, max_rechecks)
  outings = rounds.map(round => Outing(round, area, memory))
  Plan { closures, rechecks: chosen, outings, cut_off: cut_off_addresses(reach), lifetimes }
}

// The stretches that are due for a look and in none of these rounds, with the best first.
pub fn due_stretches(reach: Reach, memory: Memory, rounds: [Round], now: Moment) -> List<Size> {
  claim result.all_distinct(stretch => stretch)
  claim every i in result {
    reach.area.stretches.get(i) is some(stretch)
      and not memory.holds.has(stretch.id)
      and not has_stop_at(rounds, stretch.id)
  }

  closures = list_closures(reach, memory, Lifetimes.learn(memory), now)
  rechecks.shortlist(closures, rounds, reach, now).map(each => each.stretch)
}

pub fn open_flags(area: Area, memory: Memory) -> List<Bool> {
  claim result.size == area.stretches.size
  claim every i, stretch in area.stretches { result[i] == not memory.is_closed(stretch.id) }

  area.stretches.map(stretch => not memory.is_closed(stretch.id))
}

fn cut_off_addresses(reach: Reach) -> List<Text> {
  reach.area.addresses
    .filter(address => not reach.has(address.junction))
    .map(address => address.name)
}
