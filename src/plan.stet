// What a run tells the fleet. It's worked out afresh each time, from the map and the memory.
import ./area { Area }
import ./impact { Impact, Survey }
import ./lifetimes { Lifetimes }
import ./memory { Hold, Memory }
import ./reach { Reach, can_reach }
import ./rechecks { Belief, Candidate, Recheck }

pub data Plan {
  closures: List<Closure>,
  rechecks: List<Recheck>,  // the most promising first
  cut_off: List<Text>,      // addresses
  lifetimes: Lifetimes,
}

// `stretch` is a position in the Area.
pub data Closure { stretch: Size, cause: Cause, impact: Impact }

pub type Cause = person(Hold) | robots(Belief)

pub fn Plan.new(area: Area, memory: Memory, now: Moment, max_rechecks: Size) -> Plan {
  // Each recheck has a route over open sidewalks, to a closure that isn't a person's.
  claim result.rechecks.size <= max_rechecks
  claim every recheck in result.rechecks {
    area.stretches.get(recheck.stretch) is some(stretch)
      and memory.is_closed(stretch.id)
      and not memory.holds.has(stretch.id)
      and stretch.ends_at(recheck.junction)
      and recheck.route.leads_to(area, open_flags(area, memory), recheck.junction)
  }

  // Every cut-off address is listed, and no other.
  claim every address in area.addresses {
    can_reach(area, open_flags(area, memory), address.junction) or result.cut_off.has(address.name)
  }

  claim every name in result.cut_off {
    any address in area.addresses {
      address.name == name and not can_reach(area, open_flags(area, memory), address.junction)
    }
  }

  // Every closed stretch is listed, and no other.
  claim every i, stretch in area.stretches {
    memory.is_closed(stretch.id) == any closure in result.closures { closure.stretch == i }
  }

  reach = Reach(area, open_flags(area, memory))
  lifetimes = Lifetimes.learn(memory)
  closures = list_closures(reach, memory, lifetimes, now)
  candidates = closures.filter_map(closure => closure.candidate())
  chosen = rechecks.choose(candidates, reach, now, max_rechecks)
  Plan { closures, rechecks: chosen, cut_off: cut_off_addresses(reach), lifetimes }
}

fn Closure.candidate(self) -> Candidate? {
  match @cause {
    :person(_) => none
    :robots(belief) => Candidate { stretch: @stretch, belief, impact: @impact }
  }
}

pub fn open_flags(area: Area, memory: Memory) -> List<Bool> {
  claim result.size == area.stretches.size
  claim every i, stretch in area.stretches { result[i] == not memory.is_closed(stretch.id) }

  area.stretches.map(stretch => not memory.is_closed(stretch.id))
}

fn cut_off_addresses(reach: Reach) -> List<Text> {
  reach.area.addresses
    .filter(address => not reach.has(address.junction))
    .map(address => address.name)
}

fn list_closures(reach: Reach, memory: Memory, lifetimes: Lifetimes, now: Moment) -> List<Closure> {
  claim every i, is_open in reach.is_open {
    is_open == not any closure in result { closure.stretch == i }
  }

  claim every closure in result {
    reach.area.stretches.get(closure.stretch) is some(stretch)
      and (closure.cause is :person(_)) == memory.holds.has(stretch.id)
  }

  var closures = List<Closure>(), survey = Survey(reach, memory)
  for i, stretch in reach.area.stretches {
    invariant every closure in closures { closure.stretch < i }

    if reach.is_open[i] { continue }
    impact = survey.impact_of(i)
    cause: Cause = match memory.holds.get(stretch.id) {
      some(hold) => :person(hold)
      none => :robots(Belief(memory.histories[stretch.id].current_spells(), impact, lifetimes, now))
    }

    closures.push(Closure { stretch: i, cause, impact })
  }

  closures
}
