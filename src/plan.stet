// What a run tells the fleet. It's worked out afresh each time, from the map and the memory.
import ./area { Area }
import ./history { Spell }
import ./impact { Impact, Survey }
import ./lifetimes { Lifetimes }
import ./memory { Hold, Memory }
import ./reach { Reach, can_reach }

pub data Plan {
  closures: List<Closure>,
  cut_off: List<Text>,  // addresses
  lifetimes: Lifetimes,
}

// `stretch` is a position in the Area.
pub data Closure { stretch: Size, cause: Cause, impact: Impact }

pub type Cause = person(Hold) | robots(Belief)

// What's thought of a stretch where robots were blocked.
pub data Belief { spells: List<Spell>, chance_clear: F64 }

pub fn Plan.new(area: Area, memory: Memory, now: Moment) -> Plan {
  // Every cut-off address is listed, and no other.
  claim every address in area.addresses {
    can_reach(area, open_flags(area, memory), address.junction) or result.cut_off.has(address.name)
  }

  claim every name in result.cut_off {
    any address in area.addresses {
      address.name == name and not can_reach(area, open_flags(area, memory), address.junction)
    }
  }

  // Every closed stretch is listed, and no other.
  claim every i, stretch in area.stretches {
    memory.is_closed(stretch.id) == any closure in result.closures { closure.stretch == i }
  }

  reach = Reach(area, open_flags(area, memory))
  lifetimes = Lifetimes.learn(memory)
  closures = list_closures(reach, memory, lifetimes, now)
  Plan { closures, cut_off: cut_off_addresses(reach), lifetimes }
}

pub fn open_flags(area: Area, memory: Memory) -> List<Bool> {
  claim result.size == area.stretches.size
  claim every i, stretch in area.stretches { result[i] == not memory.is_closed(stretch.id) }

  area.stretches.map(stretch => not memory.is_closed(stretch.id))
}

fn cut_off_addresses(reach: Reach) -> List<Text> {
  reach.area.addresses
    .filter(address => not reach.has(address.junction))
    .map(address => address.name)
}

fn list_closures(reach: Reach, memory: Memory, lifetimes: Lifetimes, now: Moment) -> List<Closure> {
  claim every i, is_open in reach.is_open {
    is_open == not any closure in result { closure.stretch == i }
  }

  var closures = List<Closure>(), survey = Survey(reach, memory)
  for i, stretch in reach.area.stretches {
    invariant every j in 0..i {
      reach.is_open[j] == not any closure in closures { closure.stretch == j }
    }

    invariant every closure in closures { closure.stretch < i }

    if reach.is_open[i] { continue }
    cause = cause_of_closure(memory, stretch.id, lifetimes, now)
    closures.push(Closure { stretch: i, cause, impact: survey.impact_of(i) })
  }

  closures
}

fn cause_of_closure(memory: Memory, stretch: Text, lifetimes: Lifetimes, now: Moment) -> Cause {
  if memory.holds.get(stretch) is some(hold) { return :person(hold) }
  spells = memory.histories[stretch].current_spells()
  :robots(Belief { spells, chance_clear: lifetimes.chance_clear(spells, now) })
}
