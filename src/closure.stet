// A closed stretch as a plan shows it: why it's closed, what that costs, and when it deserves
// another look.
import ./area { Area }
import ./history { Blockage, Spell, last_seen_of }
import ./impact { Impact, Survey }
import ./lifetimes { Lifetimes }
import ./memory { Holds, Memory }
import ./reach { Reach }

// A stretch that cuts off addresses is due after this long, however unlikely it is to be clear.
const longest_wait = 24h

// `stretch` is a position in the Area.
pub data Closure { stretch: Size, cause: Cause, impact: Impact }

pub type Cause = person(Holds) | robots(Belief)

pub type Chance = F64 where 0.0 <= it <= 1.0

// What's thought of a stretch where robots were blocked.
pub data Belief { spells: List<Spell>, chance_clear: Chance, next_look: Moment }

// How likely a stretch has to be clear before it's worth a trip.
table chance_needed(impact: Impact) -> F64 {
  :cuts_off(_) => 0.2
  :no_way_around or :detour(_) or :dead_end or :out_of_reach => 0.5
}

pub fn Belief.new(
  take spells: List<Spell>,
  impact: Impact,
  lifetimes: Lifetimes,
  now: Moment,
) -> Belief {
  claim if impact is :cuts_off(_) {
    any spell in spells { result.next_look <= spell.last_seen + 24h }
  }

  chance_clear = lifetimes.chance_clear(spells, now)
  var next_look = lifetimes.time_of_chance(spells, chance_needed(impact))
  if impact is :cuts_off(_) {
    next_look = min(next_look, last_seen_of(spells) + longest_wait)
  }

  Belief { spells, chance_clear, next_look }
}

pub fn Belief.since(self) -> Moment { @spells[0].first_seen }

pub fn list_closures(
  reach: Reach,
  memory: Memory,
  lifetimes: Lifetimes,
  now: Moment,
) -> List<Closure> {
  claim every i, is_open in reach.is_open {
    is_open == not any closure in result { closure.stretch == i }
  }

  claim every closure in result {
    reach.area.stretches.get(closure.stretch) is some(stretch)
      and closure.names_holds(memory.holds.get(stretch.id))
  }

  claim result.all_distinct(closure => closure.stretch)
  claim every closure in result { closure.is_due_in_time(reach.area, memory) }

  var closures = List<Closure>(), survey = Survey(reach, memory)
  for i, stretch in reach.area.stretches {
    // They're in the map's order, so none is listed twice.
    invariant every closure in closures { closure.stretch < i }

    if reach.is_open[i] { continue }
    impact = survey.impact_of(i)
    cause: Cause = match memory.holds.get(stretch.id) {
      some(holds) => :person(holds)
      none => :robots(Belief(memory.histories[stretch.id].current_spells(), impact, lifetimes, now))
    }

    closures.push(Closure { stretch: i, cause, impact })
  }

  closures
}

pub spec fn Closure.names_holds(self, holds: Holds?) -> Bool {
  match @cause {
    :person(named) => holds == named
    :robots(_) => holds is none
  }
}

// Whatever the obstacle is called, a cut-off address waits at most a day after its newest report.
pub spec fn Closure.is_due_in_time(self, area: Area, memory: Memory) -> Bool {
  if @cause is :robots(belief) and @impact is :cuts_off(_) {
    area.stretches.get(@stretch) is some(stretch) and any blockage: Blockage {
      memory.has_blockage(stretch.id, blockage) and belief.next_look <= blockage.at + 24h
    }
  }
}
