// The plan as JSON, for the fleet's own programs.
import json { Json }
import ./area { Area }
import ./closure { Closure }
import ./impact { Impact }
import ./memory { Hold, Holds }
import ./outing { Outing }
import ./plan { Plan }
import ./rechecks { Recheck }
import ./round { Round, Stop }

data Document {
  closures: List<ClosureEntry>,
  rechecks: List<RecheckEntry>,
  rounds: List<RoundEntry>,
  cut_off: List<Text>,
  obstacles: List<ObstacleEntry>,
}

// It has either `person` or `robots`.
data ClosureEntry {
  stretch: Text,
  effect: Impact,
  person: Hold? = none,         // the latest closure
  earlier: List<Hold>? = none,  // other people's, if there are any
  robots: BeliefEntry? = none,
}

data BeliefEntry { obstacles: List<Text>, since: Moment, chance_clear: F64, next_look: Moment }
data RecheckEntry { stretch: Text, depot: Text, route: List<Text>, junction: Text, meters: Int }
data ObstacleEntry { kind: Text, typical_minutes: Int, seen: Int, cleared: Int }

data RoundEntry {
  robot: Text,
  depot: Text,
  meters: Int,
  until: Moment,
  stops: List<Stop>,
  home: List<Text>,
  call_back: List<Text>,
}

Document is Json

spec fn Document.shows(self, plan: Plan, area: Area) -> Bool {
  @cut_off == plan.cut_off
    and @closures.size == plan.closures.size
    and @rechecks.size == plan.rechecks.size
    and @rounds.size == plan.outings.size
    and (every i, entry in @rounds { entry.shows(plan.outings[i]) })
    and (every i, entry in @closures { entry.shows(plan.closures[i], area) })
    and every i, entry in @rechecks { entry.shows(plan.rechecks[i], area) }
}

spec fn ClosureEntry.shows(self, closure: Closure, area: Area) -> Bool {
  area.stretches.get(closure.stretch)?.id == @stretch
    and @effect == closure.impact
    and match closure.cause {
      :person(Holds { list: holds }) => @person == holds.last()
        and (if @earlier is some(rest) { rest == holds[..holds.size - 1] } else { holds.size == 1 })
        and @robots is none
      :robots(belief) => @person is none
        and @earlier is none
        and @robots is some(entry)
        and entry.next_look == belief.next_look
        and entry.since == belief.spells.first()?.first_seen
        and identical(entry.chance_clear, belief.chance_clear)
    }
}

// The depot, the stretches and the junction are those of the route that was proved to be open.
spec fn RecheckEntry.shows(self, recheck: Recheck, area: Area) -> Bool {
  area.stretches.get(recheck.stretch)?.id == @stretch
    and area.depots.get(recheck.route.depot)?.name == @depot
    and area.junctions.get(recheck.junction) == @junction
    and @meters == recheck.route.meters
    and @route.size == recheck.route.stretches.size
    and every i, id in @route { area.stretches.get(recheck.route.stretches[i])?.id == id }
}

spec fn RoundEntry.shows(self, outing: Outing) -> Bool {
  round = outing.round
  (@robot, @depot, @until) == (round.robot, round.depot, round.until())
    and @meters == round.meters
    and @stops == round.stops
    and @home == round.home
    and @call_back == outing.call_back
}

pub fn text(plan: Plan, area: Area) -> Text {
  claim any document: Document { json.means(result, document) and document.shows(plan, area) }

  "{json.encode(document_for(plan, area))}\n"
}

fn document_for(plan: Plan, area: Area) -> Document {
  claim result.shows(plan, area)

  Document {
    closures: plan.closures.map(closure => closure_entry(closure, area)),
    rechecks: plan.rechecks.map(recheck => recheck_entry(recheck, area)),
    rounds: plan.outings.map(outing => round_entry(outing)),
    cut_off: plan.cut_off,
    obstacles: plan.lifetimes.by_obstacle.map((kind, lifetime) => ObstacleEntry {
      kind,
      typical_minutes: lifetime.typical / 1m,
      seen: lifetime.seen,
      cleared: lifetime.cleared,
    }),
  }
}

fn closure_entry(closure: Closure, area: Area) -> ClosureEntry {
  entry = ClosureEntry { stretch: area.stretches[closure.stretch].id, effect: closure.impact }
  match closure.cause {
    :person(Holds { list: holds }) => {
      earlier = if holds.size > 1 { some(copy holds[..holds.size - 1]) } else { none }
      ClosureEntry { ..entry, person: holds.last(), earlier }
    }
    :robots(belief) => {
      robots = BeliefEntry {
        obstacles: belief.spells.map(spell => spell.obstacle),
        since: belief.since(),
        chance_clear: belief.chance_clear,
        next_look: belief.next_look,
      }

      ClosureEntry { ..entry, robots }
    }
  }
}

fn recheck_entry(recheck: Recheck, area: Area) -> RecheckEntry {
  RecheckEntry {
    stretch: area.stretches[recheck.stretch].id,
    depot: area.depots[recheck.route.depot].name,
    route: recheck.route.stretches.map(i => area.stretches[i].id),
    junction: area.junctions[recheck.junction],
    meters: recheck.route.meters,
  }
}

fn round_entry(outing: Outing) -> RoundEntry {
  Round { robot, depot, meters, stops, home, .. } = outing.round
  RoundEntry {
    robot,
    depot,
    meters,
    until: outing.round.until(),
    stops,
    home,
    call_back: outing.call_back,
  }
}
