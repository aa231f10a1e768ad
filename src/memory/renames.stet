// Carries all that's remembered of a stretch over to its new name.
part of memory

fn Memory.rename(edit self, from: Text, to: Text, at: Moment) {
  claim fails == (not (old self).remembers(from, at) or (old self).would_share_stop(from, to, at))
  claim if fails { identical(self, old self) }
  claim if succeeds { keeps_holds(old self, self, :rename(from, to, at)) }
  claim if succeeds { loses_no_closure(old self, self, :rename(from, to, at)) }
  claim if succeeds {
    every clock: Moment {
      keeps_sightings(old self, self, :rename(from, to, at), clock)
    }
  }

  claim if succeeds and from != to { moves_one_stretch(old self, self, from, to) }
  claim if succeeds {
    @rounds == (old @rounds).map(round => round.renamed(from, to))
  }

  claim if succeeds and are_apart(old @rounds) { are_apart(@rounds_out(at)) }

  if not @remembers(from, at) {
    fail Problem { message: "nothing is remembered under {from}" }
  }

  var renamed = self
  renamed.move_stretch(from, to)
  renamed.rounds = @rounds.map(round => round.renamed(from, to))

  // Which stops are ahead can only be told now, since either name's reports can answer them.
  out = renamed.rounds_out(at)

  // A round heads for the new name exactly if it headed for either, and it gains no other stop.
  prove every k, round in @rounds {
    @heads_for_either(round, from, to, at) == renamed.heads_for(renamed.rounds[k], to, at)
  } by {
    heads_for_new_name(self, renamed, round, renamed.rounds[k], from, to, at)
  }

  prove if are_apart(@rounds) { out.all_distinct(round => round.robot) }
  prove every rest in out {
    any round in @rounds {
      rest.robot == round.robot
        and every stop in rest.stops { stop.stretch == to or round.stops_at(stop.stretch) }
    }
  } by {
    // Taking the rounds one at a time keeps this search short.
    prove every k, round in renamed.rounds {
      round.robot == @rounds[k].robot
        and every stop in round.stops { stop.stretch == to or @rounds[k].stops_at(stop.stretch) }
    }
  }

  prove every k, round in @rounds {
    if @heads_for_either(round, from, to, at) {
      renamed.rounds[k].robot == round.robot
        and any rest in out { rest.robot == round.robot and rest.stops_at(to) }
    }
  }

  check_one_robot_stops_at(out, to)
  prove if are_apart(@rounds) { are_apart(out) }
  self = renamed
}

fn Memory.remembers(self, stretch: Text, now: Moment) -> Bool {
  claim if @histories.has(stretch) or @holds.has(stretch) { result }
  claim if not @histories.has(stretch) and not @holds.has(stretch) {
    result == any rest in @rounds_out(now) {
      rest.home.has(stretch)
        or any stop in rest.stops { stop.stretch == stretch or stop.route.has(stretch) }
    }
  }

  @histories.has(stretch)
    or @holds.has(stretch)
    or @rounds_out(now).any(round => round.mentions(stretch))
}

// The new name may have news of its own by now, and none of that is lost.
fn Memory.move_stretch(edit self, from: Text, to: Text) {
  claim every at: Moment { keeps_holds(old self, self, :rename(from, to, at)) }
  claim every at: Moment { loses_no_closure(old self, self, :rename(from, to, at)) }
  claim from == to or (not @histories.has(from) and not @holds.has(from))
  claim every third: Text {
    third == from
      or third == to
      or (identical(@histories.get(third), (old @histories).get(third))
        and @holds.get(third) == (old @holds).get(third))
  }

  claim every stretch: Text, blockage: Blockage {
    @has_blockage(stretch, blockage)
      == (((old self).has_blockage(stretch, blockage) and stretch != from)
        or (stretch == to and (old self).has_blockage(from, blockage)))
  }

  claim every stretch: Text, moment: Moment {
    @was_passed_after(stretch, moment)
      == (((old self).was_passed_after(stretch, moment) and stretch != from)
        or (stretch == to and (old self).was_passed_after(from, moment)))
  }

  if @histories.swap_remove(from) is some(history) {
    @histories.get_or_insert(to, History()).add_all(history)
  }

  // The new name was closed after the old one had left the map, so its closures win a tie.
  moved = @holds.swap_remove(from) else return
  @holds[to] = merged(moved.list, @holds_on(to))
}

// While the old name was off the map, another robot may have been sent to try the new one.
fn check_one_robot_stops_at(rounds: [Round], stretch: Text) {
  claim fails == any first in rounds {
    any second in rounds {
      first.robot != second.robot and first.stops_at(stretch) and second.stops_at(stretch)
    }
  }

  trying = rounds.filter(round => round.stops.any(stop => stop.stretch == stretch))
  first = trying.first() else return
  second = trying.first_where(round => round.robot != first.robot) else return
  fail Problem {
    message: "{stretch} would be a stop for both {first.robot} and {second.robot}. Recall one of "
      + "them first",
  }
}

// Nor may a rename open a sidewalk that was closed under either name, but for a robots' closure
// that a later passage under the other one has cleared. And it closes none that was open under
// both.
pub fn rename_opens_nothing(
  take memory: Memory,
  from: Text,
  to: Text,
  at: Moment,
  clock: Moment,
) -> Bool {
  claim if succeeds and ((old memory).holds.has(from) or (old memory).holds.has(to)) { result }
  claim if succeeds {
    every blockage: Blockage {
      if ((old memory).has_blockage(from, blockage) or (old memory).has_blockage(to, blockage))
          and not (old memory).was_passed_after(from, blockage.at)
          and not (old memory).was_passed_after(to, blockage.at) {
        result
      }
    }
  }

  claim if succeeds and result { (old memory).is_closed(from) or (old memory).is_closed(to) }

  memory.apply(:rename(from, to, at), clock)
  memory.is_closed(to)
}

// The terms that claims use. They are written apart from the code that they check.

// Nothing is left under the old name. Every third stretch keeps just the reports and the closure
// that it had, and `keeps_rounds` says that it keeps its places.
pub spec fn moves_one_stretch(was: Memory, now: Memory, from: Text, to: Text) -> Bool {
  not now.histories.has(from)
    and not now.holds.has(from)
    and (every round in now.rounds { not round.mentions(from) })
    and every third: Text {
      third == from
        or third == to
        or (identical(now.histories.get(third), was.histories.get(third))
          and now.holds.get(third) == was.holds.get(third))
    }
}

spec fn Change.moves(self, stretch: Text) -> Bool {
  self is :rename(from, _, _) and from == stretch
}

// The name whose memory this stretch takes over.
spec fn Change.old_name_of(self, stretch: Text) -> Text? {
  if self is :rename(from, to, _) and to == stretch { from } else { none }
}

spec fn Change.with_new_names(self, round: Round) -> Round {
  if self is :rename(from, to, _) { round.renamed(from, to) } else { round }
}

spec fn Memory.would_share_stop(self, a: Text, b: Text, now: Moment) -> Bool {
  any first in @rounds {
    any second in @rounds {
      first.robot != second.robot
        and @heads_for_either(first, a, b, now)
        and @heads_for_either(second, a, b, now)
    }
  }
}

// Whether that one stretch would be ahead as a stop.
spec fn Memory.heads_for_either(self, round: Round, a: Text, b: Text, now: Moment) -> Bool {
  now < round.until() and any i, stop in round.stops {
    (stop.stretch == a or stop.stretch == b) and any j in 0..=i {
      not @is_answered_as_one(round.stops[j].stretch, a, b, round.sent_at)
    }
  }
}

// Whether a stop would be answered, if `a` and `b` were one stretch.
spec fn Memory.is_answered_as_one(self, stretch: Text, a: Text, b: Text, sent_at: Moment) -> Bool {
  if stretch == a or stretch == b {
    @is_answered(a, sent_at) or @is_answered(b, sent_at)
  } else {
    @is_answered(stretch, sent_at)
  }
}

proof fn heads_for_new_name(
  was: Memory,
  now: Memory,
  round: Round,
  renamed: Round,
  from: Text,
  to: Text,
  at: Moment,
) {
  require renamed.sent_at == round.sent_at and renamed.meters == round.meters
  require renamed.stops.size == round.stops.size
  require every i, stop in round.stops {
    renamed.stops[i].stretch == if stop.stretch == from { to } else { stop.stretch }
  }

  require every stretch: Text, sent_at: Moment {
    (stretch == from and from != to)
      or now.is_answered(stretch, sent_at) == was.is_answered_as_one(stretch, from, to, sent_at)
  }

  claim was.heads_for_either(round, from, to, at) == now.heads_for(renamed, to, at)
}
