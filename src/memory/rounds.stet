// The rounds that are out: what's still ahead of each, and when it's over.
part of memory

pub fn Memory.send_out(edit self, rounds: [Round]) {
  claim identical(@histories, old @histories) and identical(@holds, old @holds)
  claim @rounds == old @rounds + rounds
  claim every round in rounds { @rounds.has(round) }

  // Adding a dispatch's own rounds doesn't undo what `apply` has claimed of it.
  claim every was: Memory, change: Change {
    if change is :dispatch(_, _, at)
        and (every round in rounds { round.sent_at == at })
        and keeps_rounds(was, old self, change) {
      keeps_rounds(was, self, change)
    }
  }

  @rounds.extend(rounds)
}

// The rounds that aren't over, each with only the stops that are ahead.
pub fn Memory.rounds_out(self, now: Moment) -> List<Round> {
  claim every rest in result {
    any round in @rounds { @is_out(round, now) and @is_ahead_of(rest, round) }
  }

  claim every round in @rounds {
    if @is_out(round, now) {
      any rest in result { @is_ahead_of(rest, round) }
    }
  }

  claim every robot: Text, stretch: Text {
    (any rest in result { rest.robot == robot and rest.stops_at(stretch) })
      == any round in @rounds { round.robot == robot and @heads_for(round, stretch, now) }
  }

  claim if are_apart(@rounds) { are_apart(result) }
  claim if @rounds.all_distinct(round => round.robot) { result.all_distinct(round => round.robot) }

  var out = List<Round>()
  for i, round in @rounds {
    invariant every rest in out {
      any earlier in @rounds[..i] { @is_ahead_of(rest, earlier) }
    }

    invariant if are_apart(@rounds) { are_apart(out) }

    if @still_ahead(round, now) is some(rest) { out.push(rest) }
  }

  out
}

// Returns none if the round is over.
fn Memory.still_ahead(self, round: Round, now: Moment) -> Round? {
  claim (result is not none) == @is_out(round, now)
  claim if result is some(rest) { @is_ahead_of(rest, round) }
  claim every stretch: Text {
    (result is some(rest) and rest.stops_at(stretch)) == @heads_for(round, stretch, now)
  }

  if now >= round.until() { return none }
  next = try round.stops.find_where(stop => not @has_news_after(stop.stretch, round.sent_at))
  Round { ..round, stops: copy round.stops[next..] }
}

// A reopening counts, since it's remembered as a passage.
fn Memory.has_news_after(self, stretch: Text, moment: Moment) -> Bool {
  claim result == @is_answered(stretch, moment)

  @histories.get(stretch) is some(history) and history.has_news_after(moment)
}

fn Memory.recall(edit self, robot: Text, at: Moment) {
  claim if are_apart(old @rounds) { are_apart(@rounds) }

  if not @rounds_out(at).any(round => round.robot == robot) {
    fail Problem { message: "{robot} has no round out" }
  }

  @rounds.retain(round => round.robot != robot)
}

// The stops that are behind a robot go too. They don't come back, even if one was answered by a
// passage from the future that's later forgotten.
fn Memory.forget_finished_rounds(edit self, now: Moment) {
  claim identical(@histories, old @histories) and identical(@holds, old @holds)
  claim if are_apart(old @rounds) { are_apart(@rounds) }
  claim @rounds == (old self).rounds_out(now)
  claim every rest in @rounds {
    any round in old @rounds { @is_out(round, now) and @is_ahead_of(rest, round) }
  }

  claim every round in old @rounds {
    if @is_out(round, now) {
      any rest in @rounds { @is_ahead_of(rest, round) }
    }
  }

  @rounds = @rounds_out(now)
}

// The terms that claims use. They are written apart from the code that they check.

// What's ahead of a round is kept exactly until it's over or recalled. Only a dispatch adds one.
pub spec fn keeps_rounds(was: Memory, now: Memory, change: Change) -> Bool {
  at = time_of(change)
  (every saved in was.rounds {
    round = change.with_new_names(saved)
    if now.is_out(round, at) and not change.recalls(round.robot) {
      any rest in now.rounds { now.is_ahead_of(rest, round) }
    }
  })
    and every rest in now.rounds {
      (change is :dispatch(_, _, _) and rest.sent_at == at) or any saved in was.rounds {
        round = change.with_new_names(saved)
        now.is_out(round, at) and not change.recalls(round.robot) and now.is_ahead_of(rest, round)
      }
    }
}

spec fn Memory.is_answered(self, stretch: Text, sent_at: Moment) -> Bool {
  @was_passed_after(stretch, sent_at)
    or any blockage: Blockage { @has_blockage(stretch, blockage) and blockage.at > sent_at }
}

spec fn Memory.is_out(self, round: Round, now: Moment) -> Bool {
  now < round.until() and any stop in round.stops { not @is_answered(stop.stretch, round.sent_at) }
}

// `rest` is `round` without the answered stops at its start.
spec fn Memory.is_ahead_of(self, rest: Round, round: Round) -> Bool {
  behind = round.stops.size - rest.stops.size
  0 <= behind < round.stops.size
    and Round { ..rest, stops: round.stops } == round
    and rest.stops == round.stops[behind..]
    and (every i in 0..behind { @is_answered(round.stops[i].stretch, round.sent_at) })
    and not @is_answered(round.stops[behind].stretch, round.sent_at)
}

// Whether a stop at that stretch is ahead.
spec fn Memory.heads_for(self, round: Round, stretch: Text, now: Moment) -> Bool {
  now < round.until() and any i, stop in round.stops {
    stop.stretch == stretch
      and any j in 0..=i { not @is_answered(round.stops[j].stretch, round.sent_at) }
  }
}

spec fn Change.recalls(self, robot: Text) -> Bool { self is :recall(named, _) and named == robot }
