// What robots found: each stretch's passages and blockages.
part of memory

pub type Outcome = passed | blocked(Obstacle)

// What a robot found. A report has no way to speak for a person.
pub data Report { stretch: Text, at: Moment, outcome: Outcome }

fn Memory.learn(edit self, reports: [Report], now: Moment, clock: Moment) {
  @forget_future_passages(reports, clock)
  @record_all(reports)
  @forget_routine_passages(now - detail_period)
}

fn Memory.record_all(edit self, reports: [Report]) {
  // The memory gains what the reports say and nothing else, and loses nothing.
  claim every stretch: Text, blockage: Blockage {
    @has_blockage(stretch, blockage)
      == ((old self).has_blockage(stretch, blockage)
        or any report in reports { report.tells_of(stretch, blockage) })
  }

  claim every stretch: Text, moment: Moment {
    @was_passed_after(stretch, moment)
      == ((old self).was_passed_after(stretch, moment)
        or any report in reports { report.is_passage_after(stretch, moment) })
  }

  for report in reports { @record(report) }
}

fn Memory.record(edit self, report: Report) {
  claim every stretch: Text, blockage: Blockage {
    @has_blockage(stretch, blockage)
      == ((old self).has_blockage(stretch, blockage) or report.tells_of(stretch, blockage))
  }

  claim every stretch: Text, moment: Moment {
    @was_passed_after(stretch, moment)
      == ((old self).was_passed_after(stretch, moment) or report.is_passage_after(stretch, moment))
  }

  edit history = @histories.get_or_insert(report.stretch, History())
  match report.outcome {
    :passed => history.add_passage(report.at)
    :blocked(obstacle) => history.add_blockage(Blockage { at: report.at, obstacle })
  }
}

// The harm that must never happen: robots are sent into an obstacle because of stale good news.
pub fn older_passage_never_overrides(
  take memory: Memory,
  stretch: Text,
  passed_at: Moment,
  blockage: Blockage,
  passage_arrives_first: Bool,
  now: Moment,
  clock: Moment,
) -> Bool {
  proved require passed_at <= blockage.at and not memory.was_passed_after(stretch, blockage.at)
  claim succeeds and result

  passage = Report { stretch, at: passed_at, outcome: :passed }
  failure = Report { stretch, at: blockage.at, outcome: :blocked(blockage.obstacle) }
  (first, second) = if passage_arrives_first { (passage, failure) } else { (failure, passage) }
  memory.apply(:learn([first], now), clock)
  memory.apply(:learn([second], now), clock)
  memory.is_closed(stretch)
}

// The terms that claims use. They are written apart from the code that they check.

// The memory gains the blockages and the passages that the change brings, and no others. It loses
// no blockage, and no passage that could clear one, though a rename moves them to the new name. But
// a stretch that gains a blockage by a report loses the passages that are later than the clock.
pub spec fn keeps_sightings(was: Memory, now: Memory, change: Change, clock: Moment) -> Bool {
  (every stretch: Text, blockage: Blockage {
    now.has_blockage(stretch, blockage)
      == ((was.has_blockage(stretch, blockage) and not change.moves(stretch))
        or (change.old_name_of(stretch) is some(from) and was.has_blockage(from, blockage))
        or change.tells_of(stretch, blockage))
  })
    and every stretch: Text, moment: Moment {
      now.was_passed_after(stretch, moment)
        == ((was.keeps_passage_after(stretch, moment, change, clock) and not change.moves(stretch))
          or (change.old_name_of(stretch) is some(from) and was.was_passed_after(from, moment))
          or change.has_passage_after(was, stretch, moment))
    }
}

pub spec fn Memory.has_blockage(self, stretch: Text, blockage: Blockage) -> Bool {
  @histories.get(stretch) is some(history) and history.blockages.has(blockage)
}

pub spec fn Memory.was_passed_after(self, stretch: Text, moment: Moment) -> Bool {
  @histories.get(stretch) is some(history) and history.was_passed_after(moment)
}

spec fn Report.tells_of(self, stretch: Text, blockage: Blockage) -> Bool {
  @stretch == stretch and @at == blockage.at and @outcome == :blocked(blockage.obstacle)
}

spec fn Report.is_passage_after(self, stretch: Text, moment: Moment) -> Bool {
  @stretch == stretch and @at > moment and @outcome is :passed
}

spec fn Change.tells_of(self, stretch: Text, blockage: Blockage) -> Bool {
  self is :learn(reports, _) and any report in reports { report.tells_of(stretch, blockage) }
}

spec fn Change.has_passage_after(self, was: Memory, stretch: Text, moment: Moment) -> Bool {
  match self {
    :learn(reports, _) => any report in reports { report.is_passage_after(stretch, moment) }
    :close(_, _) | :dispatch(_, _, _) | :recall(_, _) | :rename(_, _, _) => false
    :reopen(reopened, by, at) =>
      reopened == stretch and at > moment and was.is_last_word(stretch, by)
  }
}
