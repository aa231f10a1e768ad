// Which passages are forgotten: routine ones once they're old, and those from the future once they
// would hide a blockage. It also finds what a run has to warn of because of that.
part of memory

// For this long every passage is kept, so that a blockage that's reported late is timed exactly.
const detail_period = 72h

fn Memory.forget_routine_passages(edit self, horizon: Moment) {
  claim every stretch: Text, blockage: Blockage {
    @has_blockage(stretch, blockage) == (old self).has_blockage(stretch, blockage)
  }

  claim every stretch: Text, moment: Moment {
    @was_passed_after(stretch, moment) == (old self).was_passed_after(stretch, moment)
  }

  for _, edit history in @histories { history.forget_routine_passages(horizon) }
}

// The time of the earliest new blockage that's so late that passages after it may be forgotten.
// Without those, several short-lived obstacles look like one that stayed.
pub fn Memory.earliest_late_blockage(self, change: Change) -> Moment? {
  match change {
    :learn(reports, now) => @earliest_late_among(reports, now)
    :rename(from, to, now) => @earliest_late_between(from, to, now)
    :close(_, _) | :reopen(_, _, _) | :dispatch(_, _, _) | :recall(_, _) => none
  }
}

fn Memory.earliest_late_among(self, reports: [Report], now: Moment) -> Moment? {
  late = reports.filter(report => {
    report.at < now - detail_period
      and @is_new_blockage(report)
      and @histories.get(report.stretch) is some(history)
      and history.passages.any(passage => passage > report.at)
  })

  late.map(report => report.at).min()
}

// Each name forgets its passages with no regard for the other's blockages, cleared or not.
fn Memory.earliest_late_between(self, from: Text, to: Text, now: Moment) -> Moment? {
  (old_name, new_name) = (try @histories.get(from), try @histories.get(to))
  times = old_name.blockages_cleared_by(new_name) + new_name.blockages_cleared_by(old_name)
  times.filter(at => at < now - detail_period).min()
}

// A passage that's later than the clock was saved while the clock was fast, and would hide every
// blockage until its date.
fn Memory.forget_future_passages(edit self, reports: [Report], clock: Moment) {
  claim every stretch: Text, blockage: Blockage {
    @has_blockage(stretch, blockage) == (old self).has_blockage(stretch, blockage)
  }

  claim every stretch: Text, moment: Moment {
    @was_passed_after(stretch, moment)
      == if (old self).gains_blockage(stretch, reports) {
        (old self).was_passed_between(stretch, moment, clock)
      } else {
        (old self).was_passed_after(stretch, moment)
      }
  }

  doubted = @stretches_losing_future_passages(reports, clock)
  for stretch, edit history in @histories {
    if doubted.has(stretch) { history.forget_passages_after(clock) }
  }
}

// They're in the order in which the reports first block them.
pub fn Memory.stretches_losing_future_passages(
  self,
  reports: [Report],
  clock: Moment,
) -> Set<Text> {
  claim every stretch: Text {
    result.has(stretch) == (@gains_blockage(stretch, reports) and @was_passed_after(stretch, clock))
  }

  var stretches = @newly_blocked(reports)
  stretches.retain(stretch => {
    @histories.get(stretch) is some(history) and history.passages.any(passage => passage > clock)
  })

  stretches
}

fn Memory.newly_blocked(self, reports: [Report]) -> Set<Text> {
  claim every stretch: Text { result.has(stretch) == @gains_blockage(stretch, reports) }

  var stretches = Set<Text>()
  for report in reports {
    if @is_new_blockage(report) { stretches.add(report.stretch) }
  }

  stretches
}

fn Memory.is_new_blockage(self, report: Report) -> Bool {
  :blocked(obstacle) = report.outcome else return false
  history = @histories.get(report.stretch) else return true
  not history.blockages.has(Blockage { at: report.at, obstacle })
}

// The terms that claims use. They are written apart from the code that they check.

// Nor may a blockage that's just been reported be hidden by a passage that can't have happened yet.
pub spec fn heeds_new_blockages(was: Memory, now: Memory, change: Change, clock: Moment) -> Bool {
  every stretch: Text, blockage: Blockage {
    if change.tells_of(stretch, blockage)
        and not was.has_blockage(stretch, blockage)
        and not was.was_passed_between(stretch, blockage.at, clock)
        and not change.has_passage_after(was, stretch, blockage.at) {
      now.has_blockage(stretch, blockage) and not now.was_passed_after(stretch, blockage.at)
    }
  }
}

// Whether a passage after `moment` is known, and is still believed once the change has come.
spec fn Memory.keeps_passage_after(
  self,
  stretch: Text,
  moment: Moment,
  change: Change,
  clock: Moment,
) -> Bool {
  if change is :learn(reports, _) and @gains_blockage(stretch, reports) {
    @was_passed_between(stretch, moment, clock)
  } else {
    @was_passed_after(stretch, moment)
  }
}

spec fn Memory.gains_blockage(self, stretch: Text, reports: [Report]) -> Bool {
  any report in reports {
    report.stretch == stretch
      and report.outcome is :blocked(obstacle)
      and not @has_blockage(stretch, Blockage { at: report.at, obstacle })
  }
}

spec fn Memory.was_passed_between(self, stretch: Text, moment: Moment, latest: Moment) -> Bool {
  @histories.get(stretch) is some(history)
    and any passage in history.passages { moment < passage <= latest }
}
