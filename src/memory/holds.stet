// People's closures of stretches, and the reopenings that lift them.
part of memory

// A person's closure of a stretch.
pub data Hold { by: Text, at: Moment, note: Text? }

pub Hold is Json

// The closures of one stretch, as they're shown. Each is a different person's. The oldest is first,
// and ties go by name.
pub data Holds { list: List<Hold> }
  where not list.is_empty() and every i in 0..list.size {
    every j in 0..i {
      list[j].by != list[i].by and (list[j].at, list[j].by[..]) < (list[i].at, list[i].by[..])
    }
  }

// In older memories, a stretch has just one closure.
pub Holds is Json {
  version = 2
  fn upgrade(take old: Hold) -> Holds { Holds { list: [old] } }
}

// Keeps each person's later closure. In a tie, that's the one in `second`.
fn merged(first: [Hold], second: [Hold]) -> Holds {
  claim every hold: Hold {
    result.list.has(hold)
      == ((first.has(hold) and not any own in second { own.by == hold.by and own.at >= hold.at })
        or (second.has(hold) and not any own in first { own.by == hold.by and own.at > hold.at }))
  }

  kept = first.filter(hold => not second.any(own => own.by == hold.by and own.at >= hold.at))
    + second.filter(hold => not first.any(own => own.by == hold.by and own.at > hold.at))
  Holds { list: kept.sorted_by(hold => (hold.at, hold.by[..])) }
}

fn Holds.remove(edit self, i: Size) {
  require i < @list.size and @list.size > 1

  _ = @list.remove(i)
}

fn Memory.holds_on(self, stretch: Text) -> [Hold] {
  holds = @holds.get(stretch) else return []
  holds.list
}

fn Memory.close(edit self, stretch: Text, hold: Hold) {
  claim keeps_holds(old self, self, :close(stretch, hold))
  claim loses_no_closure(old self, self, :close(stretch, hold))
  claim @holds.has(stretch)

  @holds[stretch] = merged(@holds_on(stretch), [hold])
}

fn Memory.reopen(edit self, stretch: Text, by: Text?, at: Moment, clock: Moment) {
  claim fails == (old self).bars_reopening(stretch, by, at, clock)
  claim if fails { identical(self, old self) }
  claim if succeeds { keeps_holds(old self, self, :reopen(stretch, by, at)) }
  claim if succeeds { loses_no_closure(old self, self, :reopen(stretch, by, at)) }
  claim if succeeds {
    keeps_sightings(old self, self, :reopen(stretch, by, at), clock)
  }

  claim if succeeds {
    @holds.has(stretch) == not (old self).is_last_word(stretch, by)
  }

  holds = @holds_on(stretch)
  if by is some(person) and not holds.any(hold => hold.by == person) {
    fail Problem { message: "{person} has no closure of {stretch}" }
  }

  if by is none and holds.size > 1 {
    people = holds.map(hold => hold.by).join(", ")
    fail Problem {
      message: "{stretch} was closed by several people: {people}. Lift one closure with --by NAME",
    }
  }

  if holds.find_where(hold => by is none or by == hold.by) is some(i) {
    hold = holds[i]
    if at < hold.at <= clock {
      fail Problem { message: "{hold.by} closed {stretch} later than that, at {hold.at}" }
    }

    if holds.size > 1 {
      @holds[stretch].remove(i)
      return
    }
  }

  // With no closure left, the person vouches that it's clear, which counts as a passage.
  _ = @holds.swap_remove(stretch)
  @record(Report { stretch, at, outcome: :passed })
}

// Nor may a person's word on one stretch send robots into an obstacle on another, or into one that
// was seen at that moment or later. And closing a stretch opens nothing.
pub fn persons_word_hides_no_blockage(
  take memory: Memory,
  word: Change,
  stretch: Text,
  blockage: Blockage,
  clock: Moment,
) -> Bool {
  proved require memory.has_blockage(stretch, blockage)
    and not memory.was_passed_after(stretch, blockage.at)
  proved require word is :close(_, _)
    or (word is :reopen(reopened, _, at) and (reopened != stretch or at <= blockage.at))
  claim result

  memory.apply(word, clock) catch _ {}
  memory.histories.get(stretch) is some(history) and history.is_blocked()
}

// The terms that claims use. They are written apart from the code that they check.

// A person's closure stays just as it was made, until it's lifted or they close that stretch again
// no earlier. Nothing but `close` adds one. A rename moves it to the new name, unless they have one
// there that's no earlier.
pub spec fn keeps_holds(was: Memory, now: Memory, change: Change) -> Bool {
  every stretch: Text, hold: Hold {
    had = was.has_hold(stretch, hold)
    now.has_hold(stretch, hold) == match change {
      :reopen(reopened, by, _) if reopened == stretch => had and by is not none and by != hold.by
      :close(closed, new) if closed == stretch and new.by == hold.by => {
        if was.has_later_hold(stretch, new) { had } else { hold == new }
      }
      :rename(from, to, _) if to == stretch => (had and not was.has_later_hold(from, hold))
        or (was.has_hold(from, hold) and not was.has_later_or_tied_hold(to, hold))
      else => had and not change.moves(stretch)
    }
  }
}

// The harm that must never happen: someone needs a sidewalk closed, and their closure goes though
// the reopening didn't name them, or could have meant someone else.
pub spec fn loses_no_closure(was: Memory, now: Memory, change: Change) -> Bool {
  every stretch: Text, person: Text {
    if was.is_closed_by(stretch, person) {
      match change {
        :reopen(reopened, some(by), _) if reopened == stretch and by == person => true
        :reopen(reopened, none, _) if reopened == stretch => every other: Text {
          other == person or not was.is_closed_by(stretch, other)
        }
        :rename(from, to, _) if from == stretch => now.is_closed_by(to, person)
        else => now.is_closed_by(stretch, person)
      }
    }
  }
}

// It has to be clear whose closure is meant, and that can't be later than the reopening. But one
// that's later than the clock was made while the clock was fast, and mustn't stay until its date.
pub spec fn Memory.bars_reopening(
  self,
  stretch: Text,
  by: Text?,
  at: Moment,
  clock: Moment,
) -> Bool {
  holds = @holds.get(stretch) else return by is not none
  match by {
    some(person) => not any hold in holds.list { hold.by == person and not (at < hold.at <= clock) }
    none => holds.list.size > 1 or at < holds.list[0].at <= clock
  }
}

// Whether no closure would be left, after a reopening of that stretch.
spec fn Memory.is_last_word(self, stretch: Text, by: Text?) -> Bool {
  holds = @holds.get(stretch) else return true
  by is none or every hold in holds.list { by == hold.by }
}

pub spec fn Memory.has_every_hold_on(self, area: Area) -> Bool {
  every id, _ in @holds {
    any stretch in area.stretches { stretch.id == id }
  }
}

spec fn Memory.has_hold(self, stretch: Text, hold: Hold) -> Bool {
  @holds.get(stretch) is some(holds) and holds.list.has(hold)
}

spec fn Memory.is_closed_by(self, stretch: Text, person: Text) -> Bool {
  @holds.get(stretch) is some(holds) and any hold in holds.list { hold.by == person }
}

// Whether the same person has a later closure of that stretch.
spec fn Memory.has_later_hold(self, stretch: Text, hold: Hold) -> Bool {
  @holds.get(stretch) is some(holds)
    and any own in holds.list { own.by == hold.by and own.at > hold.at }
}

spec fn Memory.has_later_or_tied_hold(self, stretch: Text, hold: Hold) -> Bool {
  @holds.get(stretch) is some(holds)
    and any own in holds.list { own.by == hold.by and own.at >= hold.at }
}
