// What has been seen on one stretch of sidewalk. Sightings are kept as sets, so it makes no
// difference in what order they arrive, or how often.
import json { Json }

// A kind of obstacle, such as "snowbank". Robots may report kinds that we haven't met before.
pub type Obstacle = Text

pub data Blockage { at: Moment, obstacle: Obstacle }

// The stay of one obstacle, which is all the blockages of one kind with no passage between them.
pub data Spell { obstacle: Obstacle, first_seen: Moment, last_seen: Moment, cleared_by: Moment? }

// The time of their newest blockage.
pub fn last_seen_of(spells: [Spell]) -> Moment {
  spells.map(spell => spell.last_seen).max() else panic("a blocked stretch has a spell")
}

pub type History { pub readonly passages: Set<Moment>, pub readonly blockages: Set<Blockage> }

pub History is Json

pub fn History.new() -> History { History { passages: Set(), blockages: Set() } }

pub spec fn History.was_passed_after(self, moment: Moment) -> Bool {
  any passage in @passages { passage > moment }
}

pub fn History.add_passage(edit self, at: Moment) { @passages.add(at) }

pub fn History.add_blockage(edit self, take blockage: Blockage) { @blockages.add(blockage) }

pub fn History.add_all(edit self, other: History) {
  @passages.add_all(other.passages)
  @blockages.add_all(other.blockages)
}

// Only a strictly newer passage clears a blockage, so a tie leaves the stretch blocked.
pub fn History.is_blocked(self) -> Bool {
  claim result == any blockage in @blockages { not @was_passed_after(blockage.at) }

  latest = @latest_passage() else return not @blockages.is_empty()
  @blockages.any(blockage => blockage.at >= latest)
}

pub fn History.has_news_after(self, moment: Moment) -> Bool {
  @passages.any(passage => passage > moment) or @blockages.any(blockage => blockage.at > moment)
}

// The times of the blockages that have a later passage in `other`.
pub fn History.blockages_cleared_by(self, other: History) -> List<Moment> {
  latest = other.latest_passage() else return []
  @blockages.map(blockage => blockage.at).filter(at => at < latest)
}

fn History.latest_passage(self) -> Moment? { @passages.keys().max() }

// In the order in which they began.
pub fn History.spells(self) -> List<Spell> {
  claim every spell in result {
    any blockage in @blockages { blockage.at == spell.last_seen }
  }

  passages = @passages.keys().sorted()
  var spells = Map<(Size, Obstacle), Spell>()
  for blockage in @blockages.keys().sorted_by(each => (each.at, each.obstacle[..])) {
    Blockage { at, obstacle } = blockage
    next = passages.partition_point(passage => passage <= at)
    first = Spell { obstacle, first_seen: at, last_seen: at, cleared_by: passages.get(next) }
    spells.get_or_insert((next, obstacle), first).last_seen = at
  }

  spells.values()
}

// The obstacles that no robot has got past yet.
pub fn History.current_spells(self) -> List<Spell> {
  claim every spell in result {
    any blockage in @blockages { blockage.at == spell.last_seen }
  }

  @spells().filter(spell => spell.cleared_by is none)
}

pub fn History.forget_passages_after(edit self, latest: Moment) {
  claim identical(@blockages, old @blockages)
  claim every moment: Moment {
    @was_passed_after(moment) == any passage in old @passages { moment < passage <= latest }
  }

  @passages.retain(passage => passage <= latest)
}

// Most reports are of uneventful passages, which would fill the memory. Of those before `horizon`,
// this keeps only the latest, and the nearest on each side of a blockage.
pub fn History.forget_routine_passages(edit self, horizon: Moment) {
  claim identical(@blockages, old @blockages)
  claim every moment: Moment {
    @was_passed_after(moment) == (old self).was_passed_after(moment)
  }

  latest = @latest_passage() else return
  bounds = @passages_beside_blockages()
  @passages.retain(passage => passage == latest or passage >= horizon or bounds.has(passage))
}

fn History.passages_beside_blockages(self) -> Set<Moment> {
  passages = @passages.keys().sorted()
  var beside = Set<Moment>()
  for blockage in @blockages {
    next = passages.partition_point(passage => passage <= blockage.at)
    if next > 0 { beside.add(passages[next - 1]) }
    if next < passages.size { beside.add(passages[next]) }
  }

  beside
}
