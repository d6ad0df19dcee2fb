// A sequence's linked verses, and the rules for what may come next. It knows verses only by their
// tags, and never sees their text.
part proofs/chains

import json { Json }
import sql { Row }
import ./endings
import ./plans { Length, Plan, Position, Season, Seasons }
import ./runs { Breach, RunRule, running_from, runs_on }
import ./topics { Clash, Distances, Topic, are_apart, are_spaced }

pub type Topics = List<Topic> where it.size <= 20
pub data Tags is Json, Row { length: Length, season: Season, topics: Topics }

pub type Chain { pub readonly plan: Plan, pub readonly links: List<Tags> }
  claim is_sound(@plan, @links)

  // It can still be finished.
  claim can_reach(@plan, @links, @plan.positions.size)

// ## The rules

// Whether these verses, which may stop short of the plan's end, break no rule.
pub spec fn is_sound(plan: Plan, poem: [Tags]) -> Bool {
  // Each verse is what its position asks for.
  poem.size <= plan.positions.size
    and (every at, verse in poem { suits(plan.positions[at], verse) })
    // No topic or similar image returns too soon.
    and (every at, verse in poem { follows(plan, poem, verse, at) })
    // No run is too long or has ended too soon, and no season returns too soon.
    and (every rule in plan.runs { rule.is_kept(poem) })
    // No verse blocks a place that's still to be filled.
    and every at, verse in poem { leaves_open(plan, poem.size, verse, at) }
}

// Whether any verses at all could carry `links` on to this size.
pub spec fn can_reach(plan: Plan, links: [Tags], size: Int) -> Bool {
  any poem: List<Tags> {
    poem.size == size and links.is_prefix_of(poem) and is_sound(plan, poem)
  }
}

pub spec fn suits(position: Position, verse: Tags) -> Bool {
  verse.length == position.length
    and position.seasons.has(verse.season)
    and if position.reserved_for is some(topic) { verse.topics.has(topic) }
}

// Whether a verse at `at` is far enough from each verse before it in `poem`. A topic that has a run
// rule doesn't clash with itself inside one run.
pub spec fn follows(plan: Plan, poem: [Tags], verse: Tags, at: Int) -> Bool {
  every earlier, link in poem {
    every mine in verse.topics {
      every theirs in link.topics {
        earlier >= at
          or are_apart(plan.spacing, mine, theirs, at - earlier - 1)
          or (mine == theirs and runs_on(plan.runs, poem, earlier, at, mine))
      }
    }
  }
}

// Whether a verse at `at` is far enough from each other reserved place, from `first` on.
pub spec fn leaves_open(plan: Plan, first: Int, verse: Tags, at: Int) -> Bool {
  every place, position in plan.positions {
    if place >= first and place != at and position.reserved_for is some(topic) {
      are_spaced(plan.spacing, verse.topics, [topic], max(place - at, at - place) - 1)
    }
  }
}

// Whether the sequence could be finished with this verse at `at`.
pub spec fn Chain.allows(self, verse: Tags, at: Int) -> Bool {
  @links.size <= at < @plan.positions.size and any poem: List<Tags> {
    poem.size == @plan.positions.size
      and @links.is_prefix_of(poem)
      and poem[at] == verse
      and is_sound(@plan, poem)
  }
}

// ## Linking

pub fn Chain.new(take plan: Plan) -> Chain {
  claim result.plan == plan and result.links.is_empty()

  proof empty_poem_can_be_finished(plan)
  Chain { plan, links: [] }
}

// Adds the verse at the next position, or returns false if it isn't eligible.
pub fn Chain.link(edit self, verse: Tags) -> Bool {
  claim result == (old self).allows(verse, old @links.size)
  claim @links == if result { old @links + [verse] } else { old @links }
  claim @plan == old @plan

  if not @is_eligible(verse) { return false }
  proof allows_next(self, verse)
  @links.push(verse)
  true
}

// `chain` has the verses that were linked. If one wasn't eligible to follow them, that's `refused`.
pub data Relinked { chain: Chain, refused: Tags? }

// Links the verses in order, and stops at the first that isn't eligible.
pub fn relink(take plan: Plan, verses: [Tags]) -> Relinked {
  spec linked = result.chain.links.size
  claim result.chain.plan == old plan
  claim linked <= verses.size and result.chain.links == verses[..linked]
  claim result.refused == verses.get(linked)
  claim if result.refused is some(verse) { not result.chain.allows(verse, linked) }

  var chain = Chain(plan)
  for at, verse in verses {
    invariant chain.plan == old plan and chain.links == verses[..at]

    if not chain.link(verse) { return Relinked { chain, refused: verse } }
  }

  Relinked { chain, refused: none }
}

// Any chain can be read back, even once its last links are taken back. For the same reason, a
// revised plan is never refused for verses that keep its rules and can be finished.
pub proof fn reads_back(chain: Chain, kept: Size) {
  require kept <= chain.links.size
  claim relink(chain.plan, chain.links[..kept]).chain.links == chain.links[..kept]
}

// Whether there's a chain that carries this one on, and in which the verse is eligible at `at`.
pub spec fn can_lead_up_to(now: Chain, verse: Tags, at: Int) -> Bool {
  any then: Chain {
    then.plan == now.plan
      and now.links.is_prefix_of(then.links)
      and then.links.size == at
      and then.allows(verse, at)
  }
}

// The harm that a run rule is there to prevent: no whole run among the links is too long, none that
// has ended is too short, and no season is back before its gap.
pub proof fn runs_are_in_bounds(chain: Chain, rule: RunRule, first: Size, end: Size) {
  spec marks = chain.links.map(
    link => rule.season == link.season or link.topics.any(topic => rule.topic == topic)
  )

  require chain.plan.runs.has(rule), first < end <= chain.links.size
  require marks[first..end].all(mark => mark), marks.get(first - 1) != true, marks.get(end) != true

  claim end - first <= rule.max
  claim end - first >= rule.min or end == chain.links.size
  claim if rule.gap is some(gap) {
    every at in end..end + gap { marks.get(at) != true }
  }

  prove every at in 0..marks.size { marks[at] == rule.is_at(chain.links, at) }
  prove if end - first > 1 { rule.allows_pair(chain.links, first, end - 1) }
  prove if end < marks.size { rule.allows_pair(chain.links, first, end) }
}

pub fn Chain.is_eligible(self, verse: Tags) -> Bool {
  claim result == @allows(verse, @links.size)

  @objections(verse).is_empty()
}

pub fn Chain.is_finished(self) -> Bool { @links.size == @plan.positions.size }

// Returns the verse's widest clash with each linked verse, and with each place after them.
fn Chain.clashes(self, verse: Tags) -> List<Clash?> {
  claim @are_clashes_of(verse, result)

  distances = Distances(@plan.spacing, verse.topics)
  List.filled_by(@plan.positions.size, at => {
    link = @links.get(at) else return distances.widest_clash([try @plan.positions[at].reserved_for])
    running = @running_from(at)
    if running.is_empty() { return distances.widest_clash(link.topics) }
    topics.widest_clash_in_run(@plan.spacing, verse.topics, link.topics, running)
  })
}

spec fn Chain.topics_at(self, at: Int) -> [Topic] {
  if @links.get(at) is some(link) { return link.topics }
  if @plan.positions.get(at)?.reserved_for is some(topic) { [topic] } else { [] }
}

pub fn Chain.running_from(self, at: Size) -> List<Topic> { running_from(@plan.runs, @links, at) }

spec fn Chain.are_clashes_of(self, verse: Tags, clashes: [Clash?]) -> Bool {
  clashes.size == @plan.positions.size and every at, clash in clashes {
    topics.is_widest(@plan.spacing, verse.topics, @topics_at(at), clash, @running_from(at))
  }
}

// Whether a verse at `at` would be too near another position, given its widest clash with that one.
fn is_too_near(widest: Clash?, at: Size, other: Size) -> Bool {
  other != at and widest is some(clash) and between(at, other) < clash.gap
}

// Returns how many verses come between two positions.
pub fn between(one: Size, other: Size) -> Int { (one - other).abs() - 1 }

// ## Explaining

// Something that's asked of the next verse.
pub type Demand =
  | open_position
  | length
  | season
  | reserved_topic
  | distance_from(Int)
  | run_of(season: Season?, topic: Topic?)
  | way_to_finish

pub spec fn Chain.breaks(self, verse: Tags, demand: Demand) -> Bool {
  next = @links.size
  position = @plan.positions.get(next) else return demand is :open_position
  match demand {
    :open_position => false
    :length => verse.length != position.length
    :season => not position.seasons.has(verse.season)
    :reserved_topic => position.reserved_for is some(topic) and not verse.topics.has(topic)
    :distance_from(other) => if @links.get(other) is some(link) {
      not topics.are_spaced_in_run(
        @plan.spacing,
        verse.topics,
        link.topics,
        next - other - 1,
        @running_from(other),
      )
    } else {
      other > next
        and @plan.positions.get(other)?.reserved_for is some(topic)
        and not are_spaced(@plan.spacing, verse.topics, [topic], other - next - 1)
    }
    :run_of(season, topic) => any rule in @plan.runs {
      rule.season == season and rule.topic == topic and not rule.is_kept(@links + [verse])
    }
    :way_to_finish => is_sound(@plan, @links + [verse]) and not @allows(verse, next)
  }
}

// Why a verse can't come next.
pub type Objection =
  | finished
  | wrong_length(wanted: Length)
  | wrong_season(wanted: Seasons)
  | lacks_reserved_topic(Topic)
  | too_soon(after: Size, clash: Clash)
  | blocks_place(place: Size, clash: Clash)
  | breaks_run(Breach)
  | dead_end(at: Size)

pub spec fn Objection.is_about(self, demand: Demand) -> Bool {
  match self {
    :finished => demand is :open_position
    :wrong_length(_) => demand is :length
    :wrong_season(_) => demand is :season
    :lacks_reserved_topic(_) => demand is :reserved_topic
    :too_soon(other, _) | :blocks_place(other, _) => demand is :distance_from(at) and at == other
    :breaks_run(breach) => demand == :run_of(breach.rule.season, breach.rule.topic)
    :dead_end(_) => demand is :way_to_finish
  }
}

// Returns one reason for each demand that the verse breaks. Of its clashes with one position, the
// widest is given.
pub fn Chain.objections(self, verse: Tags) -> List<Objection> {
  claim result.is_empty() == @allows(verse, @links.size)
  claim every objection in result { @is_fair(verse, objection) }
  claim every demand: Demand {
    result.count(objection => objection.is_about(demand))
      == if @breaks(verse, demand) { 1 } else { 0 }
  }

  if @is_finished() { return [:finished] }

  proof {
    demands_are_enough(self, verse)
    allows_next(self, verse)
  }

  found = @mismatches(verse) + @near_misses(verse) + @breaches(verse)
  if not found.is_empty() { return found }

  reach = endings.reach(@plan, @links + [verse])
  if reach < @plan.positions.size { [:dead_end(reach)] } else { [] }
}

fn Chain.mismatches(self, verse: Tags) -> List<Objection> {
  require not @is_finished()
  claim result.is_empty() == suits(@plan.positions[@links.size], verse)
  claim every objection in result { @is_fair(verse, objection) }
  claim every demand: Demand {
    result.count(objection => objection.is_about(demand))
      == if demand is :length | :season | :reserved_topic and @breaks(verse, demand) {
        1
      } else {
        0
      }
  }

  position = @plan.positions[@links.size]
  var found = List<Objection>()
  if verse.length != position.length { found.push(:wrong_length(position.length)) }
  if not position.seasons.has(verse.season) { found.push(:wrong_season(position.seasons)) }
  if position.reserved_for is some(topic) and not verse.topics.has(topic) {
    found.push(:lacks_reserved_topic(topic))
  }

  found
}

fn Chain.near_misses(self, verse: Tags) -> List<Objection> {
  require not @is_finished()
  claim result.is_empty()
    == every other in 0..@plan.positions.size { not @breaks(verse, :distance_from(other)) }
  claim every objection in result { @is_fair(verse, objection) }
  claim every demand: Demand {
    result.count(objection => objection.is_about(demand))
      == if demand is :distance_from(_) and @breaks(verse, demand) { 1 } else { 0 }
  }

  next = @links.size
  var found = List<Objection>()
  for other, widest in @clashes(verse) {
    invariant found.is_empty()
      == every done in 0..other { not @breaks(verse, :distance_from(done)) }
    invariant every objection in found { @is_fair(verse, objection) }
    invariant every demand: Demand {
      found.count(objection => objection.is_about(demand))
        == if demand is :distance_from(at) and at < other and @breaks(verse, demand) {
          1
        } else {
          0
        }
    }

    prove is_too_near(widest, next, other) == @breaks(verse, :distance_from(other))
    if widest is some(clash) and is_too_near(widest, next, other) {
      found.push(if other < next { :too_soon(other, clash) } else { :blocks_place(other, clash) })
    }
  }

  found
}

fn Chain.breaches(self, verse: Tags) -> List<Objection> {
  require not @is_finished()
  claim result.is_empty() == every rule in @plan.runs { rule.is_kept(@links + [verse]) }
  claim every objection in result { @is_fair(verse, objection) }
  claim every demand: Demand {
    result.count(objection => objection.is_about(demand))
      == if demand is :run_of(_, _) and @breaks(verse, demand) { 1 } else { 0 }
  }

  var found = List<Objection>()
  for index, rule in @plan.runs {
    invariant found.is_empty()
      == every done in 0..index { @plan.runs[done].is_kept(@links + [verse]) }
    invariant every objection in found { @is_fair(verse, objection) }
    invariant every demand: Demand {
      is_broken = any done in 0..index {
        demand == :run_of(@plan.runs[done].season, @plan.runs[done].topic)
          and not @plan.runs[done].is_kept(@links + [verse])
      }

      found.count(objection => objection.is_about(demand)) == if is_broken { 1 } else { 0 }
    }

    if rule.breach(@links, verse) is some(breach) { found.push(:breaks_run(breach)) }
  }

  found
}

// Whether, once this verse was linked, `at` would be the first position at which every way of going
// on breaks a rule.
pub spec fn Chain.is_stuck_at(self, verse: Tags, at: Int) -> Bool {
  at < @plan.positions.size
    and can_reach(@plan, @links + [verse], at)
    and not can_reach(@plan, @links + [verse], at + 1)
}

// Whether all that an objection says is true.
pub spec fn Chain.is_fair(self, verse: Tags, objection: Objection) -> Bool {
  next = @links.size
  position = @plan.positions.get(next) else return objection is :finished
  match objection {
    :finished => false
    :wrong_length(wanted) => wanted == position.length and verse.length != wanted
    :wrong_season(wanted) => wanted == position.seasons and not wanted.has(verse.season)
    :lacks_reserved_topic(topic) => position.reserved_for == topic and not verse.topics.has(topic)
    :too_soon(after, clash) => after < next
      and topics.is_widest(
        @plan.spacing,
        verse.topics,
        @links[after].topics,
        clash,
        @running_from(after),
      )
      and next - after - 1 < clash.gap
    :blocks_place(place, clash) => next < place < @plan.positions.size
      and @plan.positions[place].reserved_for is some(topic)
      and topics.is_widest(@plan.spacing, verse.topics, [topic], clash, [])
      and place - next - 1 < clash.gap
    :breaks_run(breach) => @plan.runs.has(breach.rule) and breach.is_true(@links, verse)
    :dead_end(at) => @is_stuck_at(verse, at)
  }
}
