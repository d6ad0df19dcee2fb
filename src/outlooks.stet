// Says where verses could stand, from the next position on, if suitable verses came before them.
import json { Json }
import ./chains { Chain, Tags }
import ./endings
import ./lanes { Lane }
import ./plans { Length, Season }
import ./runs
import ./topics { Distances, Topic }

// What's the same for every verse, so that it's worked out once for a page of them.
pub type Outlook {
  pub readonly chain: Chain,

  // For each position, the topics that it's sure to have and the seasons that it still could.
  sure: List<List<Topic>>,
  seasons: List<List<Season>>,

  // The topics that have run rules, and where they could be.
  run_topics: List<Topic>,
  lanes: List<Lane>,
}

pub fn Outlook.new(take chain: Chain) -> Outlook {
  claim result.chain == old chain

  plan = chain.plan
  sure = List.filled_by(plan.positions.size, at => endings.sure_topics(plan, chain.links, at))
  seasons = plan.almanac.seasons_ahead(chain.links)
  run_topics = runs.topics_of(plan.runs)
  lanes = plan.runs.filter_map(rule => Lane(chain, rule, try rule.topic))
  Outlook { chain, sure, seasons, run_topics, lanes }
}

// Judges all but the spacing of the topics that have no run rule.
fn Outlook.has_room(self, verse: Tags, at: Size) -> Bool {
  verse.length == @chain.plan.positions[at].length
    and @seasons[at].has(verse.season)
    and @sure[at].all(topic => verse.topics.has(topic))
    and @lanes.all(lane => lane.admits(verse, at))
}

// Returns the positions after the next one at which this verse could come to be eligible, in order.
pub fn Outlook.later_positions(self, verse: Tags) -> List<Size> {
  claim every at in result { at > @chain.links.size and @chain.allows(verse, at) }
  claim every at in @chain.links.size + 1..@chain.plan.positions.size {
    if @chain.allows(verse, at) { result.has(at) }
  }

  distances = Distances(@chain.plan.rules, verse.topics.filter(topic => not @run_topics.has(topic)))
  clashes = @sure.map(sure => distances.widest_clash(sure))
  var found = List<Size>()
  for at in @chain.links.size + 1..@sure.size {
    if @has_room(verse, at)
        and every other, widest in clashes { not chains.is_too_near(widest, at, other) } {
      found.push(at)
    }
  }

  found
}

// ## What to write next

// The seasons are those that an eligible verse could have, and the topics those that it must.
pub data Wanted is Json { length: Length, seasons: List<Season>, topics: List<Topic> }

pub fn Outlook.wanted(self) -> Wanted? {
  if @chain.is_finished() { return none }

  next = @chain.links.size
  Wanted {
    length: @chain.plan.positions[next].length,
    seasons: @seasons[next],
    topics: @sure[next].sorted(),
  }
}

// ## Screening many verses

// The topics with no run rule that the next position can't have. With these, each verse takes a few
// lookups, however many rules there are.
pub type Screen { outlook: read Outlook, barred: Set<Topic> }

pub fn Outlook.screen(self) -> Screen {
  claim every verse: Tags {
    result.admits(verse) == @chain.allows(verse, @chain.links.size)
  }

  next = @chain.links.size
  var barred = Set<Topic>()
  for other, sure in @sure {
    if other == next { continue }
    barred.add_all(topics.barred_by(@chain.plan.rules, sure, chains.between(next, other)))
  }

  barred.retain(topic => not @run_topics.has(topic))
  Screen { outlook: self, barred }
}

pub fn Screen.admits(self, verse: Tags) -> Bool {
  not @outlook.chain.is_finished()
    and @outlook.has_room(verse, @outlook.chain.links.size)
    and not verse.topics.any(topic => @barred.has(topic))
}

// No poet gives up on a verse needlessly: one that becomes eligible was shown that position at
// every earlier stage.
pub proof fn misses_no_position(now: Outlook, then: Chain, verse: Tags) {
  require then.plan == now.chain.plan, now.chain.links.size < then.links.size
  require then.links[..now.chain.links.size] == now.chain.links
  claim if then.is_eligible(verse) { now.later_positions(verse).has(then.links.size) }
}
