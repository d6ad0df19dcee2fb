// Says where verses could stand, from the next position on, if suitable verses came before them.
part proofs/outlooks

import json { Json }
import ./chains { Chain, Tags, follows, is_sound }
import ./endings { is_sure, max_sure_topics }
import ./lanes { Lane }
import ./plans { Length, Season }
import ./runs { RunRule, has_rule, runs_on }
import ./seasons
import ./topics { Distances, Topic, are_apart }

// What's the same for every verse, so that it's worked out once for a page of them.
pub type Outlook {
  pub readonly chain: Chain,

  // For each position, the topics that it's sure to have and the seasons that it still could.
  sure: List<List<Topic>>,
  seasons: List<List<Season>>,

  // The topics that have run rules, and a lane for each rule that's a topic's.
  run_topics: List<Topic>,
  lanes: List<Lane?>,
}
  claim every at in @chain.links.size..@sure.size { @sure[at].size <= max_sure_topics }
  claim @sure.size == @chain.plan.positions.size and @seasons.size == @sure.size
  claim every at, sure in @sure {
    every topic: Topic {
      sure.has(topic) == is_sure(@chain.plan, @chain.links, at, topic)
    }
  }

  claim every at in @chain.links.size..@seasons.size {
    every season: Season {
      @seasons[at].has(season) == @chain.plan.almanac.could_have(@chain.links, at, season)
    }
  }

  claim every topic: Topic { @run_topics.has(topic) == has_rule(@chain.plan.runs, topic) }
  claim @lanes.size == @chain.plan.runs.size and every index, rule in @chain.plan.runs {
    @lanes[index]?.topic == rule.topic
      and if @lanes[index] is some(lane) { lane.is_for(@chain, rule) }
  }

pub fn Outlook.new(take chain: Chain) -> Outlook {
  claim result.chain == old chain

  plan = chain.plan
  sure = List.filled_by(plan.positions.size, at => endings.sure_topics(plan, chain.links, at))
  ahead = plan.almanac.seasons_ahead(chain.links)
  run_topics = runs.topics_of(plan.runs)
  lanes = plan.runs.map(rule => rule.topic.map(topic => Lane(chain, rule, topic)))
  Outlook { chain, sure, seasons: ahead, run_topics, lanes }
}

// Judges all but the spacing of the topics that have no run rule.
fn Outlook.has_room(self, verse: Tags, at: Size) -> Bool {
  require @chain.links.size <= at < @sure.size
  claim result == has_room(@chain, verse, at)

  prove every index, rule in @chain.plan.runs {
    if @lanes[index] is some(lane) {
      lane.admits(verse, at)
        == (not verse.topics.has(lane.topic)
          or lanes.has_run_for(@chain, rule, lane.topic, verse, at))
    }
  } by {
    if @lanes[index] is some(lane) { lanes.admits_exactly(lane, @chain, rule, verse, at) }
  }

  verse.length == @chain.plan.positions[at].length
    and @seasons[at].has(verse.season)
    and @sure[at].all(topic => verse.topics.has(topic))
    and @lanes.all(each => if each is some(lane) { lane.admits(verse, at) } else { true })
}

// Returns the positions after the next one at which this verse could come to be eligible, in order.
pub fn Outlook.later_positions(self, verse: Tags) -> List<Size> {
  claim every at in result { at > @chain.links.size and @chain.allows(verse, at) }
  claim every at in @chain.links.size + 1..@chain.plan.positions.size {
    if @chain.allows(verse, at) { result.has(at) }
  }

  gaps = @gaps(verse)
  var found = List<Size>()
  for at in @chain.links.size + 1..@sure.size {
    if @fits_at(verse, gaps, at) { found.push(at) }
  }

  found
}

// Returns how far the verse's topics that have no run rule have to keep from each position.
fn Outlook.gaps(self, verse: Tags) -> List<Int> {
  claim are_gaps(@chain, verse, result)

  still = verse.topics.filter(topic => not @run_topics.has(topic))
  distances = Distances(@chain.plan.spacing, still)
  List.filled_by(@sure.size, other => {
    gap = distances.gap_from(@sure[other])
    proof is_gap_for_verse(@chain, verse, still, other, @sure[other], gap)
    gap
  })
}

fn Outlook.fits_at(self, verse: Tags, gaps: [Int], at: Size) -> Bool {
  proved require are_gaps(@chain, verse, gaps) and @chain.links.size <= at < @sure.size
  claim result == @chain.allows(verse, at)

  proof fits_exactly(@chain, verse, at)
  prove every other, gap in gaps {
    is_far_from(@chain, verse, at, other) == (other == at or chains.between(at, other) >= gap)
  }

  @has_room(verse, at)
    and every other, gap in gaps { other == at or chains.between(at, other) >= gap }
}

// ## What to write next

// The seasons are those that an eligible verse could have, and the topics those that it must.
pub data Wanted is Json { length: Length, seasons: List<Season>, topics: List<Topic> }

pub fn Outlook.wanted(self) -> Wanted? {
  spec next = @chain.links.size
  claim (result is none) == (next == @chain.plan.positions.size)

  // Each eligible verse is what's wanted.
  claim every verse: Tags {
    if @chain.allows(verse, next) {
      result is some(wanted)
        and verse.length == wanted.length
        and wanted.seasons.has(verse.season)
        and every topic in wanted.topics { verse.topics.has(topic) }
    }
  }

  // And nothing more is needed: a verse with any of those seasons, and just those topics, is
  // eligible.
  claim if result is some(wanted) {
    every verse: Tags {
      if verse.length == wanted.length
          and wanted.seasons.has(verse.season)
          and every topic: Topic { verse.topics.has(topic) == wanted.topics.has(topic) } {
        @chain.allows(verse, next)
      }
    }
  }

  // There's always such a verse, which a poet may submit.
  claim if result is some(wanted) {
    not wanted.seasons.is_empty()
      and wanted.topics.size <= 20
      and every topic in wanted.topics { plans.is_listed(@chain.plan.spacing, topic) }
  }

  if @chain.is_finished() { return none }

  at = @chain.links.size
  prove every verse: Tags { @chain.allows(verse, at) == fits(@chain, verse, at) } by {
    fits_exactly(@chain, verse, at)
  }

  prove every verse: Tags {
    if is_plain_next(@chain, verse) { @chain.allows(verse, at) }
  } by {
    plain_verse_is_allowed(@chain, verse)
  }

  proof has_a_season(@chain)
  Wanted {
    length: @chain.plan.positions[at].length,
    seasons: @seasons[at],
    topics: @sure[at].sorted(),
  }
}

// ## Screening many verses

// The topics with no run rule that the next position can't have. With these, each verse takes a few
// lookups, however many rules there are.
pub type Screen { outlook: read Outlook, barred: Set<Topic> }

pub fn Outlook.screen(self) -> Screen {
  claim every verse: Tags {
    result.admits(verse) == @chain.allows(verse, @chain.links.size)
  }

  if @chain.is_finished() { return Screen { outlook: self, barred: Set() } }

  next = @chain.links.size
  var barred = Set<Topic>()
  for other, sure in @sure {
    invariant every topic: Topic {
      barred.has(topic) == any done in 0..other {
        done != next and not lanes.keeps_away(@chain, topic, done, chains.between(next, done))
      }
    }

    if other == next { continue }
    barred.add_all(topics.barred_by(@chain.plan.spacing, sure, chains.between(next, other)))
  }

  barred.retain(topic => not @run_topics.has(topic))
  prove every verse: Tags { @chain.allows(verse, next) == fits(@chain, verse, next) } by {
    fits_exactly(@chain, verse, next)
  }

  prove every topic: Topic { barred.has(topic) == is_barred_next(@chain, topic) }
  prove every verse: Tags {
    verse.topics.any(topic => barred.has(topic))
      == any other in 0..@sure.size { not is_far_from(@chain, verse, next, other) }
  }

  Screen { outlook: self, barred }
}

pub fn Screen.admits(self, verse: Tags) -> Bool {
  not @outlook.chain.is_finished()
    and @outlook.has_room(verse, @outlook.chain.links.size)
    and not verse.topics.any(topic => @barred.has(topic))
}

// ## What a poet can rely on

// No poet gives up on a verse needlessly: one that becomes eligible was shown that position at
// every earlier stage.
pub proof fn misses_no_position(now: Outlook, then: Chain, verse: Tags) {
  require then.plan == now.chain.plan, now.chain.links.size < then.links.size
  require then.links[..now.chain.links.size] == now.chain.links
  claim if then.is_eligible(verse) { now.later_positions(verse).has(then.links.size) }
}

// No poet waits in vain: for a position that's shown, the leader could link verses up to it after
// which this one is eligible.
pub proof fn shows_no_false_hope(now: Outlook, verse: Tags, at: Size) {
  claim if now.later_positions(verse).has(at) { chains.can_lead_up_to(now.chain, verse, at) }

  if now.chain.allows(verse, at) { chains.leads_up_to(now.chain, verse, at) }
}

// Without runs, a verse only has to suit its position, and keep its distance from the linked verses
// and the reserved places.
pub proof fn is_simple_without_runs(chain: Chain, verse: Tags, at: Size) {
  require chain.plan.runs.is_empty(), chain.links.size <= at < chain.plan.positions.size
  claim chain.allows(verse, at)
    == (chains.suits(chain.plan.positions[at], verse)
      and (every earlier, link in chain.links {
        topics.are_spaced(chain.plan.spacing, verse.topics, link.topics, at - earlier - 1)
      })
      and chains.leaves_open(chain.plan, chain.links.size, verse, at))

  fits_exactly(chain, verse, at)
  any_season_will_do(chain, verse, at)
  prove every earlier, link in chain.links {
    is_far_from(chain, verse, at, earlier)
      == topics.are_spaced(chain.plan.spacing, verse.topics, link.topics, at - earlier - 1)
  }

  prove chains.leaves_open(chain.plan, chain.links.size, verse, at)
    == every place in chain.links.size..chain.plan.positions.size {
      is_far_from(chain, verse, at, place)
    }
}
