// Puts a chain's answers as the circle reads them, with positions numbered from 1.
import json { Json }
import server/http
import ./chains { Chain, Demand, Objection, Tags }
import ./plans { Season }
import ./runs { Breach, Fault, Stretch }
import ./topics { Clash, Spacing, Topic, are_spaced_in_run }

pub fn next_position(chain: Chain) -> Int? {
  claim (result is none) == (chain.links.size == chain.plan.positions.size)
  claim if result is some(position) { position == chain.links.size + 1 }

  if chain.is_finished() { none } else { chain.links.size + 1 }
}

pub type Code =
  | finished
  | wrong_length
  | wrong_season
  | lacks_reserved_topic
  | too_soon
  | blocks_reserved_position
  | run_too_short
  | run_too_long
  | season_too_soon
  | dead_end

// The verse's `topic` would have only `gap` verses between it and `other_topic` at `position`.
pub data Conflict { topic: Topic, other_topic: Topic, position: Int, required_gap: Int, gap: Int }

// The linked verses at the positions `from` to `to`, which have this season or topic.
pub data Run { season: Season?, topic: Topic?, from: Int, to: Int }

pub data Reason is Json { code: Code, message: Text, conflict: Conflict? = none, run: Run? = none }

// Whether a poet who reads all but the message would take the reason to be about `demand`.
spec fn Reason.is_about(self, demand: Demand) -> Bool {
  match demand {
    :open_position => @code is :finished
    :length => @code is :wrong_length
    :season => @code is :wrong_season
    :reserved_topic => @code is :lacks_reserved_topic
    :distance_from(other) => @conflict is some(conflict) and conflict.position == other + 1
    :run_of(season, topic) => @run is some(run) and run.season == season and run.topic == topic
    :way_to_finish => @code is :dead_end
  }
}

// Whether the code and each part of the conflict or the run are true.
spec fn Reason.is_true(self, chain: Chain, verse: Tags) -> Bool {
  next = chain.links.size + 1
  match (@code, @conflict, @run) {
    (:finished, none, none) => chain.breaks(verse, :open_position)
    (:wrong_length, none, none) => chain.breaks(verse, :length)
    (:wrong_season, none, none) => chain.breaks(verse, :season)
    (:lacks_reserved_topic, none, none) => chain.breaks(verse, :reserved_topic)
    (:too_soon, some(conflict), none) => chain.links.get(conflict.position - 1) is some(link)
      and conflict.gap == next - conflict.position - 1
      and conflict.is_widest(
        chain.plan.spacing,
        verse.topics,
        link.topics,
        chain.running_from(conflict.position - 1),
      )
    (:blocks_reserved_position, some(conflict), none) => conflict.position > next
      and chain.plan.positions.get(conflict.position - 1)?.reserved_for is some(topic)
      and conflict.gap == conflict.position - next - 1
      and conflict.is_widest(chain.plan.spacing, verse.topics, [topic], [])
    (:run_too_short, none, some(run)) => run.has_fault(chain, verse, :too_short)
    (:run_too_long, none, some(run)) => run.has_fault(chain, verse, :too_long)
    (:season_too_soon, none, some(run)) => run.has_fault(chain, verse, :too_soon)
    (:dead_end, none, none) => chain.breaks(verse, :way_to_finish)
    else => false
  }
}

spec fn Run.has_fault(self, chain: Chain, verse: Tags, fault: Fault) -> Bool {
  1 <= @from <= @to <= chain.links.size and any rule in chain.plan.runs {
    breach = Breach { rule, fault, run: Stretch { first: @from - 1, end: @to } }
    rule.season == @season and rule.topic == @topic and breach.is_true(chain.links, verse)
  }
}

// Whether a rule asks for `required_gap` between these two topics, the verse would have less, and
// no rule asks for more between the two verses. A `running` topic doesn't clash with itself.
spec fn Conflict.is_widest(
  self,
  spacing: [Spacing],
  mine: [Topic],
  others: [Topic],
  running: [Topic],
) -> Bool {
  mine.has(@topic)
    and others.has(@other_topic)
    and not (@topic == @other_topic and running.has(@topic))
    and @gap < @required_gap
    and are_spaced_in_run(spacing, mine, others, @required_gap, running)
    and any rule in spacing {
      rule.gap == @required_gap and rule.topics.has(@topic) and rule.topics.has(@other_topic)
    }
}

// Whether each reason is true, and each demand that the verse breaks has exactly one.
pub spec fn are_exact(given: [Reason], chain: Chain, verse: Tags) -> Bool {
  given.all(each => each.is_true(chain, verse)) and every demand: Demand {
    given.count(each => each.is_about(demand)) == if chain.breaks(verse, demand) { 1 } else { 0 }
  }
}

// Returns why the verse can't come next, which is nothing if it can.
pub fn reasons(chain: Chain, verse: Tags) -> List<Reason> {
  claim result.is_empty() == chain.allows(verse, chain.links.size)
  claim are_exact(result, chain, verse)

  chain.objections(verse).map(objection => reason(objection, verse, chain.links.size))
}

data Refusal is Json { error: Text, code: Text, reasons: List<Reason> }

// Returns the reply to a request that would put an ineligible verse next.
pub fn refusal(message: Str, chain: Chain, verse: Tags) -> http.Response {
  body = Refusal { error: message, code: "ineligible", reasons: reasons(chain, verse) }
  http.json(409, json.encode(body))
}

fn reason(objection: Objection, verse: Tags, next: Size) -> Reason {
  here = "Position {next + 1}"
  match objection {
    :finished => Reason { code: :finished, message: "The sequence is finished." }
    :wrong_length(wanted) => Reason {
      code: :wrong_length,
      message: "{here} needs a {wanted.name} verse, and this one is {verse.length.name}.",
    }
    :wrong_season(wanted) => {
      seasons = wanted.map(season => season.name).join(" or ")
      Reason {
        code: :wrong_season,
        message: "{here} has to be {seasons}, and this verse is {verse.season.name}.",
      }
    }
    :lacks_reserved_topic(topic) => Reason {
      code: :lacks_reserved_topic,
      message: "{here} is reserved for “{topic}”, which this verse doesn't have.",
    }
    :too_soon(after, clash) => {
      conflict = conflict_with(after, clash, next)
      what = "“{clash.topic}” comes too soon after “{clash.other_topic}” at position {after + 1}."
      Reason { code: :too_soon, message: "{what} {conflict.shortfall()}", conflict }
    }
    :blocks_place(place, clash) => {
      conflict = conflict_with(place, clash, next)
      blocked = "position {place + 1}, which is reserved for “{clash.other_topic}”"
      message = "“{clash.topic}” would block {blocked}. {conflict.shortfall()}"
      Reason { code: :blocks_reserved_position, message, conflict }
    }
    :breaks_run(breach) => run_reason(breach, next)
    :dead_end(at) => Reason {
      code: :dead_end,
      message: "After this verse, every way of going on would break a rule by position {at + 1}.",
    }
  }
}

fn run_reason(breach: Breach, next: Size) -> Reason {
  rule = breach.rule
  run = Run {
    season: rule.season,
    topic: rule.topic,
    from: breach.run.first + 1,
    to: breach.run.end,
  }

  name = rule.name()
  began = "The run of {name} that began at position {run.from}"
  match breach.fault {
    :too_short => Reason {
      code: :run_too_short,
      message: "{began} has to last at least {verses(rule.min)}, and this one would end it.",
      run,
    }
    :too_long => Reason {
      code: :run_too_long,
      message: "{began} may last at most {verses(rule.max)}, and this one would carry it on.",
      run,
    }
    :too_soon => {
      what = "The run of {name} ended at position {run.to}."
      shortfall = "It has to stay away for {verses(rule.rest())}, and has for {next - run.to}."
      Reason { code: :season_too_soon, message: "{what} {shortfall}", run }
    }
  }
}

fn verses(count: Int) -> Text { count.with_noun("verse", "verses") }

fn conflict_with(other: Size, clash: Clash, next: Size) -> Conflict {
  Conflict {
    topic: clash.topic,
    other_topic: clash.other_topic,
    position: other + 1,
    required_gap: clash.gap,
    gap: chains.between(next, other),
  }
}

fn Conflict.shortfall(self) -> Text {
  "They need {verses(@required_gap)} between them, and would have {@gap}."
}
