// Puts a chain's answers as the circle reads them, with positions numbered from 1.
import json { Json }
import server/http
import ./chains { Chain, Objection, Tags }
import ./topics { Clash, Topic }

pub fn next_position(chain: Chain) -> Int? {
  if chain.is_finished() { none } else { chain.links.size + 1 }
}

pub type Code =
  | finished
  | wrong_length
  | wrong_season
  | lacks_reserved_topic
  | too_soon
  | blocks_reserved_position

// The verse's `topic` would have only `gap` verses between it and `other_topic` at `position`.
pub data Conflict { topic: Topic, other_topic: Topic, position: Int, required_gap: Int, gap: Int }

pub data Reason is Json { code: Code, message: Text, conflict: Conflict? = none }

// Returns why the verse can't come next, which is nothing if it can.
pub fn reasons(chain: Chain, verse: Tags) -> List<Reason> {
  chain.objections(verse).map(objection => reason(objection, verse, chain.links.size))
}

data Refusal is Json { error: Text, code: Text, reasons: List<Reason> }

// Returns the reply to a request that would put an ineligible verse next.
pub fn refusal(message: Str, chain: Chain, verse: Tags) -> http.Response {
  body = Refusal { error: message, code: "ineligible", reasons: reasons(chain, verse) }
  http.json(409, json.encode(body))
}

fn reason(objection: Objection, verse: Tags, next: Size) -> Reason {
  here = "Position {next + 1}"
  match objection {
    :finished => Reason { code: :finished, message: "The sequence is finished." }
    :wrong_length(wanted) => Reason {
      code: :wrong_length,
      message: "{here} needs a {wanted.name} verse, and this one is {verse.length.name}.",
    }
    :wrong_season(wanted) => {
      seasons = wanted.map(season => season.name).join(" or ")
      Reason {
        code: :wrong_season,
        message: "{here} has to be {seasons}, and this verse is {verse.season.name}.",
      }
    }
    :lacks_reserved_topic(topic) => Reason {
      code: :lacks_reserved_topic,
      message: "{here} is reserved for “{topic}”, which this verse doesn't have.",
    }
    :too_soon(after, clash) => {
      conflict = conflict_with(after, clash, next)
      what = "“{clash.topic}” comes too soon after “{clash.other_topic}” at position {after + 1}."
      Reason { code: :too_soon, message: "{what} {conflict.shortfall()}", conflict }
    }
    :blocks_place(place, clash) => {
      conflict = conflict_with(place, clash, next)
      blocked = "position {place + 1}, which is reserved for “{clash.other_topic}”"
      message = "“{clash.topic}” would block {blocked}. {conflict.shortfall()}"
      Reason { code: :blocks_reserved_position, message, conflict }
    }
  }
}

fn conflict_with(other: Size, clash: Clash, next: Size) -> Conflict {
  Conflict {
    topic: clash.topic,
    other_topic: clash.other_topic,
    position: other + 1,
    required_gap: clash.gap,
    gap: chains.between(next, other),
  }
}

fn Conflict.shortfall(self) -> Text {
  "They need {@required_gap.with_noun("verse", "verses")} between them, and would have {@gap}."
}
