// Reads the plan that a request sends, and puts any flaw that it has in words.
import error { Sentence }
import json { Json }
import ./plans { Plan, Positions, SpacingRules }
import ./runs { RunRules }
import ./topics { Topic }

// A plan as it's sent and shown. Its `runs` are none if they were left out.
pub data WrittenPlan { positions: Positions, spacing: SpacingRules, runs: RunRules? = none }
WrittenPlan is Json { null_is_none = false }

// Fails with 400 if no sequence could follow the plan, or if it lists a topic with an invisible
// character that isn't among those that are `kept` from a saved plan.
pub fn WrittenPlan.checked(self, kept: [Topic]) -> Plan {
  check_visible(@spacing, kept)
  Plan(@positions, @spacing, @runs else []) catch flaw {
    fail match flaw {
      :unlisted_topic(at, _) => error.bad_request(
        "Position {at + 1} is reserved for a topic that no spacing rule lists.",
        code: "unlisted_topic",
      )
      :crowded(earlier, later) => error.bad_request(
        "The reserved positions {earlier + 1} and {later + 1} are closer than the spacing allows.",
        code: "crowded_plan",
      )
      :unlisted_run(index) => error.bad_request(
        "Run rule {index + 1} is for a topic that no spacing rule lists.",
        code: "unlisted_topic",
      )
      :reserved_run(index) => error.bad_request(
        "Run rule {index + 1} is for a topic that has a reserved place.",
        code: "reserved_topic",
      )
      :repeated_run(earlier, later) => error.bad_request(
        "Run rules {earlier + 1} and {later + 1} are for the same season or topic.",
        code: "repeated_run",
      )
      :unfillable(at) => error.bad_request(
        "No verses could fill this plan. Every choice of seasons would break a rule by position {at + 1}.",
        code: "unfillable_plan",
      )
    }
  }
}

fn check_visible(spacing: SpacingRules, kept: [Topic]) {
  claim succeeds == topics.are_visible(spacing, kept)

  for index, rule in spacing {
    for topic in rule.topics {
      if topic.invisible_char() is some(char) and not kept.has(topic) {
        fail error.bad_request(
          "Spacing rule {index + 1} lists a topic with an invisible character, {name_as_sent(char)}.",
          code: "invisible_character",
        )
      }
    }
  }
}

// A topic is in NFKC by now, which spells these three Hangul fillers alike, and changes no other
// invisible character.
fn name_as_sent(char: Char) -> Sentence {
  if char == '\u{1160}' { return "U+1160, U+3164 or U+FFA0" }

  // A Sentence can't take a Text, so it's put together from literals.
  var name: Sentence = "U+"
  for digit in Int(char).hex(4).bytes {
    name = "{name}{hex_digits[digit.to_digit(16) else panic("it's hexadecimal")]}"
  }

  name
}

const hex_digits: [Literal; 16] = [
  "0", "1", "2", "3", "4", "5", "6", "7", "8", "9", "A", "B", "C", "D", "E", "F",
]
