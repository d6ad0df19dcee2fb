// The plans that the scenes start sequences with, as JSON.
import json

pub const autumn_plan: Str = `{"positions":[`
  + `{"length":"long","seasons":["autumn"]},`
  + `{"length":"short","seasons":["autumn","seasonless"]},`
  + `{"length":"long","seasons":["autumn"],"reserved_for":"moon"},`
  + `{"length":"short","seasons":["seasonless"]},`
  + `{"length":"long","seasons":["spring"],"reserved_for":"blossom"},`
  + `{"length":"short","seasons":["spring","seasonless"]}],"spacing":[`
  + `{"topics":["moon"],"gap":3},`
  + `{"topics":["moon","star"],"gap":1},`
  + `{"topics":["blossom"],"gap":3},`
  + `{"topics":["rain"],"gap":2},`
  + `{"topics":["rain","snow"],"gap":1}]}`

pub const kasen: Str = embed "../../examples/kasen.json"
pub const open_kasen: Str = embed "../../examples/open_kasen.json"

pub fn open_kasen_plan() -> Text { json.parse(open_kasen).at("plan").json() }

// ## Plans of twelve positions

pub fn length_at(position: Int) -> Str {
  if position % 2 == 1 { "long" } else { "short" }
}

// Twelve positions, long and short in turn, with an autumn moon at 7. The others take any season,
// except that those in `seasonless` take none, and any `blossom` is a place for spring blossoms.
fn plan_of_twelve(spacing: Str, seasonless: [Int] = [], blossom: Int? = none) -> Text {
  positions = List.filled_by(12, at => {
    place = json.object().put("length", length_at(at + 1))
    match at + 1 {
      7 => place.put("seasons", ["autumn"]).put("reserved_for", "moon").finish()
      number if number == blossom =>
        place.put("seasons", ["spring"]).put("reserved_for", "blossom").finish()
      number if seasonless.has(number) => place.put("seasons", ["seasonless"]).finish()
      else => place.finish()
    }
  })

  "\{\"positions\":[{positions.join(",")}],\"spacing\":[{spacing}]}"
}

// It has blossoms at 11 too, and no runs.
pub fn open_plan(seasonless: [Int] = []) -> Text {
  spacing = `{"topics":["moon"],"gap":5},{"topics":["blossom"],"gap":7},`
    + `{"topics":["love"],"gap":3},{"topics":["moon","night"],"gap":1}`
  plan_of_twelve(spacing, seasonless, blossom: 11)
}

// Run rules for open_plan.
pub const customs: Str = `{"season":"autumn","min":3,"max":5,"gap":5},`
  + `{"topic":"love","min":2,"max":3},`
  + `{"season":"spring","min":3,"max":5,"gap":5},`
  + `{"topic":"night","min":2,"max":3}`

// The moon has the only reserved place. Autumn and love have run rules.
pub fn moon_plan() -> Text {
  spacing = `{"topics":["moon"],"gap":5},{"topics":["rain","snow"],"gap":2},`
    + `{"topics":["love"],"gap":3},{"topics":["bird"],"gap":2}`
  with_runs(
    plan_of_twelve(spacing),
    `{"season":"autumn","min":3,"max":5,"gap":5},{"topic":"love","min":2,"max":3}`,
  )
}

// ## Changing a plan

// Replaces the position that has this number.
pub fn with_position(plan: Str, number: Int, position: Str) -> Text {
  var positions = json.parse(plan).at("positions").items().map(item => item.json())
  before = positions.join(",")
  positions[number - 1] = position
  plan.replace(before, positions.join(","))
}

// Adds a run rule after the others.
pub fn with_run(plan: Str, rule: Str) -> Text { "{plan.trim_suffix("]}")},{rule}]}" }

pub fn with_runs(plan: Str, runs: Str) -> Text { "{plan.trim_suffix("}")},\"runs\":[{runs}]}" }

pub fn without_runs(plan: Str) -> Text { plan.cut_text(`,"runs":`).0 + "}" }

// Spells "moon" as `moon` in the rule for moon, sun and star.
pub fn with_moon_as(moon: Str) -> Text {
  expect open_kasen_plan().contains(`"moon","sun"`)
  open_kasen_plan().replace(`"moon","sun"`, "\"{moon}\",\"sun\"")
}

pub fn with_rule_for(plan: Str, topic: Str) -> Text {
  plan.replace(`"spacing":[`, "\"spacing\":[\{\"topics\":[\"{topic}\"],\"gap\":3},")
}
