// A slow, plain circle, written from SPEC.md, README.md and NOTES.md. It shares no code with the
// service. Its types have the API's field names, and its positions are numbered from 1.
import json { Json }

pub type Image = moon | blossom | star | rain | snow
pub type Length = long | short
pub type Season = spring | autumn | winter | seasonless
pub type Poet = leader | sora | kyorai
pub Image is Json
pub Poet is Json

pub type Images = List<Image> where it.size <= 5
pub data Slip { length: Length, season: Season, topics: Images }

fn Slip.tidied(self) -> Slip {
  Slip { ..self, topics: Image.all.filter(image => @topics.has(image)) }
}

// ## Plans

pub type Seasons = List<Season> where 1 <= it.size <= 4
pub data Place { length: Length, seasons: Seasons = Season.all, reserved_for: Image? = none }

pub type Similar = List<Image> where 1 <= it.size <= 5
pub type Gap = Int where 0 <= it <= 4
pub data Rule { topics: Similar, gap: Gap }

pub data Run { season: Season? = none, topic: Image? = none, min: Int, max: Int, gap: Int? = none }

pub type Places = List<Place> where 1 <= it.size <= 8
pub data Plan is Json { positions: Places, spacing: List<Rule>, runs: List<Run> = [] }

pub const sample_plan = Plan {
  positions: [
    Place { length: :long },
    Place { length: :short },
    Place { length: :long, seasons: [:autumn] },
    Place { length: :short, seasons: [:autumn], reserved_for: :moon },
    Place { length: :long },
    Place { length: :short },
    Place { length: :long, reserved_for: :blossom },
    Place { length: :short },
  ],
  spacing: [
    Rule { topics: [:moon], gap: 2 },
    Rule { topics: [:star, :moon], gap: 1 },
    Rule { topics: [:blossom], gap: 3 },
    Rule { topics: [:rain, :snow], gap: 1 },
    Rule { topics: [:rain], gap: 3 },
  ],
}

fn Plan.lists(self, image: Image) -> Bool { @spacing.any(rule => rule.topics.has(image)) }

pub fn Plan.gap(self, ones: [Image], others: [Image]) -> Int {
  var widest = 0
  for rule in @spacing {
    if rule.topics.any(one => ones.has(one)) and rule.topics.any(other => others.has(other)) {
      widest = max(widest, rule.gap)
    }
  }

  widest
}

// Returns a verse that has what the place asks for, and `extra` too.
pub fn Place.verse(self, extra: Image? = none) -> Slip {
  Slip {
    length: @length,
    season: @seasons[0],
    topics: [@reserved_for, extra].filter_map(image => image),
  }
}

// Returns `linked`, followed by a plain verse for each open position.
pub fn Plan.finish(self, linked: [Slip]) -> List<Slip> {
  linked + @positions[linked.size..].map(place => place.verse())
}

fn Plan.is_good_without_runs(self, poem: [Slip]) -> Bool {
  for at, slip in poem {
    place = @positions[at]
    if slip.length != place.length or not place.seasons.has(slip.season) { return false }
    if place.reserved_for is some(image) and not slip.topics.has(image) { return false }
    for before, earlier in poem[..at] {
      if poem[before + 1..at].size < @gap(earlier.topics, slip.topics) { return false }
    }
  }

  true
}

fn Plan.flaw(self) -> Text? {
  for at, place in @positions {
    if place.reserved_for is some(image) and not @lists(image) { return "unlisted_topic" }
    if not @is_good_without_runs(@finish([])[..at + 1]) { return "crowded_plan" }
  }

  for at, run in @runs {
    if @runs[..at].any(other => (other.season, other.topic) == (run.season, run.topic)) {
      return "repeated_run"
    }

    image = run.topic else continue
    if not @lists(image) { return "unlisted_topic" }
    if @positions.any(place => place.reserved_for == image) { return "reserved_topic" }
  }

  if @longest([]) < @positions.size { "unfillable_plan" } else { none }
}

// ## Trying every way of going on

// Returns the most verses that a poem can have if it begins with `linked`, and has any `fixed`
// verse at its index. No rule ties a season to a topic, and trying them apart saves a great deal of
// time.
fn Plan.longest(self, linked: [Slip], fixed: (Int, Slip)? = none) -> Int {
  seasons = Plan {
    positions: @positions,
    spacing: [],
    runs: @runs.filter(run => run.topic is none),
  }

  topics = Plan { ..self, runs: @runs.filter(run => run.season is none) }
  min(seasons.search(linked, fixed), topics.search(linked, fixed))
}

fn Plan.search(self, poem: [Slip], fixed: (Int, Slip)?) -> Int {
  var most = poem.size
  if most == @positions.size { return most }

  for slip in @choices(poem, fixed) {
    if most < @positions.size and @faults(poem, slip).is_empty() {
      most = max(most, @search(poem + [slip], fixed))
    }
  }

  most
}

// Returns the next verses that are worth trying. Seasons with no rule are all alike, and a topic is
// only of use to carry on a run, or to lead up to the fixed verse.
fn Plan.choices(self, poem: [Slip], fixed: (Int, Slip)?) -> List<Slip> {
  if fixed is some((at, slip)) and at == poem.size { return [slip] }

  place = @positions[poem.size]
  free = place.seasons.first_where(season => not @runs.any(run => run.season == season))
  var found = place.seasons
    .filter(season => season == free or @runs.any(run => run.season == season))
    .map(season => Slip { ..place.verse(), season })
  for run in @runs {
    image = run.topic else continue
    is_open = poem.last() is some(last) and last.topics.has(image)
    if is_open or (fixed is some((_, later)) and later.topics.has(image)) {
      found += found.map(slip => Slip { ..slip, topics: slip.topics + [image] })
    }
  }

  found
}

// Returns each open position where `slip` could stand in a good, finished poem.
fn Plan.positions_for(self, linked: [Slip], slip: Slip) -> List<Int> {
  var found = List<Int>()
  for at in linked.size..@positions.size {
    if @positions[at].faults(slip).is_empty() and @longest(linked, (at, slip)) == @positions.size {
      found.push(at + 1)
    }
  }

  found
}

// Returns each verse that could come next, and has no topics but reserved and running ones.
pub fn Plan.eligible(self, linked: [Slip]) -> List<Slip> {
  place = @positions.get(linked.size) else return []
  var found = Season.all.map(season => Slip { ..place.verse(), season })
  for image in @runs.filter_map(run => run.topic) {
    found += found.map(slip => Slip { ..slip, topics: slip.topics + [image] })
  }

  found.filter(slip => @reasons(linked, slip).is_empty())
}

// ## Reasons

// A conflict's two topics are left out, since several pairs may be as good as each other.
pub data Conflict { position: Int, required_gap: Int, gap: Int }
pub data Stretch { season: Season?, topic: Image?, from: Int, to: Int }
pub data Reason is Json { code: Text, conflict: Conflict? = none, run: Stretch? = none }

fn Plan.reasons(self, linked: [Slip], slip: Slip) -> List<Reason> {
  found = @faults(linked, slip)
  if found.is_empty() and @dead_end(linked, slip) is not none {
    [Reason { code: "dead_end" }]
  } else {
    found
  }
}

pub fn Plan.dead_end(self, linked: [Slip], slip: Slip) -> Int? {
  most = @longest(linked + [slip])
  if most < @positions.size { most + 1 } else { none }
}

// Returns the reasons that don't look ahead, except to reserved places.
fn Plan.faults(self, linked: [Slip], slip: Slip) -> List<Reason> {
  place = @positions.get(linked.size) else return [Reason { code: "finished" }]
  var found = place.faults(slip)
  poem = @finish(linked)
  for at, other in poem {
    if at == linked.size { continue }
    gap = poem[min(at, linked.size) + 1..max(at, linked.size)].size
    var required_gap = 0
    for image in slip.topics {
      runs_on = at < linked.size
        and @runs.any(run => run.topic == image)
        and linked[at..].all(each => each.topics.has(image))
      others = other.topics.filter(each => not (runs_on and each == image))
      required_gap = max(required_gap, @gap([image], others))
    }

    if gap < required_gap {
      code = if at < linked.size { "too_soon" } else { "blocks_reserved_position" }
      found.push(Reason { code, conflict: Conflict { position: at + 1, required_gap, gap } })
    }
  }

  found + @runs.filter_map(run => run.fault(linked, slip))
}

fn Place.faults(self, slip: Slip) -> List<Reason> {
  var found = List<Reason>()
  if slip.length != @length { found.push(Reason { code: "wrong_length" }) }
  if not @seasons.has(slip.season) { found.push(Reason { code: "wrong_season" }) }
  if @reserved_for is some(image) and not slip.topics.has(image) {
    found.push(Reason { code: "lacks_reserved_topic" })
  }

  found
}

fn Run.has(self, slip: Slip) -> Bool {
  @season == slip.season or slip.topics.any(image => @topic == image)
}

fn Run.fault(self, linked: [Slip], slip: Slip) -> Reason? {
  var from = 0, to = 0
  for at, each in linked {
    if not @has(each) { continue }
    if at == 0 or not @has(linked[at - 1]) { from = at + 1 }
    to = at + 1
  }

  if to == 0 { return none }

  run = Stretch { season: @season, topic: @topic, from, to }
  (length, away) = (to - from + 1, linked.size - to)
  if away == 0 and not @has(slip) and length < @min { return Reason { code: "run_too_short", run } }
  if away == 0 and @has(slip) and length + 1 > @max { return Reason { code: "run_too_long", run } }
  if away > 0 and @has(slip) and @gap is some(gap) and away < gap {
    return Reason { code: "season_too_soon", run }
  }

  none
}

// ## The circle

pub data Verse {
  id: Int,
  sequence_id: Int,
  poet: Poet,
  position: Int? = none,
  length: Length,
  season: Season,
  topics: Images,
}

pub fn Verse.slip(self) -> Slip { Slip { length: @length, season: @season, topics: @topics } }

// Sequences are numbered from 1.
pub data Circle { plans: List<Plan> = [], verses: List<Verse> = [] }

pub fn Circle.plan(self, sequence: Int) -> Plan { @plans[sequence - 1] }

fn Circle.linked(self, sequence: Int) -> List<Verse> {
  @verses
    .filter(verse => verse.sequence_id == sequence and verse.position is not none)
    .sorted_by(verse => verse.position else 0)
}

pub fn Circle.poem(self, sequence: Int) -> List<Slip> {
  @linked(sequence).map(verse => verse.slip())
}

pub fn Circle.can_be_filled(self, sequence: Int) -> Bool {
  plan = @plan(sequence)
  plan.longest([]) == plan.positions.size
}

pub fn Circle.can_be_finished(self, sequence: Int) -> Bool {
  plan = @plan(sequence)
  plan.longest(@poem(sequence)) == plan.positions.size
}

// Another program keeps the database's rules, which don't look ahead. Each of these two returns the
// position that it changed, or none if there's no such change to make.
pub fn Circle.link_blindly(edit self, sequence: Int, id: Int) -> Int? {
  at = try @verses.find_where(
    verse => verse.id == id and verse.sequence_id == sequence and verse.position is none
  )
  poem = @poem(sequence)
  if not @plan(sequence).faults(poem, @verses[at].slip()).is_empty() { return none }
  @verses[at].position = poem.size + 1
  poem.size + 1
}

pub fn Circle.fix_season_blindly(edit self, sequence: Int, skipped: u8, season: Season) -> Int? {
  (linked, size) = (@poem(sequence).size, @plan(sequence).positions.size)
  if linked == size { return none }
  at = linked + Int(skipped) % (size - linked)
  @plans[sequence - 1].positions[at].seasons = [season]
  at + 1
}

// The leader makes each call that names no poet.
pub type Call =
  | start(Plan)
  | revise(sequence: Int, plan: Plan)
  | revise_without_runs(sequence: Int, plan: Plan)
  | submit(poet: Poet, sequence: Int, slip: Slip)
  | withdraw(poet: Poet, verse: Int)
  | correct(poet: Poet, verse: Int, slip: Slip)
  | choose(sequence: Int, position: Int, verse: Int)
  | choose_as_seen(sequence: Int, position: Int, verse: Int, seen: Slip)
  | take_back(sequence: Int, position: Int)

pub fn Call.verb(self) -> Str {
  match self {
    :start(_) => "start"
    :revise(_, _) => "revise"
    :revise_without_runs(_, _) => "revise_without_runs"
    :submit(_, _, _) => "submit"
    :withdraw(_, _) => "withdraw"
    :correct(_, _, _) => "correct"
    :choose(_, _, _) => "choose"
    :choose_as_seen(_, _, _, _) => "choose_as_seen"
    :take_back(_, _) => "take_back"
  }
}

// Only a 400 or a 409 has a code.
pub data Answer { status: Int, code: Text = "", reasons: List<Reason> = [] }

fn conflict(code: Str, reasons: [Reason] = []) -> Answer { Answer { status: 409, code, reasons } }

// A verse that's submitted gets `new_id`.
pub fn Circle.answer(edit self, call: Call, new_id: Int) -> Answer {
  match call {
    :start(plan) => {
      if plan.flaw() is some(code) { return Answer { status: 400, code } }
      @plans.push(plan)
      Answer { status: 201 }
    }
    :revise(sequence, plan) => @revise(sequence, plan)
    :revise_without_runs(sequence, plan) => {
      sent = Plan { ..plan, runs: [] }
      if sent.flaw() is none and not @plan(sequence).runs.is_empty() {
        return conflict("runs_left_out")
      }

      @revise(sequence, sent)
    }
    :submit(poet, sequence, slip) => {
      if not @can_be_filled(sequence) { return conflict("broken_sequence") }
      if not slip.topics.all(image => @plan(sequence).lists(image)) {
        return Answer { status: 400, code: "unlisted_topic" }
      }

      Slip { length, season, topics } = slip
      @verses.push(Verse { id: new_id, sequence_id: sequence, poet, length, season, topics })
      Answer { status: 201 }
    }
    :withdraw(poet, id) => {
      at = @verses.find_where(verse => verse.id == id) else return Answer { status: 404 }
      if @verses[at].position is not none { return conflict("already_linked") }
      if @verses[at].poet != poet { return Answer { status: 403 } }
      _ = @verses.remove(at)
      Answer { status: 204 }
    }
    :correct(poet, id, slip) => @correct(poet, id, slip)
    :choose(sequence, position, id) => @choose(sequence, position, id, none)
    :choose_as_seen(sequence, position, id, seen) => @choose(sequence, position, id, seen)
    :take_back(sequence, position) => {
      is_last = position >= 1 and position == @poem(sequence).size
      if not is_last and not @can_be_finished(sequence) { return conflict("broken_sequence") }
      at = @verses.find_where(verse => verse.sequence_id == sequence and verse.position == position)
        else return Answer { status: 404 }
      if position < @poem(sequence).size { return conflict("not_last_link") }
      @verses[at].position = none
      Answer { status: 204 }
    }
  }
}

fn Circle.revise(edit self, sequence: Int, plan: Plan) -> Answer {
  if plan.flaw() is some(code) { return Answer { status: 400, code } }

  poem = @poem(sequence)
  for at, slip in poem {
    reasons = plan.reasons(poem[..at], slip)
    if not reasons.is_empty() { return conflict("ineligible", reasons) }
  }

  for verse in @verses {
    if verse.sequence_id == sequence and not verse.topics.all(image => plan.lists(image)) {
      return conflict("topic_in_use")
    }
  }

  @plans[sequence - 1] = plan
  Answer { status: 204 }
}

fn Circle.correct(edit self, poet: Poet, id: Int, slip: Slip) -> Answer {
  at = @verses.find_where(verse => verse.id == id) else return Answer { status: 404 }
  verse = @verses[at]
  if poet != :leader and poet != verse.poet { return Answer { status: 403 } }
  if poet != :leader and verse.position is not none { return conflict("already_linked") }
  if not @can_be_filled(verse.sequence_id) { return conflict("broken_sequence") }

  plan = @plan(verse.sequence_id)
  if not slip.topics.all(image => plan.lists(image)) {
    return Answer { status: 400, code: "unlisted_topic" }
  }

  if verse.position is some(position) {
    var poem = @poem(verse.sequence_id)
    poem[position - 1] = slip
    for before, linked in poem {
      reasons = plan.reasons(poem[..before], linked)
      if not reasons.is_empty() { return conflict("ineligible", reasons) }
    }
  }

  @verses[at] = Verse { ..verse, length: slip.length, season: slip.season, topics: slip.topics }
  Answer { status: 204 }
}

fn Circle.choose(edit self, sequence: Int, position: Int, id: Int, seen: Slip?) -> Answer {
  if not @can_be_finished(sequence) { return conflict("broken_sequence") }
  at = @verses.find_where(verse => verse.id == id and verse.sequence_id == sequence)
    else return Answer { status: 404 }
  if @verses[at].position is not none { return conflict("already_linked") }

  (plan, poem, slip) = (@plan(sequence), @poem(sequence), @verses[at].slip())
  if poem.size == plan.positions.size { return conflict("finished") }
  if position != poem.size + 1 { return conflict("not_next_position") }
  if seen is some(tags) and tags.tidied() != slip.tidied() { return conflict("tags_changed") }
  if not plan.positions_for(poem, slip).has(position) {
    return conflict("ineligible", plan.reasons(poem, slip))
  }

  @verses[at].position = position
  Answer { status: 201 }
}

// ## What a member sees of a sequence

pub data Wanted { length: Length, seasons: List<Season>, topics: List<Image> }
pub data Poem is Json { next_position: Int?, wanted: Wanted?, verses: List<Verse> }

fn Plan.wanted(self, linked: [Slip]) -> Wanted? {
  place = try @positions.get(linked.size)
  eligible = @eligible(linked)
  Wanted {
    length: place.length,
    seasons: Season.all.filter(season => eligible.any(slip => slip.season == season)),
    topics: Image.all
      .filter(image => eligible.all(slip => slip.topics.has(image)))
      .sorted_by(image => image.name),
  }
}

pub data Candidate is Json {
  verse: Verse,
  fits_next: Bool,
  reasons: List<Reason>,
  later_positions: List<Int>,
}

pub data Candidates is Json { next_position: Int?, items: List<Candidate> }
pub data View { plan: Plan, poem: Poem, candidates: Candidates }

pub fn Circle.view(self, sequence: Int) -> View {
  (plan, poem) = (@plan(sequence), @poem(sequence))
  next = poem.size + 1
  next_position = if poem.size < plan.positions.size { some(next) } else { none }
  held = @verses.filter(verse => verse.sequence_id == sequence and verse.position is none)
  items = held.sorted_by(verse => verse.id).map(verse => {
    positions = plan.positions_for(poem, verse.slip())
    Candidate {
      verse,
      fits_next: positions.has(next),
      reasons: plan.reasons(poem, verse.slip()),
      later_positions: positions.filter(position => position != next),
    }
  })

  View {
    plan,
    poem: Poem { next_position, wanted: plan.wanted(poem), verses: @linked(sequence) },
    candidates: Candidates { next_position, items },
  }
}
