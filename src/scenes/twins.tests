// Makes each call on both the real server and the plain model, and expects them to agree.
import json { Json }
import server/scenarios { Reply, TestClient }
import ../main { with_server }
import ../model { Answer, Call, Circle, Image, Plan, Poet, Slip, View }
import ./actions { Action, Step, corrected, revised }
import ./requests {
  add_member, choose, correct, dead_end, leader, post_sequence, post_verse, refusal, run_sql,
  tags_json,
}
import ./sample_plans { without_runs }

// ## The server

// The real server, called in the model's terms. It has a client for each Poet.
pub data Served { clients: List<TestClient> }

fn Served.new() -> Served {
  Served { clients: [leader(), add_member("sora"), add_member("kyorai")] }
}

fn in_words(slip: Slip) -> Text {
  "{slip.length.name} {slip.season.name} {slip.topics.map(image => image.name).join(" ")}"
}

pub fn Served.send(self, call: Call) -> Reply {
  match call {
    :start(plan) => post_sequence(leader(), json.encode(plan))
    :revise(sequence, plan) => leader().put("/sequences/{sequence}/plan", json.encode(plan))
    :revise_without_runs(sequence, plan) =>
      leader().put("/sequences/{sequence}/plan", without_runs(json.encode(plan)))
    :submit(poet, sequence, slip) =>
      post_verse(@clients[Int(poet)], "/sequences/{sequence}", in_words(slip))
    :correct(poet, verse, slip) => correct(@clients[Int(poet)], verse, in_words(slip))
    :withdraw(poet, verse) => @clients[Int(poet)].delete("/verses/{verse}")
    :choose(sequence, position, verse) => choose(leader(), "/sequences/{sequence}", position, verse)
    :choose_as_seen(sequence, position, verse, seen) =>
      choose(leader(), "/sequences/{sequence}", position, verse, tags_json(in_words(seen)))
    :take_back(sequence, position) => leader().delete("/sequences/{sequence}/links/{position}")
  }
}

pub fn Served.view(self, sequence: Int) -> View {
  (member, path) = (@clients[Int(Poet.sora)], "/sequences/{sequence}")
  View {
    plan: json.decode<Plan>(member.get("{path}/plan").body),
    poem: json.decode<model.Poem>(member.get(path).body),
    candidates: json.decode<model.Candidates>(member.get("{path}/candidates").body),
  }
}

data Details is Json { id: Int = 0, code: Text = "", reasons: List<model.Reason> = [] }

// Makes `call` in the model too, and returns the server's answer and the model's.
pub fn compare(edit circle: Circle, call: Call, reply: Reply) -> (Answer, Answer) {
  status = reply.status()
  details = if status is 201 | 400 | 409 { json.decode<Details>(reply.body) } else { Details {} }
  (Answer { status, code: details.code, reasons: details.reasons }, circle.answer(call, details.id))
}

// ## Both together

// A server and a model that have had the same calls. `outcomes` says how those have ended.
pub data Twins { server: Served, circle: Circle = Circle {}, outcomes: Set<Text> = Set() }

pub fn with_twins(scene: fn(edit Twins)) {
  with_server(() => {
    var twins = Twins { server: Served() }
    twins.call(:start(model.sample_plan))
    scene(edit twins)
  })
}

pub fn Twins.call(edit self, call: Call) {
  newest = @circle.plans.size
  was_broken = newest > 0 and not @circle.can_be_finished(newest)
  (real, modeled) = compare(edit @circle, call, @server.send(call))
  expect real == modeled
  if was_broken and @circle.can_be_finished(newest) { @outcomes.add("{call.verb()} mends") }

  outcome = "{call.verb()} {real.status} {real.code}"
  @outcomes.add(outcome.trim())
  for reason in real.reasons { @outcomes.add("{call.verb()} {reason.code}") }
}

fn Twins.expect_broken(self, sequence: Int) {
  path = "/sequences/{sequence}"
  held = @circle.verses.filter(verse => verse.sequence_id == sequence and verse.position is none)
  for each_path in [path, "{path}/candidates"]
      + held.last_items(1).map(verse => "/verses/{verse.id}/fit") {
    expect refusal(leader().get(each_path)) == "409 broken_sequence"
  }

  plan = leader().get("{path}/plan")
  if @circle.can_be_filled(sequence) {
    expect json.decode<Plan>(plan.body) == @circle.plan(sequence)
  } else {
    expect refusal(plan) == "409 broken_sequence"
  }
}

fn Twins.expect_same(self, sequence: Int) {
  if not @circle.can_be_finished(sequence) { return @expect_broken(sequence) }

  view = @circle.view(sequence)
  expect @server.view(sequence) == view

  fitting = leader().get("/sequences/{sequence}/candidates?fits_next=true")
  expect json.decode<model.Candidates>(fitting.body).items
    == view.candidates.items.filter(item => item.fits_next)

  // The newest held verse is looked at by itself too, with the topics that its conflicts name.
  newest = view.candidates.items.last() else return
  fit = leader().get("/verses/{newest.verse.id}/fit")
  expect json.decode<model.Candidate>(fit.body) == newest
  for at, reason in newest.reasons {
    if reason.code == "dead_end" {
      expect dead_end(fit) == view.plan.dead_end(@circle.poem(sequence), newest.verse.slip())
    }

    conflict = reason.conflict else continue
    mine = json.decode<Image>(fit.json_at("reasons.{at}.conflict.topic"))
    other = json.decode<Image>(fit.json_at("reasons.{at}.conflict.other_topic"))
    expect newest.verse.topics.has(mine)
    expect view.plan.finish(@circle.poem(sequence))[conflict.position - 1].topics.has(other)
    expect view.plan.gap([mine], [other]) == conflict.required_gap
  }
}

// ## Taking steps

pub fn Twins.act(edit self, sequence: Int, action: Action) {
  (plan, linked) = (@circle.plan(sequence), @circle.poem(sequence).size)
  match action {
    :submit(poet, slip) => @call(:submit(poet, sequence, slip))
    :advance(poet, extra) => {
      @call(:submit(poet, sequence, plan.positions[linked % plan.positions.size].verse(extra)))
      @call(:choose(sequence, linked + 1, @verse_id(0)))
    }
    :follow(poet, n) => {
      slips = plan.eligible(@circle.poem(sequence))
      if slips.is_empty() { return }
      @call(:submit(poet, sequence, slips[Int(n) % slips.size]))
      @call(:choose(sequence, linked + 1, @verse_id(0)))
    }
    :choose(n) => @call(:choose(sequence, linked + 1, @verse_id(n)))
    :choose_from_old_view(n) => @call(:choose(sequence, linked, @verse_id(n)))
    :choose_as_seen(n, change) =>
      @call(:choose_as_seen(sequence, linked + 1, @verse_id(n), corrected(@slip(n), change)))
    :withdraw(poet, n) => @call(:withdraw(poet, @verse_id(n)))
    :correct(poet, n, correction) =>
      @call(:correct(poet, @verse_id(n), corrected(@slip(n), correction)))
    :take_back(n) => @call(:take_back(sequence, linked - Int(n) % 2))
    :revise(revision) => @call(:revise(sequence, revised(plan, revision)))
    :revise_without_runs(revision) => @call(:revise_without_runs(sequence, revised(plan, revision)))
    :link_by_sql(n) => {
      id = @verse_id(n)
      position = @circle.link_blindly(sequence, id) else return
      run_sql("insert into link values ({sequence}, {position}, {id})")
    }
    :fix_season_by_sql(n, season) => {
      position = @circle.fix_season_blindly(sequence, n, season) else return
      run_sql("""
        update plan_position set seasons = array[{season.name}]
        where sequence_id = {sequence} and number = {position}
        """)
    }
  }
}

// Counts back from the newest verse.
fn Twins.verse_id(self, n: u8) -> Int {
  if @circle.verses.is_empty() {
    0
  } else {
    @circle.verses.reversed()[Int(n) % @circle.verses.size].id
  }
}

fn Twins.slip(self, n: u8) -> Slip {
  id = @verse_id(n)
  @circle.verses.first_where(verse => verse.id == id)?.slip()
    else model.sample_plan.positions[0].verse()
}

// Starts a sequence with `plan`, or if that's refused, with the sample plan.
pub fn Twins.walk(edit self, plan: Plan, steps: [Step]) {
  newest = @circle.plans.size + 1
  @call(:start(plan))
  if @circle.plans.size < newest { @call(:start(model.sample_plan)) }

  for step in steps {
    sequence = if step.is_in_newest { newest } else { newest - 1 }
    @act(sequence, step.action)
    @expect_same(sequence)
  }

  for sequence in newest - 1..=newest { @expect_same(sequence) }
}
