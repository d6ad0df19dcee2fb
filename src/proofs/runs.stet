part of runs

// The rule only looks at where its season or topic is, and never ahead.
pub proof fn is_kept_by_likeness(rule: RunRule, poem: [Tags], like: [Tags]) {
  require rule.is_kept(poem), like.size <= poem.size
  require every at, verse in like { rule.is_in(verse) == rule.is_in(poem[at]) }
  claim rule.is_kept(like)
}

pub spec fn RunRule.is_in_phase(self, poem: [Tags], phase: Phase) -> Bool {
  match phase {
    :running(length) => length >= 1
      and not @is_at(poem, poem.size - length - 1)
      and every at in poem.size - length..poem.size { @is_at(poem, at) }
    :resting(left) => left >= 0
      and not @is_at(poem, poem.size - 1)
      and (left == 0 or @is_at(poem, poem.size + left - @rest() - 1))
      and every at in 0..poem.size {
        if @is_at(poem, at) { at + 1 + @rest() <= poem.size + left }
      }
  }
}

// A phase is all that's needed to judge the next verse, and to find the phase after it.
pub proof fn phase_is_enough(rule: RunRule, poem: [Tags], phase: Phase, verse: Tags) {
  require rule.is_kept(poem), rule.is_in_phase(poem, phase)
  claim rule.is_kept(poem + [verse]) == (rule.fault(phase, rule.is_in(verse)) is none)
  claim if rule.is_kept(poem + [verse]) {
    rule.is_in_phase(poem + [verse], rule.next_phase(phase, rule.is_in(verse)))
  }
}

// It's enough to carry on a run for just as long as it's due.
pub proof fn is_kept_by_due_verses(rule: RunRule, links: [Tags], poem: [Tags]) {
  require rule.is_kept(links), links.is_prefix_of(poem)
  require every at in links.size..poem.size { rule.is_at(poem, at) == rule.is_due(links, at) }
  claim rule.is_kept(poem)
}

// A topic may be given one more run, of a length that's allowed, where it touches no other.
pub proof fn is_kept_with_run(rule: RunRule, base: [Tags], poem: [Tags], first: Int, end: Int) {
  require rule.is_kept(base),
    rule.gap is none,
    poem.size == base.size,
    0 <= first < end <= poem.size
  require end - first <= rule.max, end - first >= rule.min or end == poem.size
  require not rule.is_at(base, first - 1), not rule.is_at(base, end)
  require every at in 0..poem.size {
    rule.is_at(poem, at) == (rule.is_at(base, at) or first <= at < end)
  }

  claim rule.is_kept(poem)
}

// Returns where the run that's at `at` begins.
pub spec fn RunRule.first_of_run(self, poem: [Tags], at: Int) -> Int {
  opaque

  require @is_at(poem, at)
  decreases at
  claim 0 <= result <= at and not @is_at(poem, result - 1)
  claim every each in result..=at { @is_at(poem, each) }

  if @is_at(poem, at - 1) { @first_of_run(poem, at - 1) } else { at }
}

pub spec fn RunRule.end_of_run(self, poem: [Tags], at: Int) -> Int {
  opaque

  require @is_at(poem, at)
  decreases poem.size - at
  claim at < result <= poem.size and not @is_at(poem, result)
  claim every each in at..result { @is_at(poem, each) }

  if @is_at(poem, at + 1) { @end_of_run(poem, at + 1) } else { at + 1 }
}
