part of runs

// The rule only looks at where its season or topic is, and never ahead.
pub proof fn is_kept_by_likeness(rule: RunRule, poem: [Tags], like: [Tags]) {
  require rule.is_kept(poem), like.size <= poem.size
  require every at, verse in like { rule.is_in(verse) == rule.is_in(poem[at]) }
  claim rule.is_kept(like)
}

pub spec fn RunRule.is_in_phase(self, poem: [Tags], phase: Phase) -> Bool {
  match phase {
    :running(length) => length >= 1
      and not @is_at(poem, poem.size - length - 1)
      and every at in poem.size - length..poem.size { @is_at(poem, at) }
    :resting(left) => left >= 0
      and not @is_at(poem, poem.size - 1)
      and (left == 0 or @is_at(poem, poem.size + left - @rest() - 1))
      and every at in 0..poem.size {
        if @is_at(poem, at) { at + 1 + @rest() <= poem.size + left }
      }
  }
}

// A phase is all that's needed to judge the next verse, and to find the phase after it.
pub proof fn phase_is_enough(rule: RunRule, poem: [Tags], phase: Phase, verse: Tags) {
  require rule.is_kept(poem), rule.is_in_phase(poem, phase)
  claim rule.is_kept(poem + [verse]) == (rule.fault(phase, rule.is_in(verse)) is none)
  claim if rule.is_kept(poem + [verse]) {
    rule.is_in_phase(poem + [verse], rule.next_phase(phase, rule.is_in(verse)))
  }
}
