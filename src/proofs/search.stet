// Why no set is larger than the one that the search finds.
//
// Take any set of bones that are all from different animals, and call their positions `picks`. A
// draft *holds* its closed bones, whichever they are, and those of its open bones that are picks.
// After each step, some draft holds as many bones as there have been picks. In the end no bone is
// open, so the best set of closed bones is as large as `picks`.
part of search

spec fn held(draft: Draft, members: [Candidate], picks: [Size]) -> Int {
  draft.closed.score.0 + range_list(0, members.size).count(at => holds(draft, members, picks, at))
}

spec fn holds(draft: Draft, members: [Candidate], picks: [Size], at: Int) -> Bool {
  0 <= at < members.size
    and at <= Size.max_items()
    and draft.open.has(at)
    and picks.has(members[at].position)
}

spec fn any_reaches(drafts: [Draft], members: [Candidate], picks: [Size], goal: Int) -> Bool {
  any draft in drafts { held(draft, members, picks) >= goal }
}

spec fn Pile.reaches(self, picks: [Size], goal: Int) -> Bool {
  any_reaches(@drafts, @members, picks, goal)
}

// If the candidate is a pick, it's from another animal than each member that's a pick.
spec fn suits(picks: [Size], members: [Candidate], candidate: Candidate) -> Bool {
  every member in members {
    if picks.has(member.position) and picks.has(candidate.position) {
      are_two_animals(member.evidence, candidate.evidence)
    }
  }
}

spec fn is_within(open: BitSet, size: Int) -> Bool {
  every at: Int {
    if open.has(at) { 0 <= at < size }
  }
}

spec fn is_among(draft: Draft, drafts: [Draft]) -> Bool {
  any other in drafts { identical(other, draft) }
}

// ### Adding a bone

spec fn is_taking(draft: Draft, next: Draft, member: Int, rivals: BitSet) -> Bool {
  next.closed == draft.closed and every at: Int {
    next.open.has(at) == (at == member or (draft.open.has(at) and not rivals.has(at)))
  }
}

spec fn keeps_all(draft: Draft, next: Draft) -> Bool {
  next.closed == draft.closed and every at: Int {
    if draft.open.has(at) { next.open.has(at) }
  }
}

spec fn adds_at_most(draft: Draft, next: Draft, member: Int) -> Bool {
  next.closed == draft.closed and every at: Int {
    if next.open.has(at) { at == member or draft.open.has(at) }
  }
}

spec fn grew_from(next: Draft, best: Closed, drafts: [Draft], member: Int) -> Bool {
  (next.closed == best and every at: Int {
    if next.open.has(at) { at == member }
  }) or any draft in drafts { adds_at_most(draft, next, member) }
}

// A pick is never the rival of another, so a draft that takes one gives up nothing that it holds.
proof fn offer_keeps_up(
  drafts: [Draft],
  extended: [Draft],
  members: [Candidate],
  candidate: Candidate,
  rivals: BitSet,
  picks: [Size],
  goal: Int,
) {
  require any_reaches(drafts, members, picks, goal), suits(picks, members, candidate)
  require every at, member in members {
    rivals.has(at) == (not are_two_animals(member.evidence, candidate.evidence))
  }

  require every draft in drafts {
    any next in extended { is_taking(draft, next, members.size, rivals) }
  }

  require every draft in drafts {
    any next in extended { keeps_all(draft, next) }
  }

  claim any_reaches(
    extended,
    members + [candidate],
    picks,
    goal + Int(picks.has(candidate.position)),
  )

  some(draft) = drafts.first_where(one => held(one, members, picks) >= goal) else return
  if picks.has(candidate.position) {
    some(next) =
      extended.first_where(one => is_taking(draft, one, members.size, rivals)) else return
    holds_more(draft, next, members, candidate, picks)
  } else {
    some(next) = extended.first_where(one => keeps_all(draft, one)) else return
    holds_more(draft, next, members, candidate, picks)
  }
}

proof fn holds_more(
  draft: Draft,
  next: Draft,
  members: [Candidate],
  candidate: Candidate,
  picks: [Size],
) {
  require next.closed == draft.closed
  require every at, member in members {
    if draft.open.has(at) and picks.has(member.position) { next.open.has(at) }
  }

  claim held(next, members + [candidate], picks)
    >= held(draft, members, picks)
      + Int(next.open.has(members.size) and picks.has(candidate.position))
}

// ### Dropping a draft

spec fn covers(kept: Draft, draft: Draft, size: Int) -> Bool {
  kept.closed.score.0
    >= draft.closed.score.0
      + range_list(0, size).count(at => draft.open.has(at) and not kept.open.has(at))
}

proof fn lists_all_lacked(kept: Draft, draft: Draft, size: Size, lacked: [Size]) {
  require every at in 0..size {
    if draft.open.has(at) and not kept.open.has(at) {
      any one in lacked { one == at }
    }
  }

  claim range_list(0, size).count(at => draft.open.has(at) and not kept.open.has(at)) <= lacked.size

  pigeonhole(
    range_list(0, size).filter(at => draft.open.has(at) and not kept.open.has(at)),
    at => at,
    lacked.map(at => Int(at)),
  )
}

proof fn pruning_keeps_up(
  drafts: [Draft],
  kept: [Draft],
  members: [Candidate],
  picks: [Size],
  goal: Int,
) {
  require any_reaches(drafts, members, picks, goal)
  require every draft in drafts {
    any one in kept { covers(one, draft, members.size) }
  }

  claim any_reaches(kept, members, picks, goal)

  some(draft) = drafts.first_where(one => held(one, members, picks) >= goal) else return
  some(better) = kept.first_where(one => covers(one, draft, members.size)) else return
  prove held(better, members, picks) >= held(draft, members, picks)
}
