// Why no set is larger than the one that the search finds.
//
// Take any set of bones that are all from different animals, and call their positions `picks`. A
// draft *holds* its closed bones, whichever they are, and those of its open bones that are picks.
// After each step, some draft holds as many bones as there have been picks. In the end no bone is
// open, so the best set of closed bones is as large as `picks`.
part of search

spec fn held(draft: Draft, members: [Candidate], picks: [Size]) -> Int {
  draft.closed.score.0 + range_list(0, members.size).count(at => holds(draft, members, picks, at))
}

// The limit on `at` is only there because a BitSet is code, and takes no larger number.
spec fn holds(draft: Draft, members: [Candidate], picks: [Size], at: Int) -> Bool {
  0 <= at < members.size
    and at <= Size.max_items()
    and draft.open.has(at)
    and picks.has(members[at].position)
}

spec fn any_reaches(drafts: [Draft], members: [Candidate], picks: [Size], goal: Int) -> Bool {
  any draft in drafts { held(draft, members, picks) >= goal }
}

spec fn Pile.reaches(self, picks: [Size], goal: Int) -> Bool {
  any_reaches(@drafts, @members, picks, goal)
}

// If the candidate is a pick, it's from another animal than each member that's a pick.
spec fn suits(picks: [Size], members: [Candidate], candidate: Candidate) -> Bool {
  every member in members {
    if picks.has(member.position) and picks.has(candidate.position) {
      are_two_animals(member.evidence, candidate.evidence)
    }
  }
}

spec fn is_within(open: BitSet, size: Int) -> Bool {
  every at: Int {
    if open.has(at) { 0 <= at < size }
  }
}

spec fn is_among(draft: Draft, drafts: [Draft]) -> Bool {
  any other in drafts { identical(other, draft) }
}

// ### Adding a bone

spec fn is_taking(draft: Draft, next: Draft, member: Int, rivals: BitSet) -> Bool {
  next.closed == draft.closed and every at: Int {
    next.open.has(at) == (at == member or (draft.open.has(at) and not rivals.has(at)))
  }
}

spec fn keeps_all(draft: Draft, next: Draft) -> Bool {
  next.closed == draft.closed and every at: Int {
    if draft.open.has(at) { next.open.has(at) }
  }
}

spec fn adds_at_most(draft: Draft, next: Draft, member: Int) -> Bool {
  next.closed == draft.closed and every at: Int {
    if next.open.has(at) { at == member or draft.open.has(at) }
  }
}

spec fn grew_from(next: Draft, best: Closed, drafts: [Draft], member: Int) -> Bool {
  (next.closed == best and every at: Int {
    if next.open.has(at) { at == member }
  }) or any draft in drafts { adds_at_most(draft, next, member) }
}

// A pick is never the rival of another, so a draft that takes one gives up nothing that it holds.
proof fn offer_keeps_up(
  drafts: [Draft],
  extended: [Draft],
  members: [Candidate],
  candidate: Candidate,
  rivals: BitSet,
  picks: [Size],
  goal: Int,
) {
  require any_reaches(drafts, members, picks, goal), suits(picks, members, candidate)
  require every at, member in members {
    rivals.has(at) == (not are_two_animals(member.evidence, candidate.evidence))
  }

  require every draft in drafts {
    any next in extended { is_taking(draft, next, members.size, rivals) }
  }

  require every draft in drafts {
    any next in extended { keeps_all(draft, next) }
  }

  claim any_reaches(
    extended,
    members + [candidate],
    picks,
    goal + Int(picks.has(candidate.position)),
  )

  some(draft) = drafts.first_where(one => held(one, members, picks) >= goal) else return
  if picks.has(candidate.position) {
    some(next) =
      extended.first_where(one => is_taking(draft, one, members.size, rivals)) else return
    holds_more(draft, next, members, candidate, picks)
  } else {
    some(next) = extended.first_where(one => keeps_all(draft, one)) else return
    holds_more(draft, next, members, candidate, picks)
  }
}

proof fn holds_more(
  draft: Draft,
  next: Draft,
  members: [Candidate],
  candidate: Candidate,
  picks: [Size],
) {
  require next.closed == draft.closed
  require every at, member in members {
    if draft.open.has(at) and picks.has(member.position) { next.open.has(at) }
  }

  claim held(next, members + [candidate], picks)
    >= held(draft, members, picks)
      + Int(next.open.has(members.size) and picks.has(candidate.position))
}

// ### Dropping a draft

spec fn covers(kept: Draft, draft: Draft, size: Int) -> Bool {
  kept.closed.score.0
    >= draft.closed.score.0
      + range_list(0, size).count(at => draft.open.has(at) and not kept.open.has(at))
}

proof fn lists_all_lacked(kept: Draft, draft: Draft, size: Size, lacked: [Size]) {
  require every at in 0..size {
    if draft.open.has(at) and not kept.open.has(at) {
      any one in lacked { one == at }
    }
  }

  claim range_list(0, size).count(at => draft.open.has(at) and not kept.open.has(at)) <= lacked.size

  pigeonhole(
    range_list(0, size).filter(at => draft.open.has(at) and not kept.open.has(at)),
    at => at,
    lacked.map(at => Int(at)),
  )
}

proof fn pruning_keeps_up(
  drafts: [Draft],
  kept: [Draft],
  members: [Candidate],
  picks: [Size],
  goal: Int,
) {
  require any_reaches(drafts, members, picks, goal)
  require every draft in drafts {
    any one in kept { covers(one, draft, members.size) }
  }

  claim any_reaches(kept, members, picks, goal)

  some(draft) = drafts.first_where(one => held(one, members, picks) >= goal) else return
  some(better) = kept.first_where(one => covers(one, draft, members.size)) else return
  prove held(better, members, picks) >= held(draft, members, picks)
}

// ### Closing a bone

spec fn is_closing(draft: Draft, next: Draft, member: Size) -> Bool {
  next.closed.score.0 == draft.closed.score.0 + Int(draft.open.has(member))
    and every at: Int { next.open.has(at) == (at != member and draft.open.has(at)) }
}

proof fn closing_keeps_up(
  draft: Draft,
  next: Draft,
  member: Size,
  members: [Candidate],
  picks: [Size],
) {
  require is_closing(draft, next, member), member < members.size

  claim held(next, members, picks) >= held(draft, members, picks)

  count_differs_at(
    range_list(0, members.size),
    member,
    at => holds(draft, members, picks, at),
    at => holds(next, members, picks, at),
  )
}

// ### Scores are the lengths of chains

spec fn length_of(last: Size?, links: [Link]) -> Int {
  some(at) = last else return 0
  if at < links.size { links[at].length } else { -1 }
}

spec fn are_chains(links: [Link]) -> Bool {
  every link in links {
    link.length >= 1 and link.length == length_of(link.previous, links) + 1
  }
}

spec fn is_counted(closed: Closed, links: [Link]) -> Bool {
  closed.score.0 >= 0 and closed.score.0 == length_of(closed.last, links)
}

spec fn are_behind(drafts: [Draft], best: Closed, links: [Link]) -> Bool {
  every draft in drafts {
    is_counted(draft.closed, links) and draft.closed.score.0 <= best.score.0
  }
}

spec fn only_grew(was: [Link], now: [Link]) -> Bool {
  was.size <= now.size and every at, link in was { now[at].length == link.length }
}

// ### The whole sweep

// The picks among these candidates are all from different animals.
spec fn are_fair_picks(picks: [Size], candidates: [Candidate]) -> Bool {
  every a in candidates {
    every b in candidates {
      if a.position != b.position and picks.has(a.position) and picks.has(b.position) {
        are_two_animals(a.evidence, b.evidence)
      }
    }
  }
}

spec fn picked(picks: [Size], candidates: [Candidate]) -> Int {
  candidates.count(one => picks.has(one.position))
}

spec fn Sweep.reaches(self, picks: [Size], goal: Int) -> Bool {
  @best.score.0 >= goal or any pile in @piles { pile.reaches(picks, goal) }
}

spec fn Sweep.has_only(self, seen: [Candidate]) -> Bool {
  every pile in @piles {
    every member in pile.members { seen.has(member) }
  }
}

spec fn keeps_up(was: Sweep, now: Sweep) -> Bool {
  now.piles.size == was.piles.size
    and (every at, pile in now.piles { pile.members == was.piles[at].members })
    and every picks: List<Size> {
      every goal: Int {
        if was.reaches(picks, goal) { now.reaches(picks, goal) }
      }
    }
}

// Each bone that's open in a draft has its ending still to come.
spec fn will_close(pile: Pile, position: Int, endings: [Ending]) -> Bool {
  every draft in pile.drafts {
    every at, member in pile.members {
      if draft.open.has(at) {
        any ending in endings {
          ending.pile == position
            and ending.member == at
            and ending.high == member.evidence.size.high
        }
      }
    }
  }
}

spec fn is_filed(pile: Pile, position: Int, pile_of_slot: Map<Slot, Size>) -> Bool {
  every member in pile.members {
    if member.evidence.slot() is some(slot) {
      pile_of_slot.get(slot) is some(at) and at == position
    }
  }
}

// An open pick overlaps the new one in size, so it can only be another animal if it has its slot.
proof fn open_picks_share_a_pile(
  state: Sweep,
  seen: [Candidate],
  candidate: Candidate,
  picks: [Size],
  goal: Int,
) {
  require state.has_only(seen), suits(picks, seen, candidate), picks.has(candidate.position)
  require every one in seen {
    one.evidence.species == candidate.evidence.species
      and one.evidence.size.low <= candidate.evidence.size.low
  }

  require every ending in state.endings.items() { ending.high >= candidate.evidence.size.low }
  require state.reaches(picks, goal)

  claim state.best.score.0 >= goal
    or (candidate.evidence.slot() is some(slot)
      and state.pile_of_slot.get(slot) is some(at)
      and at < state.piles.size
      and state.piles[at].reaches(picks, goal))

  some(at) = state.piles.find_where(pile => pile.reaches(picks, goal)) else return
  pile = state.piles[at]
  some(draft) = pile.drafts.first_where(one => held(one, pile.members, picks) >= goal) else return
  count_range(range_list(0, pile.members.size), member => holds(draft, pile.members, picks, member))
  some(member) = range_list(0, pile.members.size)
      .first_where(one => holds(draft, pile.members, picks, one))
    else return
  other = pile.members[member]
  prove seen.has(other)
  prove other.evidence.size.overlaps(candidate.evidence.size)
  prove other.evidence.slot() is not none and other.evidence.slot() == candidate.evidence.slot()
}

proof fn all_picks_are_candidates(bones: [Evidence], candidates: [Candidate], picks: [Size]) {
  require are_apart_at(bones, picks), candidates.size == bones.size
  require every at, one in candidates { one.position == at and one.evidence == bones[at] }

  claim are_fair_picks(picks, candidates)
  claim picks.size <= picked(picks, candidates)

  pigeonhole(picks, pick => candidates[pick], candidates.filter(one => picks.has(one.position)))
}

proof fn some_are_distinct(candidates: [Candidate], species: Str) {
  require candidates.all_distinct(one => one.position)

  claim candidates.filter(one => one.evidence.species == species).all_distinct(one => one.position)
}
