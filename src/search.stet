// Finds a largest set of bones of which no two could be from one animal.
//
// It sweeps through each species from small animals to large ones. A bone is *open* while the sweep
// is inside its size range, and *closed* after that. A closed bone differs in size from all that
// are still to come, so only open ones limit the choice. Open bones overlap in size, so a set can
// only hold several if they fill the same slot. Each slot therefore has a `Pile` with a few drafts
// of the answer, and drops a draft as soon as another is sure to do as well.
//
// proofs/search.stet explains why no set is larger, and defines the terms in the claims here.
part proofs/search

import bitset { BitSet }
import ./evidence { Evidence, Slot, are_two_animals }

// Returns the positions of the chosen bones, in order. Among sets of the same size, it picks one
// with the most bones that are preferred.
pub fn largest_apart(bones: [Evidence], is_preferred: fn(Int) -> Bool) -> List<Size> {
  claim every picks: List<Size> {
    if are_apart_at(bones, picks) { picks.size <= result.size }
  }

  candidates = List.filled_by(bones.size, position => {
    Candidate { position, evidence: bones[position], is_preferred: is_preferred(position) }
  })

  by_species = candidates.group_by(one => one.evidence.species)
  groups = by_species.values()
  var chosen = List<Size>()
  for at, group in groups {
    invariant every picks: List<Size> {
      if are_fair_picks(picks, candidates) {
        chosen.size >= groups[..at].sum(done => picked(picks, done))
      }
    }

    prove every one in group { candidates.has(one) }
    prove every picks: List<Size> {
      if are_fair_picks(picks, candidates) { are_fair_picks(picks, group) }
    }

    proof some_are_distinct(candidates, by_species.keys()[at])
    chosen.append(sweep(group))
  }

  prove every picks: List<Size> {
    if are_apart_at(bones, picks) { picks.size <= chosen.size }
  } by {
    all_picks_are_candidates(bones, candidates, picks)
    sum_by_groups(
      candidates,
      one => one.evidence.species,
      by_species,
      one => Int(picks.has(one.position)),
    )
    prove groups.sum(done => picked(picks, done)) == picked(picks, candidates)
  }

  chosen.sorted()
}

// These are the positions of different bones, of which no two could be from one animal.
pub spec fn are_apart_at(bones: [Evidence], picks: [Size]) -> Bool {
  (every pick in picks { pick < bones.size }) and every i in 0..picks.size {
    every j in 0..i {
      picks[i] != picks[j] and are_two_animals(bones[picks[i]], bones[picks[j]])
    }
  }
}

type Candidate { position: Size, evidence: Evidence, is_preferred: Bool }

// A number of bones, and how many of them are preferred. The first decides, and the second breaks
// ties.
type Score = (Int, Int)

// Sets of closed bones share their beginnings, so each is a chain of links in one list.
// `length` counts the links up to and including this one.
type Link { position: Size, previous: Size?, length: ProofOnly<Int> }
type Closed { score: Score = (0, 0), last: Size? = none }

// `open` has positions in the pile's `members`.
type Draft { closed: Closed, open: BitSet }

type Pile { members: List<Candidate> = [], drafts: List<Draft> = [] }
  claim every draft in @drafts { is_within(draft.open, @members.size) }

// When a bone's range ends, and where to find the bone.
type Ending { high: Int, pile: Size, member: Size }

type Sweep {
  piles: List<Pile> = [],
  pile_of_slot: Map<Slot, Size> = Map(),
  endings: Heap<Ending> = Heap(),
  links: List<Link> = [],
  best: Closed = Closed {},
}
  claim is_heap(@endings.items(), ends_first)
  claim are_chains(@links) and is_counted(@best, @links)
  claim every pile in @piles { are_behind(pile.drafts, @best, @links) }
  claim every at, pile in @piles { will_close(pile, at, @endings.items()) }
  claim every at, pile in @piles { is_filed(pile, at, @pile_of_slot) }

// The candidates are all of one species.
fn sweep(candidates: [Candidate]) -> List<Size> {
  proved require candidates.all_distinct(one => one.position)
  proved require every a in candidates {
    every b in candidates { a.evidence.species == b.evidence.species }
  }

  claim every picks: List<Size> {
    if are_fair_picks(picks, candidates) { result.size >= picked(picks, candidates) }
  }

  var state = Sweep {}
  sorted = candidates.sorted_by(one => one.evidence.size.low)
  proof permutation_distinct(sorted, candidates, one => one.position)
  for at, candidate in sorted {
    invariant state.has_only(sorted[..at])
    invariant every picks: List<Size> {
      if are_fair_picks(picks, candidates) { state.reaches(picks, picked(picks, sorted[..at])) }
    }

    state.close_below(candidate.evidence.size.low)
    state.open(candidate, proof_only(sorted[..at]))
  }

  state.close_all()
  positions_in(state.best, state.links)
}

fn positions_in(closed: Closed, links: [Link]) -> List<Size> {
  proved require are_chains(links) and is_counted(closed, links)
  claim result.size == closed.score.0

  var positions = List<Size>(), next = closed.last
  while next is some(at) {
    invariant positions.size + length_of(next, links) == closed.score.0

    positions.push(links[at].position)
    next = links[at].previous
  }

  positions
}

fn ends_first(a: Ending, b: Ending) -> Bool { a.high < b.high }

// `seen` has the candidates that were opened before this one.
fn Sweep.open(edit self, candidate: Candidate, seen: ProofOnly<List<Candidate>>) {
  proved require @has_only(seen)
  proved require every one in seen {
    one.evidence.species == candidate.evidence.species
      and one.evidence.size.low <= candidate.evidence.size.low
  }

  proved require every ending in @endings.items() { ending.high >= candidate.evidence.size.low }
  claim @has_only(seen + [candidate])
  claim every picks: List<Size> {
    every goal: Int {
      if suits(picks, seen, candidate) and (old self).reaches(picks, goal) {
        @reaches(picks, goal + Int(picks.has(candidate.position)))
      }
    }
  }

  spec was = self

  // A bone that has no slot gets a pile to itself.
  pile = if candidate.evidence.slot() is some(slot) {
    @pile_of_slot.get_or_insert(slot, @piles.size)
  } else {
    @piles.size
  }

  if pile == @piles.size { @piles.push(Pile {}) }
  member = @piles[pile].members.size
  @endings.push(Ending { high: candidate.evidence.size.high, pile, member }, ends_first)
  @piles[pile].add(candidate, @best)
  prove every picks: List<Size> {
    every goal: Int {
      if suits(picks, seen, candidate) and was.reaches(picks, goal) {
        any one in @piles {
          one.reaches(picks, goal + Int(picks.has(candidate.position)))
        } or @best.score.0 >= goal + Int(picks.has(candidate.position))
      }
    }
  } by {
    prove suits(picks, @piles[pile].members[..member], candidate)
    if picks.has(candidate.position) { open_picks_share_a_pile(was, seen, candidate, picks, goal) }
  }
}

// Closes the bones whose ranges end below this size.
fn Sweep.close_below(edit self, size: Int) {
  claim keeps_up(old self, self)
  claim every ending in @endings.items() { ending.high >= size }

  while @endings.peek() is some(next) and next.high < size { @close_next() }
}

fn Sweep.close_all(edit self) {
  claim every picks: List<Size> {
    every goal: Int {
      if (old self).reaches(picks, goal) { @best.score.0 >= goal }
    }
  }

  while @endings.peek() is not none {
    invariant keeps_up(old self, self)

    @close_next()
  }
}

fn Sweep.close_next(edit self) {
  claim keeps_up(old self, self)

  ending = @endings.pop(ends_first) else panic("a bone is open")
  @piles[ending.pile].close(ending.member, edit @links, edit @best)
}

fn Pile.close(edit self, member: Size, edit links: List<Link>, edit best: Closed) {
  proved require are_chains(links) and is_counted(best, links) and are_behind(@drafts, best, links)
  claim are_chains(links) and is_counted(best, links) and are_behind(@drafts, best, links)
  claim only_grew(old links, links) and best.score.0 >= (old best).score.0
  claim @members == old @members
  claim every draft in @drafts {
    any was in old @drafts { is_closing(was, draft, member) }
  }

  claim every picks: List<Size> {
    every goal: Int {
      if (old self).reaches(picks, goal) { @reaches(picks, goal) }
    }
  }

  bone = @members[member]
  for at in 0..@drafts.size {
    invariant every done in 0..at { is_closing((old @drafts)[done], @drafts[done], member) }

    edit draft = @drafts[at]
    if not draft.open.remove(member) { continue }

    draft.closed.score.0 += 1
    if bone.is_preferred { draft.closed.score.1 += 1 }
    links.push(Link {
      position: bone.position,
      previous: draft.closed.last,
      length: proof_only(draft.closed.score.0),
    })

    draft.closed.last = links.size - 1
    if draft.closed.score > best.score { best = draft.closed }
  }

  prove every picks: List<Size> {
    every at, draft in @drafts {
      held(draft, @members, picks) >= held((old @drafts)[at], @members, picks)
    }
  } by {
    closing_keeps_up((old @drafts)[at], draft, member, @members, picks)
  }
}

// One more draft starts afresh from the best set of closed bones, and then each is offered the
// bone.
fn Pile.add(edit self, candidate: Candidate, best: Closed) {
  claim @members == old @members + [candidate]
  claim every draft in @drafts { grew_from(draft, best, old @drafts, old @members.size) }

  claim every picks: List<Size> {
    every goal: Int {
      if suits(picks, old @members, candidate)
          and (best.score.0 >= goal or (old self).reaches(picks, goal)) {
        @reaches(picks, goal + Int(picks.has(candidate.position)))
      }
    }
  }

  spec was = self
  var rivals = BitSet.new()
  for member, other in @members {
    invariant every at: Int {
      rivals.has(at)
        == (0 <= at < member and not are_two_animals(@members[at].evidence, candidate.evidence))
    }

    if not are_two_animals(other.evidence, candidate.evidence) { rivals.add(member) }
  }

  @drafts.push(Draft { closed: best, open: BitSet.new() })
  spec started = @drafts
  drafts = offered(@drafts, @members.size, rivals)
  spec extended = drafts
  @members.push(candidate)
  @drafts = promising(drafts, @members)
  prove every picks: List<Size> {
    every goal: Int {
      if suits(picks, was.members, candidate)
          and (best.score.0 >= goal or was.reaches(picks, goal)) {
        @reaches(picks, goal + Int(picks.has(candidate.position)))
      }
    }
  } by {
    offer_keeps_up(started, extended, was.members, candidate, rivals, picks, goal)
    pruning_keeps_up(extended, @drafts, @members, picks, goal + Int(picks.has(candidate.position)))
  }
}

// Each draft either does without the new bone, or takes it and gives up its rivals, which are the
// open bones that could be from the same animal.
fn offered(drafts: [Draft], member: Size, rivals: BitSet) -> List<Draft> {
  claim every draft in drafts {
    any next in result { is_taking(draft, next, member, rivals) }
  }

  claim every draft in drafts {
    any next in result { keeps_all(draft, next) }
  }

  claim every next in result {
    any draft in drafts { adds_at_most(draft, next, member) }
  }

  var extended = List<Draft>()
  for draft in drafts {
    if draft.open.has_any(rivals) { extended.push(draft) }

    var open = copy draft.open
    open.remove_all(rivals)
    open.add(member)
    extended.push(Draft { closed: draft.closed, open })
  }

  extended
}

// Drops the drafts that others outdo.
fn promising(take drafts: List<Draft>, members: [Candidate]) -> List<Draft> {
  claim every kept in result { is_among(kept, old drafts) }
  claim every draft in old drafts {
    any kept in result { covers(kept, draft, members.size) }
  }

  // In this order, a draft can only be outdone by an earlier one.
  drafts.sort_by(draft => (draft.closed.score, draft.open.count()))
  drafts.reverse()

  // `totals` has each kept draft's bones, closed or open. A smaller draft never outdoes a larger.
  var kept = List<Draft>(), totals = List<Int>()
  spec sorted = drafts
  for at, draft in take drafts {
    invariant every done in sorted[..at] {
      any one in kept { covers(one, done, members.size) }
    }

    total = draft.closed.score.0 + draft.open.count()
    is_outdone = any position, other in kept {
      totals[position] >= total and might_outdo(other, draft) and outdoes(other, draft, members)
    }

    if not is_outdone {
      kept.push(draft)
      totals.push(total)
    }
  }

  kept
}

// A draft is outdone by one whose lead in closed bones makes up for the open ones that it lacks.
fn outdoes(kept: Draft, draft: Draft, members: [Candidate]) -> Bool {
  claim if result { covers(kept, draft, members.size) }

  var lacked = copy draft.open
  lacked.remove_all(kept.open)
  bones = lacked.list()
  proof lists_all_lacked(kept, draft, members.size, bones)
  preferred = bones.count(member => members[member].is_preferred)
  kept.closed.score >= (draft.closed.score.0 + bones.size, draft.closed.score.1 + preferred)
}

// Rules out most pairs quickly. It starts from the newest members, since the oldest are closed.
fn might_outdo(kept: Draft, draft: Draft) -> Bool {
  kept_words = kept.open.key()
  var lead = kept.closed.score.0 - draft.closed.score.0
  for at, word in reverse draft.open.key() {
    lead -= (word & ~(kept_words.get(at) else 0)).count_ones()
    if lead < 0 { return false }
  }

  true
}
