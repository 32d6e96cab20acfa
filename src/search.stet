// Finds a largest set of bones of which no two could be from one animal.
//
// It sweeps through each species from small animals to large ones. A bone is *open* while the sweep
// is inside its size range, and *closed* after that. A closed bone differs in size from all that
// are still to come, so only open ones limit the choice. Open bones overlap in size, so a set can
// only hold several if they fill the same slot. Each slot therefore has a `Pile` with a few drafts
// of the answer, and drops a draft as soon as another is sure to do as well.
part proofs/search

import bitset { BitSet }
import ./evidence { Evidence, Slot, are_two_animals }

// Returns the positions of the chosen bones, in order. Among sets of the same size, it picks one
// with the most bones that are preferred.
pub fn largest_apart(bones: [Evidence], is_preferred: fn(Int) -> Bool) -> List<Size> {
  var by_species = Map<Text, List<Candidate>>()
  for position, evidence in bones {
    candidate = Candidate { position, evidence, is_preferred: is_preferred(position) }
    by_species.get_or_insert(evidence.species, []).push(candidate)
  }

  var chosen = List<Size>()
  for _, candidates in by_species { chosen.append(sweep(candidates)) }
  chosen.sorted()
}

type Candidate { position: Size, evidence: Evidence, is_preferred: Bool }

// A number of bones, and how many of them are preferred. The first decides, and the second breaks
// ties.
type Score = (Int, Int)

// Sets of closed bones share their beginnings, so each is a chain of links in one list.
type Link { position: Size, previous: Size? }
type Closed { score: Score = (0, 0), last: Size? = none }

// `open` has places in the pile's `members`.
type Draft { closed: Closed, open: BitSet }

type Pile { members: List<Candidate> = [], drafts: List<Draft> = [] }
  claim every draft in @drafts { is_within(draft.open, @members.size) }

// When a bone's range ends, and where to find the bone.
type Ending { high: Int, pile: Size, member: Size }

type Sweep {
  piles: List<Pile> = [],
  pile_of_slot: Map<Slot, Size> = Map(),
  endings: Heap<Ending> = Heap(),
  links: List<Link> = [],
  best: Closed = Closed {},
}

fn sweep(candidates: [Candidate]) -> List<Size> {
  var state = Sweep {}
  for candidate in candidates.sorted_by(one => one.evidence.size.low) {
    while state.endings.peek() is some(next) and next.high < candidate.evidence.size.low {
      state.close_next()
    }

    state.open(candidate)
  }

  while state.endings.peek() is not none { state.close_next() }

  var chosen = List<Size>(), next = state.best.last
  while next is some(at) {
    chosen.push(state.links[at].position)
    next = state.links[at].previous
  }

  chosen
}

fn ends_first(a: Ending, b: Ending) -> Bool { a.high < b.high }

fn Sweep.open(edit self, candidate: Candidate) {
  // A bone that has no slot gets a pile to itself.
  pile = if candidate.evidence.slot() is some(slot) {
    @pile_of_slot.get_or_insert(slot, @piles.size)
  } else {
    @piles.size
  }

  if pile == @piles.size { @piles.push(Pile {}) }
  member = @piles[pile].members.size
  @endings.push(Ending { high: candidate.evidence.size.high, pile, member }, ends_first)
  @piles[pile].add(candidate, @best)
}

fn Sweep.close_next(edit self) {
  ending = @endings.pop(ends_first) else panic("a bone is open")
  edit pile = @piles[ending.pile]
  bone = pile.members[ending.member]
  for edit draft in pile.drafts {
    if not draft.open.remove(ending.member) { continue }

    @links.push(Link { position: bone.position, previous: draft.closed.last })
    draft.closed.last = @links.size - 1
    draft.closed.score.0 += 1
    if bone.is_preferred { draft.closed.score.1 += 1 }
    if draft.closed.score > @best.score { @best = draft.closed }
  }
}

// One more draft starts afresh from the best set of closed bones, and then each is offered the
// bone.
fn Pile.add(edit self, candidate: Candidate, best: Closed) {
  claim @members == old @members + [candidate]
  claim every draft in @drafts { grew_from(draft, best, old @drafts, old @members.size) }

  claim every picks: List<Size> {
    every goal: Int {
      if suits(picks, old @members, candidate)
          and (best.score.0 >= goal or (old self).reaches(picks, goal)) {
        @reaches(picks, goal + Int(picks.has(candidate.position)))
      }
    }
  }

  spec was = self
  var rivals = BitSet.new()
  for member, other in @members {
    invariant every at: Int {
      rivals.has(at)
        == (0 <= at < member and not are_two_animals(@members[at].evidence, candidate.evidence))
    }

    if not are_two_animals(other.evidence, candidate.evidence) { rivals.add(member) }
  }

  @drafts.push(Draft { closed: best, open: BitSet.new() })
  spec started = @drafts
  drafts = offered(@drafts, @members.size, rivals)
  spec extended = drafts
  @members.push(candidate)
  @drafts = promising(drafts, @members)
  prove every picks: List<Size> {
    every goal: Int {
      if suits(picks, was.members, candidate)
          and (best.score.0 >= goal or was.reaches(picks, goal)) {
        @reaches(picks, goal + Int(picks.has(candidate.position)))
      }
    }
  } by {
    prove any_reaches(started, was.members, picks, goal)
    offer_keeps_up(started, extended, was.members, candidate, rivals, picks, goal)
    pruning_keeps_up(extended, @drafts, @members, picks, goal + Int(picks.has(candidate.position)))
  }
}

// Each draft either does without the new bone, or takes it and gives up its rivals, which are the
// open bones that could be from the same animal.
fn offered(drafts: [Draft], member: Size, rivals: BitSet) -> List<Draft> {
  claim every draft in drafts {
    any next in result { is_taking(draft, next, member, rivals) }
  }

  claim every draft in drafts {
    any next in result { keeps_all(draft, next) }
  }

  claim every next in result {
    any draft in drafts { adds_at_most(draft, next, member) }
  }

  var extended = List<Draft>()
  for at, draft in drafts {
    invariant every done in drafts[..at] {
      any next in extended { is_taking(done, next, member, rivals) }
    }

    invariant every done in drafts[..at] {
      any next in extended { keeps_all(done, next) }
    }

    invariant every next in extended {
      any done in drafts { adds_at_most(done, next, member) }
    }

    if draft.open.has_any(rivals) { extended.push(draft) }

    var open = copy draft.open
    open.remove_all(rivals)
    open.add(member)
    extended.push(Draft { closed: draft.closed, open })
  }

  extended
}

// Drops the drafts that others outdo.
fn promising(take drafts: List<Draft>, members: [Candidate]) -> List<Draft> {
  claim every kept in result { is_among(kept, old drafts) }
  claim every draft in old drafts {
    any kept in result { covers(kept, draft, members.size) }
  }

  // In this order, a draft can only be outdone by an earlier one.
  drafts.sort_by(draft => (draft.closed.score, draft.open.count()))
  drafts.reverse()

  // `totals` has each kept draft's bones, closed or open. A smaller draft never outdoes a larger.
  var kept = List<Draft>(), totals = List<Int>()
  spec sorted = drafts
  for at, draft in take drafts {
    invariant every one in kept { is_among(one, sorted) }
    invariant every done in sorted[..at] {
      any one in kept { covers(one, done, members.size) }
    }

    total = draft.closed.score.0 + draft.open.count()
    is_outdone = any place, other in kept {
      totals[place] >= total and might_outdo(other, draft) and outdoes(other, draft, members)
    }

    if not is_outdone {
      prove covers(draft, draft, members.size)
      kept.push(draft)
      totals.push(total)
    }
  }

  kept
}

// A draft is outdone by one whose lead in closed bones makes up for the open ones that it lacks.
fn outdoes(kept: Draft, draft: Draft, members: [Candidate]) -> Bool {
  claim if result { covers(kept, draft, members.size) }

  var lacked = copy draft.open
  lacked.remove_all(kept.open)
  bones = lacked.list()
  proof lists_all_lacked(kept, draft, members.size, bones)
  preferred = bones.count(member => members[member].is_preferred)
  kept.closed.score >= (draft.closed.score.0 + bones.size, draft.closed.score.1 + preferred)
}

// Rules out most pairs quickly. It starts from the newest members, since the oldest are closed.
fn might_outdo(kept: Draft, draft: Draft) -> Bool {
  kept_words = kept.open.key()
  var lead = kept.closed.score.0 - draft.closed.score.0
  for at, word in reverse draft.open.key() {
    lead -= (word & ~(kept_words.get(at) else 0)).count_ones()
    if lead < 0 { return false }
  }

  true
}
