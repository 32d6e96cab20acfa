// Sorts the sure specimens into provisional skeletons, and moves as few as it can after a sheet.
//
// A skeleton's number is its position plus one. One that loses all its members stays in the list,
// empty, so that its number never comes to mean another animal.
import ./changes { Snapshot }
import ./evidence { Evidence, are_two_animals }
import ./names { FieldNumber }
import ./places { Place, Reach, shortest_distance }
import ./quarry_map { QuarryMap }
import ./skeleton { Member, Skeleton, hold_just, is_housed }
import ./specimens { SureSpecimen, have_own_leads }

// Returns the position of each specimen's skeleton, by the specimen's lead piece.
pub fn homes(skeletons: [Skeleton]) -> Map<FieldNumber, Size> {
  var home_of = Map<FieldNumber, Size>()
  for at, skeleton in skeletons {
    for member in skeleton.members { home_of[member.lead] = at }
  }

  home_of
}

// The same, by each of the specimens' pieces.
pub fn homes_of_pieces(skeletons: [Skeleton], specimens: [SureSpecimen]) -> Map<FieldNumber, Size> {
  home_of_lead = homes(skeletons)
  var home_of = Map<FieldNumber, Size>()
  for specimen in specimens {
    for number in specimen.numbers { home_of[number] = home_of_lead[specimen.lead] }
  }

  home_of
}

// A specimen that's new or has changed, and the specimens and skeletons that its pieces were in.
type Mover { member: Member, old_leads: List<FieldNumber>, old_homes: List<Size> }

// Whether it could still be from one animal with the companions that it had there, as they were.
fn Mover.suits(self, old_home: Skeleton) -> Bool {
  old_home.members.all(other => {
    @old_leads.has(other.lead) or not are_two_animals(other.evidence, @member.evidence)
  })
}

pub fn regroup(
  skeletons: [Skeleton],
  before: Snapshot,
  specimens: [SureSpecimen],
  map: QuarryMap,
) -> List<Skeleton> {
  // A specimen that hasn't changed stays in its skeleton.
  claim result.size >= skeletons.size
  claim every at, skeleton in skeletons {
    every member in skeleton.members {
      if specimens.any(one => one.lead == member.lead and before.has_unchanged(one)) {
        result[at].members.has(member)
      }
    }
  }

  claim if have_own_leads(before.specimens) and hold_just(skeletons, before.specimens) {
    hold_just(result, specimens)
  }

  home_of = homes(skeletons)
  var unchanged = Set<FieldNumber>(), movers = List<Mover>()
  for at, specimen in specimens {
    invariant every done in specimens[..at] {
      if before.has_unchanged(done) { unchanged.has(done.lead) }
    }

    invariant every done in specimens[..at] {
      before.has_unchanged(done) or movers.any(mover => mover.member == Member.of(done))
    }

    invariant every lead in unchanged {
      any done in specimens { done.lead == lead and before.has_unchanged(done) }
    }

    invariant every mover in movers {
      any done in specimens { mover.member == Member.of(done) }
    }

    if before.has_unchanged(specimen) {
      unchanged.add(specimen.lead)
    } else {
      old_leads = specimen.numbers.filter_map(number => before.lead_of(number))
      old_homes = old_leads.filter_map(lead => home_of.get(lead)).sorted()
      movers.push(Mover { member: Member.of(specimen), old_leads, old_homes })
    }
  }

  var regrouped = skeletons.map(skeleton => keeping(skeleton, unchanged))

  prove if have_own_leads(before.specimens) and hold_just(skeletons, before.specimens) {
    every skeleton in regrouped {
      every member in skeleton.members {
        any specimen in specimens { Member.of(specimen) == member }
      }
    }
  }

  places_by_lead = Map.of(specimens, specimen => {
    (specimen.lead, specimen.numbers.filter_map(number => map.places.get(number)))
  })

  settle(edit regrouped, skeletons, movers, places_by_lead, map.reach)
  regrouped
}

fn keeping(skeleton: Skeleton, leads: Set<FieldNumber>) -> Skeleton {
  claim every member in skeleton.members {
    if leads.has(member.lead) { result.members.has(member) }
  }

  claim every member in result.members { leads.has(member.lead) and skeleton.members.has(member) }

  Skeleton.of(skeleton.members.filter(member => leads.has(member.lead)))
    else panic("some of a skeleton's members are a skeleton")
}

spec fn only_grew(was: [Skeleton], now: [Skeleton]) -> Bool {
  now.size >= was.size and every at, skeleton in was {
    every member in skeleton.members { now[at].members.has(member) }
  }
}

spec fn has_mover(movers: [Mover], member: Member) -> Bool {
  any mover in movers { mover.member == member }
}

fn settle(
  edit regrouped: List<Skeleton>,
  earlier: [Skeleton],
  movers: [Mover],
  places_by_lead: Map<FieldNumber, List<Place>>,
  reach: Reach,
) {
  claim only_grew(old regrouped, regrouped)
  claim every member: Member {
    is_housed(regrouped, member) == (is_housed(old regrouped, member) or has_mover(movers, member))
  }

  // Those that can rejoin their companions go first, before anything else crowds them out. Of
  // those, the ones that suit the skeleton as it was have the first call on it. The rest may still
  // stay, as when a whole skeleton is given to another species.
  unsuited = rejoin(edit regrouped, earlier, movers, (mover, home) => mover.suits(home))
  var homeless = rejoin(edit regrouped, earlier, unsuited, (_, _) => true)

  // Where each skeleton's pieces lay. A mover's places are added once it has joined.
  var scatters = regrouped.map(skeleton => {
    skeleton.members.flat_map(member => places_by_lead[member.lead])
  })

  // Going from small to large makes for fewer skeletons.
  homeless.sort_by(mover => (mover.old_homes.is_empty(), mover.member.evidence.size.high))
  for done, mover in homeless {
    invariant every member: Member {
      (is_housed(regrouped, member) or has_mover(homeless[done..], member))
        == (is_housed(old regrouped, member) or has_mover(movers, member))
    }

    here = places_by_lead[mover.member.lead]
    chosen = skeleton_to_join(regrouped, scatters, mover.member.evidence, here, reach)
    at = house(edit regrouped, mover, chosen)
    scatters.grow_to(regrouped.size, [])
    scatters[at].extend(here)
  }
}

// Puts movers back where they had companions, if they may and there's room. Returns the others.
fn rejoin(
  edit regrouped: List<Skeleton>,
  earlier: [Skeleton],
  movers: [Mover],
  may_return: fn(Mover, Skeleton) -> Bool,
) -> List<Mover> {
  claim only_grew(old regrouped, regrouped)
  claim every member: Member {
    (is_housed(regrouped, member) or has_mover(result, member))
      == (is_housed(old regrouped, member) or has_mover(movers, member))
  }

  var homeless = List<Mover>()
  for mover in movers {
    home = mover.old_homes.first_where(at => {
      earlier[at].members.size > 1
        and regrouped[at].accepts(mover.member.evidence)
        and may_return(mover, earlier[at])
    })

    if home is some(at) { regrouped[at].add(mover.member) } else { homeless.push(mover) }
  }

  homeless
}

// Puts the mover in the chosen skeleton. If there's none, a specimen that was on its own keeps its
// number. Returns the position of its skeleton.
fn house(edit skeletons: List<Skeleton>, mover: Mover, chosen: Size?) -> Size {
  claim only_grew(old skeletons, skeletons)
  claim every member: Member {
    is_housed(skeletons, member) == (member == mover.member or is_housed(old skeletons, member))
  }

  at = chosen
    else mover.old_homes.first_where(home => skeletons[home].members.is_empty())
    else skeletons.size

  if at == skeletons.size { skeletons.push(Skeleton.new()) }
  skeletons[at].add(mover.member)
  at
}

// Returns the skeleton that a bone should join, given where its pieces and each skeleton's lay.
fn skeleton_to_join(
  skeletons: [Skeleton],
  scatters: [List<Place>],
  bone: Evidence,
  here: [Place],
  reach: Reach,
) -> Size? {
  require scatters.size == skeletons.size

  // A bone with a place is never put with placed pieces that are all out of its reach.
  claim if result is some(at) and not here.is_empty() and not scatters[at].is_empty() {
    any mine in here {
      any theirs in scatters[at] { mine.distance_to(theirs).is_within(reach) }
    }
  }

  // No skeleton within reach that could take it is nearer, or as near and older.
  claim every other, scatter in scatters {
    if shortest_distance(here, scatter) is some(rival)
        and rival.is_within(reach)
        and skeletons[other].accepts(bone) {
      result is some(at)
        and shortest_distance(here, scatters[at]) is some(distance)
        and (distance.squared < rival.squared or (distance == rival and at <= other))
    }
  }

  if here.is_empty() { return closest_in_size(skeletons, bone, _ => true) }

  nearest_within_reach(skeletons, scatters, bone, here, reach)
    else closest_in_size(skeletons, bone, at => scatters[at].is_empty())
}

// Of the skeletons within reach that could take the bone, returns the oldest of the nearest.
fn nearest_within_reach(
  skeletons: [Skeleton],
  scatters: [List<Place>],
  bone: Evidence,
  here: [Place],
  reach: Reach,
) -> Size? {
  var best: (Int, Size)? = none
  for at, scatter in scatters {
    invariant if best is some((least, nearest)) {
      nearest < at
        and shortest_distance(here, scatters[nearest]) is some(known)
        and known.squared == least
        and known.is_within(reach)
    }

    invariant every done in 0..at {
      if shortest_distance(here, scatters[done]) is some(rival)
          and rival.is_within(reach)
          and skeletons[done].accepts(bone) {
        best is some((least, nearest))
          and (least < rival.squared or (least == rival.squared and nearest <= done))
      }
    }

    distance = shortest_distance(here, scatter) else continue
    if not distance.is_within(reach) or not skeletons[at].accepts(bone) { continue }

    if best is not some((least, _)) or distance.squared < least { best = (distance.squared, at) }
  }

  best.map(((_, at)) => at)
}

// Of the eligible skeletons that could take the bone, returns the oldest whose size range it
// narrows least.
fn closest_in_size(skeletons: [Skeleton], bone: Evidence, is_eligible: fn(Size) -> Bool) -> Size? {
  var best: (Int, Size)? = none
  for at, skeleton in skeletons {
    if not is_eligible(at) or skeleton.members.is_empty() or not skeleton.accepts(bone) { continue }

    loss = skeleton.size.width() - skeleton.size.narrowed(bone.size).width()
    if best is not some((least, _)) or loss < least { best = (loss, at) }
  }

  best.map(((_, at)) => at)
}
