// A provisional skeleton: specimens that could all be from one animal.
import ./anatomy { Parts, no_parts }
import ./evidence { Evidence, Slot, are_two_animals }
import ./inventory { Inventory }
import ./names { FieldNumber }
import ./sizes { SizeRange, any_size }
import ./specimens { SureSpecimen }

// A specimen, by its lead piece.
pub data Member { lead: FieldNumber, evidence: Evidence }

pub fn Member.of(specimen: SureSpecimen) -> Member {
  Member { lead: specimen.lead, evidence: specimen.evidence }
}

pub fn Member.renumbered(self, later: Inventory) -> Member {
  Member { ..self, lead: later.present_number(@lead) }
}

// The other fields sum up the members, so that a newcomer needn't be compared with each.
pub type Skeleton {
  pub readonly members: List<Member> = [],
  pub readonly species: Text = "",
  pub readonly size: SizeRange = any_size,
  filled: Map<Slot, Parts> = Map(),
}
  claim every i in 0..@members.size {
    every j in 0..i {
      not are_two_animals(@members[i].evidence, @members[j].evidence)
    }
  }

  claim every member in @members {
    member.evidence.species == @species
      and member.evidence.size.low <= @size.low
      and @size.high <= member.evidence.size.high
  }

  claim every member in @members {
    if member.evidence.slot() is some(slot) {
      @filled.get(slot) is some(parts) and parts.includes(member.evidence.parts)
    }
  }

pub fn Skeleton.new() -> Skeleton { Skeleton {} }

pub fn Skeleton.accepts(self, bone: Evidence) -> Bool {
  if @members.is_empty() { return true }
  if bone.species != @species or not bone.size.overlaps(@size) { return false }
  not (bone.slot() is some(slot)
    and @filled.get(slot) is some(parts)
    and parts.overlaps(bone.parts))
}

pub fn Skeleton.add(edit self, member: Member) {
  require @accepts(member.evidence)
  claim @members == old @members + [member]

  bone = member.evidence
  @species = bone.species
  @size = if @members.is_empty() { bone.size } else { @size.narrowed(bone.size) }
  if bone.slot() is some(slot) {
    @filled[slot] = (@filled.get(slot) else no_parts).union(bone.parts)
  }

  @members.push(member)
}

// Returns none if the members can't all be from one animal.
pub fn Skeleton.of(members: [Member]) -> Skeleton? {
  claim if result is some(skeleton) { skeleton.members == members }

  var skeleton = Skeleton.new()
  for member in members {
    if not skeleton.accepts(member.evidence) { return none }
    skeleton.add(member)
  }

  skeleton
}

pub fn Skeleton.renumbered(self, later: Inventory) -> Skeleton {
  Skeleton { ..self, members: @members.map(member => member.renumbered(later)) }
}

// Each specimen is in a skeleton as it's described now, and the skeletons have nothing else.
pub spec fn hold_just(skeletons: [Skeleton], specimens: [SureSpecimen]) -> Bool {
  (every specimen in specimens { is_housed(skeletons, Member.of(specimen)) })
    and every skeleton in skeletons {
      every member in skeleton.members {
        any specimen in specimens { Member.of(specimen) == member }
      }
    }
}

pub spec fn is_housed(skeletons: [Skeleton], member: Member) -> Bool {
  any skeleton in skeletons { skeleton.members.has(member) }
}
