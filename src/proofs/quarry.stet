// The lemmas behind a quarry's sure specimens.
part of quarry

proof fn sure_pieces_are_on_record(all: [Specimen], inventory: Inventory) {
  require every specimen in all {
    every piece in specimen.pieces { is_on_record(inventory, piece) }
  }

  claim every sure in sure_among(all) {
    every number in sure.numbers { inventory.finds.has(number) }
  }

  prove every specimen in all {
    if specimen.if_sure() is some(sure) {
      every number in sure.numbers { inventory.finds.has(number) }
    }
  }
}

proof fn leads_stay_their_own(sure: [SureSpecimen], before: Inventory, after: Inventory) {
  require have_own_leads(sure)
  require every one in sure {
    every number in one.numbers { before.finds.has(number) }
  }

  claim if keeps_numbers(before, after) { have_own_leads(sure.map(one => one.renumbered(after))) }

  numbers_stay_apart(before, after)
  if keeps_numbers(before, after) {
    prove every one in sure { before.finds.has(one.lead) }
    prove every one in sure {
      every other in sure {
        other.renumbered(after).numbers.has(after.present_number(one.lead))
          == other.numbers.has(one.lead)
      }
    }
  }
}

proof fn leads_stay_apart(listed: [SureSpecimen], before: Inventory, after: Inventory) {
  require repeat_no_lead(listed)
  require every one in listed { before.finds.has(one.lead) }

  claim if keeps_numbers(before, after) { repeat_no_lead(listed.map(one => one.renumbered(after))) }

  // The leads are different finds, and two finds never come to have one number.
  numbers_stay_apart(before, after)
}

proof fn leads_are_not_repeated(all: [Specimen]) {
  claim if share_no_piece(all) { repeat_no_lead(all.filter_map(one => one.if_sure())) }

  last = all.last() else return
  rest = all[..all.size - 1]
  leads_are_not_repeated(rest)
  if share_no_piece(all) {
    prove every sure in rest.filter_map(one => one.if_sure()) { not last.has(sure.lead) }
    prove all.filter_map(one => one.if_sure())
      == rest.filter_map(one => one.if_sure()) + [last].filter_map(one => one.if_sure())
  }
}
