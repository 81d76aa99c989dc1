part of audit_blame

spec fn is_within(each: Sighting, proofs: [Proof]) -> Bool {
  each.at < proofs.size and each.span.last < proofs[each.at].tree_size
}

spec fn is_suspect(each: Sighting, proofs: [Proof], verdicts: [Verdict]) -> Bool {
  each.at < proofs.size == verdicts.size
    and verdicts[each.at] is :root_mismatch(_)
    and each.is_sibling_in(proofs[each.at])
}

// Whether these are just the siblings of the failed proofs.
spec fn are_suspects(found: [Sighting], proofs: [Proof], verdicts: [Verdict]) -> Bool {
  (every each in found { is_suspect(each, proofs, verdicts) }) and every each: Sighting {
    if is_suspect(each, proofs, verdicts) { found.has(each) }
  }
}

// Whether these are nodes of the accepted proofs, and include all that are wanted.
spec fn are_witnesses(
  found: [Sighting],
  proofs: [Proof],
  verdicts: [Verdict],
  wanted: Set<Span>,
) -> Bool {
  (every each in found { each.is_witness(proofs, verdicts) }) and every each: Sighting {
    if each.is_witness(proofs, verdicts) and wanted.has(each.span) { found.has(each) }
  }
}

spec fn has_place(each: Sighting, place: Place, proofs: [Proof], links: [Link]) -> Bool {
  each.at < proofs.size
    and place.span == each.span
    and is_largest(place.largest_size, links, proofs[each.at].tree_size, each.span.last)
}

spec fn can_confirm(witness: Sighting, suspect: Sighting, proofs: [Proof], links: [Link]) -> Bool {
  witness.at < proofs.size
    and suspect.at < proofs.size
    and witness.span == suspect.span
    and share(links, proofs[suspect.at].tree_size, proofs[witness.at].tree_size, witness.span.last)
}

proof fn same_place(
  suspect: Sighting,
  asked: Place,
  witness: Sighting,
  known: Place,
  proofs: [Proof],
  links: [Link],
) {
  require has_place(suspect, asked, proofs, links) and has_place(witness, known, proofs, links)
  claim (asked == known) == can_confirm(witness, suspect, proofs, links)

  if suspect.span == witness.span {
    (a, b) = (proofs[suspect.at].tree_size, proofs[witness.at].tree_size)
    chains.same_largest_when_shared(
      links, a, asked.largest_size, b, known.largest_size, asked.span.last,
    )
  }
}

spec fn are_matches(
  matches: [Size?],
  suspects: [Sighting],
  witnesses: [Sighting],
  proofs: [Proof],
  links: [Link],
) -> Bool {
  matches.size == suspects.size and every k, suspect in suspects {
    if matches[k] is some(number) {
      number < witnesses.size and can_confirm(witnesses[number], suspect, proofs, links)
    } else {
      every witness in witnesses { not can_confirm(witness, suspect, proofs, links) }
    }
  }
}

// Whether this sibling or a lower one is blamed, if the witness that it was matched with differs.
spec fn is_settled(
  suspect: Sighting,
  matched: Size?,
  witnesses: [Sighting],
  blamed: [WrongSibling?],
) -> Bool {
  number = matched else return true
  number < witnesses.size
    and suspect.at < blamed.size
    and (witnesses[number].hash == suspect.hash
      or (blamed[suspect.at] is some(wrong) and wrong.level <= suspect.level))
}

proof fn witness_confirms(
  suspect: Sighting,
  witness: Sighting,
  proofs: [Proof],
  verdicts: [Verdict],
  links: [Link],
) {
  require is_suspect(suspect, proofs, verdicts) and witness.is_witness(proofs, verdicts)
  require can_confirm(witness, suspect, proofs, links)
  claim confirms(proofs[witness.at], proofs[suspect.at], suspect.level, witness.hash, links)
  claim is_confirmed(proofs[suspect.at], suspect.level, witness.hash, proofs, verdicts, links)
}

proof fn blame_is_fair(
  wrong: WrongSibling,
  suspect: Sighting,
  witness: Sighting,
  proofs: [Proof],
  verdicts: [Verdict],
  links: [Link],
) {
  require is_suspect(suspect, proofs, verdicts) and witness.is_witness(proofs, verdicts)
  require can_confirm(witness, suspect, proofs, links) and witness.hash != suspect.hash
  require wrong.level == suspect.level
    and wrong.expected == witness.hash
    and wrong.confirmed_by == witness.at
  require wrong.position == proofs[suspect.at].siblings_below(suspect.level)
  claim is_fair(wrong, suspect.at, proofs, verdicts, links)
}

proof fn blame_is_lowest(
  at: Size,
  blamed: [WrongSibling?],
  suspects: [Sighting],
  witnesses: [Sighting],
  matches: [Size?],
  wanted: Set<Span>,
  proofs: [Proof],
  verdicts: [Verdict],
  links: [Link],
) {
  require at < proofs.size <= 1 << 56
    and verdicts.size == proofs.size
    and blamed.size == proofs.size
  require are_suspects(suspects, proofs, verdicts)
    and are_witnesses(witnesses, proofs, verdicts, wanted)
  require every suspect in suspects { wanted.has(suspect.span) }
  require are_matches(matches, suspects, witnesses, proofs, links)
  require every k, suspect in suspects { is_settled(suspect, matches[k], witnesses, blamed) }
  claim is_lowest(blamed[at], at, proofs, verdicts, links)

  failed = proofs[at]
  prove every level in 0..64 {
    every hash: Hash {
      if verdicts[at] is :root_mismatch(_)
          and is_confirmed(failed, level, hash, proofs, verdicts, links) {
        (blamed[at] is some(wrong) and wrong.level <= level)
          or (failed.is_well_formed()
            and failed.path.get(failed.siblings_below(level)) is some(given)
            and is_confirmed(failed, level, given, proofs, verdicts, links))
      }
    }
  } by {
    suspect = confirmed_sibling(at, level, hash, proofs, verdicts, links)
    prove any witness in witnesses { can_confirm(witness, suspect, proofs, links) }
    if suspects.find(suspect) is some(k) and matches[k] is some(number) {
      witness_confirms(suspect, witnesses[number], proofs, verdicts, links)
    }
  }
}

// Returns the sighting of a sibling that's confirmed, which some witness is then there for.
spec fn confirmed_sibling(
  at: Size,
  level: Level,
  hash: Hash,
  proofs: [Proof],
  verdicts: [Verdict],
  links: [Link],
) -> Sighting {
  require at < proofs.size <= 1 << 56
    and verdicts.size == proofs.size
    and verdicts[at] is :root_mismatch(_)
  require is_confirmed(proofs[at], level, hash, proofs, verdicts, links)
  claim result.at == at and result.level == level and is_suspect(result, proofs, verdicts)
  claim any witness: Sighting {
    witness.is_witness(proofs, verdicts) and can_confirm(witness, result, proofs, links)
  }

  failed = proofs[at]
  prove failed.is_well_formed() and has_sibling(failed.index, failed.tree_size, level)
  proof failed.has_sibling_in_path(level)
  span = sibling_span(failed.index, failed.tree_size, level)
  suspect = Sighting { at, level, span, hash: failed.path[failed.siblings_below(level)] }
  prove every other in 0..proofs.size {
    every seen in 0..=64 {
      if verdicts[other] is :included
          and share(links, failed.tree_size, proofs[other].tree_size, span.last)
          and ((seen < 64 and is_sibling(proofs[other], seen, span, hash))
            or is_ancestor(proofs[other], seen, span, hash)) {
        any witness: Sighting {
          witness.is_witness(proofs, verdicts) and can_confirm(witness, suspect, proofs, links)
        }
      }
    }
  } by {
    witness = Sighting { at: other, level: seen, span, hash }
    prove witness.is_witness(proofs, verdicts) and can_confirm(witness, suspect, proofs, links)
  }

  suspect
}
