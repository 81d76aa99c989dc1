// Why matching siblings with accepted nodes by their places blames the lowest wrong one.

part of audit_blame

// The level that the node is at, if it's one of the proof's siblings.
spec fn Sighting.level_in(self, proof: Proof) -> Int {
  parting_level(proof.index, @node.span.first)
}

spec fn Sighting.is_sibling_in(self, proof: Proof) -> Bool {
  @level_in(proof) >= 0 and is_sibling(proof, @level_in(proof), @node.span, @node.hash)
}

spec fn Sighting.is_confirmation(self, proofs: [Proof], verdicts: [Verdict]) -> Bool {
  @at < proofs.size == verdicts.size
    and verdicts[@at] is :included
    and has_node(proofs[@at], @node.span, @node.hash)
}

spec fn are_wanted_nodes(found: [Sighting], accepted: [Witness], wanted: Set<Span>) -> Bool {
  (every each in found {
    any witness in accepted {
      witness.source == :inclusion_proof(each.at) and witness.nodes.has(each.node)
    }
  })
    and every witness in accepted {
      every node in witness.nodes {
        if witness.source is :inclusion_proof(at) and wanted.has(node.span) {
          found.has(Sighting { at, node })
        }
      }
    }
}

proof fn wanted_nodes_are_confirmations(
  found: [Sighting],
  accepted: [Witness],
  proofs: [Proof],
  verdicts: [Verdict],
  wanted: Set<Span>,
) {
  require are_accepted(accepted, proofs, verdicts) and are_wanted_nodes(found, accepted, wanted)
  claim are_confirmations(found, proofs, verdicts, wanted)
}

spec fn is_within(each: Sighting, proofs: [Proof]) -> Bool {
  each.at < proofs.size and each.node.span.last < proofs[each.at].tree_size
}

spec fn is_suspect(each: Sighting, proofs: [Proof], verdicts: [Verdict]) -> Bool {
  each.at < proofs.size == verdicts.size
    and verdicts[each.at] is :root_mismatch(_)
    and each.is_sibling_in(proofs[each.at])
}

// Whether these are just the siblings of the failed proofs.
spec fn are_suspects(found: [Sighting], proofs: [Proof], verdicts: [Verdict]) -> Bool {
  (every each in found { is_suspect(each, proofs, verdicts) }) and every each: Sighting {
    if is_suspect(each, proofs, verdicts) { found.has(each) }
  }
}

// Whether these are nodes of the accepted proofs, and include all that are wanted.
spec fn are_confirmations(
  found: [Sighting],
  proofs: [Proof],
  verdicts: [Verdict],
  wanted: Set<Span>,
) -> Bool {
  (every each in found { each.is_confirmation(proofs, verdicts) }) and every each: Sighting {
    if each.is_confirmation(proofs, verdicts) and wanted.has(each.node.span) { found.has(each) }
  }
}

spec fn has_place(each: Sighting, place: Place, proofs: [Proof], links: [Link]) -> Bool {
  each.at < proofs.size
    and place.span == each.node.span
    and is_largest(place.largest_size, links, proofs[each.at].tree_size, each.node.span.last)
}

spec fn can_confirm(
  confirmation: Sighting,
  suspect: Sighting,
  proofs: [Proof],
  links: [Link],
) -> Bool {
  confirmation.at < proofs.size
    and suspect.at < proofs.size
    and confirmation.node.span == suspect.node.span
    and share(
      links,
      proofs[suspect.at].tree_size,
      proofs[confirmation.at].tree_size,
      confirmation.node.span.last,
    )
}

proof fn same_place(
  suspect: Sighting,
  asked: Place,
  confirmation: Sighting,
  known: Place,
  proofs: [Proof],
  links: [Link],
) {
  require has_place(suspect, asked, proofs, links) and has_place(confirmation, known, proofs, links)
  claim (asked == known) == can_confirm(confirmation, suspect, proofs, links)

  if suspect.node.span == confirmation.node.span {
    (a, b) = (proofs[suspect.at].tree_size, proofs[confirmation.at].tree_size)
    chains.same_largest_when_shared(
      links, a, asked.largest_size, b, known.largest_size, asked.span.last,
    )
  }
}

spec fn are_matches(
  matches: [Size?],
  suspects: [Sighting],
  confirmations: [Sighting],
  proofs: [Proof],
  links: [Link],
) -> Bool {
  matches.size == suspects.size and every k, suspect in suspects {
    if matches[k] is some(number) {
      number < confirmations.size and can_confirm(confirmations[number], suspect, proofs, links)
    } else {
      every confirmation in confirmations { not can_confirm(confirmation, suspect, proofs, links) }
    }
  }
}

// Whether this sibling or a lower one is blamed, if the confirmation that it was matched with
// differs.
spec fn is_settled(
  suspect: Sighting,
  matched: Size?,
  confirmations: [Sighting],
  blamed: [WrongSibling?],
  proofs: [Proof],
) -> Bool {
  number = matched else return true
  number < confirmations.size
    and suspect.at < blamed.size == proofs.size
    and (confirmations[number].node.hash == suspect.node.hash
      or (blamed[suspect.at] is some(wrong)
        and wrong.level <= suspect.level_in(proofs[suspect.at])))
}

proof fn match_confirms(
  suspect: Sighting,
  confirmation: Sighting,
  proofs: [Proof],
  verdicts: [Verdict],
  links: [Link],
) {
  require is_suspect(suspect, proofs, verdicts) and confirmation.is_confirmation(proofs, verdicts)
  require can_confirm(confirmation, suspect, proofs, links)
  claim confirms(
    proofs[confirmation.at],
    proofs[suspect.at],
    suspect.level_in(proofs[suspect.at]),
    confirmation.node.hash,
    links,
  )
  claim is_confirmed(
    proofs[suspect.at],
    suspect.level_in(proofs[suspect.at]),
    confirmation.node.hash,
    proofs,
    verdicts,
    links,
  )
}

proof fn blame_is_fair(
  wrong: WrongSibling,
  suspect: Sighting,
  confirmation: Sighting,
  proofs: [Proof],
  verdicts: [Verdict],
  links: [Link],
) {
  require is_suspect(suspect, proofs, verdicts) and confirmation.is_confirmation(proofs, verdicts)
  require can_confirm(confirmation, suspect, proofs, links)
    and confirmation.node.hash != suspect.node.hash
  require wrong.level == suspect.level_in(proofs[suspect.at])
    and wrong.expected == confirmation.node.hash
    and wrong.confirmed_by == confirmation.at
  require wrong.position == proofs[suspect.at].siblings_below(suspect.level_in(proofs[suspect.at]))
  claim is_fair(wrong, suspect.at, proofs, verdicts, links)
}

proof fn blame_is_lowest(
  at: Size,
  blamed: [WrongSibling?],
  suspects: [Sighting],
  confirmations: [Sighting],
  matches: [Size?],
  wanted: Set<Span>,
  proofs: [Proof],
  verdicts: [Verdict],
  links: [Link],
) {
  require at < proofs.size <= limits.largest_place
    and verdicts.size == proofs.size
    and blamed.size == proofs.size
  require are_suspects(suspects, proofs, verdicts)
    and are_confirmations(confirmations, proofs, verdicts, wanted)
  require every suspect in suspects { wanted.has(suspect.node.span) }
  require are_matches(matches, suspects, confirmations, proofs, links)
  require every k, suspect in suspects {
    is_settled(suspect, matches[k], confirmations, blamed, proofs)
  }

  claim is_lowest(blamed[at], at, proofs, verdicts, links)

  failed = proofs[at]
  prove every level in 0..64 {
    every hash: Hash {
      if verdicts[at] is :root_mismatch(_)
          and is_confirmed(failed, level, hash, proofs, verdicts, links) {
        (blamed[at] is some(wrong) and wrong.level <= level)
          or (failed.is_well_formed()
            and failed.path.get(failed.siblings_below(level)) is some(given)
            and is_confirmed(failed, level, given, proofs, verdicts, links))
      }
    }
  } by {
    suspect = confirmed_sibling(at, level, hash, proofs, verdicts, links)
    if suspects.find(suspect) is some(k) and matches[k] is some(number) {
      match_confirms(suspect, confirmations[number], proofs, verdicts, links)
    }
  }
}

// Returns the sighting of a sibling that's confirmed, which some confirmation is then there for.
spec fn confirmed_sibling(
  at: Size,
  level: Level,
  hash: Hash,
  proofs: [Proof],
  verdicts: [Verdict],
  links: [Link],
) -> Sighting {
  require at < proofs.size <= limits.largest_place
    and verdicts.size == proofs.size
    and verdicts[at] is :root_mismatch(_)
  require is_confirmed(proofs[at], level, hash, proofs, verdicts, links)
  claim result.at == at
    and result.level_in(proofs[at]) == level
    and is_suspect(result, proofs, verdicts)
  claim any confirmation: Sighting {
    confirmation.is_confirmation(proofs, verdicts)
      and can_confirm(confirmation, result, proofs, links)
  }

  failed = proofs[at]
  prove failed.is_well_formed() and has_sibling(failed.index, failed.tree_size, level)
  proof failed.has_sibling_in_path(level)
  span = sibling_span(failed.index, failed.tree_size, level)
  proof spans.sibling_is_at_parting(failed.index, failed.tree_size, level)
  given = failed.path[failed.siblings_below(level)]
  suspect = Sighting { at, node: KnownNode { span, hash: given } }
  prove every other in 0..proofs.size {
    if verdicts[other] is :included and confirms(proofs[other], failed, level, hash, links) {
      any confirmation: Sighting {
        confirmation.is_confirmation(proofs, verdicts)
          and can_confirm(confirmation, suspect, proofs, links)
      }
    }
  } by {
    confirmation = Sighting { at: other, node: KnownNode { span, hash } }
    prove confirmation.is_confirmation(proofs, verdicts)
      and can_confirm(confirmation, suspect, proofs, links)
  }

  suspect
}
