import ../fixtures { Heads, StoredHeads }

test "with a head for each of 20,000 proofs, every forged sibling is blamed" {
  set_time_limit(120s)
  tree = Tree.new(log_size)
  proofs = last_entries_of(tree)
  roots = Map.of(proofs, proof => (proof.tree_size, tree.root(0, Int(proof.tree_size))))
  with Heads = StoredHeads { roots } {
    report = audit(proofs, shuffled_steps(tree), Heads.root)
    expect Heads.root.calls.size == 20_000
    expect report.consistency.count(verdict => verdict == :consistent) == 19_999
    for at, outcome in report.inclusion {
      if proofs[at].tree_size % 50 == 0 {
        expect outcome.wrong_sibling?.position == 0 and outcome.largest_size is none
      } else {
        expect outcome.verdict == :included and outcome.largest_size == 1_000_000
      }
    }
  }
}

test "with a head for each of 20,000 proofs, a change to one old entry is reported" {
  set_time_limit(120s)
  var tree = Tree.new(log_size)
  proofs = forked_last_entries(edit tree)
  with Heads = StoredHeads { roots: heads_of(proofs) } {
    report = audit(proofs, [], Heads.root)
    expect Heads.root.calls.size == 20_000
    expect report.inclusion.all(outcome => outcome.verdict == :included)
    expect report.fork is some(fork)
      and (fork.first_entry, fork.last_entry) == (0, 524_287)
      and fork.smaller.tree_size <= 990_000 < fork.larger.tree_size
      and fork.larger.hash == tree.root(0, 524_288)
  }
}

test "20,000 consistency proofs from one old size show a change to a later entry" {
  set_time_limit(120s)
  var tree = Tree.new(log_size)
  growth = forked_growth(edit tree)
  var roots = Map<u64, Hash>()
  add_heads(edit roots, growth)
  with Heads = StoredHeads { roots } {
    report = audit([], growth, Heads.root)
    expect Heads.root.calls.size == 20_001
    expect report.consistency.all(verdict => verdict == :consistent)
    expect report.fork is some(fork)
      and (fork.first_entry, fork.last_entry) == (114_688, 131_071)
      and fork.smaller.tree_size <= 990_000 < fork.larger.tree_size
      and fork.larger.hash == tree.root(114_688, 131_072)
  }
}
