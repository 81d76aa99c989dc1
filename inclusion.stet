// Verifies Merkle inclusion and consistency proofs from an append-only log, one at a time or
// thousands at once. The tree is the SHA-256 one of RFC 6962 and RFC 9162.

pub module

must be proved
must not panic
must terminate

import sha256
import ./auditing
import ./batch
import ./consistency
import ./descents { Hashes }
import ./forks
import ./hashing { node_hash, std_follows_fips }
import ./intake { Intake }
import ./joining
import ./lanes
import ./levels
import ./lookups { look_up }
import ./nodes { Nodes }
import ./parents
import ./paths
import ./rfc9162 { audit_path_length, consistency_proof_length }
import ./siblings
import ./splitting
import ./verdicts { is_verdict_of }
import ./witnesses

pub type Hash = hashing.Hash
pub type Proof = paths.Proof
pub type Verdict = verdicts.Verdict
pub type Outcome = batch.Outcome
pub type WrongSibling = siblings.WrongSibling
pub type Level = levels.Level
pub type ConsistencyProof = consistency.ConsistencyProof
pub type ConsistencyVerdict = consistency.ConsistencyVerdict
pub type AuditReport = auditing.AuditReport
pub type AuditOutcome = auditing.AuditOutcome
pub type Fork = forks.Fork
pub type ForkSide = forks.ForkSide
pub type ForkSource = witnesses.ForkSource

// Checks one proof. `root_of` gives the trusted root for a tree size, or none if there isn't one.
// If it fails, so does this call.
pub fn verify<E>(proof: Proof, root_of: readonly fn(u64) -> Hash? fails E) -> Verdict fails E {
  claim if succeeds and proof.is_well_formed() {
    is_verdict_of(result, proof, root_of(proof.tree_size))
  }

  claim if not proof.is_well_formed() { succeeds and is_verdict_of(result, proof, none) }
  claim if not proof.is_well_formed() { hashing.hash_children never called }
  claim never panics
  claim terminates

  if verdicts.shape_fault(proof) is some(fault) { return fault }
  root = root_of(proof.tree_size) else return :missing_root
  verdicts.compare_roots(proof.climb(), root)
}

// Checks each proof, and returns their outcomes in the same order. `root_of` is as for `verify`,
// and is asked once for each tree size that a well-formed proof has.
pub fn verify_batch<E>(proofs: [Proof], root_of: readonly fn(u64) -> Hash? fails E) -> List<Outcome>
    fails E {
  claim if succeeds {
    result.size == proofs.size and every at, proof in proofs {
      if proof.is_well_formed() {
        root_of(proof.tree_size) returns root
          and if root is none or std_follows_fips() {
            is_verdict_of(result[at].verdict, proof, root)
          }
      } else {
        is_verdict_of(result[at].verdict, proof, none)
      }
    }
  }

  claim if succeeds and std_follows_fips() { batch.blames_fairly(result, proofs) }
  claim if succeeds and std_follows_fips() { batch.blames_lowest(result, proofs) }

  // All of the hashing is done by one climb, which is only given well-formed proofs with a root.
  claim never uses hashing.hash_children except [lanes.hash_pairs]
  claim never uses lanes.hash_pairs except [parents.Parents.climb]
  claim never uses parents.Parents.climb except [joining.step_up]
  claim never uses joining.step_up except [batch.climb_all]
  claim batch.climb_all.calls.size <= 1
  claim if not proofs.any(proof => proof.is_well_formed()) { batch.climb_all never called }
  claim before batch.climb_all(intake, _) {
    every leaf in intake.leaves {
      leaf.is_of(proofs) and root_of(proofs[leaf.at].tree_size) returns root and root is not none
    }
  }

  batch.check(Intake.new(proofs, root_of), splitting.default_group_size)
}

// Checks that one tree starts with another. `root_of` is as for `verify`, and is asked once for
// each size of a well-formed proof.
pub fn verify_consistency<E>(
  proof: ConsistencyProof,
  root_of: readonly fn(u64) -> Hash? fails E,
) -> ConsistencyVerdict fails E {
  claim if succeeds and proof.is_well_formed() {
    proof.has_verdict(result, root_of(proof.old_size), root_of(proof.new_size))
  }

  claim if not proof.is_well_formed() { succeeds and proof.has_verdict(result, none, none) }
  claim if not proof.is_well_formed() { hashing.hash_children never called }
  claim if succeeds and result is :missing_root(_) { hashing.hash_children never called }

  if proof.shape_fault() is some(fault) { return fault }
  old_root = root_of(proof.old_size)
  new_root = if proof.new_size == proof.old_size { old_root } else { root_of(proof.new_size) }
  older = old_root else return :missing_root(proof.old_size)
  newer = new_root else return :missing_root(proof.new_size)
  consistency.compare_roots(proof.climb(older), Hashes { older, newer })
}

// Checks proofs of both kinds, and looks for a fork among those that pass and the stored roots.
// `root_of` is as for `verify`, and is asked once for each size that a well-formed proof has.
pub fn audit<E>(
  proofs: [Proof],
  consistency_proofs: [ConsistencyProof],
  root_of: readonly fn(u64) -> Hash? fails E,
) -> AuditReport fails E {
  claim if succeeds {
    result.inclusion.size == proofs.size and every at, proof in proofs {
      if proof.is_well_formed() {
        root_of(proof.tree_size) returns root
          and is_verdict_of(result.inclusion[at].verdict, proof, root)
      } else {
        is_verdict_of(result.inclusion[at].verdict, proof, none)
      }
    }
  }

  claim if succeeds {
    result.consistency.size == consistency_proofs.size and every at, proof in consistency_proofs {
      if proof.is_well_formed() {
        root_of(proof.old_size) returns old_root
          and root_of(proof.new_size) returns new_root
          and proof.has_verdict(result.consistency[at], old_root, new_root)
      } else {
        proof.has_verdict(result.consistency[at], none, none)
      }
    }
  }

  claim if succeeds { result.explains(proofs, consistency_proofs) }
  claim if succeeds {
    look_up(proofs, consistency_proofs, root_of) returns roots
      and result.has_right_fork(proofs, consistency_proofs, roots)
  }

  // All of the hashing goes through a table of the nodes that have been hashed.
  claim never uses hashing.hash_children except [Nodes.parent]

  auditing.check(proofs, consistency_proofs, look_up(proofs, consistency_proofs, root_of))
}

// Returns the hash of the leaf that holds a log's entry.
pub fn hash_leaf(entry: [u8]) -> Hash {
  claim result == sha256.sha256_of([u8(0)] + entry)

  hashing.hash_leaf(entry)
}

// Returns the hash of the interior node that has these children.
pub fn hash_children(left: Hash, right: Hash) -> Hash {
  claim result == node_hash(left, right)

  hashing.hash_children(left, right)
}

// Returns the number of siblings in the proof for a leaf, or none if the tree has no such leaf.
pub fn path_length(index: u64, tree_size: u64) -> Size? {
  claim never panics
  claim terminates
  claim (result is none) == (index >= tree_size)
  claim if result is some(length) { length == audit_path_length(index, tree_size) }

  if index < tree_size { levels.path_length(index, tree_size) } else { none }
}

// Returns the number of hashes in the consistency proof between two tree sizes, or none if the old
// size is 0 or is above the new one.
pub fn consistency_path_length(old_size: u64, new_size: u64) -> Size? {
  claim never panics
  claim terminates
  claim (result is none) == (old_size == 0 or old_size > new_size)
  claim if result is some(length) { length == consistency_proof_length(old_size, new_size, true) }

  descents.path_length(old_size, new_size)
}
