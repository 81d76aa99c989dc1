// Checks the most deeply split batches, the longest consistency proof and an audit of both,
// on a thread with a small stack. Every leaf is the same, so that the log's trees can be any size.

#include "logs.h"
#include <pthread.h>
#include <stdio.h>
#include <stdlib.h>

enum { stack_size = 128 * 1024, own_frames = 24 * 1024, most_proofs = 600 };

static logs_U8Array32 complete_roots[64], paths[most_proofs][64];
static logs_Proof proofs[most_proofs];

static uint64_t left_size(uint64_t size) { return 1ull << (63 - __builtin_clzll(size - 1)); }

static logs_U8Array32 root(uint64_t size) {
  if ((size & (size - 1)) == 0) return complete_roots[__builtin_ctzll(size)];
  logs_U8Array32 left = root(left_size(size)), right = root(size - left_size(size));
  return logs_parent(&left, &right);
}

// Writes a leaf's path, and returns its length.
static size_t write_path(logs_U8Array32 *path, uint64_t index, uint64_t size) {
  if (size == 1) return 0;
  uint64_t left = left_size(size);
  size_t below =
      index < left ? write_path(path, index, left) : write_path(path, index - left, size - left);
  path[below] = root(index < left ? size - left : left);
  return below + 1;
}

static void set_proof(size_t at, uint64_t index, uint64_t size) {
  proofs[at] = (logs_Proof){
      .index = index,
      .tree_size = size,
      .leaf_hash = complete_roots[0],
      .path = {.data = paths[at], .size = write_path(paths[at], index, size)},
  };
}

// Returns 513 copies of entry 0's proof, and those of entries 1, 2, 4 and so on.
static logs_ProofSlice deep_batch(uint64_t size) {
  size_t count = 0;
  while (count < 513) set_proof(count++, 0, size);
  for (uint64_t index = 1; index != 0 && index < size; index *= 2) set_proof(count++, index, size);
  return (logs_ProofSlice){proofs, count};
}

// The proof from size 3 is entry 2's leaf, and then its path.
static logs_ConsistencyProof growth_from_three(uint64_t size) {
  static logs_U8Array32 path[65];
  path[0] = complete_roots[0];
  return (logs_ConsistencyProof){
      .old_size = 3,
      .new_size = size,
      .path = {.data = path, .size = 1 + write_path(path + 1, 2, size)},
  };
}

#define EXPECT(call, expected)                                 \
  do {                                                         \
    int64_t found = 0;                                         \
    if (logs_TRY(NULL, found = call) != logs_RETURNED) {       \
      printf("%s stopped: %s\n", #call, logs_stopped());       \
      exit(1);                                                 \
    }                                                          \
    if (found != expected) {                                   \
      printf("%s returned %lld\n", #call, (long long)found);   \
      exit(1);                                                 \
    }                                                          \
  } while (0)

static void check_tree(uint64_t size, int64_t proof_count) {
  logs_ProofSlice batch = deep_batch(size);
  logs_ConsistencyProof growth = growth_from_three(size);
  logs_U8Array32 older = root(3), newer = root(size);
  EXPECT(logs_count_included(batch, &newer), proof_count);
  EXPECT(logs_is_consistent(&growth, &older, &newer), true);
  EXPECT(logs_count_reached(batch, &growth, &older, &newer), proof_count);
}

static void *check_all(void *unused) {
  // A real host has used some of the stack already.
  volatile char used[own_frames];
  used[0] = 0;
  check_tree(1000000, 533);
  check_tree(UINT64_MAX, 577);
  return used[0] == 0 ? unused : NULL;
}

int main(void) {
  for (int level = 1; level < 64; level++) {
    complete_roots[level] = logs_parent(&complete_roots[level - 1], &complete_roots[level - 1]);
  }

  pthread_attr_t settings;
  pthread_t thread;
  return pthread_attr_init(&settings) || pthread_attr_setstacksize(&settings, stack_size) ||
         pthread_create(&thread, &settings, check_all, NULL) || pthread_join(thread, NULL);
}
