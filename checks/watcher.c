// Checks that a lookup reads no more than two buckets, and allocates nothing, in the machine code
// of a program that imports the package.
//
// The buckets' pages are locked before each lookup, and each one that it touches is counted. A
// third bucket may share a page with one of the first two, but not for each of thousands of tags.
#include "watched.h"
#include <signal.h>
#include <stdio.h>
#include <stdlib.h>
#include <sys/mman.h>
#include <unistd.h>

enum { lookups = 6000 };

// Short packs and long ones take different paths, and 0 stands for a plain `get`.
static const int pack_sizes[] = {0, 4, 16};

static size_t page_size, block_size, allocations;
static char *block;
static volatile sig_atomic_t pages_touched;

static void check(bool is_right, const char *what) {
  if (is_right) return;
  fprintf(stderr, "wrong: %s\n", what);
  exit(1);
}

// A table's one allocation is its list of buckets. This starts it on a page.
static void *allocate(size_t size) {
  block = mmap(NULL, size, PROT_READ | PROT_WRITE, MAP_PRIVATE | MAP_ANONYMOUS, -1, 0);
  check(block != MAP_FAILED, "mmap failed");
  block_size = size;
  allocations += 1;
  return block;
}

static void *resize(void *old, size_t size) {
  check(false, "a list was resized");
  return NULL;
}

static void release(void *old) { munmap(old, block_size); }

static void unlock_page(int number, siginfo_t *fault, void *context) {
  size_t offset = (uintptr_t)fault->si_addr - (uintptr_t)block;
  if (offset >= block_size) abort();
  mprotect(block + offset - offset % page_size, page_size, PROT_READ);
  pages_touched += 1;
}

static void watch_lookups(uint32_t capacity) {
  allocations = 0;
  watched_Table table;
  watched_Table_new(capacity, &table);

  // Filling it until it refuses puts tags in the stash, and many in their second homes.
  uint64_t size = 0;
  while (watched_Table_add(&table, size)) size += 1;

  int most_pages = 0;
  for (uint64_t turn = 0; turn < lookups; turn++) {
    // Half of these are strays.
    uint64_t tag = turn * 2 * size / lookups;
    for (size_t way = 0; way < sizeof pack_sizes / sizeof *pack_sizes; way++) {
      int pack_size = pack_sizes[way];
      check(mprotect(block, block_size, PROT_NONE) == 0, "mprotect failed");
      pages_touched = 0;
      bool is_found = pack_size == 0 ? watched_Table_has(&table, tag)
                                     : watched_Table_has_in_pack(&table, tag, pack_size);
      check(is_found == (tag < size), "an answer");
      check(pages_touched <= 2, "a lookup read more than two buckets");
      if (pages_touched > most_pages) most_pages = pages_touched;
    }
  }

  check(most_pages == 2, "the watched memory isn't the buckets");
  check(allocations == 1, "a call allocated");
  watched_drop_Table(&table);
}

int main(void) {
  static const watched_Allocator allocator = {allocate, allocate, resize, release};
  watched_use_allocator(&allocator);
  page_size = sysconf(_SC_PAGESIZE);
  struct sigaction on_fault = {.sa_sigaction = unlock_page, .sa_flags = SA_SIGINFO};
  sigaction(SIGSEGV, &on_fault, NULL);

  watch_lookups(50000);
  watch_lookups(watched_least_large_capacity());
}
