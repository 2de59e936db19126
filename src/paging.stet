// Sweeps, restores and EMPTYs visit blocks a page at a time. A page lists up to `limit` of them, in
// order.
import ./geometry { Block }

pub spec fn is_in_order(page: [Block], first: Block, limit: Int) -> Bool {
  page.size <= limit and ascends(page) and (every block in page { block >= first })
}

spec fn ascends(page: [Block]) -> Bool {
  every i in 1..page.size { page[i - 1] < page[i] }
}

// Whether the block is on this page, or is left for a later one because this one is full.
pub spec fn reaches(page: [Block], limit: Int, block: Block) -> Bool {
  page.has(block) or (page.size == limit and (every found in page { found < block }))
}

// Returns the block that the following page starts from, if there may be more.
pub fn next_page(page: [Block], limit: Size) -> Block? {
  if page.size < limit { none } else { page[limit - 1] + 1 }
}

// Like `next_page`, when only the page's first `done` blocks have been dealt with.
pub fn next_after(page: [Block], done: Size, limit: Size) -> Block? {
  if done < page.size { page[done] } else { next_page(page, limit) }
}

// Joins pages that all start from the same block into one.
pub fn merge(pages: [List<Block>], limit: Size) -> List<Block> {
  // **No block is lost,** though it may be left for a later page.
  claim every page in pages {
    every block: Block {
      if ascends(page) and reaches(page, limit, block) { reaches(result, limit, block) }
    }
  }

  claim result.size <= limit and ascends(result)
  claim every block in result {
    any page in pages { page.has(block) }
  }

  var found = pages.flat_map(page => page)
  found.sort()
  found.dedup()
  spec all = found
  prove ascends(all)
  prove every page in pages {
    every block in page { all.has(block) }
  }

  prove every block in all {
    any page in pages { page.has(block) }
  }

  found.truncate(limit)
  prove every page in pages {
    if ascends(page) {
      every block: Block {
        if reaches(page, limit, block) { reaches(found, limit, block) }
      }
    }
  } by {
    first_of_all_reach(all, page, limit)
  }

  found
}

proof fn first_of_all_reach(all: [Block], page: [Block], limit: Size) {
  require ascends(all), ascends(page), every block in page { all.has(block) }
  claim every block: Block {
    if reaches(page, limit, block) { reaches(all[..min(limit, all.size)], limit, block) }
  }

  if page.size == limit and limit > 0 { is_no_later(all, page, limit - 1) }
}

// A list that has all of another's blocks gets to its nth one no later.
proof fn is_no_later(all: [Block], page: [Block], n: Int) {
  require ascends(all), ascends(page), every block in page { all.has(block) }
  require 0 <= n < page.size
  claim n < all.size and all[n] <= page[n]

  if n > 0 { is_no_later(all, page, n - 1) }
  prove all.has(page[n])
}
