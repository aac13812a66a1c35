// Chooses how many signatures of each size a book gets.
import ./counts { Count }

// A way to hold some pages: the size of its first signature, and its totals.
type Choice { first: Size, positions: Int, signatures: Int }

// Returns the size of each signature, from front to back. The mix has the fewest spare positions,
// and then the fewest signatures. Thicker signatures come first, and win any tie.
pub fn choose(page_count: Count, sizes: [Count]) -> List<Count> {
  require not sizes.is_empty()
  claim holds(result, page_count, sizes)
  claim every other: List<Count> {
    if holds(other, page_count, sizes) { is_as_cheap(result.sum(), result.size, other) }
  }

  best = best_choices(page_count, sizes)
  prove every other: List<Count> {
    if holds(other, page_count, sizes) {
      is_as_cheap(best[page_count].positions, best[page_count].signatures, other)
    }
  } by {
    nothing_is_cheaper(best, sizes, page_count, other)
  }

  var mix = List<Count>(), left: Int = page_count
  while left > 0 {
    invariant mix.sum() + best[left].positions == best[page_count].positions
    invariant mix.size + best[left].signatures == best[page_count].signatures
    invariant mix.sum() + left >= page_count

    size = best[left].first
    mix.push(size)
    left = max(left - size, 0)
  }

  mix
}

// Returns the best choice for each number of pages from 0 up.
fn best_choices(page_count: Count, sizes: [Count]) -> List<Choice> {
  require not sizes.is_empty()
  claim result.size == page_count + 1 and are_best(result, sizes)

  var best = List.filled(page_count + 1, Choice { first: 0, positions: 0, signatures: 0 })
  for pages in 1..page_count + 1 {
    // Each choice is built on those for fewer pages, which are already the best.
    invariant every fewer in 1..pages { is_best(best[fewer], best, sizes, fewer) }

    best[pages] = best_choice(best, sizes, pages)
  }

  best
}

fn best_choice(best: [Choice], sizes: [Count], pages: Size) -> Choice {
  require not sizes.is_empty(), pages < best.size
  claim is_best(result, best, sizes, pages)

  choices = sizes.map(size => {
    rest = best[max(pages - size, 0)]
    Choice { first: size, positions: rest.positions + size, signatures: rest.signatures + 1 }
  })

  choices.min_by(choice => (choice.positions, choice.signatures, -choice.first))
    else panic("there's at least one size")
}

// The mix has room for the pages, and uses only these sizes.
pub spec fn holds(mix: [Count], pages: Int, sizes: [Count]) -> Bool {
  mix.sum() >= pages and every size in mix { sizes.has(size) }
}

pub spec fn is_as_cheap(positions: Int, signatures: Int, other: [Count]) -> Bool {
  (positions, signatures) <= (other.sum(), other.size)
}

spec fn are_best(best: [Choice], sizes: [Count]) -> Bool {
  best.size > 0
    and best[0].positions == 0
    and best[0].signatures == 0
    and every pages in 1..best.size { is_best(best[pages], best, sizes, pages) }
}

// The choice is one signature before the best for the rest, and no other size would do better.
spec fn is_best(choice: Choice, best: [Choice], sizes: [Count], pages: Int) -> Bool {
  require 0 <= pages < best.size

  totals = (choice.positions, choice.signatures)
  (any size in sizes { size == choice.first })
    and totals == totals_with(choice.first, best, pages)
    and every size in sizes { totals <= totals_with(size, best, pages) }
}

spec fn totals_with(size: Int, best: [Choice], pages: Int) -> (Int, Int) {
  require size >= 0, 0 <= pages < best.size

  rest = best[max(pages - size, 0)]
  (rest.positions + size, rest.signatures + 1)
}

proof fn nothing_is_cheaper(best: [Choice], sizes: [Count], pages: Int, mix: [Count]) {
  require are_best(best, sizes), 0 <= pages < best.size
  claim if holds(mix, pages, sizes) {
    is_as_cheap(best[pages].positions, best[pages].signatures, mix)
  }

  if mix.last() is some(size) {
    nothing_is_cheaper(best, sizes, max(pages - size, 0), mix[..mix.size - 1])
  }
}
