// Finds the shortest chains of links between two kinds of document. It knows nothing of features or
// confirmations, since it's given only the links that may be used.

// `id` is that of the entry which converts the one kind to the other.
pub data Link { id: Text, from: Text, to: Text }

// Whether `chain` leads from one kind to the other, with each link starting where the last one
// ends.
pub spec fn joins(chain: [Link], from: Str, to: Str) -> Bool {
  claim result
    == if chain.is_empty() {
      from == to
    } else {
      chain[0].from == from
        and (every i in 1..chain.size { chain[i].from == chain[i - 1].to })
        and chain[chain.size - 1].to == to
    }

  last = chain.last() else return from == to
  last.to == to and joins(chain[..chain.size - 1], from, last.from)
}

pub spec fn is_chain(chain: [Link], links: [Link], from: Str, to: Str) -> Bool {
  joins(chain, from, to) and every link in chain { links.has(link) }
}

// Returns the shortest chains, but no more than `limit` of them.
pub fn shortest_chains(links: [Link], from: Str, to: Str, limit: Int) -> List<List<Link>> {
  require limit > 0
  claim every chain in result { is_chain(chain, links, from, to) }

  // If there's any chain at all then one is found, and none is shorter than those that are.
  claim every other: List<Link> {
    if is_chain(other, links, from, to) {
      not result.is_empty() and every chain in result { chain.size <= other.size }
    }
  }

  steps = steps_from(links, from)
  prove every other: List<Link> {
    if is_chain(other, links, from, to) { steps.get(to) is some(count) and count <= other.size }
  } by {
    no_chain_is_shorter(other, links, from, to, steps)
  }

  if not steps.has(to) { return [] }
  chains_to(links, from, to, steps, limit)
}

// Returns how many steps it takes to get to each kind that can be reached.
pub fn steps_from(links: [Link], start: Str) -> Map<Text, Int> {
  claim are_real_steps(result, links, start)
  claim every link in links { is_no_shortcut(link, result) }

  var steps = Map<Text, Int>(), depth = 0
  steps[start] = 0
  loop {
    invariant are_real_steps(steps, links, start)
    invariant every _, count in steps { count <= depth }
    invariant every link in links { steps.get(link.from) == depth or is_no_shortcut(link, steps) }

    next = links.filter(link => steps.get(link.from) == depth and not steps.has(link.to))
    if next.is_empty() { return steps }
    depth += 1
    add_reached(edit steps, next, depth)
  }
}

fn add_reached(edit steps: Map<Text, Int>, links: [Link], depth: Int) {
  claim every kind: Text {
    steps.get(kind)
      == if links.any(it => it.to == kind) { some(depth) } else { (old steps).get(kind) }
  }

  for link in links { steps[link.to] = depth }
}

// Walks back from `to`, by links that each come from one step nearer the start.
fn chains_to(
  links: [Link],
  from: Str,
  to: Str,
  steps: Map<Text, Int>,
  limit: Int,
) -> List<List<Link>> {
  proved require limit > 0 and steps.has(to) and are_real_steps(steps, links, from)
  decreases steps.get(to) else 0
  claim terminates
  claim not result.is_empty()
  claim every chain in result {
    is_chain(chain, links, from, to) and steps.get(to) == chain.size
  }

  count = steps.get(to) else never
  if count == 0 { return [[]] }

  var found = List<List<Link>>()
  for i, last in links.filter(it => it.to == to and steps.get(it.from) == count - 1) {
    invariant i == 0 or not found.is_empty()

    if found.size >= limit { break }

    // allow(deep-input): it goes as deep as the chain is long, and two testers vouch for each step.
    beginnings = chains_to(links, from, last.from, steps, limit - found.size)
    found.append(beginnings.map(chain => chain + [last]))
  }

  found
}

// The start takes no steps, and every other kind has a link from one that takes a step less.
spec fn are_real_steps(steps: Map<Text, Int>, links: [Link], start: Str) -> Bool {
  steps.get(start) == 0 and every kind, count in steps {
    kind == start
      or (count > 0 and any link in links { link.to == kind and steps.get(link.from) == count - 1 })
  }
}

spec fn is_no_shortcut(link: Link, steps: Map<Text, Int>) -> Bool {
  before = steps.get(link.from) else return true
  steps.get(link.to) is some(after) and after <= before + 1
}

proof fn no_chain_is_shorter(
  chain: [Link],
  links: [Link],
  from: Str,
  to: Str,
  steps: Map<Text, Int>,
) {
  require steps.get(from) == 0 and every link in links { is_no_shortcut(link, steps) }
  claim if is_chain(chain, links, from, to) { steps.get(to) is some(count) and count <= chain.size }

  if chain.last() is some(last) {
    no_chain_is_shorter(chain[..chain.size - 1], links, from, last.from, steps)
  }
}
