type Node = Int where 0 <= it <= 4

fn links_of(pairs: [(Node, Node)]) -> List<Link> {
  var links = List<Link>()
  for i, (from, to) in pairs { links.push(Link { id: "{i}", from: "{from}", to: "{to}" }) }
  links
}

fn ids_of(chains: [List<Link>]) -> List<Text> {
  chains.map(chain => chain.map(it => it.id).join(" ")).sorted()
}

// A slow model, which tries every walk of one step, then of two, and so on.
fn by_trying_all(links: [Link], from: Str, to: Str) -> List<List<Link>> {
  var walks: List<List<Link>> = [[]]
  for _ in 0..5 {
    arrived = walks.filter(walk => (walk.last()?.to else from) == to)
    if not arrived.is_empty() { return arrived }
    walks = walks.flat_map(walk => {
      links.filter(it => it.from == (walk.last()?.to else from)).map(it => walk + [it])
    })
  }

  []
}

test "it finds just the chains that trying every walk does" (pairs: [(Node, Node); 9], to: Node) {
  links = links_of(pairs)
  expect ids_of(shortest_chains(links, "0", "{to}", 500))
    == ids_of(by_trying_all(links, "0", "{to}"))
}

test "a link only works in its own direction, and a cycle is harmless" {
  links = links_of([(0, 1), (1, 0), (2, 1)])
  expect shortest_chains(links, "0", "2", 5).is_empty()
  expect ids_of(shortest_chains(links, "2", "0", 5)) == ["2 1"]
  expect shortest_chains([], "0", "1", 5).is_empty()
}

test "it stops at the limit, even among a trillion equally short chains" {
  var links = List<Link>()
  for i in 0..120 {
    links.push(Link { id: "{i}", from: "{i / 10}", to: "{i / 10 + 1}" })
  }

  found = shortest_chains(links, "0", "12", 500)
  expect found.size == 500 and found.all(chain => chain.size == 12)
}
