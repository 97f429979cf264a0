// Decides which chains to recommend. The claims here are the app's promises to a curator.
import server/store
import ./disputes { Entries, Weighed }
import ./entry { Notes }
import ./search { Link }
import ./survival { Evidence, Fate }

// With no repeats, the size of the catalogue bounds what a question costs to answer and to keep.
pub type FeatureIds = List<Text> where Set.of(it).size == it.size, "Name each feature just once."

pub data Question { from_id: Text, to_id: Text, must_keep: FeatureIds }

pub Question is store.Row {
  version = 2

  fn upgrade(take old: QuestionV1) -> Question {
    Question { from_id: old.from_id, to_id: old.to_id, must_keep: Set.of(old.must_keep).keys() }
  }
}

// An older plan's question may repeat a feature.
data QuestionV1 { from_id: Text, to_id: Text, must_keep: List<Text> }

pub QuestionV1 is store.Row

// There can be astronomically many equally short chains, so only this many are compared.
pub const most_compared = 500

// Returns the shortest chains that answer the question. The runnable ones come first, and then
// those that preserve the most. `out_of_use` has programs' ids, and has no effect on the chains'
// length.
pub fn recommended(
  entries: Entries,
  question: Question,
  out_of_use: Set<Text> = Set(),
  limit: Int = most_compared,
) -> List<List<Link>> {
  require limit > 0
  claim are_shortest(result, entries, question)
  claim every other: List<Link> {
    if answers(other, entries, question) and is_runnable(other, entries, out_of_use) {
      result.first() is some(first)
        and (first.size < other.size or is_runnable(first, entries, out_of_use))
    }
  }

  var chains = best_first(candidates(entries, question, out_of_use, limit), entries, out_of_use)
  chains.truncate(limit)
  chains
}

// Each of these answers the question, and no other answer is shorter. There's one if there's any.
pub spec fn are_shortest(chains: [List<Link>], entries: Entries, question: Question) -> Bool {
  (every chain in chains { answers(chain, entries, question) }) and every other: List<Link> {
    if answers(other, entries, question) {
      not chains.is_empty() and every chain in chains { chain.size <= other.size }
    }
  }
}

// The shortest chains to compare. If the first search finds any that aren't runnable, those that
// are may all be beyond its limit, so they get a search of their own.
fn candidates(
  entries: Entries,
  question: Question,
  out_of_use: Set<Text>,
  limit: Int,
) -> List<List<Link>> {
  require limit > 0
  claim are_shortest(result, entries, question)
  claim every other: List<Link> {
    if answers(other, entries, question) and is_runnable(other, entries, out_of_use) {
      (every chain in result { chain.size < other.size })
        or any chain in result { is_runnable(chain, entries, out_of_use) }
    }
  }

  links = usable_links(entries, question.must_keep)
  found = search.shortest_chains(links, question.from_id, question.to_id, limit)
  held_up = found.filter(chain => not is_runnable(chain, entries, out_of_use))
  length = held_up.first()?.size else return found
  runnable = runnable_chains(links, entries, question, out_of_use, limit, length)
  if runnable.size < limit { runnable + held_up } else { runnable }
}

// That second search. `length` is that of the shortest chains, and it gives no longer ones.
fn runnable_chains(
  links: [Link],
  entries: Entries,
  question: Question,
  out_of_use: Set<Text>,
  limit: Int,
  length: Int,
) -> List<List<Link>> {
  require limit > 0
  proved require every link: Link {
    links.has(link) == is_safe(link, entries, question.must_keep)
  }

  proved require every other: List<Link> {
    if answers(other, entries, question) { length <= other.size }
  }

  claim every chain in result {
    answers(chain, entries, question)
      and is_runnable(chain, entries, out_of_use)
      and chain.size == length
  }

  claim every other: List<Link> {
    if answers(other, entries, question) and is_runnable(other, entries, out_of_use) {
      length < other.size or not result.is_empty()
    }
  }

  in_use = links.filter(link => is_in_use(link, entries, out_of_use))
  search.shortest_chains(in_use, question.from_id, question.to_id, limit)
    .filter(chain => chain.size == length)
}

fn best_first(
  take chains: List<List<Link>>,
  entries: Entries,
  out_of_use: Set<Text>,
) -> List<List<Link>> {
  claim is_permutation(result, chains)
  claim if any chain in chains { is_runnable(chain, entries, out_of_use) } {
    result.first() is some(first) and is_runnable(first, entries, out_of_use)
  }

  chains.sorted_by(
    chain => (not is_runnable(chain, entries, out_of_use), -count_preserved(entries, chain))
  )
}

pub fn is_runnable(chain: [Link], entries: Entries, out_of_use: Set<Text>) -> Bool {
  chain.all(link => is_in_use(link, entries, out_of_use))
}

fn is_in_use(link: Link, entries: Entries, out_of_use: Set<Text>) -> Bool {
  entries.get(link.id) is some(saved) and not out_of_use.has(saved.entry.notes.program_id)
}

// A chain answers a question if it joins the two kinds, and each of its steps is safe.
pub spec fn answers(chain: [Link], entries: Entries, question: Question) -> Bool {
  search.joins(chain, question.from_id, question.to_id)
    and every link in chain { is_safe(link, entries, question.must_keep) }
}

// A step is safe if a confirmed entry says so, and keeps each of the features beyond dispute.
pub spec fn is_safe(link: Link, entries: Entries, must_keep: [Text]) -> Bool {
  entries.get(link.id) is some(saved)
    and saved.entry.status is :confirmed(_)
    and saved.entry.notes.from_id == link.from
    and saved.entry.notes.to_id == link.to
    and every feature_id in must_keep { saved.evidence(feature_id) == :kept }
}

pub fn is_answer(chain: [Link], entries: Entries, question: Question) -> Bool {
  claim result == answers(chain, entries, question)

  links = usable_links(entries, question.must_keep)
  var reached = question.from_id[..]
  for done, link in chain {
    invariant answers(chain[..done], entries, Question { ..question, to_id: reached })

    if link.from != reached or not links.has(link) { return false }
    reached = link.to
  }

  reached == question.to_id
}

pub fn usable_links(entries: Entries, must_keep: [Text]) -> List<Link> {
  claim every link: Link { result.has(link) == is_safe(link, entries, must_keep) }

  var links = List<Link>()
  for id, saved in entries {
    invariant every link: Link {
      links.has(link) == (not _rest.has(link.id) and is_safe(link, entries, must_keep))
    }

    if saved.entry.status is :confirmed(_) and keeps_all(saved, must_keep) {
      links.push(link_of(id, saved.entry.notes))
    }
  }

  links
}

pub fn keeps_all(saved: Weighed, feature_ids: [Text]) -> Bool {
  feature_ids.all(id => saved.evidence(id) == :kept)
}

pub fn link_of(id: Str, notes: Notes) -> Link { Link { id, from: notes.from_id, to: notes.to_id } }

// What each step's tests found for this feature.
pub fn outcomes(entries: Entries, chain: [Link], feature_id: Str) -> List<Evidence> {
  claim result.size == chain.size
  claim every i, link in chain {
    result[i] == (entries.get(link.id)?.evidence(feature_id) else :untested)
  }

  chain.map(link => entries.get(link.id)?.evidence(feature_id) else :untested)
}

fn count_preserved(entries: Entries, chain: [Link]) -> Int {
  first = entries.get(chain.first()?.id else "") else return 0
  first.entry.notes.findings.count(
    (id, _) => survival.fate(outcomes(entries, chain, id)) == :preserved
  )
}
