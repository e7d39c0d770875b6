// Follows links between features, such as prerequisites, however far they lead.
import graph

// The features that each one is linked to. One that has no links may have no entry.
pub type Links = Map<Text, List<Text>>

pub spec fn is_linked(links: Links, from: Text, to: Text) -> Bool {
  links.get(from) is some(targets) and targets.has(to)
}

// The starts and all that they lead to, nearest first. `search_is_exact` says so from these claims.
pub fn follow(links: Links, starts: [Text]) -> List<Text> {
  claim every start in starts { result.has(start) }
  claim every node in result {
    every next: Text {
      if is_linked(links, node, next) { result.has(next) }
    }
  }

  claim is_in_search_order(starts, result, (from, to) => is_linked(links, from, to))

  graph.reachable(starts, feature => links.get(feature) else []).into_list()
}

// A proof's text can be any length, but a link can only be asked about text that code could hold.
pub spec fn fits(feature: Text) -> Bool { feature.size <= Size.max_items() }

spec data Chain { features: List<Text> }

spec fn Chain.joins(self, from: Text, to: Text, is_link: fn(Text, Text) -> Bool) -> Bool {
  @features.size > 0
    and @features[0] == from
    and @features[@features.size - 1] == to
    and (every feature in @features { fits(feature) })
    and every at in 1..@features.size { is_link(@features[at - 1], @features[at]) }
}

// A feature leads to itself, by a chain with no links.
pub spec fn leads(from: Text, to: Text, is_link: fn(Text, Text) -> Bool) -> Bool {
  opaque
  any chain: Chain { chain.joins(from, to, is_link) }
}

pub proof fn leads_to_itself(from: Text, is_link: fn(Text, Text) -> Bool) {
  require fits(from)

  claim leads(from, from, is_link)

  prove Chain { features: [from] }.joins(from, from, is_link)
}

pub proof fn leads_on(from: Text, to: Text, next: Text, is_link: fn(Text, Text) -> Bool) {
  require fits(to), fits(next)

  claim if leads(from, to, is_link) and is_link(to, next) { leads(from, next, is_link) }

  prove every chain: Chain {
    if chain.joins(from, to, is_link) and is_link(to, next) { leads(from, next, is_link) }
  } by {
    prove Chain { features: chain.features + [next] }.joins(from, next, is_link)
  }
}

// No chain leaves a group that no single link leaves.
pub proof fn stays_inside(
  from: Text,
  to: Text,
  is_link: fn(Text, Text) -> Bool,
  is_inside: fn(Text) -> Bool,
) {
  require fits(from), fits(to)
  require every one: Text, next: Text {
    if is_inside(one) and is_link(one, next) { is_inside(next) }
  }

  claim if is_inside(from) and leads(from, to, is_link) { is_inside(to) }

  prove every chain: Chain {
    if is_inside(from) and chain.joins(from, to, is_link) { is_inside(to) }
  } by {
    carries_along(chain.features, chain.features.size - 1, is_inside)
  }
}

proof fn carries_along(features: [Text], end: Int, is_inside: fn(Text) -> Bool) {
  require every feature in features { fits(feature) }
  require 0 <= end < features.size, is_inside(features[0])
  require every at in 1..features.size {
    if is_inside(features[at - 1]) { is_inside(features[at]) }
  }

  decreases end

  claim is_inside(features[end])

  if end > 0 { carries_along(features, end - 1, is_inside) }
}

// Each node is a start, or is linked from an earlier one.
pub spec fn is_in_search_order(
  starts: [Text],
  found: [Text],
  is_link: fn(Text, Text) -> Bool,
) -> Bool {
  (every node in found { fits(node) }) and every at, node in found {
    starts.has(node) or any earlier in 0..at { is_link(found[earlier], node) }
  }
}

// What `follow` promises of its result makes that exactly what the starts lead to.
pub proof fn search_is_exact(starts: [Text], found: [Text], is_link: fn(Text, Text) -> Bool) {
  require is_in_search_order(starts, found, is_link)
  require every start in starts { found.has(start) }
  require every node in found {
    every next: Text {
      if is_link(node, next) { found.has(next) }
    }
  }

  claim every node: Text {
    found.has(node) == any start in starts { leads(start, node, is_link) }
  }

  // Nothing is missed, since no link leaves what was found.
  prove every start: Text, node: Text {
    if starts.has(start) and leads(start, node, is_link) { found.has(node) }
  } by {
    // The start was found, so the whole chain from it was.
    stays_inside(start, node, is_link, other => found.has(other))
  }

  // Nothing is extra, since each node was reached from an earlier one.
  prove every at in 0..found.size {
    any start in starts { leads(start, found[at], is_link) }
  } by {
    is_reached(starts, found, at, is_link)
  }
}

proof fn is_reached(starts: [Text], found: [Text], at: Int, is_link: fn(Text, Text) -> Bool) {
  require 0 <= at < found.size, is_in_search_order(starts, found, is_link)
  decreases at

  claim any start in starts { leads(start, found[at], is_link) }

  leads_to_itself(found[at], is_link)
  prove every earlier in 0..at {
    any start in starts { leads(start, found[earlier], is_link) }
  } by {
    is_reached(starts, found, earlier, is_link)
  }

  prove every start: Text, earlier: Text {
    if leads(start, earlier, is_link) and is_link(earlier, found[at]) {
      leads(start, found[at], is_link)
    }
  } by {
    leads_on(start, earlier, found[at], is_link)
  }
}

pub proof fn same_links(
  from: Text,
  to: Text,
  is_link: fn(Text, Text) -> Bool,
  is_same: fn(Text, Text) -> Bool,
) {
  require every one: Text, next: Text { is_link(one, next) == is_same(one, next) }

  claim leads(from, to, is_link) == leads(from, to, is_same)
}

pub proof fn leads_through(from: Text, middle: Text, to: Text, is_link: fn(Text, Text) -> Bool) {
  require fits(from), fits(middle), fits(to)

  claim if leads(from, middle, is_link) and leads(middle, to, is_link) { leads(from, to, is_link) }

  prove every one: Text, next: Text {
    if leads(from, one, is_link) and is_link(one, next) { leads(from, next, is_link) }
  } by {
    leads_on(from, one, next, is_link)
  }

  stays_inside(middle, to, is_link, found => leads(from, found, is_link))
}
