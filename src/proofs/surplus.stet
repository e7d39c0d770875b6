// A lemma that takes the check of the ranks from single links to whole chains.
part of surplus

proof fn chains_are_ranked(
  dependents: Links,
  ranks: Map<Text, Int>,
  feature: Text,
  dependent: Text,
) {
  require fits(feature), fits(dependent)
  require every from: Text, to: Text {
    if is_linked(dependents, from, to) { is_ranked(dependents, ranks, from, to) }
  }

  claim if is_dependent(dependents, dependent, feature) {
    is_ranked(dependents, ranks, feature, dependent)
  }

  chains.leads_to_itself(feature, (first, second) => is_linked(dependents, first, second))
  prove every from: Text, to: Text {
    if is_ranked(dependents, ranks, feature, from) and is_linked(dependents, from, to) {
      is_ranked(dependents, ranks, feature, to)
    }
  } by {
    chains.leads_through(to, from, feature, (first, second) => is_linked(dependents, first, second))
  }

  chains.stays_inside(
    feature,
    dependent,
    (first, second) => is_linked(dependents, first, second),
    found => is_ranked(dependents, ranks, feature, found),
  )
}
