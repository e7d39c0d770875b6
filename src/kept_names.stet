// Catches several names that were given to one --keep, since together they'd keep nothing.
import ./catalog { Catalog }
import ./names { LineName, Name }
import ./network { Settings }

pub data JoinedNames { name: Text }

pub JoinedNames is Shown {
  fn text(self) -> Text {
    "--keep {@name}: no feature has this name, so give --keep once for each feature"
  }
}

// A name may have a comma only if the catalog or the network has a feature that's called that.
pub fn check(keep: [Name], catalog: Catalog, live: Map<LineName, Settings>) {
  doubtful = keep.filter(name => name.has(',') and not catalog.features.has(name))
  if doubtful.is_empty() { return }

  var known = Set<Text>()
  for _, settings in live { known.extend(settings.keys()) }
  if doubtful.first_where(name => not known.has(name)) is some(name) { fail JoinedNames { name } }
}
