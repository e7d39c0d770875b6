// What a family's members have in common: the bundles that they share, and any doubt about them.
import ./doubt { Doubt }
import ./standing { Standing }
import ./subscription { Subscription }

// A family's shared rows are summed up once here, and not again for each of its lines.
pub type Family {
  pub readonly standing: Standing = Standing(),
  pub readonly current: Map<Text, Size> = Map(),  // each bundle's active and suspended rows
  pub readonly ended: Set<Text> = Set(),
  pub doubt: Doubt? = none,  // about a member's purchase, which may have been meant for them all
}
  claim every bundle: Text {
    (@current.get(bundle) else 0)
      == @standing.rows.count(row => row.bundle == bundle and row.state.is_current())
  }

  claim every _, count in @current { count > 0 }
  claim every bundle: Text {
    @ended.has(bundle) == any row in @standing.rows { row.bundle == bundle and row.state is :ended }
  }

pub fn Family.new() -> Family {
  claim result.standing.rows.is_empty() and result.doubt is none

  Family {}
}

pub fn Family.add_shared(edit self, row: Subscription) {
  claim identical(@standing.rows, old @standing.rows + [row]) and @doubt == old @doubt

  @standing.add(row)
  match row.state {
    :active | :suspended => @current.get_or_insert(row.bundle, 0) += 1
    :ended => @ended.add(row.bundle)
    :upcoming(_) => {}
  }
}

// The shared bundles that have ended for a line. If it has left, the current ones have too.
pub fn Family.ended_for(self, has_left: Bool) -> List<Text> {
  claim every bundle: Text {
    result.has(bundle) == any row in @standing.rows {
      row.bundle == bundle and (row.state is :ended or (has_left and row.state.is_current()))
    }
  }

  if has_left { @ended.keys() + @current.keys() } else { @ended.keys() }
}
