// Makes up small catalogs, families and networks, applies the repair list as it's written, and
// compares the result with a plain model of the spec. The model calls none of the program's rules.
import json { Json }
import random { Rng }
import time { Date }
import ./audit
import ./billing
import ./catalog
import ./fixtures { pick }
import ./network
import ./term { SettleDays }

const switches: List<Text> = ["a", "b", "c", "d"]
const features: List<Text> = switches + ["gb", "pooled"]
const lines: List<Text> = ["1", "2", "3"]

data Offer {
  grants: List<Text>,
  allowances: Map<Text, Int>,
  requires: List<Text>,
  excludes: List<Text>,
  is_shared: Bool,
}

Offer is Json { is_shared as "shared" }

// The model counts days from the one that's judged, which is 2028-03-01.
const calendar: List<Text> = [
  "02-27", "02-28", "02-29", "03-01", "03-02", "03-03", "03-04", "03-05",
]

fn date(day: Int) -> Text { "2028-{calendar[day + 3]}" }

data Sale { line: Text, family: Text, bundle: Text, status: Text, starts: Int?, ends: Int? }

fn Sale.state(self) -> Text {
  if (@ends is some(last) and last < 0) or (@status == "ended" and @ends is none) { return "ended" }
  if @starts is some(first) and first > 0 { return "upcoming" }
  if @status == "suspended" { "suspended" } else { "active" }
}

fn Sale.is_active(self) -> Bool { @state() is "active" | "suspended" }

// A line's features, each with its "amount,pool" cells.
type Live = Map<Text, Text>

data World {
  offers: Map<Text, Offer>,
  sales: List<Sale>,
  live: Map<Text, Live>,
  is_dated: Bool,
  settle: SettleDays,
  keep: List<Text> = [],
}

fn Offer.has(self, feature: Str) -> Bool { (@grants + @allowances.keys()).has(feature) }

fn some_of(edit rng: Rng, choices: [Text], percent: Int) -> List<Text> {
  choices.filter(_ => rng.below(100) < percent)
}

fn random_offer(edit rng: Rng) -> Offer {
  is_shared = rng.below(3) == 0
  grants = some_of(edit rng, switches, 45)
  amounts = some_of(edit rng, if is_shared { ["gb", "pooled"] } else { ["gb"] }, 50)
  requires = some_of(edit rng, features, 18)
  others = features.filter(feature => not (grants + amounts + requires).has(feature))
  allowances = Map.of(amounts, feature => (feature, Int(rng.below(3))))
  Offer { grants, allowances, requires, excludes: some_of(edit rng, others, 15), is_shared }
}

// A day from `earliest` to three days ahead, or often none.
fn random_day(edit rng: Rng, earliest: Int) -> Int? {
  if rng.below(5) < 2 { earliest + rng.below(4 - earliest) } else { none }
}

fn random_world(edit rng: Rng, is_dated: Bool, may_suspend: Bool) -> World {
  names: List<Text> = ["p", "q", "r", "s", "t"]
  var world = World {
    offers: Map.of(names, name => (name, random_offer(edit rng))),
    sales: [],
    live: Map(),
    is_dated,
    settle: if is_dated and rng.below(2) == 0 { rng.below(6) } else { 0 },
  }

  families: List<Text> = ["", "lee", "lee", "kim"]
  for line in lines {
    home = pick(edit rng, families)
    for _ in 0..rng.below(6) {
      family = if rng.below(8) == 0 { pick(edit rng, families) } else { home }
      bundle = if rng.below(50) == 0 { "unlisted" } else { pick(edit rng, names) }
      var status = pick(edit rng, ["active", "active", "ended"])
      if may_suspend and rng.below(6) == 0 { status = "suspended" }
      starts = if is_dated { random_day(edit rng, -3) } else { none }
      ends = if is_dated { random_day(edit rng, starts else -3) } else { none }
      world.sales.push(Sale { line, family, bundle, status, starts, ends })
    }

    world.live[line] = Map.of(some_of(edit rng, features + ["fax"], 50), feature => {
      (feature, pick(edit rng, [",", ",", ",", "0,", "1,", "2,", "2,lee", "1,kim"]))
    })
  }

  rng.shuffle(edit world.sales)
  world
}

fn World.audited(self) -> audit.Audit {
  kinds = `{"a":"switch","b":"switch","c":"switch","d":"switch","gb":"allowance","pooled":"pool"}`
  offers = catalog.parse(`{"features":` + kinds + `,"bundles":` + json.encode(@offers) + "}")
  var billed = "line,family,bundle,status{if @is_dated { ",starts,ends" } else { "" }}\n"
  var settings = "line,feature,amount,pool\n"
  for sale in @sales {
    dates = [sale.starts, sale.ends].map(day => ",{day.map(date) else ""}").join("")
    billed.add("{sale.line},{sale.family},{sale.bundle},{sale.status}")
    billed.add(if @is_dated { "{dates}\n" } else { "\n" })
  }

  for line, live in @live {
    for feature, cells in live { settings.add("{line},{feature},{cells}\n") }
  }

  as_of = if @is_dated { Date.parse(date(0)) } else { none }
  audit.run(
    billing.parse(billed, offers, as_of: as_of, settle: @settle),
    network.parse(settings),
    Set.of(@keep),
  )
}

fn World.families(self, line: Str) -> Set<Text> {
  Set.of(
    @sales
      .filter(sale => sale.line == line and sale.is_active() and sale.family != "")
      .map(sale => sale.family)
  )
}

// The offers that apply to a line, or none if they're unclear or contradictory.
fn World.bought(self, line: Str) -> List<Offer>? {
  families = @families(line)
  if families.size > 1 or not @sales.any(sale => sale.line == line) { return none }

  var bought = List<Offer>()
  for sale in @sales {
    if not sale.is_active() { continue }
    if sale.line != line and not @families(sale.line).any(name => families.has(name)) { continue }
    offer = try @offers.get(sale.bundle)
    if offer.is_shared and sale.family == "" { return none }
    if sale.line == line or (offer.is_shared and families.has(sale.family)) { bought.push(offer) }
  }

  for feature in features {
    is_granted = bought.any(offer => offer.has(feature))
    if is_granted and bought.any(offer => offer.excludes.has(feature)) { return none }
    if not is_granted and bought.any(offer => offer.requires.has(feature)) { return none }
  }

  bought
}

// The offers that once applied to a line, by its own sales or through a family that it's been in.
fn World.ended(self, line: Str) -> List<Offer> {
  begun = @sales.filter(sale => sale.state() != "upcoming")
  begun.filter_map(sale => {
    offer = try @offers.get(sale.bundle)
    was_shared = offer.is_shared
      and sale.family != ""
      and begun.any(own => own.line == line and own.family == sale.family)
    has_ended = if sale.is_active() {
      was_shared and not @families(line).has(sale.family)
    } else {
      was_shared or sale.line == line
    }

    if has_ended { offer } else { none }
  })
}

// A line's own sales, and those of shared offers that name its family.
fn World.sales_of(self, line: Str) -> List<Sale> {
  @sales.filter(sale => {
    is_shared = @offers.get(sale.bundle)?.is_shared else false
    sale.line == line or (is_shared and @families(line).has(sale.family))
  })
}

// The line's sales that are in this state and grant the feature.
fn World.granting(self, line: Str, state: Str, feature: Str) -> List<Sale> {
  @sales_of(line).filter(sale => {
    sale.state() == state and @offers.get(sale.bundle) is some(offer) and offer.has(feature)
  })
}

// The report's reason for each kept feature that's on, and that one of the line's offers excludes.
fn World.excluded_and_kept(self, line: Str) -> List<Text> {
  active = @sales_of(line).filter(sale => sale.is_active())
  Set.of(active.map(sale => sale.bundle)).keys().sorted().flat_map(name => {
    @offers[name].excludes
      .filter(feature => @keep.has(feature) and @live[line].has(feature))
      .map(feature => "  {name} excludes {feature}, which is kept")
  })
}

// What the report says of a line that isn't held, if it has to be left alone.
fn World.left_alone(self, line: Str, wanted: Live) -> List<Text>? {
  sales = @sales_of(line)
  if not sales.any(sale => sale.state() == "suspended") {
    if @live[line] == wanted and @excluded_and_kept(line).is_empty() { return none }
    changes = sales.filter_map(sale => sale.starts)
      + sales.filter_map(sale => sale.ends).map(last => last + 1)
    latest = try changes.filter(day => -@settle < day < @settle).max()
    return ["{line}: waiting for a change on {date(latest)}"]
  }

  still_on = features.sorted().filter(feature => {
    @live[line].has(feature)
      and not @granting(line, "suspended", feature).is_empty()
      and @granting(line, "active", feature).is_empty()
  })

  var said: List<Text> = ["{line}: suspended"]
  if not still_on.is_empty() { said.push("  still on: {still_on.join(", ")}") }
  said
}

// The line's heading in the report, and all that's under it.
fn section(report: Str, line: Str) -> List<Text> {
  var is_inside = false
  report.lines().filter_map(text => {
    if not text.starts_with("  ") { is_inside = text.starts_with("{line}: ") }
    if is_inside { copy text } else { none }
  })
}

// A feature that's on and isn't bought, with the offers that it may have come from.
data Unbought { feature: Text, is_kept: Bool, origins: List<Offer>, stands_in_way_of: List<Text> }

fn World.unbought(self, line: Str, bought: [Offer]) -> List<Unbought> {
  ended = @ended(line)
  @live[line].keys().filter(feature => not bought.any(offer => offer.has(feature))).map(feature => {
    var origins = ended.filter(offer => offer.has(feature))
    if origins.is_empty() {
      origins = @offers.values().filter(offer => offer.has(feature))
    }

    stands_in_way_of = features.filter(other => {
      origins.any(offer => offer.excludes.has(other))
        or (ended + bought).any(offer => offer.has(other) and offer.excludes.has(feature))
    })

    Unbought { feature, is_kept: @keep.has(feature), origins, stands_in_way_of }
  })
}

// An unbought feature, and the other unbought ones that it relies on, however indirectly.
fn with_supports(unbought: [Unbought], feature: Str) -> List<Unbought> {
  var found = unbought.filter(item => item.feature == feature), at = 0
  while at < found.size {
    item = found[at]
    for other in unbought {
      is_needed = item.origins.any(offer => {
        offer.requires.has(other.feature)
          and not (offer.has(other.feature) and offer.requires.has(item.feature))
      })

      if is_needed { found.push_unique(other) }
    }

    at += 1
  }

  found
}

// Features that rely on each other don't count, since one of them has to go first. Nor do
// kept ones, which never go.
fn is_relied_on(unbought: [Unbought], live: Live, feature: Str) -> Bool {
  live.keys().any(other => {
    with_supports(unbought, other).any(item => item.feature == feature)
      and not unbought.any(item => item.feature == other and item.is_kept)
      and not with_supports(unbought, feature).any(item => item.feature == other)
  })
}

fn is_in_way(unbought: [Unbought], live: Live, feature: Str) -> Bool {
  unbought.any(item => live.has(item.feature) and item.stands_in_way_of.has(feature))
}

fn expected_settings(bought: [Offer], family: Str) -> Live {
  Map.of(features.filter(feature => bought.any(offer => offer.has(feature))), feature => {
    total = bought.sum(offer => offer.allowances.get(feature) else 0)
    cells = match feature {
      "gb" => "{total},"
      "pooled" => "{total},{family}"
      else => ","
    }

    (feature, cells)
  })
}

// Whether all of a feature's prerequisites are on, however indirect.
fn is_ready(bought: [Offer], live: Live, feature: Text) -> Bool {
  var needed: List<Text> = [feature], at = 0
  while at < needed.size {
    for offer in bought.filter(offer => offer.has(needed[at])) {
      for other in offer.requires {
        if not (offer.has(other) and offer.requires.has(needed[at])) { needed.push_unique(other) }
      }
    }

    at += 1
  }

  needed[1..].all(other => live.has(other))
}

fn can_all_start(bought: [Offer], wanted: Live, take live: Live) -> Bool {
  for _ in wanted.keys() {
    for feature, cells in wanted {
      if is_ready(bought, live, feature) { live[feature] = cells }
    }
  }

  wanted.all((feature, _) => live.has(feature))
}

// An allowance that's on with no amount has no limit.
fn level(cells: Str) -> Int { cells.cut(',').0.to_int() else Int.max_value() }

// Whether the line is short of something that it pays for.
fn lacks(wanted: Live, live: Live, feature: Str) -> Bool {
  bought = wanted.get(feature) else return false
  had = live.get(feature) else return true
  is_switch = switches.has(feature)
  is_outside_pool = feature == "pooled" and had.cut(',').1 != bought.cut(',').1
  is_outside_pool or (not is_switch and level(had) < level(bought))
}

// A row of the repair list, as it's written. `setting` is its "amount,pool" cells.
data Listed { number: Text, line: Text, action: Text, feature: Text, setting: Text, cause: Text }

fn listed_rows(found: audit.Audit) -> List<Listed> {
  found.repair_list.lines()[1..].map(row => {
    [number, line, action, feature, amount, pool, cause] =
      row.split(',').list() else panic("a row has 7 cells")
    Listed { number, line, action, feature, setting: "{amount},{pool}", cause }
  })
}

fn listed_for(found: audit.Audit, line: Str) -> List<Listed> {
  listed_rows(found).filter(row => row.line == line)
}

fn is_held(found: audit.Audit, line: Str) -> Bool {
  found.report.lines().has("{line}: held for a person")
}

// Applies one line's rows of the repair list, and checks each one on the way.
fn apply(rows: [Listed], bought: [Offer], unbought: [Unbought], wanted: Live, edit live: Live) {
  var after_last_on = copy live, has_cut = false
  for at, row in rows {
    (action, feature) = (row.action, row.feature)
    expect live.get(feature) != wanted.get(feature)
    expect live.has(feature) == (action != "on")
    if action == "on" {
      expect is_ready(bought, live, feature)
      expect not is_in_way(unbought, live, feature)
      expect not bought.any(
        offer => offer.has(feature) and offer.excludes.any(other => live.has(other))
      )
    }

    if action == "adjust" {
      expect wanted.all((other, _) => live.has(other))
      is_cut = level(wanted[feature]) < level(live[feature])
      expect is_cut or not has_cut
      has_cut = is_cut
    }

    if action == "off" {
      expect not wanted.has(feature)
      expect not is_relied_on(unbought, live, feature)

      // It goes off early only for the very next feature, once nothing else is free to come on.
      if rows[at..].first_where(later => later.action != "off") is some(next) {
        expect next.action == "on"
        expect is_in_way(with_supports(unbought, feature), after_last_on, next.feature)
        expect wanted.keys().all(other => {
          live.has(other)
            or not is_ready(bought, live, other)
            or is_in_way(unbought, after_last_on, other)
        })
      }

      _ = live.swap_remove(feature)
    } else {
      live[feature] = row.setting
      if action == "on" { after_last_on = copy live }
    }
  }
}

// What a line should end with: what it has bought, and the other kept features that it has.
fn World.wanted(self, line: Str, bought: [Offer]) -> Live {
  var wanted = expected_settings(bought, @families(line).keys().join(""))
  for item in @unbought(line, bought) {
    if item.is_kept { wanted[item.feature] = @live[line][item.feature] }
  }

  wanted
}

fn World.has_kept_in_way(self, line: Str, bought: [Offer], wanted: Live) -> Bool {
  live = @live[line]
  kept = @unbought(line, bought).filter(item => item.is_kept)
  wanted.any((feature, _) => not live.has(feature) and is_in_way(kept, live, feature))
}

fn World.is_known(self, line: Str) -> Bool {
  not @live[line].is_empty() or @sales.any(sale => sale.line == line)
}

type Outcome =
  | unknown  // neither export mentions the line
  | held     // for a reason whose words the model doesn't give
  | no_steps(said: List<Text>)
  | put_right(bought: List<Offer>, wanted: Live)  // which may take no steps

// The first of these that fits is what should become of the line.
fn World.outcome(self, line: Str) -> Outcome {
  if not @is_known(line) { return :unknown }
  bought = @bought(line) else return :held
  wanted = @wanted(line, bought)
  if not can_all_start(bought, wanted, @live[line]) { return :held }
  if @left_alone(line, wanted) is some(said) { return :no_steps(said) }
  if @has_kept_in_way(line, bought, wanted) { return :held }

  reasons = @excluded_and_kept(line)
  if not reasons.is_empty() { return :no_steps(["{line}: held for a person"] + reasons) }
  :put_right(bought, wanted)
}

fn World.check_steps(self, line: Str, rows: [Listed], bought: [Offer], wanted: Live) {
  var live = copy @live[line]
  apply(rows, bought, @unbought(line, bought), wanted, edit live)
  expect live == wanted
  expect not bought.any(offer => offer.excludes.any(feature => live.has(feature)))

  // With no exclusions in play, switching off comes last.
  if @offers.all((_, offer) => offer.excludes.is_empty()) {
    expect rows.map(row => row.action == "off").is_sorted()
  }
}

fn World.check_cause(self, row: Listed, sentence: Str, wanted: Live) {
  (line, feature) = (row.line, row.feature)
  is_left_over = @ended(line).any(offer => offer.has(feature))
  upcoming = @granting(line, "upcoming", feature).map(sale => (sale.starts else 0, sale.bundle))
  if is_left_over or lacks(wanted, @live[line], feature) {
    expect row.cause == "plan_change"
  } else if upcoming.sorted().first() is some((day, bundle)) {
    expect row.cause == "early" and sentence.ends_with("(early: {bundle} starts on {date(day)})")
  } else {
    expect row.cause == "stray"
  }
}

fn World.check_line(self, line: Str, found: audit.Audit) {
  (rows, said) = (listed_for(found, line), section(found.report, line))
  match @outcome(line) {
    :unknown => { expect rows.is_empty() and said.is_empty() }
    :held => {
      expect rows.is_empty() and is_held(found, line)
      expect not said.any(reason => reason.ends_with("which is kept"))
    }
    :no_steps(expected) => { expect rows.is_empty() and said == expected }
    :put_right(bought, wanted) => {
      expect not is_held(found, line)
      expect said.size == if rows.is_empty() { 0 } else { rows.size + 1 }
      @check_steps(line, rows, bought, wanted)
      for at, row in rows { @check_cause(row, said[at + 1], wanted) }
    }
  }
}

// How the report begins the sentence for a row of the repair list.
fn sentence_start(row: Listed, live: Live) -> Text {
  (feature, to) = (row.feature, setting_in_words(row.setting))
  words = match row.action {
    "on" if row.setting.starts_with(",") => "switch on {feature}"
    "on" => "switch on {feature} at {to}"
    "adjust" => "adjust {feature} from {setting_in_words(live[feature])} to {to}"
    else => "switch off {feature}"
  }

  cause = if row.cause == "plan_change" { "half-finished plan change" } else { row.cause }
  "  {row.number}. {words} ({cause}: "
}

fn setting_in_words(cells: Str) -> Text {
  (amount, some(pool)) = cells.cut(',') else panic("a setting has 2 cells")
  "{if amount == "" { "on" } else { amount }}{if pool == "" { "" } else { " in pool {pool}" }}"
}

// A person reads the report and a program applies the list, so the two have to say the same.
fn World.check_report(self, found: audit.Audit) {
  rows = listed_rows(found)
  report = found.report.lines()
  var line = "", repaired = 0, held = 0, suspended = 0, waiting = 0, at = 0, is_repairing = false
  for text in report[..report.size - 1] {
    if not text.starts_with("  ") {
      next = text.cut(':').0
      expect line < next
      line = next
      is_repairing = text == "{line}: to repair"
      match text.trim_prefix("{line}: ") {
        "to repair" => repaired += 1
        "suspended" => suspended += 1
        "held for a person" => held += 1
        else => waiting += 1
      }
    } else if is_repairing {
      expect rows[at].number == "{at + 1}" and rows[at].line == line
      expect text.starts_with(sentence_start(rows[at], @live[line]))
      at += 1
    }
  }

  known = lines.count(name => @is_known(name))
  expect at == rows.size and found.held_lines == held
  expect report[report.size - 1]
    == "{known.with_noun("line", "lines")}: {known - repaired - held - suspended - waiting} right, "
      + "{repaired} to repair in {at.with_noun("step", "steps")}, {held} held"
      + (if suspended > 0 { ", {suspended} suspended" } else { "" })
      + (if waiting > 0 { ", {waiting} waiting" } else { "" })
}

fn unnumbered(rows: [Listed]) -> List<Listed> { rows.map(row => Listed { ..row, number: "" }) }

// Unless it holds the line, keeping is the same as picking those rows out of the list by hand.
fn World.check_against_plain(self, line: Str, found: audit.Audit, plain: audit.Audit) {
  if is_held(plain, line) {
    expect section(found.report, line) == section(plain.report, line)
  } else if not is_held(found, line) {
    spared =
      listed_for(plain, line).filter(row => row.action != "off" or not @keep.has(row.feature))
    expect unnumbered(listed_for(found, line)) == unnumbered(spared)
  }
}

test "applying the repair list gives each line what it bought, safely" (seed: u64) {
  var rng = random.new(seed)
  for round in 0..90 {
    world = random_world(edit rng, is_dated: round % 3 > 0, may_suspend: round % 6 >= 4)
    found = world.audited()
    for line in lines { world.check_line(line, found) }
    world.check_report(found)
  }
}

test "with kept features, each line also ends with those that it had" (seed: u64) {
  var rng = random.new(seed)
  for round in 0..45 {
    var world = random_world(edit rng, is_dated: round % 3 > 1, may_suspend: round % 5 == 0)
    plain = world.audited()
    world.keep = some_of(edit rng, features + ["fax", "telex"], 40)
    found = world.audited()
    for line in lines {
      world.check_line(line, found)
      world.check_against_plain(line, found, plain)
    }

    world.check_report(found)
  }
}
