// A layout that's being worked on. It keeps its score up to date as trees are changed, and can undo
// changes, so the search tries an idea by making it and looking at the score.
import ./budget
import ./nearby { Nearby }
import ./needs { Need }
import ./orchard { Orchard, VarietyId }
import ./recent { Recent }
import ./risks { Risks }
import ./scoring { Outcome, Score }
import ./targets { Target }

data Change { spot: Size, was: VarietyId? }

pub type Draft {
  pub readonly site: Frozen<Orchard>,
  pub readonly near: Frozen<Nearby>,
  pub readonly targets: List<Target>,
  pub readonly minimums: List<Int>,  // For each variety.
  pub readonly needs: List<Need>,  // For each variety.
  pub readonly suits: List<List<Bool>>,  // By donor, and then by receiver.
  pub readonly trees: List<VarietyId?>,  // For each spot.
  pub readonly counts: List<Int>,  // For each variety.
  pub readonly work: Int = 0,  // The steps that its changes took, as `budget` charges them.
  pub readonly empty_count: Int,  // Outside the given rows, which are no room for another variety.
  max_uncovered: Int,
  recent: Recent,
  is_beyond_backup: List<Bool>,           // For each variety.
  given_counts: List<Int>,                // For each variety, its new trees in given rows.
  donors: List<Int>,                      // For each spot, how many donors its tree has.
  risks: Risks?,                          // It's none if no variety needs a backup.
  row_counts: List<Map<VarietyId, Int>>,  // A variety is dropped when its count reaches 0.
  gaps: Int = 0,
  mixed_rows: Int = 0,
  breaks: Int = 0,
  history: List<Change> = [],
}

// Returns a draft with only the existing trees.
pub fn Draft.new(site: Orchard, max_uncovered: Int = orchard.max_spots) -> Draft {
  kinds = site.varieties.size
  suits = List.filled_by(kinds, donor => List.filled_by(kinds, taker => site.suits(donor, taker)))
  aims = targets.of(site)
  wants = needs.of(site, suits, aims)
  var draft = Draft {
    site: Frozen.of(site),
    near: Frozen.of(Nearby(site)),
    targets: aims,
    minimums: targets.minimums(aims),
    needs: wants,
    suits,
    trees: List.filled(site.spots.size, none),
    counts: List.filled(kinds, 0),
    empty_count: site.spots.count(spot => spot.given is none),
    max_uncovered,
    recent: Recent(site.spots.size),
    is_beyond_backup: needs.beyond_backup(site, suits, wants),
    given_counts: List.filled(kinds, 0),
    donors: List.filled(site.spots.size, 0),
    risks: if site.needs_backup() { Risks(site) } else { none },
    row_counts: List.filled(site.rows.size, Map()),
  }

  for at, spot in site.spots { draft.put(at, spot.existing) }
  draft
}

pub fn Draft.is_free(self, at: Size) -> Bool { @site.spots[at].existing is none }

// Says whether the search may put this in a spot. A given row takes only its own variety, and keeps
// as many of those as are wanted there, however much better the score would be without them.
pub fn Draft.allows(self, at: Size, tree: VarietyId?) -> Bool {
  if not @is_free(at) { return false }
  variety = @site.spots[at].given else return true
  if tree is not none { return tree == variety }
  @given_counts[variety] > @targets[variety].in_given_rows()
}

pub fn Draft.is_gap(self, at: Size) -> Bool {
  @donors[at] == 0 and @trees[at] is some(variety) and @needs[variety] is :coverable
}

pub fn Draft.is_at_risk(self, at: Size) -> Bool { @risks?.has(at) else false }

// Says whether a tree of this variety within reach would back up the one at `at`, which is at risk.
pub fn Draft.would_back_up(self, at: Size, donor: VarietyId) -> Bool {
  @trees[at] is some(receiver) and @suits[donor][receiver] and @risks?.would_end(at, donor) == true
}

// Says whether a tree of this variety within reach would cover or back up the one at `at`.
pub fn Draft.is_in_want_of(self, at: Size, donor: VarietyId) -> Bool {
  if @is_at_risk(at) { return @would_back_up(at, donor) }
  @is_gap(at) and @trees[at] is some(receiver) and @suits[donor][receiver]
}

// Counting these keeps a variety's pollen trees in the rows that were given to it, where they can
// be.
fn Draft.strays_of(self, variety: VarietyId) -> Int {
  target = @targets[variety]
  if target.given_spots == 0 { return 0 }
  max(@counts[variety] - @given_counts[variety] - (target.limit - target.in_given_rows()), 0)
}

// Counts the trees at risk. If a variety is beyond backup, its wanted trees still count when
// they're missing. Otherwise every pollen tree would take the spot of one, to make the count lower.
fn Draft.risk_count(self) -> Int {
  var count = @risks?.count else return 0
  for variety, is_beyond in @is_beyond_backup {
    if is_beyond { count += max(@targets[variety].limit - @counts[variety], 0) }
  }

  count
}

// Says whether the tree in this spot is at risk, and wouldn't still be counted if it were missing.
fn Draft.adds_to_risk(self, at: Size) -> Bool {
  variety = @trees[at] else return false
  @is_at_risk(at)
    and not (@is_beyond_backup[variety] and @counts[variety] <= @targets[variety].limit)
}

pub fn Draft.score(self) -> Score {
  var uncovered = @gaps, barren = 0, short = 0, last_resorts = 0, extra = 0, unplanted = 0
  var absent = 0, crowded_out = 0, strays = 0
  for variety, count in @counts {
    target = @targets[variety]
    beyond = max(count - max(target.total(), @minimums[variety]), 0)
    if @needs[variety] is :hopeless | :last_resort { uncovered += count }
    if @needs[variety] is :hopeless { barren += beyond }
    if @needs[variety] is :last_resort { last_resorts += beyond }
    absent += Int(count == 0 and target.limit > 0)
    crowded_out += max(@minimums[variety] - count, 0)
    short += max(target.total() - count, 0)
    strays += @strays_of(variety)
    extra += max(count - target.limit, 0)
    unplanted += max(target.limit - count, 0)
  }

  Score {
    overdrawn: max(uncovered - @max_uncovered, 0),
    gaps: @gaps,
    barren,
    absent,
    crowded_out,
    short,
    last_resorts,
    strays,
    extra,
    unplanted,
    at_risk: @risk_count(),
    mixed_rows: @mixed_rows,
    breaks: @breaks,
  }
}

pub fn Draft.outcome(self) -> Outcome { Outcome { score: @score(), empty_count: @empty_count } }

// Returns the spots on either side of this one in its row.
pub fn Draft.sides(self, at: Size) -> [Size?; 2] {
  row = @site.rows[@site.spots[at].row]
  [if at > row.first { at - 1 } else { none }, if at + 1 < row.end() { at + 1 } else { none }]
}

// Plants a tree in a free spot, or empties it.
pub fn Draft.set(edit self, at: Size, tree: VarietyId?) {
  require @is_free(at) and @site.spots[at].admits(tree)

  if @trees[at] == tree { return }
  @history.push(Change { spot: at, was: @trees[at] })
  @put(at, tree)
}

// Returns a mark for `undo_to`.
pub fn Draft.mark(self) -> Size { @history.size }

pub fn Draft.undo_to(edit self, mark: Size) {
  for change in reverse @history.split_off(mark) { @put(change.spot, change.was) }
}

// Keeps the changes since the mark if they beat the score `before`, and otherwise undoes them. The
// risk of `excused` trees isn't held against them.
pub fn Draft.keep_if_better(edit self, mark: Size, before: Score, excused: Int = 0) -> Bool {
  is_better = @score().beats(before, excused)
  if not is_better { @undo_to(mark) }
  is_better
}

// Plants a tree in a free spot, or empties it, and undoes that unless the layout is better for it.
// Returns whether the change was kept. If the new tree is at risk itself, that's excused.
pub fn Draft.set_if_better(edit self, at: Size, tree: VarietyId?) -> Bool {
  before = @score()
  added_to_risk = @adds_to_risk(at)
  mark = @mark()
  @set(at, tree)
  @keep_if_better(mark, before, excused: Int(@adds_to_risk(at) and not added_to_risk))
}

fn Draft.put(edit self, at: Size, tree: VarietyId?) {
  was = @trees[at]
  if was == tree { return }
  @breaks += @added_breaks(at, tree)
  @mixed_rows += @added_mixed_rows(at, tree)
  edit in_row = @row_counts[@site.spots[at].row]
  if was is some(variety) {
    @counts[variety] -= 1
    in_row.get_or_insert(variety, 0) -= 1
    if in_row.get(variety) == 0 { _ = in_row.swap_remove(variety) }
  }

  if tree is some(variety) {
    @counts[variety] += 1
    in_row.increment(variety)
  }

  if @is_free(at) and @site.spots[at].given is some(variety) {
    @given_counts[variety] += if tree is none { -1 } else { 1 }
  }

  if @site.spots[at].given is none { @empty_count += Int(tree is none) - Int(was is none) }

  @gaps -= Int(@is_gap(at))
  @trees[at] = tree
  @recount_donors(at, was, tree)
  @gaps += Int(@is_gap(at))
}

// Brings the donor counts up to date, at a spot whose tree has changed and all around it.
fn Draft.recount_donors(edit self, at: Size, was: VarietyId?, tree: VarietyId?) {
  if edit @risks is some(tracked) { tracked.reset(at, tree) }
  var own = 0
  @recent.fetch(@near, at)
  spots = @recent.list(at)
  for spot in spots {
    neighbour = @trees[spot] else continue
    loses = was is some(variety) and @suits[variety][neighbour]
    gains = tree is some(variety) and @suits[variety][neighbour]
    gives = tree is some(variety) and @suits[neighbour][variety]
    own += Int(gives)
    if loses != gains {
      had = @donors[spot]
      @donors[spot] += Int(gains) - Int(loses)
      if @needs[neighbour] is :coverable { @gaps += Int(@donors[spot] == 0) - Int(had == 0) }
    }

    if edit @risks is some(tracked) {
      if loses and was is some(variety) { tracked.add_donor(spot, variety, -1) }
      if gains and tree is some(variety) { tracked.add_donor(spot, variety, 1) }
      if gives { tracked.add_donor(at, neighbour, 1) }
    }
  }

  @donors[at] = own
  @work += budget.change_work(spots.size, @counts.size, has_backups: @risks is not none)
}

// Returns how the number of breaks would change if this spot held this tree.
pub fn Draft.added_breaks(self, at: Size, tree: VarietyId?) -> Int {
  var added = 0
  for side in @sides(at) {
    beside = @trees[side else continue]
    added += Int(beside != tree) - Int(beside != @trees[at])
  }

  added
}

// Returns how the number of mixed rows would change if this spot held this tree.
pub fn Draft.added_mixed_rows(self, at: Size, tree: VarietyId?) -> Int {
  if @trees[at] == tree { return 0 }
  in_row = @row_counts[@site.spots[at].row]
  var kinds = in_row.size
  if @trees[at] is some(variety) and in_row.get(variety) == 1 { kinds -= 1 }
  if tree is some(variety) and not in_row.has(variety) { kinds += 1 }
  Int(kinds > 1) - Int(in_row.size > 1)
}
