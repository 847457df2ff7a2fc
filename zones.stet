// Fits a town of many zones at once, to totals for each zone and for areas made of several.

part of synthpop

// A block, a village or any other place that gets groups of its own. The name is only for reports.
pub data Zone<Shared: Owned, Member: Owned> {
  name: Text,
  size: Size,
  targets: List<Target<Shared, Member>> = [],
}

// Its targets count over its zones together. Areas may nest or overlap, and needn't cover every
// zone.
pub data Area<Shared: Owned, Member: Owned> {
  name: Text,
  zones: List<Int>,  // These are indexes of zones. One that's repeated counts once.
  targets: List<Target<Shared, Member>> = [],
}

// A zone's name, and what a Population holds.
pub data FittedZone<Shared: Owned, Member: Owned> {
  name: Text,
  groups: List<Group<Shared, Member>>,
  sources: List<Size>,
  gaps: List<Gap>,
}

pub data FittedArea { name: Text, gaps: List<Gap> }

// The zones and the areas are in the order that they were given.
pub data Town<Shared: Owned, Member: Owned> {
  zones: List<FittedZone<Shared, Member>>,
  areas: List<FittedArea>,
}

pub type Level = zone | area

// An unmatched target of the zone or the area that has this index in its list, and this name.
pub data UnmatchedIn { level: Level, index: Size, name: Text, target: Unmatched }

// The area that has this index in its list, and this name, lists a `zone` that doesn't exist.
pub data UnknownZone { index: Size, name: Text, zone: Int }

// The first of these that applies is given.
pub type TownRefusal = unmatched(List<UnmatchedIn>) | unknown_zone(UnknownZone) | no_examples

TownRefusal is Shown {
  fn text(self) -> Text {
    match self {
      :unmatched(targets) => "no example matches {targets.map(each => each.describe()).join(", ")}"
      :unknown_zone(area) =>
        "area {area.index} \"{area.name}\" lists zone {area.zone}, which doesn't exist"
      :no_examples => "{Refusal.no_examples}"
    }
  }
}

fn UnmatchedIn.describe(self) -> Text {
  "target {@target.index} \"{@target.name}\" of {@level.name} {@index} \"{@name}\""
}

// Fills each zone with copies of the examples, and returns the gap that remains for each target of
// each zone and area. The limits in `options` are for the whole town.
pub fn synthesize_town<Shared: Owned + Copy, Member: Owned + Copy>(
  examples: [Group<Shared, Member>],
  zones: [Zone<Shared, Member>],
  areas: [Area<Shared, Member>],
  edit rng: random.Rng,
  options: Options = Options {},
) -> Town<Shared, Member> fails TownRefusal uses nothing {
  claim if succeeds {
    result.zones.size == zones.size
      and every index, zone in zones { is_true_zone(result.zones[index], zone, examples) }
  }

  claim if succeeds {
    result.areas.size == areas.size
      and every index, area in areas { is_true_area(result.areas[index], area, result.zones) }
  }

  claim if has_unmatched(examples, zones, areas) {
    fails TownRefusal.unmatched(listed) and lists_unmatched_in_town(listed, examples, zones, areas)
  } else if any area in areas { not area.lists_only(zones.size) } {
    fails TownRefusal.unknown_zone(named) and is_first_unknown(named, areas, zones.size)
  } else if examples.size == 0 and any zone in zones { zone.size > 0 } {
    fails TownRefusal.no_examples
  } else {
    succeeds
  }

  // A refusal comes before any fitting, and uses none of the random numbers.
  claim draw.calls.size == if fails { 0 } else { 1 }
  claim never uses fitting.fit_weights except [draw]
  claim if fails { identical(rng, old rng) }

  check_town(examples, zones, areas)

  margins = town_margins(examples, zones, areas)
  start = List.filled(examples.size, 1.0)
  sources = draw(margins, start, zones.map(zone => zone.size), edit rng, options)
  town_of(sources, examples, zones, areas)
}

// Copies the examples that were chosen for each zone, and measures the result.
fn town_of<Shared: Owned + Copy, Member: Owned + Copy>(
  sources: [List<Size>],
  examples: [Group<Shared, Member>],
  zones: [Zone<Shared, Member>],
  areas: [Area<Shared, Member>],
) -> Town<Shared, Member> {
  proved require every area in areas { area.lists_only(zones.size) }
  proved require sources.size == zones.size and every index, row in sources {
    row.size == zones[index].size and every source in row { source < examples.size }
  }

  claim result.zones.size == zones.size and result.areas.size == areas.size
  claim every index, zone in zones { is_true_zone(result.zones[index], zone, examples) }
  claim every index, zone in result.zones { zone.sources == sources[index] }
  claim every index, area in areas { is_true_area(result.areas[index], area, result.zones) }

  var fitted = List<FittedZone<Shared, Member>>()
  for index, zone in zones { fitted.push(zone.filled_with(sources[index], examples)) }
  reports = areas.map(area => area.measured_in(fitted))
  Town { zones: fitted, areas: reports }
}

fn check_town<Shared: Owned, Member: Owned>(
  examples: [Group<Shared, Member>],
  zones: [Zone<Shared, Member>],
  areas: [Area<Shared, Member>],
) fails TownRefusal {
  unmatched = find_unmatched_in_town(examples, zones, areas)
  if not unmatched.is_empty() { fail :unmatched(unmatched) }

  for index, area in areas {
    if area.zones.first_where(zone => not (0 <= zone < zones.size)) is some(zone) {
      fail :unknown_zone(UnknownZone { index, name: area.name, zone })
    }
  }

  if examples.is_empty() and zones.any(zone => zone.size > 0) { fail :no_examples }
}

fn find_unmatched_in_town<Shared: Owned, Member: Owned>(
  examples: [Group<Shared, Member>],
  zones: [Zone<Shared, Member>],
  areas: [Area<Shared, Member>],
) -> List<UnmatchedIn> {
  claim lists_unmatched_in_town(result, examples, zones, areas)

  var unmatched = List<UnmatchedIn>()
  for index, zone in zones {
    invariant lists_unmatched_in_town(unmatched, examples, zones[..index], areas[..0])

    add_unmatched(edit unmatched, :zone, index, zone.name, zone.targets, examples)
  }

  for index, area in areas {
    invariant lists_unmatched_in_town(unmatched, examples, zones, areas[..index])

    add_unmatched(edit unmatched, :area, index, area.name, area.targets, examples)
  }

  unmatched
}

// Adds one zone's or area's unmatched targets to the end of the list.
fn add_unmatched<Shared: Owned, Member: Owned>(
  edit listed: List<UnmatchedIn>,
  level: Level,
  index: Size,
  name: Str,
  targets: [Target<Shared, Member>],
  examples: [Group<Shared, Member>],
) {
  spec from = (old listed).size
  claim from <= listed.size and every at, each in old listed { listed[at] == each }
  claim every at in from..listed.size {
    listed[at].level == level
      and listed[at].index == index
      and listed[at].is_from(name, targets, examples)
  }

  claim every at in from + 1..listed.size { listed[at - 1].comes_before(listed[at]) }
  claim leaves_none_out(listed, level, index, targets, examples)

  found = find_unmatched(examples, targets)
  listed.append(found.map(target => UnmatchedIn { level, index, name, target }))
}

// Returns the indexes of the zones that the area covers, each once and in order.
fn Area.covered(self, zone_count: Size) -> List<Size> {
  proved require @lists_only(zone_count)
  claim are_indexes(result, zone_count)
  claim every zone in 0..zone_count { result.has(zone) == @zones.has(zone) }

  var covered = @zones.map(zone => Size(zone))
  covered.sort()
  covered.dedup()
  covered
}

fn town_margins<Shared: Owned, Member: Owned>(
  examples: [Group<Shared, Member>],
  zones: [Zone<Shared, Member>],
  areas: [Area<Shared, Member>],
) -> List<Margin> {
  proved require every area in areas { area.lists_only(zones.size) }
  claim every margin in result { margin.is_for(zones.size, examples.size) }

  var margins = List<Margin>()
  for index, zone in zones { margins.append(margins_for(zone.targets, examples, [index])) }
  for area in areas {
    margins.append(margins_for(area.targets, examples, area.covered(zones.size)))
  }

  margins
}

fn Zone.filled_with<Shared: Owned + Copy, Member: Owned + Copy>(
  self,
  drawn: [Size],
  examples: [Group<Shared, Member>],
) -> FittedZone<Shared, Member> {
  proved require drawn.size == @size and every source in drawn { source < examples.size }
  claim is_true_zone(result, self, examples) and result.sources == drawn

  Population { groups, sources, gaps } = population_of(drawn, examples, @targets)
  FittedZone { name: @name, groups, sources, gaps }
}

fn Area.measured_in(self, zones: [FittedZone<Shared, Member>]) -> FittedArea {
  proved require @lists_only(zones.size)
  claim is_true_area(result, self, zones)

  covered = @covered(zones.size)
  gaps = @targets.map(target => {
    proof counts_each_once(zones, covered, @zones, target, zones.size)
    target.gap_at(target.count_over(zones, covered))
  })

  FittedArea { name: @name, gaps }
}

fn Target.count_over(self, zones: [FittedZone<Shared, Member>], covered: [Size]) -> Size {
  proved require every zone in covered { zone < zones.size }
  claim result == covered.sum(zone => recount_zone(zones, zone, self))

  var count: Size = 0
  for zone in covered {
    count = as_count(i128(@count_among(zones[zone].groups)) + count)
  }

  count
}

// The rest is only for claims. The zone has its name and size, intact copies and true gaps.
pub spec fn is_true_zone<Shared: Owned, Member: Owned>(
  fitted: FittedZone<Shared, Member>,
  zone: Zone<Shared, Member>,
  examples: [Group<Shared, Member>],
) -> Bool {
  fitted.name == zone.name
    and fitted.groups.size == zone.size
    and fitted.sources.size == zone.size
    and are_true_gaps(fitted.gaps, fitted.groups, zone.targets)
    and every at, source in fitted.sources {
      source < examples.size and identical(fitted.groups[at], examples[source])
    }
}

pub spec fn is_true_area<Shared: Owned, Member: Owned>(
  fitted: FittedArea,
  area: Area<Shared, Member>,
  zones: [FittedZone<Shared, Member>],
) -> Bool {
  fitted.name == area.name
    and fitted.gaps.size == area.targets.size
    and every at, target in area.targets {
      fitted.gaps[at].name == target.name
        and fitted.gaps[at].total == target.total
        and fitted.gaps[at].count == recount_area(zones, area.zones, target)
        and fitted.gaps[at].gap == recount_area(zones, area.zones, target) - target.total
    }
}

// This goes through the town's zones and not the area's list, so each can only count once.
pub spec fn recount_area<Shared: Owned, Member: Owned>(
  zones: [FittedZone<Shared, Member>],
  listed: [Int],
  target: Target<Shared, Member>,
) -> Int {
  range_list(0, zones.size).sum(index => {
    if listed.has(index) { recount_zone(zones, index, target) } else { 0 }
  })
}

pub spec fn recount_zone<Shared: Owned, Member: Owned>(
  zones: [FittedZone<Shared, Member>],
  index: Int,
  target: Target<Shared, Member>,
) -> Int {
  if zones.get(index) is some(zone) { recount(zone.groups, target) } else { 0 }
}

pub spec fn Area.lists_only(self, zone_count: Int) -> Bool {
  every zone in @zones { 0 <= zone < zone_count }
}

// It names the first area that lists a zone that doesn't exist, and that area's first such number.
pub spec fn is_first_unknown<Shared: Owned, Member: Owned>(
  named: UnknownZone,
  areas: [Area<Shared, Member>],
  zone_count: Int,
) -> Bool {
  named.index < areas.size
    and named.name == areas[named.index].name
    and not (0 <= named.zone < zone_count)
    and (every index in 0..named.index { areas[index].lists_only(zone_count) })
    and any at, zone in areas[named.index].zones {
      zone == named.zone
        and every earlier in 0..at { 0 <= areas[named.index].zones[earlier] < zone_count }
    }
}

pub spec fn has_unmatched<Shared: Owned, Member: Owned>(
  examples: [Group<Shared, Member>],
  zones: [Zone<Shared, Member>],
  areas: [Area<Shared, Member>],
) -> Bool {
  (any zone in zones {
    any target in zone.targets { is_unmatched(target, examples) }
  })
    or any area in areas {
      any target in area.targets { is_unmatched(target, examples) }
    }
}

// The list has all of the unmatched targets and no others, each once and in order.
pub spec fn lists_unmatched_in_town<Shared: Owned, Member: Owned>(
  listed: [UnmatchedIn],
  examples: [Group<Shared, Member>],
  zones: [Zone<Shared, Member>],
  areas: [Area<Shared, Member>],
) -> Bool {
  (every each in listed {
    match each.level {
      :zone => each.index < zones.size
        and each.is_from(zones[each.index].name, zones[each.index].targets, examples)
      :area => each.index < areas.size
        and each.is_from(areas[each.index].name, areas[each.index].targets, examples)
    }
  })
    and (every index, zone in zones {
      leaves_none_out(listed, :zone, index, zone.targets, examples)
    })
    and (every index, area in areas {
      leaves_none_out(listed, :area, index, area.targets, examples)
    })
    and every at in 1..listed.size { listed[at - 1].comes_before(listed[at]) }
}

pub spec fn UnmatchedIn.is_from<Shared: Owned, Member: Owned>(
  self,
  name: Str,
  targets: [Target<Shared, Member>],
  examples: [Group<Shared, Member>],
) -> Bool {
  @name == name
    and @target.index < targets.size
    and @target.name == targets[@target.index].name
    and is_unmatched(targets[@target.index], examples)
}

pub spec fn leaves_none_out<Shared: Owned, Member: Owned>(
  listed: [UnmatchedIn],
  level: Level,
  index: Int,
  targets: [Target<Shared, Member>],
  examples: [Group<Shared, Member>],
) -> Bool {
  every at, target in targets {
    if is_unmatched(target, examples) {
      listed.any(each => each.level == level and each.index == index and each.target.index == at)
    }
  }
}

pub spec fn UnmatchedIn.comes_before(self, other: UnmatchedIn) -> Bool {
  if @level != other.level { return @level == :zone }
  @index < other.index or (@index == other.index and @target.index < other.target.index)
}

// Adding up the zones that an area covers is the same as going through all of the first `count`.
proof fn counts_each_once<Shared: Owned, Member: Owned>(
  zones: [FittedZone<Shared, Member>],
  covered: [Size],
  listed: [Int],
  target: Target<Shared, Member>,
  count: Size,
) {
  require are_indexes(covered, count)
  require every zone in 0..count { covered.has(zone) == listed.has(zone) }
  decreases count
  claim covered.sum(zone => recount_zone(zones, zone, target))
    == range_list(0, count).sum(index => {
      if listed.has(index) { recount_zone(zones, index, target) } else { 0 }
    })

  if count == 0 { return }
  if covered.last() is some(last) and last == count - 1 {
    counts_each_once(zones, covered[..covered.size - 1], listed, target, count - 1)
  } else {
    counts_each_once(zones, covered, listed, target, count - 1)
  }
}
