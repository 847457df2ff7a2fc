// Fits a town of many zones at once, to totals for each zone and for areas made of several.

part of synthpop

// A block, a village or any other place that gets groups of its own. The name is only for reports.
pub data Zone<Shared: Owned, Member: Owned> {
  name: Text,
  size: Size,
  targets: List<Target<Shared, Member>> = [],
}

// Its targets count over its zones together. Areas may nest or overlap, and needn't cover every
// zone.
pub data Area<Shared: Owned, Member: Owned> {
  name: Text,
  zones: List<Int>,  // These are places in the list of zones. One that's repeated counts once.
  targets: List<Target<Shared, Member>> = [],
}

// A zone's name, and what a Population holds.
pub data FittedZone<Shared: Owned, Member: Owned> {
  name: Text,
  groups: List<Group<Shared, Member>>,
  sources: List<Size>,
  gaps: List<Gap>,
}

pub data FittedArea { name: Text, gaps: List<Gap> }

// The zones and the areas are in the order that they were given.
pub data Town<Shared: Owned, Member: Owned> {
  zones: List<FittedZone<Shared, Member>>,
  areas: List<FittedArea>,
}

pub type Level = zone | area

// An unmatched target of the zone or the area that has this place in its list, and this name.
pub data UnmatchedIn { level: Level, index: Size, name: Text, target: Unmatched }

// The area that has this place in its list, and this name, lists a `zone` that doesn't exist.
pub data UnknownZone { index: Size, name: Text, zone: Int }

// The first of these that applies is given.
pub type TownRefusal = unmatched(List<UnmatchedIn>) | unknown_zone(UnknownZone) | no_examples

TownRefusal is Shown {
  fn text(self) -> Text {
    match self {
      :unmatched(targets) => "no example matches {targets.map(each => each.describe()).join(", ")}"
      :unknown_zone(area) =>
        "area {area.index} \"{area.name}\" lists zone {area.zone}, which doesn't exist"
      :no_examples => "{Refusal.no_examples}"
    }
  }
}

fn UnmatchedIn.describe(self) -> Text {
  "target {@target.index} \"{@target.name}\" of {@level.name} {@index} \"{@name}\""
}

// Fills each zone with copies of the examples, and returns the gap that remains for each target of
// each zone and area. The limits in `options` are for the whole town.
pub fn synthesize_town<Shared: Owned + Copy, Member: Owned + Copy>(
  examples: [Group<Shared, Member>],
  zones: [Zone<Shared, Member>],
  areas: [Area<Shared, Member>],
  edit rng: random.Rng,
  options: Options = Options {},
) -> Town<Shared, Member> fails TownRefusal uses nothing {
  check_town(examples, zones, areas)

  margins = town_margins(examples, zones, areas)
  sources = draw_town(margins, examples.size, zones.map(zone => zone.size), edit rng, options)
  fitted = List.filled_by(zones.size, index => zones[index].filled_with(sources[index], examples))
  reports = areas.map(area => area.measured_in(fitted))
  Town { zones: fitted, areas: reports }
}

fn check_town<Shared: Owned, Member: Owned>(
  examples: [Group<Shared, Member>],
  zones: [Zone<Shared, Member>],
  areas: [Area<Shared, Member>],
) fails TownRefusal {
  unmatched = find_unmatched_in_town(examples, zones, areas)
  if not unmatched.is_empty() { fail :unmatched(unmatched) }

  for index, area in areas {
    if area.zones.first_where(zone => not (0 <= zone < zones.size)) is some(zone) {
      fail :unknown_zone(UnknownZone { index, name: area.name, zone })
    }
  }

  if examples.is_empty() and zones.any(zone => zone.size > 0) { fail :no_examples }
}

fn find_unmatched_in_town<Shared: Owned, Member: Owned>(
  examples: [Group<Shared, Member>],
  zones: [Zone<Shared, Member>],
  areas: [Area<Shared, Member>],
) -> List<UnmatchedIn> {
  var unmatched = List<UnmatchedIn>()
  for index, zone in zones {
    for target in find_unmatched(examples, zone.targets) {
      unmatched.push(UnmatchedIn { level: :zone, index, name: zone.name, target })
    }
  }

  for index, area in areas {
    for target in find_unmatched(examples, area.targets) {
      unmatched.push(UnmatchedIn { level: :area, index, name: area.name, target })
    }
  }

  unmatched
}

// Returns the places of the zones that the area covers, each once and in order.
fn Area.covered(self) -> List<Size> {
  var covered = @zones.map(zone => Size(zone))
  covered.sort()
  covered.dedup()
  covered
}

fn town_margins<Shared: Owned, Member: Owned>(
  examples: [Group<Shared, Member>],
  zones: [Zone<Shared, Member>],
  areas: [Area<Shared, Member>],
) -> List<Margin> {
  var margins = List<Margin>()
  for index, zone in zones { margins.append(margins_for(zone.targets, examples, [index])) }
  for area in areas {
    margins.append(margins_for(area.targets, examples, area.covered()))
  }

  margins
}

// Chooses the example that each group of each zone is a copy of.
fn draw_town(
  margins: [Margin],
  example_count: Size,
  sizes: [Size],
  edit rng: random.Rng,
  options: Options,
) -> List<List<Size>> {
  weights = fitting.fit_zone_weights(margins, example_count, sizes, options.max_rounds, edit rng)
  var copies = List.filled_by(sizes.size, zone => {
    rounding.round_zone(weights[zone], sizes[zone], edit rng)
  })

  swapping.improve(edit copies, margins, weights, example_count, options.max_swaps, edit rng)
  copies.map(row => shuffled_sources(row, edit rng))
}

fn Zone.filled_with<Shared: Owned + Copy, Member: Owned + Copy>(
  self,
  sources: [Size],
  examples: [Group<Shared, Member>],
) -> FittedZone<Shared, Member> {
  groups = sources.map(source => examples[source])
  gaps = measure(groups, @targets)
  FittedZone { name: @name, groups, sources, gaps }
}

fn Area.measured_in(self, zones: [FittedZone<Shared, Member>]) -> FittedArea {
  covered = @covered()
  gaps = @targets.map(target => {
    target.gap_at(as_count(covered.sum(zone => i128(target.count_among(zones[zone].groups)))))
  })

  FittedArea { name: @name, gaps }
}
