// Fits a town of many zones at once, to totals for each zone and for areas made of several.

part of synthpop

// A block, a village or any other place that gets groups of its own. The name is only for reports.
pub data Zone<Shared: Owned, Member: Owned> {
  name: Text,
  size: Size,
  targets: List<Target<Shared, Member>> = [],
}

// Its targets count over its zones together. Areas may nest or overlap, and needn't cover every
// zone.
pub data Area<Shared: Owned, Member: Owned> {
  name: Text,
  zones: List<Int>,  // These are places in the list of zones. One that's repeated counts once.
  targets: List<Target<Shared, Member>> = [],
}

pub type Level = zone | area

// An unmatched target of the zone or the area that has this place in its list, and this name.
pub data UnmatchedIn { level: Level, index: Size, name: Text, target: Unmatched }

// The area that has this place in its list, and this name, lists a `zone` that doesn't exist.
pub data UnknownZone { index: Size, name: Text, zone: Int }

// The first of these that applies is given.
pub type TownRefusal = unmatched(List<UnmatchedIn>) | unknown_zone(UnknownZone) | no_examples

TownRefusal is Shown {
  fn text(self) -> Text {
    match self {
      :unmatched(targets) => "no example matches {targets.map(each => each.describe()).join(", ")}"
      :unknown_zone(area) =>
        "area {area.index} \"{area.name}\" lists zone {area.zone}, which doesn't exist"
      :no_examples => "{Refusal.no_examples}"
    }
  }
}

fn UnmatchedIn.describe(self) -> Text {
  "target {@target.index} \"{@target.name}\" of {@level.name} {@index} \"{@name}\""
}

fn check_town<Shared: Owned, Member: Owned>(
  examples: [Group<Shared, Member>],
  zones: [Zone<Shared, Member>],
  areas: [Area<Shared, Member>],
) fails TownRefusal {
  unmatched = find_unmatched_in_town(examples, zones, areas)
  if not unmatched.is_empty() { fail :unmatched(unmatched) }

  for index, area in areas {
    if area.zones.first_where(zone => not (0 <= zone < zones.size)) is some(zone) {
      fail :unknown_zone(UnknownZone { index, name: area.name, zone })
    }
  }

  if examples.is_empty() and zones.any(zone => zone.size > 0) { fail :no_examples }
}

fn find_unmatched_in_town<Shared: Owned, Member: Owned>(
  examples: [Group<Shared, Member>],
  zones: [Zone<Shared, Member>],
  areas: [Area<Shared, Member>],
) -> List<UnmatchedIn> {
  var unmatched = List<UnmatchedIn>()
  for index, zone in zones {
    for target in find_unmatched(examples, zone.targets) {
      unmatched.push(UnmatchedIn { level: :zone, index, name: zone.name, target })
    }
  }

  for index, area in areas {
    for target in find_unmatched(examples, area.targets) {
      unmatched.push(UnmatchedIn { level: :area, index, name: area.name, target })
    }
  }

  unmatched
}
