// The problem as plain numbers, which is all that fitting and swapping need.

// One target: its total, how much a copy of each example adds to its count, and the zones whose
// copies it counts. A place that's fitted by itself is zone 0.
pub data Margin { total: Size, amounts: List<Size>, zones: List<Size> }

// The margin has an amount for each example, and lists zones that exist, each once and in order.
pub spec fn Margin.is_for(self, zone_count: Int, example_count: Int) -> Bool {
  @amounts.size == example_count and are_places(@zones, zone_count)
}

// These are places in a list of this size, each once and in order.
pub spec fn are_places(places: [Size], size: Int) -> Bool {
  (every place in places { place < size }) and every later in 0..places.size {
    every earlier in 0..later { places[earlier] < places[later] }
  }
}

// Returns the indexes of the margins that count each zone.
pub fn targets_by_zone(margins: [Margin], zone_count: Size) -> List<List<Size>> {
  proved require every margin in margins { are_places(margin.zones, zone_count) }
  claim result.size == zone_count
  claim every zone, targets in result { are_targets_of(targets, zone, margins, margins.size) }

  var by_zone = List.filled(zone_count, List<Size>())
  for target, margin in margins {
    invariant by_zone.size == zone_count

    spec before = by_zone
    for at, zone in margin.zones {
      invariant every each, targets in by_zone {
        targets == if margin.zones[..at].has(each) { before[each] + [target] } else { before[each] }
      }

      by_zone[zone].push(target)
    }
  }

  by_zone
}

// Of the first `count` margins, these are the ones that count the zone, each once.
pub spec fn are_targets_of(targets: [Size], zone: Int, margins: [Margin], count: Int) -> Bool {
  are_places(targets, count) and every target, margin in margins {
    if target < count { targets.has(target) == margin.zones.has(zone) }
  }
}

// Returns the number as a Size. A count that's too large for one would take a population of more
// than 2^56 members.
pub inline fn as_count(number: i128) -> Size {
  proved require number >= 0

  Size.of(number) else too_many_members()
}

pub fn too_many_members() -> never { panic("the population has more members than fit in memory") }
