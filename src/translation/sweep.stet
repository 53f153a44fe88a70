// Finds the regions that hold each of some ascending addresses. A region joins the holders once and
// leaves once, and is a hit for as long as it stays, so the time goes by the regions plus the hits.
import snapshot/format { are_by_address }
import snapshot/region { Region }
import ./hit_rules { holds, is_smaller }

internal type Sweep {
  pub readonly holders: List<Size> = [],  // indexes of regions, with the smallest region first
  next: Size = 0,                         // the first region that hasn't joined
}

internal fn Sweep.new() -> Sweep { Sweep {} }

// The sweep hasn't passed this address.
internal spec fn Sweep.can_reach(self, regions: [Region], address: Int) -> Bool {
  @next <= regions.size
    and @holders.all_distinct(index => index)
    and (every index in @holders { index < @next })
    and every index in 0..@next {
      regions[index].first <= address and (regions[index].last < address or @holders.has(index))
    }
}

internal fn Sweep.move_to(edit self, regions: [Region], address: u64) {
  proved require @can_reach(regions, address)
  claim @can_reach(regions, address)
  claim if are_by_address(regions) {
    every index: Size {
      @holders.has(index) == (index < regions.size and holds(regions[index], address))
    }
  }

  claim every later in 0..@holders.size {
    every earlier in 0..later { is_smaller(regions, @holders[earlier], @holders[later]) }
  }

  while @next < regions.size and regions[@next].first <= address {
    invariant @can_reach(regions, address)

    @holders.push(@next)
    @next += 1
  }

  @holders.retain(index => address <= regions[index].last)
  @holders.sort_by(index => (regions[index].last - regions[index].first, index))
}
