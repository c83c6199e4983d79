// How a lane of the march stands for the plain march's wave.
part of waves

// Whether a lane of the tile has these nodes.
spec fn has_nodes(steps: [Step], count: u32, start: Step, k: Size, nodes: [Node]) -> Bool {
  k < lanes
    and count == nodes.size
    and nodes.size <= steps.size
    and (every i, node in nodes { identical(steps[i].node(k), node) })
    and (nodes.size == 0 or identical(start.node(k), nodes[nodes.size - 1]))
}

spec fn Step.node(self, k: Size) -> Node {
  require k < lanes

  Node { bed: @bed[k], room: @room[k], gap: @gap[k] }
}

// What a lane carries from one node to the next.
spec data Lane {
  flux: F32,
  swash_flux: F32,
  setup: F32,
  last_depth: F32,
  last_stress: F32,
  is_unsolved: u32,
  count: u32,
}

// Once the plain march has failed, the lane may go on, but its answers are dropped.
spec fn Lane.stands_for(self, wave: Wave, node_count: Int) -> Bool {
  if wave.course == :unsolved { return @is_unsolved != 0 }
  @is_unsolved == 0
    and identical((@flux, @swash_flux, @setup), (wave.flux, wave.swash_flux, wave.setup))
    and if wave.course == :aground {
      @count == 0
    } else {
      @count == node_count
        and identical((@last_depth, @last_stress), (wave.last_depth, wave.last_stress))
    }
}

spec fn ends_as(flux: F32, swash_flux: F32, setup: F32, is_unsolved: u32, wave: Wave) -> Bool {
  if wave.course == :unsolved { return is_unsolved != 0 }
  is_unsolved == 0
    and identical((flux, swash_flux, setup), (wave.flux, wave.swash_flux, wave.setup))
}

spec fn Tile.wave(self, forcing: Forcing, k: Size, node: Int) -> Wave {
  require k < lanes

  plain_march.wave_at(@grounds[k], forcing.given(k), node)
}

// A wave that has run aground or failed stays as it is.
proof fn stays_stopped(nodes: [Node], given: Given, from: Size, to: Size) {
  require to <= from, plain_march.wave_at(nodes, given, from).course != :afloat
  claim identical(plain_march.wave_at(nodes, given, to), plain_march.wave_at(nodes, given, from))
  decreases from - to

  if to < from { stays_stopped(nodes, given, from, to + 1) }
}

// The survey's start is wet unless the wave runs aground at once.
proof fn is_wet_at_the_start(nodes: [Node], given: Given, i: Size) {
  require i < nodes.size

  spec start = nodes[nodes.size - 1]
  spec wave = plain_march.wave_at(nodes, given, i)
  claim wave.course == :unsolved
    or wave.was_wet == (given.level - given.fill.mul_add(start.room, start.bed) >= shoreline_depth)
  claim wave.course != :afloat or wave.was_wet

  decreases nodes.size - i

  unfold plain_march.wave_at(nodes, given, i)
  if i + 1 < nodes.size {
    is_wet_at_the_start(nodes, given, i + 1)
  } else {
    unfold plain_march.wave_at(nodes, given, i + 1)
  }
}
