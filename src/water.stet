// The light in the water during one hour. Growers take their turns from the top down, and what one
// catches never reaches those beneath her.
import ./habits { Depth }
import ./lake { Hour, Light, Patch, Sky }

pub type Water {
  // For each patch, the light that nobody has caught yet, and how many growers have had a turn.
  pub readonly left: [Light; 9],
  pub readonly heads: [Size; 9],
}

// No patch has more light than fell on it, and one that nobody has entered has all of it.
pub spec fn Water.is_under(self, sky: Sky, hour: Hour) -> Bool {
  every patch: Patch {
    fell = lake.light_on(patch, sky, hour)
    if @heads[Int(patch)] == 0 { @left[Int(patch)] == fell } else { @left[Int(patch)] <= fell }
  }
}

pub fn Water.new(sky: Sky, hour: Hour) -> Water {
  claim every patch: Patch { result.left[Int(patch)] == lake.light_on(patch, sky, hour) }

  var left: [Light; 9] = [0; 9]
  for at in 0..9 { left[at] = lake.light_on(Patch.all[at], sky, hour) }
  Water { left, heads: [0; 9] }
}

// What a grower catches of the light that reaches her.
pub fn catch_of(light: Light, depth: Depth) -> Light {
  claim result <= light

  light * depth.share / 100
}

// Puts a grower below everyone who is already in the patch, and returns what she catches.
pub fn Water.absorb(edit self, patch: Patch, depth: Depth) -> Light {
  claim result == catch_of((old @left)[Int(patch)], depth)

  // Her catch comes out of her own patch, and no other patch changes.
  claim every at in 0..9 {
    @left[at] == (old @left)[at] - if at == Int(patch) { result } else { 0 }
  }

  caught = catch_of(@left[Int(patch)], depth)
  @left[Int(patch)] -= caught
  @heads[Int(patch)] += 1
  caught
}
