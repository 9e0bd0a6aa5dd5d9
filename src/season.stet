// Swims one season, hour by hour. A grower is known here by her lane, which is her place in the
// list of entrants.
import random
import ./diary { Diary, Now }
import ./habits { Method }
import ./lake { Climate, Sky }
import ./water { Water }

pub const days = 28

pub type Season {
  pub readonly climate: Climate,
  pub readonly skies: List<Sky>,
  pub readonly diaries: List<Diary>,
}

// The lanes from the top down. Growers at the same depth jostle for position once a day.
fn pecking_order(diaries: [Diary], edit rng: random.Rng) -> List<Int> {
  var lanes = List.filled_by(diaries.size, lane => lane)
  rng.shuffle(edit lanes)
  lanes.sort_by(lane => Int(diaries[lane].method.depth))
  lanes
}

fn swim_hour(edit diaries: List<Diary>, order: [Int], now: Now, edit rng: random.Rng) {
  // All together, the growers gain no more than the light that falls on the lake.
  claim diaries.sum(each => each.harvest) - (old diaries).sum(each => each.harvest)
    <= Water(now.sky, now.hour).left.sum()

  var water = Water(now.sky, now.hour)
  for lane in order { diaries[lane].live_hour(now, edit water, edit rng) }
}

pub fn swim(methods: [Method], climate: Climate, edit rng: random.Rng) -> Season {
  var diaries = methods.map(method => Diary(method)), skies = List<Sky>()
  for day in 1..=days {
    sky = climate.draw_sky(edit rng)
    skies.push(sky)
    order = pecking_order(diaries, edit rng)
    for hour in lake.first_hour..=lake.last_hour {
      swim_hour(edit diaries, order, Now { day, hour, sky, climate }, edit rng)
    }
  }

  Season { climate, skies, diaries }
}

// The champion's lane. A tie goes to the first.
pub fn Season.winner(self) -> Int {
  require not @diaries.is_empty()
  claim 0 <= result < @diaries.size
  claim every rival in @diaries { rival.harvest <= @diaries[result].harvest }

  @diaries.find_max_by(each => each.harvest) else panic("there is an entrant")
}

// A grower's place in the standings, from 1. A tie goes to the first lane.
pub fn Season.place_of(self, lane: Int) -> Int {
  harvest = @diaries[lane].harvest
  earlier = @diaries[..lane].count(rival => rival.harvest >= harvest)
  1 + earlier + @diaries[lane..].count(rival => rival.harvest > harvest)
}

// What a grower would have caught in the same hours and the same water, with nobody above her.
pub fn Season.unshaded_harvest(self, lane: Int) -> Int {
  @diaries[lane].entries.sum(entry => {
    :basked(basking) = entry.deed else return 0
    light = lake.light_on(basking.patch, @skies[entry.day - 1], entry.hour)
    Int(water.catch_of(light, basking.depth))
  })
}
