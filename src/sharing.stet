// What it means for the diaries to have shared out the light that fell. These are terms for a
// season's claims, and none of them runs. An hour is known by `at`, its position in every diary.
import ./diary { Basking, Diary }
import ./lake { Patch, Sky }

// Who basked in one patch in one hour, by lane.
pub spec fn stack_in(diaries: [Diary], patch: Patch, at: Int) -> [Basking?] {
  diaries.map(each => each.basking_in(patch, at))
}

spec fn caught_by(stack: [Basking?]) -> Int { stack.sum(each => each?.caught else 0) }

// How many growers held the top `rank` places of a stack, and what they caught.
spec fn heads_above(stack: [Basking?], rank: Int) -> Int {
  stack.count(each => each is some(basking) and basking.above < rank)
}

spec fn caught_above(stack: [Basking?], rank: Int) -> Int {
  stack.sum(each => if each is some(basking) and basking.above < rank { basking.caught } else { 0 })
}

// The patch gave no more light than fell on it. Each grower had a place of her own, below just as
// many as her diary says, and caught her share of what they let through.
pub spec fn is_shared_out(stack: [Basking?], fell: Int) -> Bool {
  opaque
  caught_by(stack) <= fell and every each in stack {
    if each is some(basking) {
      heads_above(stack, basking.above) == basking.above
        and heads_above(stack, basking.above + 1) == basking.above + 1
        and basking.caught
          == (fell - caught_above(stack, basking.above)) * basking.depth.share / 100
    }
  }
}

// The same, of every patch in every hour before `until`.
pub spec fn are_shared_out(diaries: [Diary], until: Int, skies: [Sky]) -> Bool {
  every at in 0..until {
    skies.get(diary.day_at(at) - 1) is some(sky) and every patch: Patch {
      is_shared_out(stack_in(diaries, patch, at), lake.light_on(patch, sky, diary.hour_at(at)))
    }
  }
}

// Partway through an hour, `heads` growers have had their turn in a patch, and have left `left`.
pub spec fn is_under_way(stack: [Basking?], fell: Int, left: Int, heads: Int) -> Bool {
  opaque
  is_shared_out(stack, fell)
    and left == fell - caught_by(stack)
    and heads == heads_above(stack, heads)
    and every each in stack {
      if each is some(basking) { basking.above < heads }
    }
}

// One more grower goes in at the bottom, and takes her share of what is left.
pub proof fn one_more(stack: [Basking?], fell: Int, left: Int, lane: Int, basking: Basking) {
  require is_under_way(stack, fell, left, basking.above)
  require 0 <= lane < stack.size and stack[lane] is none
  require basking.caught == left * basking.depth.share / 100
  claim is_under_way(
    stack.with_item_at(lane, basking),
    fell,
    left - basking.caught,
    basking.above + 1,
  )

  prove caught_above(stack, basking.above) == caught_by(stack)
  prove heads_above(stack, basking.above + 1) == basking.above
  prove basking.caught <= left
}
