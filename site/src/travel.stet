// How far a chain can move. It starts in the drawn shape, and goes each way until a joint objects.
import ./chain { Chain, Tenths, Trouble, drawn_reach }

// The last reach that's possible, and the first pair that would be in trouble one step further.
pub data Stop { reach: Tenths, pair: Int, trouble: Trouble }

pub type Travel {
  pub readonly chain: Chain,
  pub readonly folded: Stop,
  pub readonly stretched: Stop,
}
  claim 0 < @folded.reach <= drawn_reach(@chain.bar) <= @stretched.reach < @chain.bar
  // The motion never passes a joint that would lock or flip, and never stops short of one.
  claim every reach in @folded.reach..=@stretched.reach { @chain.is_free_at(reach) }
  claim is_stopped_by(@chain, @folded, @folded.reach - 1)
  claim is_stopped_by(@chain, @stretched, @stretched.reach + 1)

spec fn is_stopped_by(chain: Chain, stop: Stop, next: Tenths) -> Bool {
  0 <= stop.pair < chain.pairs.size
    and chain.pairs[stop.pair].trouble_at(next) == stop.trouble
    and every earlier in 0..stop.pair { chain.pairs[earlier].is_free_at(next) }
}

pub fn Travel.new(take chain: Chain) -> Travel {
  claim result.chain == chain

  (folded, stretched) = (move_until_stopped(chain, -1), move_until_stopped(chain, 1))
  Travel { chain, folded, stretched }
}

fn move_until_stopped(chain: Chain, step: Int) -> Stop {
  proved require step == -1 or step == 1
  spec start = drawn_reach(chain.bar)
  claim if step < 0 { 0 < result.reach <= start } else { start <= result.reach < chain.bar }
  claim every passed in min(start, result.reach)..=max(start, result.reach) {
    chain.is_free_at(passed)
  }

  claim is_stopped_by(chain, result, result.reach + step)

  var reach = drawn_reach(chain.bar)
  loop {
    // Every reach that the chain has come through was free.
    invariant if step < 0 { 0 < reach <= start } else { start <= reach < chain.bar }
    invariant every passed in min(start, reach)..=max(start, reach) { chain.is_free_at(passed) }

    if first_trouble(chain, reach + step) is some((pair, trouble)) {
      return Stop { reach, pair, trouble }
    }

    reach += step
  }
}

fn first_trouble(chain: Chain, reach: Tenths) -> (Int, Trouble)? {
  claim (result is none) == chain.is_free_at(reach)
  claim if result is none { 0 < reach < chain.bar }

  for index, pair in chain.pairs {
    if pair.trouble_at(reach) is some(trouble) { return (index, trouble) }
  }

  none
}

// A handle's *pull* is 0 when its chain is folded, and 1 in the drawn shape. It can go a bit
// beyond.
pub fn Travel.reach_at(self, pull: F64) -> Tenths {
  claim @folded.reach <= result <= @stretched.reach

  // It does move: all the way shut, and out to the drawn shape.
  claim if -1e6 <= pull <= 0.0 { result == @folded.reach }
  claim if pull == 1.0 { result == drawn_reach(@chain.bar) }

  // However hard or oddly the handle is pulled, no joint ends up locked or flipped.
  claim @chain.is_free_at(result)

  reach = F64(@folded.reach) + pull * @span()
  proof if pull == 1.0 {
    rounds_to(reach, drawn_reach(@chain.bar), @folded.reach, @stretched.reach)
  }

  reach.round().to_int_clamped(@folded.reach, @stretched.reach)
}

proof fn rounds_to(reach: F64, whole: Tenths, low: Tenths, high: Tenths) {
  require low <= whole <= high, (reach - F64(whole)).abs() <= 1e-6
  claim reach.round().to_int_clamped(low, high) == whole
}

pub fn Travel.most_pull(self) -> F64 { F64(@stretched.reach - @folded.reach) / @span() }

// The stop that the chain is resting against, if any.
pub fn Travel.stop_at(self, pull: F64) -> Stop? {
  claim (result is none) == (@folded.reach < @reach_at(pull) < @stretched.reach)
  claim if result is some(stop) {
    stop.reach == @reach_at(pull) and (stop == @folded or stop == @stretched)
  }

  reach = @reach_at(pull)
  [@folded, @stretched].first_where(stop => stop.reach == reach)
}

fn Travel.span(self) -> F64 { F64(drawn_reach(@chain.bar) - @folded.reach) }
