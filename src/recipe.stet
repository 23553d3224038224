// The exact account of a mixture: what went in, what was set aside, and what's left.
//
// Dabs and portions weigh whole milligrams. Each paint's share of a portion is kept in whole
// micrograms, so that the books balance with no rounding error.
import server/store
import ./dabs { Dabs }

pub type Micrograms = Int where 0 <= it <= 1_000_000_000_000_000

// What a student does in one go. If `keep_mg` is given, she first sets aside all but that much.
// Then she mixes in the dabs, which are listed for each of the palette's paints.
pub data Move { keep_mg: Int? = none, dabs: List<Dabs> }

// A move that was made, and how much of each paint it set aside.
pub data Step { move: Move, set_aside: List<Micrograms> } where move.dabs.size == set_aside.size

// `held` is how much of each paint is in the mixture now.
pub type Recipe { pub readonly steps: List<Step>, pub readonly held: List<Micrograms> }
  claim every step in @steps { step.set_aside.size == @held.size }
  // Each paint that was ever added is either in the mixture or in a portion that was set aside.
  // allow(slow-guard): a palette has few paints, and a mixture has few steps.
  claim every paint in 0..@held.size {
    @steps.sum(step => (step.move.dabs.get(paint)?.mg() else 0) * 1_000)
      == @held[paint] + @steps.sum(step => step.set_aside.get(paint) else 0)
  }
  // Dabs and portions weigh whole milligrams, so the mixture does too, and so does what each step
  // sets aside.
  claim @held.sum() % 1_000 == 0
  claim every step in @steps { step.set_aside.sum() % 1_000 == 0 }

pub Recipe is store.Row

pub fn Recipe.new(paint_count: Size) -> Recipe {
  claim result.steps.is_empty() and result.held.size == paint_count and result.held.sum() == 0

  Recipe { steps: [], held: List.filled(paint_count, 0) }
}

pub fn Recipe.weight_mg(self) -> Int {
  claim result * 1_000 == @held.sum()

  @held.sum() / 1_000
}

pub fn Recipe.clean_starts(self) -> Int { @steps.count(step => step.move.keep_mg == 0) }

// Whether keeping this much would set some paint aside. Keeping none is a clean start.
pub fn Recipe.can_keep(self, keep_mg: Int) -> Bool { 0 <= keep_mg < @weight_mg() }

// How much of each paint is left once all but `keep_mg` has been set aside.
pub fn Recipe.portion(self, keep_mg: Int?) -> List<Micrograms> {
  require keep_mg is none or keep_mg is some(mg) and @can_keep(mg)
  claim result.size == @held.size
  claim every paint in 0..@held.size { result[paint] <= @held[paint] }
  claim if keep_mg is some(mg) { is_portion(result, @held, mg * 1_000) } else { result == @held }

  mg = keep_mg else return @held
  scaled_down(@held, mg * 1_000)
}

// The part weighs exactly this much, and has each paint's share of that to within a microgram.
pub spec fn is_portion(part: [Micrograms], whole: [Micrograms], micrograms: Int) -> Bool {
  part.size == whole.size and part.sum() == micrograms and every paint in 0..whole.size {
    -whole.sum() < part[paint] * whole.sum() - whole[paint] * micrograms < whole.sum()
  }
}

// What one paint loses by rounding down is carried to the next, so the total is exact.
fn scaled_down(amounts: [Micrograms], micrograms: Int) -> List<Micrograms> {
  require 0 <= micrograms < amounts.sum()
  claim is_portion(result, amounts, micrograms)
  claim every paint in 0..amounts.size { result[paint] <= amounts[paint] }

  total = i128(amounts.sum())
  var shares = List<Micrograms>(), carry = i128(0)
  for at, amount in amounts {
    invariant shares.size == at and 0 <= carry < total
    invariant shares.sum() * total + carry == micrograms * amounts[..at].sum()
    invariant every paint in 0..at {
      shares[paint] <= amounts[paint]
        and -total < shares[paint] * total - amounts[paint] * micrograms < total
    }

    due = i128(micrograms) * amount + carry
    shares.push(Int(due / total))
    carry = due % total
  }

  shares
}

pub fn Recipe.record(edit self, move: Move) {
  require move.dabs.size == @held.size
  require move.keep_mg is none or move.keep_mg is some(mg) and @can_keep(mg)

  // The move is written down as it was made, after the earlier ones.
  claim @steps.size == old @steps.size + 1 and @steps[..@steps.size - 1] == old @steps
  claim @steps[@steps.size - 1].move == move

  // The mixture is now the portion that was kept, plus the new dabs.
  claim @held.size == move.dabs.size
  claim every paint in 0..@held.size {
    @held[paint] == (old self).portion(move.keep_mg)[paint] + move.dabs[paint].mg() * 1_000
  }

  claim @held.sum()
    == (old self).portion(move.keep_mg).sum() + move.dabs.sum(dabs => dabs.mg()) * 1_000

  kept = @portion(move.keep_mg)
  set_aside = List<Micrograms>.filled_by(kept.size, paint => @held[paint] - kept[paint])
  held = List<Micrograms>.filled_by(kept.size, paint => kept[paint] + move.dabs[paint].mg() * 1_000)
  prove set_aside.sum() == @held.sum() - kept.sum()
  @steps.push(Step { move, set_aside })
  @held = held
}

// Removes the last step, and returns its move. Its dabs leave the mixture, and what it set aside is
// in the mixture again.
pub fn Recipe.take_back(edit self) -> Move {
  require @steps.size > 0
  claim @steps == (old @steps)[..old @steps.size - 1] and @held.size == old @held.size
  claim result == (old @steps)[@steps.size].move

  Step { move, set_aside } = @steps.remove(@steps.size - 1)
  kept =
    List<Micrograms>.filled_by(@held.size, paint => @held[paint] - move.dabs[paint].mg() * 1_000)
  held = List<Micrograms>.filled_by(kept.size, paint => kept[paint] + set_aside[paint])
  prove kept.sum() == @held.sum() - move.dabs.sum(dabs => dabs.mg()) * 1_000
  @held = held
  move
}
