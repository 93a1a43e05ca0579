// Any forces that hold a case are a *mix*: some amount of the base, and then of each locked-in
// stress. The searches for --strength and --peak are among those few amounts, so the joints always
// balance. Nothing here is trusted.
import big { Integer }
import ./relations { Relations }
import ./statics { Forces }
import ./vectors { Sparse }

pub data Mixes {
  // For each element, what each part of a mix adds to its numerator.
  terms: List<Sparse>,
  base_denominator: Integer,

  // For each stress, what it adds to the numerator of its own redundant element.
  stress_scales: List<Integer>,
}

pub fn Mixes.new(relations: Relations) -> Mixes {
  parts = [relations.base] + relations.stresses.map(stress => stress.forces)
  element_count = relations.base.numerators.size
  Mixes {
    terms: List.filled_by(element_count, k => Sparse(parts.map(part => part.numerators[k]))),
    base_denominator: relations.base.denominator,
    stress_scales: relations.stresses.map(stress => stress.forces.denominator),
  }
}

// The mix, scaled so that it balances the loads just once.
pub fn Mixes.forces(self, mix: [Integer]) -> Forces {
  Forces {
    numerators: @terms.map(element_terms => element_terms.dot(mix)),
    denominator: @denominator(mix),
  }
}

pub fn Mixes.denominator(self, mix: [Integer]) -> Integer { @base_denominator.mul(mix[0]) }
