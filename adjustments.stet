// What the rules do to a field's values, apart from changing their kind: they replace some, and
// scale the others.
import ./numbers { Factor }

// Most fields have an empty one, which takes one word, and has nothing to copy or to free.
pub type Adjustment { terms: Frozen<Terms>? = none }

// The new bits for each old value that's replaced, by its canonical bits, and the others' factor.
type Terms { replacements: Map<u64, u64> = Map(), factor: Factor = 1 }

pub inline fn Adjustment.new() -> Adjustment { Adjustment {} }

pub inline fn Adjustment.is_empty(self) -> Bool { @terms is none }

pub inline fn Adjustment.factor(self) -> Factor { @terms?.factor else 1 }

pub inline fn Adjustment.replacement(self, old_bits: u64) -> u64? {
  (try @terms).replacements.get(old_bits)
}

pub fn Adjustment.replace(edit self, old_bits: u64, new_bits: u64) {
  claim @factor() == (old self).factor()
  claim every bits: u64 {
    @replacement(bits) == if bits == old_bits { new_bits } else { (old self).replacement(bits) }
  }

  var terms = @terms.take() else Frozen.of(Terms {})
  terms.edit_value((edit value) => { value.replacements[old_bits] = new_bits })
  @terms = terms
}

pub fn Adjustment.scale(edit self, factor: Factor) {
  claim @factor() == factor
  claim every bits: u64 { @replacement(bits) == (old self).replacement(bits) }

  if factor == @factor() { return }
  var terms = @terms.take() else Frozen.of(Terms {})
  terms.edit_value((edit value) => { value.factor = factor })
  @terms = terms
}
