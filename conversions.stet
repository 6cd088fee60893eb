// Decides whether a value fits its new field, and what it becomes there. The pause, a refusal and a
// survey all ask here.
import ./adjustments { Adjustment }
import ./bitmaps { lowest_bit, which, without_lowest_bit }
import ./layouts { Slot }
import ./meanings { casting_converts, scaled, updated }
import ./memory { load_bits }
import ./numbers { Factor, IntegerCast, Kind, Number }

// What's done to a value that no rule replaces. Its old kind comes before its new one.
pub type Change =
  | keep  // The kind stays, so this is only for a field that has replacements.
  | widen_float
  | cast(IntegerCast)
  | convert(Kind, Kind)  // Any other change to or from a float.
  | scale(Kind, Kind, Factor)

pub spec fn Change.is_between(self, from: Kind, to: Kind, factor: Factor) -> Bool {
  are_integers = from.is_integer() and to.is_integer()
  from != :ref and (factor != 1) == (self is :scale(_, _, _)) and match self {
    :keep => from == to
    :cast(cast) => from != to and are_integers and cast == IntegerCast(from, to)
    :widen_float => from is :f32 and to is :f64
    :convert(_, _) => from != to and not are_integers and self == :convert(from, to)
    :scale(_, _, _) => self == :scale(from, to, factor)
  }
}

pub fn Change.new(from: Kind, to: Kind, factor: Factor) -> Change {
  claim from is :ref or result.is_between(from, to, factor)

  if factor != 1 { return :scale(from, to, factor) }
  if from == to { return :keep }
  if from is :f32 and to is :f64 { return :widen_float }
  if from.is_integer() and to.is_integer() { return :cast(IntegerCast(from, to)) }
  :convert(from, to)
}

// Returns the new field's bits, or none if the value doesn't fit.
pub inline fn Change.apply(self, bits: u64) -> u64? {
  match self {
    :keep => bits
    :cast(cast) => cast.apply(bits)
    :widen_float => F64(F32.from_bits(u32(bits))).bits()
    :convert(from, to) => to.encode(number_in(from, bits))
    :scale(from, to, factor) => to.encode_product(number_in(from, bits), factor)
  }
}

// Whether `apply` gives any bits. This is a copy for speed, since a survey needn't make them.
// `changes_are_exact` holds the two to one meaning.
inline fn Change.fits(self, bits: u64) -> Bool {
  match self {
    :keep | :widen_float => true
    :cast(cast) => cast.fits(bits)
    :convert(from, to) => to.holds(number_in(from, bits))
    :scale(from, to, factor) => to.holds_product(number_in(from, bits), factor)
  }
}

pub inline fn Change.always_fits(self) -> Bool { self is :keep | :widen_float }

// This is `run(self)`, written out for speed. Each arm gets its own copy of `run`, in which the
// case is known, so a loop there doesn't choose again for each value.
pub inline fn Change.specialize<R, E>(self, run: fn(Change) -> R fails E) -> R fails E {
  match self {
    :keep => run(:keep)
    :cast(cast) => run(:cast(cast))
    :widen_float => run(:widen_float)
    :convert(from, to) => run(:convert(from, to))
    :scale(from, to, factor) => run(:scale(from, to, factor))
  }
}

inline fn number_in(kind: Kind, bits: u64) -> Number {
  kind.decode(bits) else panic("no rule converts a reference")
}

// A number field whose kind changes, or that's adjusted. `from` and `to` are its offsets in a
// recipe.
pub data Conversion {
  from: Size,
  to: Size,
  field: Slot,
  kind: Kind,
  change: Change,
  adjustment: Adjustment,
}

pub spec fn Conversion.covers(self, at: Int) -> Bool { @to <= at < @to + @kind.size }

pub spec fn Conversion.is_sound(self) -> Bool {
  @change.is_between(@field.kind, @kind, @adjustment.factor())
}

pub spec fn Conversion.should_refuse(self, bits: u64) -> Bool {
  updated(@field.kind, @kind, @adjustment, bits) is none
}

// Whether `found` has a bit for just the values that should be refused.
pub spec fn Conversion.are_refused(self, values: [u64], found: u64) -> Bool {
  every k in 0..64 {
    has_bit(found, k) == (k < values.size and @should_refuse(values[k]))
  }
}

// Each way to change a number gives what meanings.stet says that it should.
proof fn changes_are_exact(conversion: Conversion) {
  require conversion.is_sound()

  spec (from, to) = (conversion.field.kind, conversion.kind)
  claim every bits: u64 {
    if bits <= from.mask() {
      meant = scaled(from, to, conversion.adjustment.factor(), bits)
      (if conversion.change.apply(bits) returns found { found == meant })
        and if conversion.change.fits(bits) returns fits { fits == (meant is not none) }
    }
  } by {
    if conversion.change is :cast(_) { casting_converts(from, to, bits) }
  }
}

// Reads the field in the row that has this origin.
pub inline fn Conversion.old_bits(self, bytes: [u8], row_origin: Size) -> u64 {
  load_bits(bytes, row_origin + @from, @field.kind.size)
}

pub fn Conversion.value_of(self, bits: u64) -> Number { number_in(@field.kind, bits) }

inline fn Conversion.replacement(self, bits: u64) -> u64? {
  @adjustment.replacement(@field.kind.canonical(bits))
}

// Returns the new field's bits, or none if the value doesn't fit and no rule replaces it.
pub inline fn Conversion.new_bits(self, bits: u64) -> u64? {
  claim if @is_sound() and bits <= @field.kind.mask() {
    result == updated(@field.kind, @kind, @adjustment, bits)
  }

  proof if @is_sound() { changes_are_exact(self) }
  @replacement(bits) else @change.apply(bits)
}

// The same, for a field that has no adjustment. `change` is its own, as `specialize` gives it.
pub inline fn Conversion.new_bits_by(self, change: Change, bits: u64) -> u64? {
  claim if @is_sound()
      and bits <= @field.kind.mask()
      and change == @change
      and @adjustment.is_empty() {
    result == updated(@field.kind, @kind, @adjustment, bits)
  }

  proof if @is_sound() { changes_are_exact(self) }
  change.apply(bits)
}

// Whether `new_bits` is none. Most values fit, so this looks for a replacement last.
pub inline fn Conversion.refuses(self, bits: u64) -> Bool {
  claim if @is_sound() and bits <= @field.kind.mask() { result == @should_refuse(bits) }

  proof if @is_sound() { changes_are_exact(self) }
  not @change.fits(bits) and @replacement(bits) is none
}

// The same for up to 64 values, with a bit for each. This is a copy for speed, which tests them all
// in one loop before it looks for any replacement.
pub inline fn Conversion.refused_among(self, values: [u64]) -> u64 {
  proved require values.size <= 64, @is_sound(), every bits in values { bits <= @field.kind.mask() }
  claim @are_refused(values, result)

  proof changes_are_exact(self)
  if @change.always_fits() { return 0 }
  unfit = @change.specialize(change => which(values, bits => not change.fits(bits)))
  prove every k in 0..64 {
    has_bit(unfit, k)
      == (k < values.size and scaled(@field.kind, @kind, @adjustment.factor(), values[k]) is none)
  }

  if unfit == 0 or @adjustment.is_empty() { return unfit }
  var left = unfit, refused: u64 = 0
  while left != 0 {
    invariant every k in 0..64 {
      (if has_bit(left, k) { has_bit(unfit, k) })
        and has_bit(refused, k)
          == (not has_bit(left, k) and k < values.size and @should_refuse(values[k]))
    }

    proof lowest_bit(left)
    proof without_lowest_bit(left)
    k = left.trailing_zeros()
    left &= left - 1
    if @replacement(values[k]) is none { refused |= u64(1) << k }
  }

  refused
}
