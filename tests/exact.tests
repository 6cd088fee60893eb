// These are IEEE 754's own figures, so that the judge is checked too.
test bits_of {
  whole(-2), :i16                         => 0xfffe
  whole(128), :i8                         => none
  scaled(false, 3, -1), :f32              => 0x3fc0_0000
  scaled(false, 3, -1), :u8               => none
  scaled(true, 0, 0), :f32                => 0x8000_0000
  scaled(true, 0, 0), :u8                 => 0
  scaled(false, 1, -149), :f32            => 1
  scaled(false, 1, -150), :f32            => none
  scaled(false, 1, -126), :f32            => 0x0080_0000
  scaled(false, 0xff_ffff, 104), :f32     => 0x7f7f_ffff
  scaled(false, 1, 128), :f32             => none
  scaled(false, 1, -1074), :f64           => 1
  scaled(false, (1 << 53) - 1, 971), :f64 => 0x7fef_ffff_ffff_ffff
  whole((1 << 53) + 1), :f64              => none
  :infinity(true), :f64                   => 0xfff0_0000_0000_0000
  :nan, :f32                              => 0x7fc0_0000
  :nan, :i64                              => none
}

test rounded {
  whole(16_777_217), :f32              => whole(16_777_216)
  whole(16_777_219), :f32              => whole(16_777_220)
  whole(16_777_217), :i16              => none
  scaled(true, 1, -150), :f32          => scaled(true, 0, 0)
  scaled(false, 3, -151), :f32         => scaled(false, 1, -149)
  scaled(false, 0x3ff_fffd, 102), :f32 => scaled(false, 0xff_ffff, 104)
  scaled(false, 0x1ff_ffff, 103), :f32 => none
}

test "any bits but a NaN's are written as they were read" (raw: u64) {
  for kind in Kind.all {
    bits = raw >> (64 - 8 * size_of(kind))
    real = real_of(bits, kind)
    expect real is :nan or bits_of(real, kind) == bits
  }
}
