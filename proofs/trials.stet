// Why no gap overflows.
part of trials

proof fn gap_is_finite(actual: F64, stand_in: F64) {
  require -1e290 <= actual <= 1e290, -2e307 <= stand_in <= 2e307

  claim (actual - stand_in).is_finite()

  prove 1e290 - stand_in <= F64(1e290) - F64(-2e307)
  prove -1e290 - stand_in >= F64(-1e290) - F64(2e307)
}
