// Rounds a number to three digits for a message, whatever units it's in.
internal fn rounded(number: F64) -> F64 {
  (digits, exponent) = number.decimal_digits() else return number
  extra = max("{digits.abs()}".size - 3, 0)
  unit = 10.pow(extra)
  F64.from_decimal((digits + digits.sign() * unit / 2) / unit, exponent + extra)
}

expect rounded(0.30000000000000004) == 0.3
expect rounded(1235.5) == 1240.0 and rounded(-0.000012349) == -0.0000123
expect rounded(9.996) == 10.0 and rounded(0.0) == 0.0
