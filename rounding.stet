// Allows for the rounding in floats, and rounds numbers for messages.

// How far rounding may have moved the difference between two readings, or a limit that it's close
// to. Readings often land exactly on a limit, but 21.0 - 20.7 comes out as 0.3000000000000007. So
// every comparison of such a difference with a limit allows this much.
internal fn slack(a: F64, b: F64) -> F64 { 1e-15 * (a.abs() + b.abs()) }

// Whether two readings really differ by more than the limit.
internal fn differ_by_over(a: F64, b: F64, limit: F64) -> Bool {
  (a - b).abs() > limit + slack(a, b)
}

// Rounds a number to three digits for a message, whatever units it's in.
internal fn rounded(number: F64) -> F64 {
  (digits, exponent) = number.decimal_digits() else return number
  extra = max("{digits.abs()}".size - 3, 0)
  unit = 10.pow(extra)
  F64.from_decimal((digits + digits.sign() * unit / 2) / unit, exponent + extra)
}

expect rounded(0.30000000000000004) == 0.3
expect rounded(1235.5) == 1240.0 and rounded(-0.000012349) == -0.0000123
expect rounded(9.996) == 10.0 and rounded(0.0) == 0.0

// The rest is for claims, and is never compiled. Keep it apart from the code that it checks.

// Two readings differ by more than the limit, and by more than rounding could have added to it.
internal spec fn is_apart(a: F64, b: F64, limit: F64) -> Bool {
  (a - b).abs() > limit + 1e-15 * (a.abs() + b.abs())
}
