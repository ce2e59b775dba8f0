// An exact sum of weights. It's kept in two parts, so that nearly every change is one 64-bit sum.

import ./packed { Natural }

const carry: i128 = 1 << 63

pub type Total { pub readonly low: Natural, carries: Int }

pub const zero_total = Total { low: 0, carries: 0 }

pub fn Total.value(self) -> i128 { i128(@carries) * carry + @low }

// Returns true if `low` is the whole value.
pub fn Total.is_narrow(self) -> Bool { @carries == 0 }

pub inline fn Total.add(edit self, change: Int) {
  claim @value() == old @value() + change

  // The sign bit is set exactly when the true sum is below zero, or has reached `carry`.
  var sum = @low +% change
  if sum < 0 {
    @carries += change.sign()
    sum -= Int.min_value()
  }

  @low = sum
}
