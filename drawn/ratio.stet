// The model's exact numbers, which aren't kept in lowest terms.

import big { Integer }

pub data Ratio { top: Integer, bottom: Integer }

pub fn Ratio.of(number: F64) -> Ratio {
  var whole = number, doublings: Size = 0
  while whole != whole.floor() { (whole, doublings) = (2.0 * whole, doublings + 1) }
  top = Integer.from_float(whole) else panic("a drawn number is finite")
  Ratio { top, bottom: Integer.from_int(1).shl(doublings) }
}

pub fn Ratio.times(self, other: Ratio) -> Ratio {
  Ratio { top: @top.mul(other.top), bottom: @bottom.mul(other.bottom) }
}

pub fn Ratio.plus(self, other: Ratio) -> Ratio {
  Ratio {
    top: @top.mul(other.bottom).add(other.top.mul(@bottom)),
    bottom: @bottom.mul(other.bottom),
  }
}

pub fn Ratio.inverse_power(self, power: Size) -> Ratio {
  Ratio { top: @bottom.pow(power), bottom: @top.pow(power) }
}

pub fn Ratio.rounded(self) -> F64 { @top.divide_to_float(@bottom) else F64.infinity() }
