// Arithmetic on big integers that several modules need.
import big { Integer }

pub fn power_of_ten(exponent: Size) -> Integer {
  claim result.value() == Int(10).power(exponent)

  proof powers_agree(exponent)
  Integer.from_int(10).pow(exponent)
}

proof fn powers_agree(exponent: Int) { claim big.power(10, exponent) == Int(10).power(exponent) }

pub fn ceil_div(number: Integer, divisor: Integer) -> Integer {
  claim if divisor.value() > 0 {
    (result.value() - 1) * divisor.value() < number.value() <= result.value() * divisor.value()
  }

  number.div_rounded(divisor, :ceiling) else panic("a divisor isn't zero")
}
