// Lemmas about how far whole numbers can put a length or a direction out.
part of geometry

pub proof fn lengthens_steadily(line: Vector, shorter: Int, longer: Int) {
  require 0 <= shorter <= longer <= line.length()
  claim line.with_length(longer).is_beside(longer - shorter, line.with_length(shorter))

  if line.length() > 0 {
    share_grows_steadily(line.x, line.length(), shorter, longer)
    share_grows_steadily(line.y, line.length(), shorter, longer)
  }
}

proof fn share_grows_steadily(part: Int, whole: Int, shorter: Int, longer: Int) {
  require whole > 0 and -whole <= part <= whole and 0 <= shorter <= longer
  claim shorter - longer <= part * longer / whole - part * shorter / whole <= longer - shorter
}

proof fn larger_share_keeps_half(part: Int, whole: Int, length: Int) {
  claim if 0 < whole <= 2 * part.abs() { 2 * (part * length / whole).abs() + 2 >= length }
}

// The line is shorter than `whole + 1`, so it comes out under `length * (whole + 1) / whole`.
proof fn overshoots_little(line: Vector, whole: Int, length: Int, scaled: Vector, got: Int) {
  require whole > 0 and line.x * line.x + line.y * line.y < (whole + 1) * (whole + 1)
  require length >= 0
    and scaled.x == line.x * length / whole
    and scaled.y == line.y * length / whole
  require got * got <= scaled.x * scaled.x + scaled.y * scaled.y
  claim if length <= 4 * whole { got <= length + 4 }

  share_is_rounded_down(line.x, whole, length)
  share_is_rounded_down(line.y, whole, length)
  roots_keep_order(got * whole, (whole + 1) * length)
}

proof fn share_is_rounded_down(part: Int, whole: Int, length: Int) {
  require whole > 0 and length >= 0
  claim (part * length / whole) * (part * length / whole) * (whole * whole)
    <= part * part * (length * length)

  squares_keep_order(part * length / whole * whole, (part * length).abs())
}

proof fn diagonal_is_short(line: Vector, side: Int, got: Int) {
  require line.x.abs() <= side and line.y.abs() <= side
  require got * got <= line.x * line.x + line.y * line.y
  claim got * 2 <= side * 3
}

proof fn squares_keep_order(less: Int, more: Int) {
  require less.abs() <= more
  claim less * less <= more * more
}

proof fn roots_keep_order(less: Int, more: Int) {
  require more >= 0 and less * less <= more * more
  claim less <= more
}

pub proof fn scaling_keeps_direction(line: Vector, numerator: Int, denominator: Int) {
  require denominator > 0

  spec x = line.x * numerator / denominator
  spec y = line.y * numerator / denominator
  claim (x * line.y - y * line.x).abs() <= line.x.abs() + line.y.abs()

  (lost_x, lost_y) = (line.x * numerator - x * denominator, line.y * numerator - y * denominator)
  product_is_bounded(lost_y, denominator, line.x)
  product_is_bounded(lost_x, denominator, line.y)
}

proof fn product_is_bounded(number: Int, bound: Int, factor: Int) {
  require number.abs() <= bound
  claim (number * factor).abs() <= bound * factor.abs()
}
