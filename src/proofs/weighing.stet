// Why a wash that leaves the ground's bands as they were also has the ground's very color: two
// washes at once are added up in the same order as one surface is in color.stet.
part of weighing

spec fn in_lane(rows: Pair, lane: Int) -> [F32; 5] {
  require 0 <= lane < 16

  [rows[0][lane], rows[1][lane], rows[2][lane], rows[3][lane], rows[4][lane]]
}

spec fn lane_sum(rows: Pair, channel: Int, lane: Int) -> F32 {
  require 0 <= channel < 3, 0 <= lane < 16

  color.dot(in_lane(rows, lane), in_lane(weights[channel], lane))
}

spec fn one_side(row: Row, side: Int) -> [F32; 8] {
  require 0 <= side < 2

  at = 8 * side
  [
    row[at],
    row[at + 1],
    row[at + 2],
    row[at + 3],
    row[at + 4],
    row[at + 5],
    row[at + 6],
    row[at + 7],
  ]
}

spec fn are_sums_of(sums: [Row; 3], side: Int, ground: Reflectance) -> Bool {
  require 0 <= side < 2

  every channel in 0..3 {
    every lane in 0..8 {
      color.are_alike(sums[channel][8 * side + lane], color.lane_sum(ground, channel, lane), 6.0)
    }
  }
}

proof fn same_weight(channel: Int, row: Int, side: Int, lane: Int) {
  require 0 <= channel < 3, 0 <= row < row_count, 0 <= side < 2, 0 <= lane < 8
  claim color.are_alike(
    weights[channel][row][8 * side + lane],
    color.weights[channel][8 * row + lane],
    1.0,
  )
}

proof fn lane_weighs_alike(
  dried: Reflectances,
  side: Int,
  ground: Reflectance,
  channel: Int,
  lane: Int,
) {
  require 0 <= side < 2, dried.has(side, ground), 0 <= channel < 3, 0 <= lane < 8
  claim color.are_alike(
    lane_sum(dried.rows, channel, 8 * side + lane),
    color.lane_sum(ground, channel, lane),
    6.0,
  )

  prove every row in 0..row_count {
    color.are_alike(
      weights[channel][row][8 * side + lane],
      color.weights[channel][8 * row + lane],
      1.0,
    )
  } by {
    same_weight(channel, row, side, lane)
  }

  color.equal_dots(
    in_lane(dried.rows, 8 * side + lane),
    in_lane(weights[channel], 8 * side + lane),
    color.in_lane(ground.bands, lane),
    color.in_lane(color.weights[channel], lane),
  )
}

proof fn weighs_alike(dried: Reflectances, side: Int, ground: Reflectance) {
  require 0 <= side < 2, dried.has(side, ground)
  claim are_sums_of(weigh(dried), side, ground)

  prove every channel in 0..3 {
    every lane in 0..8 {
      color.are_alike(
        lane_sum(dried.rows, channel, 8 * side + lane),
        color.lane_sum(ground, channel, lane),
        6.0,
      )
    }
  } by {
    lane_weighs_alike(dried, side, ground, channel, lane)
  }
}

proof fn adds_alike(sums: [Row; 3], side: Int, ground: Reflectance) {
  require 0 <= side < 2, are_sums_of(sums, side, ground)
  claim looks_bare(add_up(sums)[side], ground)

  color.equal_totals(one_side(sums[0], side), color.lane_sums(ground, 0))
  color.equal_totals(one_side(sums[1], side), color.lane_sums(ground, 1))
  color.equal_totals(one_side(sums[2], side), color.lane_sums(ground, 2))
  color.equal_lights_look_alike(add_up(sums)[side], light_of(ground))
}

pub proof fn stays_bare(dried: Reflectances, side: Int, ground: Reflectance) {
  require 0 <= side < 2, dried.has(side, ground)
  claim looks_bare(add_up(weigh(dried))[side], ground)

  weighs_alike(dried, side, ground)
  adds_alike(weigh(dried), side, ground)
}
