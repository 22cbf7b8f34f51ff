// Which calls are refused, for which of their faults, and in what words.

import hotspots { BaselineProblem, Problem }
import ./examples { one_path, one_path_against, two_paths, two_paths_against }

const half = 1 << 62

expect one_path([("a", 1), ("b", -1), ("c", -1)], 1) fails :negative_weight(1)
expect one_path([("a", 1)], each(0, -1)) fails :threshold_below_one
expect one_path([("a", 1)], 1, max_lines: -1) fails :negative_max_lines

test "the weights can add up to 2^63 - 2, and no more" {
  most = Int.max_value() - 1
  report = one_path([("a", most - 1), ("b", 1)], 2)
  expect report.lines == ["a: {most - 1} of {most - 1}", "remainder: 1"]
  expect one_path([("a", most), ("b", 1)], 2) fails :total_too_large
  expect one_path([("a", most), ("b", most)], 2) fails :total_too_large
}

test "of a negative weight and too large a total, the one that's met first is given" {
  expect one_path([("a", half), ("b", half), ("c", -1)], 1) fails :total_too_large
  expect one_path([("a", -1), ("b", half), ("c", half)], 1) fails :negative_weight(0)
}

test "a share out of range is refused ahead of a bad weight" {
  share = each(-1, 10_001, Int.min_value(), Int.max_value())
  weight = each(1, -1, Int.max_value())
  expect one_path([("Ashby", weight)], 1, share: share) fails :share_out_of_range
  expect two_paths([("Ashby", "noise", weight)], 1, share: share) fails :share_out_of_range
}

test "a bad threshold or limit on lines is refused first, whatever the share" {
  share = each(-1, 500)
  expect one_path([("Ashby", 74)], 0, share: share) fails :threshold_below_one
  expect one_path([("Ashby", 74)], 1, max_lines: -1, share: share) fails :negative_max_lines
}

test "each refusal says what to mend" {
  expect "{Problem.negative_weight(7)}" == "item 7 has a negative weight"
  expect "{Problem.total_too_large}"
    == "the weights have to add up to less than 9223372036854775807"
  expect "{Problem.threshold_below_one}" == "the threshold has to be at least 1"
  expect "{Problem.negative_max_lines}" == "max_lines can't be negative"
  expect "{Problem.share_out_of_range}" == "least_share has to be from 0 to 10000"
}

// The rest is about calls with a baseline.

test "the first negative expected weight is named, unless the threshold is bad" {
  items: List<(Str, Int, Int)> = [("a", 1, 5), ("b", 1, -1), ("c", 1, -2)]
  expect one_path_against(items, 1) fails :negative_expected_weight(1)
  expect one_path_against(items, 0) fails :threshold_below_one
}

expect one_path_against([("a", 1, half), ("b", 1, half)], 1) fails :expected_total_too_large
expect one_path_against([("a", 1, 0)], 1, least_rise: -1) fails :negative_least_rise

test "the expected weights can add up to 2^63 - 2, and no more" {
  expect one_path_against([("a", 1, half), ("b", 1, half - 2)], 1).lines
    == ["remainder: 2 against {Int.max_value() - 1}"]
  expect one_path_against([("a", 1, half), ("b", 1, half - 1)], 1) fails :expected_total_too_large
}

test "the refusals of a call with no baseline come first, even for a later item" {
  expect one_path_against(
    [("a", 1, -1)],
    1,
    max_lines: -1,
    least_rise: -1,
  ) fails :negative_max_lines
  expect one_path_against([("a", 1, -1), ("b", -1, 0)], 1, least_rise: -1) fails :negative_weight(1)
  expect one_path_against(
    [("a", half, -1), ("b", half, 0)],
    1,
    least_rise: -1,
  ) fails :total_too_large
}

test "then come the least rise, a negative expected weight and the expected total" {
  items: List<(Str, Int, Int)> = [("a", 1, half), ("b", 1, half), ("c", 1, -5)]
  expect one_path_against(items, 1, least_rise: -1) fails :negative_least_rise
  expect one_path_against(items, 1) fails :negative_expected_weight(2)
}

test "a share out of range is refused ahead of a bad weight, least rise or expected weight" {
  share = each(-1, 10_001)
  (weight, expected) = (each(1, -1), each(1, -1, Int.max_value()))
  expect one_path_against(
    [("Ashby", weight, expected)],
    1,
    least_rise: each(0, -1),
    share: share,
  ) fails :share_out_of_range
  expect two_paths_against(
    [("Ashby", "noise", weight, expected)],
    1,
    share: share,
  ) fails :share_out_of_range
}

test "against a baseline too, a bad threshold or limit on lines is refused first" {
  share = each(-1, 500)
  expect one_path_against([("Ashby", 578, 556)], 0, share: share) fails :threshold_below_one
  expect one_path_against(
    [("Ashby", 578, 556)],
    1,
    max_lines: -1,
    share: share,
  ) fails :negative_max_lines
}

test "each refusal of a baseline says what to mend" {
  expect "{BaselineProblem.negative_least_rise}" == "least_rise can't be negative"
  expect "{BaselineProblem.negative_expected_weight(7)}" == "item 7 has a negative expected weight"
  expect "{BaselineProblem.expected_total_too_large}"
    == "the expected weights have to add up to less than 9223372036854775807"
}
