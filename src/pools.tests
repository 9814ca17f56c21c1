import ./samples { pair }

test "a gear's pairs are cut to those that can follow the gear below" {
  low = [pair(25, 29), pair(27, 27)]
  high = [pair(26, 26), pair(28, 26)]
  expect reachable([low[..], low[..], high[..]])?.map(pairs => copy pairs)
    == [[pair(25, 29), pair(27, 27)], [pair(27, 27)], [pair(28, 26)]]
  expect reachable([high[..], low[..]]) is none
  expect reachable([low[..], high[..0]]) is none
}
