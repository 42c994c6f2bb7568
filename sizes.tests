test "a donor is scaled to the unit's earlier mean, and its later outcomes go with it" {
  donor: List<F64> = [1.0, 3.0, -7.0]
  found = resizings(:scaled, [4.0, 16.0], [donor[..]])
  expect found == [Resizing { factor: 5.0, offset: 0.0 }]
  expect found[0].apply(donor) == [5.0, 15.0, -35.0]
}

test "a donor is shifted to the unit's earlier mean, and its later outcomes go with it" {
  donor: List<F64> = [1.0, 3.0, -7.0]
  found = resizings(:shifted, [4.0, 16.0], [donor[..]])
  expect found == [Resizing { factor: 1.0, offset: 8.0 }]
  expect found[0].apply(donor) == [9.0, 11.0, 1.0]
}

test "a donor that's left as it is has a factor of 1 and no offset" {
  donor: List<F64> = [0.0, 0.0, -7.0]
  expect resizings(:as_they_are, [4.0, 16.0], [donor[..]])
    == [Resizing { factor: 1.0, offset: 0.0 }]
}

test "a long history's mean loses nothing to rounding" {
  expect mean(List.filled(65_536, 0.1)) == 0.1
}
