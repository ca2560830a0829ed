; The tests of search.s and range_check.s.
test found:
  set r1, 7
  call find
  expect r1, 7
  ret
test missing:
  set r1, 9
  call find
  expect r1, 0
  ret
test good:
  set r1, 3
  call accept
  expect r1, 3
  ret
test bad:
  set r1, 200
  call accept
  expect r1, 0
  ret
test bad_then_good:
  set r1, 200
  call accept
  expect r1, 0
  set r1, 3
  call accept
  expect r1, 3
  ret
