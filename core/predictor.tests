test "the newest 32 addresses come back, newest first" {
  var predictor = Predictor.new()
  for address in 0..40 { predictor.push(u32(address)) }
  for address in reverse 8..40 { expect predictor.pop() == u32(address) }
  expect predictor.pop() is none
}
