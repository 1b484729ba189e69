const exact_values: [u8] = embed "exact_values.txt"

test "the reference agrees with 60-digit arithmetic" {
  lines = exact_values.utf8_lossy().lines().map(line => line.words().map(word => "{word}"))
  expect lines.size == 114
  for line in lines {
    score = line[1].to_float() else panic("a score is a number")
    exact = line[2].to_float() else panic("a logarithm is a number")
    found = if line[0].to_int() is some(degrees) {
      chi_squared(score, degrees)
    } else {
      upper(score)
    }

    expect error(found, exact) <= 1e-15
  }
}
