import ./reader

fn faults_in(parts: Str) -> List<Fault> {
  faults(reader.read("2024-10-03 B7: {parts}")).map(((_, fault)) => fault)
}

test "figures at the edges of their ranges are accepted" {
  expect faults_in("C1 20x8 new 22@0 19@8; C2 20x0.01 used 0@0; S1 25").is_empty()
}

test "each senseless field is found" {
  expect faults_in("S1 25; S1 25") == [:repeated_label]
  expect faults_in("S1 0; C1 20x0") == [:no_size, :no_length]
  expect faults_in("C1 20x8 new rev; C2 20x8 used cut:1/0")
    == [:no_earlier_state, :no_earlier_state]
  expect faults_in("C1 20x8 19@8.01") is [:past_the_end(_)]
  expect faults_in("C1 20x8 19@2 18@2.0") is [:repeated_height(_)]
  expect faults_in("S1 25 24 23") is [:repeated_height(_)]
  expect faults_in("C1 20x8 22.1@0") is [:too_thick(_)]
}

test "the old part's measurement can't be written on its replacement" {
  expect faults_in("S1 20 new 18.9") is [:worn_when_new(_)]
}
