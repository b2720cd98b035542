test "readings contradict only where both speak" {
  ha: Reading = [:filter("Ha"), :exposure(300)]
  expect contradict(ha, [:filter("OIII")], :filter)
  expect not contradict(ha, [:filter("OIII")], :exposure)
  expect not contradict(ha, [:filter("OIII"), :filter("Ha")], :filter)
  expect contradict(ha, [:exposure(300.5)], :exposure)
}

test "a sensor may drift one degree from its folder's temperature" {
  folder: Reading = [:temperature(-10)]
  expect not contradict([:temperature(each(-11, -9.8, -9))], folder, :temperature)
  expect contradict([:temperature(each(-11.01, -8.99, 10))], folder, :temperature)
}

test "whether two readings contradict doesn't depend on their order" (
  a: Reading,
  b: Reading,
  topic: Topic,
) {
  expect contradict(a, b, topic) == contradict(b, a, topic)
  expect not contradict(a, a, topic)
}

test "the nearest folder wins" {
  expect inherit([:target("M31"), :filter("Ha")], [:filter("R")]) == [:target("M31"), :filter("R")]
}

test "darks and flats inherit only what they share with the lights" {
  lights: Reading = [:target("M31"), :filter("Ha"), :exposure(300), :temperature(-10)]
  expect inherit(lights, [:kind(:flat)]) == [:filter("Ha"), :kind(:flat)]
  expect inherit(lights, [:kind(:dark)]) == [:exposure(300), :temperature(-10), :kind(:dark)]
  expect inherit(lights + [:processed], [:kind(:bias)]) == [:processed, :kind(:bias)]
}

test "darks inherit all four settings, and flats only the camera and the binning" {
  all: Reading = [:camera("6D"), :gain(:iso(800)), :offset(50), :binning(1)]
  expect inherited(all, [:kind(each(:light, :dark))]) == all
  expect inherited(all, [:kind(:dark), :kind(:flat)]) == all
  expect inherited(all, [:kind(:flat)]) == [:camera("6D"), :binning(1)]
  expect inherited(all, [:gain(:plain(0))]) == [:camera("6D"), :offset(50), :binning(1)]
}
