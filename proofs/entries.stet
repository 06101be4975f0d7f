// Lemmas about which entries an inspection has.

part of guardband

proof fn recorded_once(characteristics: [Characteristic], readings: [Reading], reading: Reading) {
  require has_no_repeat(characteristics)

  spec entries =
    characteristics.flat_map(characteristic => expected_entries(characteristic, readings))
  claim entries.count(entry => entry.is_of(reading))
    == if characteristics.any(characteristic => characteristic.name == reading.name) {
      readings.count(given => given == reading)
    } else {
      0
    }

  if characteristics.last() is some(last) {
    recorded_once(characteristics[..characteristics.size - 1], readings, reading)
    recorded_under_its_name(last, readings, reading)
  }
}

proof fn recorded_under_its_name(
  characteristic: Characteristic,
  readings: [Reading],
  reading: Reading,
) {
  claim expected_entries(characteristic, readings).count(entry => entry.is_of(reading))
    == if characteristic.name == reading.name {
      readings.count(given => given == reading)
    } else {
      0
    }
}
