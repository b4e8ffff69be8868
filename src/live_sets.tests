test "bits that are saved come back as they were, and take room only for those" (
  numbers: List<u16>,
) {
  live = BitSet.of(numbers.map(number => Size(number)))
  var restored = BitSet()
  restored.add_saved(live.saved())
  expect restored == live and live.saved().size <= numbers.size
}
