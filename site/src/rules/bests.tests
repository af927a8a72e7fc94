test "the next delivery to play is the first that hasn't been made, and then the square again" {
  var bests = Bests(), played = List<Text>()
  for _ in 0..9 {
    delivery = bests.next_to_play()
    played.push(delivery.name)
    bests.record(delivery.id(), 1)
  }

  expect played.join(" ") == "Square Crouton Triangle Samosa Wedge Wonky Shard Potato Square"
}
