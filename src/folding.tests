// Returns where each layer came from, from the top down, with an F if its front now faces up.
fn stack(scheme: Str) -> Text {
  layers = fold_sheet(Scheme.parse(scheme))
  layers
    .map(layer => "{layer.row}{layer.column}{if layer.is_front_up() { "F" } else { "B" }}")
    .join(" ")
}

test "one fold puts the flap on top or beneath, turned over" {
  expect stack("4=left") == "00F 01B"
  expect stack("4=right") == "01F 00B"
  expect stack("4=top") == "00F 10B"
  expect stack("4=bottom") == "10F 00B"
  expect stack("4=left-under") == "01B 00F"
}

test "a second fold reverses the layers that it moves" {
  expect stack("8=top,left") == "10F 00B 01F 11B"
  expect stack("8=left,left") == "02F 01B 00F 03B"
}

test "a letter fold tucks a third inside, and a zigzag leaves it outside" {
  expect stack("12=top:1,bottom,left") == "10F 00B 20B 21F 01F 11B"
  expect stack("12=top:1,bottom-under,left") == "20B 10F 00B 01F 11B 21F"
}

test "folding neither loses nor repeats a layer" {
  layers = fold_sheet(Scheme.parse("120=left:2,top:2,right-under,bottom:1,top,left"))
  expect layers.size == 30 and Set.of(layers.map(layer => (layer.row, layer.column))).size == 30
}
