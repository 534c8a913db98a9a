const curve = Curve { radius: 200.0, degrees: 60.0 }

test "shapes of one color share a path, unless that would change what covers what" {
  var sketch = Sketch()
  sketch.box("red", 0, 0, 10, 10)
  sketch.box("blue", 20, 0, 10, 10)
  sketch.box("red", 40, 0, 10, 10)
  expect sketch.bent(curve).map(layer => "{layer.color}") == ["red", "blue"]
  sketch.disc("red", 25, 5, 2)
  expect sketch.bent(curve).map(layer => "{layer.color}") == ["red", "blue", "red"]
}

test "a line along the floor bends with it" {
  var sketch = Sketch()
  sketch.line("red", 1, [(0, 0), (160, 0)])
  path = sketch.bent(curve)[0].path
  expect path.starts_with("M-100.0 173.2") and path.ends_with("L100.0 173.2")
  expect path.contains("0.0 200.0")
}
