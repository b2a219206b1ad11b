test "a move takes no more than there is" {
  var water = Water()
  water.pour(:soil(70), 100)
  water.move(:soil(70), :vapor(6), 30)
  water.move(:vapor(6), :dew(2), 20)
  water.move(:dew(2), :plant(9), 5)
  water.move(:plant(9), :bead(2), -3)
  water.move(:vapor(6), :bead(2), 999)
  expect (water.in_air(), water.on_glass(), water.in_soil(), water.in_plants()) == (0, 25, 70, 5)
}

test "a negative flow runs backward" {
  var water = Water()
  water.pour(:soil(1), 10)
  water.flow(:soil(0), :soil(1), -4)
  expect (water.soil[0], water.soil[1]) == (4, 6)
}

test "water only gets in or out while the lid is open" {
  var water = Water()
  water.pour(:vapor(0), 50)
  water.escape(:vapor(0), 8)
  water.set_lid(true)
  water.pour(:vapor(0), 50)
  water.escape(:vapor(0), 8)
  expect water.total == 42
}
