import ./drawing { Silhouette }

test "the spring is tied to each creature, and its brow is on it" {
  for creature in Creature.all {
    figure = Figure.creature(creature)
    silhouette = Silhouette.of(figure.parts())
    expect silhouette.covers(figure.hook()) and silhouette.covers(figure.brow())
    expect not silhouette.covers(figure.hook() - vector(0.0, 40.0))
  }
}
