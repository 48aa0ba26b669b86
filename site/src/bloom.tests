import test_tabs { css }
import ./helpers {
  all_flowers, likeness_of, open_sandbox, shapes_of, slide, true_breeding, uniform_flowers,
}
import ./sight_helpers { numbers_in, organs_in_sight, points_of }

// Tells an outline by its build, as a player would.
fn looks_like(path: Str) -> Text {
  points = points_of(path)
  veins = path.bytes.count(c => c == 'M') - 1
  breadth = 2.0 * (points.map(((x, _)) => x.abs()).max() else 0.0)
  has_thin_stalk = points.all(((x, y)) => y < -80.0 or x.abs() < 3.0)
  is_notched = points.any(((x, y)) => x == 0.0 and y < -80.0 and points.any(it => it.1 < y))

  if has_thin_stalk and breadth > 15.0 { return "a head on a thin stalk" }
  if veins == 0 and breadth > 40.0 { return "a smooth pod" }
  if veins == 1 and 40.0 < breadth < 70.0 { return "a narrow leaf" }
  if veins < 2 or breadth < 80.0 { return "nothing in a flower" }
  if points.size > 20 { return "a fringed petal" }
  if is_notched { "a round petal" } else { "a pointed petal" }
}

test "each organ has an outline of its own, which runs from the center to a length of 100" {
  (organ, edge) = (each(Organ.all), each(Edge.all))
  path = outline(organ, edge)
  expect looks_like(path) == match organ {
    :sepal => "a narrow leaf"
    :petal => "a {edge.name} petal"
    :stamen => "a head on a thin stalk"
    :carpel => "a smooth pod"
  }

  heights = points_of(path).map(((_, y)) => -y)
  expect heights.min() == 0.0 and heights.any(it => it >= 100.0) and heights.all(it => it < 110.0)
}

test "each organ is put on the page at the angle and size that it was given" with test_tabs {
  tab = open_sandbox()
  for flower in uniform_flowers {
    slide(tab, flower)
    for layer in drawing.layers(flower, 0) {
      for at, part in layer.parts {
        shape = css("figure .ring-{layer.ring} path:nth-of-type({at + 1})")
        transform = tab.attribute(shape, "transform") else panic("it has a transform")
        [angle, width, length] = numbers_in(transform) else panic("it has three numbers")
        expect transform == "rotate({angle}) scale({width} {length})"
        expect (angle - part.angle).abs() < 0.1
        expect (100.0 * width - part.width).abs() < 0.1
          and (100.0 * length - part.length).abs() < 0.1
      }
    }
  }
}

// This one has the styles and a real layout, either of which could shrink, hide or pile up organs.
test "in a browser, every organ takes up a place of its own inside the picture" with test_tabs {
  set_time_limit(2m)
  tab = open_sandbox()
  tab.set_reduced_motion(true)
  for flower in uniform_flowers {
    slide(tab, flower)
    frame = tab.bounding_box(css("figure .bloom"))
    boxes = tab.bounding_boxes(css("figure .organ"))
    expect boxes.size == flower.diagram().sum(whorl => Int(whorl.count))
    for at, box in boxes {
      expect min(box.width, box.height) > 0.02 * frame.width
      expect max(box.width, box.height) < 0.75 * frame.width
      expect frame.x < box.x + box.width / 2.0 < frame.x + frame.width
      expect frame.y < box.y + box.height / 2.0 < frame.y + frame.height
      expect not boxes[..at].has(box)
    }
  }
}

test "the picture and the diagram's specimens have the chosen edge" with test_tabs {
  tab = open_sandbox()
  slide(tab, Flower { a: 5, b: 5, c: 3 })
  for edge in Edge.all {
    tab.type("Petal edge", edge.name)
    expect tab.count(css("figure {shapes_of(:petal, [edge])}")) == 5 + 8 + 13
    for at, organ in [Organ.sepal, :petal, :petal, :petal, :stamen, :stamen, :carpel] {
      expect tab.count(css(".diagram li:nth-child({at + 1}) {shapes_of(organ, [edge])}")) == 1
    }
  }
}

test "a second ring of sepals can be counted under the petals" {
  expect organs_in_sight(Flower { a: 5, b: 2, c: 3 }, :round, 0) == [
    "5 sepals", "5 sepals", "8 petals", "13 petals", "10 seed cases", "8 seed cases",
    "5 seed cases",
  ]
}

fn listed_organs(flower: Flower) -> List<Text> { likeness_of(true_breeding(flower)).organs }

test "every organ in every flower's diagram is in sight in its picture" {
  set_time_limit(2m)
  edge = each(Edge.all)

  // Flowers with the same organs are drawn alike, so one of each will do.
  for listed, flower in Map.of(all_flowers(), flower => (listed_organs(flower), flower)) {
    expect organs_in_sight(flower, edge, 0) == listed
  }
}

test "no plant's quirk buries one of its organs" (flower: Flower, edge: Edge, id: u16) {
  set_time_limit(2m)
  expect organs_in_sight(flower, edge, id) == listed_organs(flower)
}
