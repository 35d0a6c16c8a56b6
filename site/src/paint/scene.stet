// All that's on the water at one moment.
import /site/src/bowls { Bowl }
import /site/src/plane { Point }
import ./china
import ./pen { Pen }

pub data Scene { places: List<Point> }

pub fn Scene.paint(self, pen: Pen) {
  for place in @places { china.paint_shadow(pen, place) }
  for bowl in Bowl.all {
    china.paint_bowl(pen, bowl, @places[Int(bowl)])
    china.paint_lid(pen, bowl, @places[Int(bowl)])
  }
}
