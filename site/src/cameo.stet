import ./face { Face }
import ./profile { profile_of, row_count }

// A small picture of a face that looks to the left.
pub view Cameo(face: Face) {
  <svg class="cameo" viewBox="-120 180 640 720" aria-hidden="true"><path d={path_of(face)}/></svg>
}

fn path_of(face: Face) -> Text {
  profile = profile_of(face)
  var path = "M 520 900"
  for row in 0..row_count by 3 {
    point = profile.point(row)
    path.add(" L {point.back.to_fixed(0)} {point.down.to_fixed(0)}")
  }

  path + " H 520 Z"
}
