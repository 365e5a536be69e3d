// Who is credited for a proposal, and for which of its parts.
import ./parts { Car }

pub fn designers_of(car: Car) -> List<Int> {
  claim every id: Int {
    result.has(id) == any _, part in car { part.designers.has(id) }
  }

  var designers = List<Int>()
  for _, part in car { designers.extend(part.designers) }
  designers
}

pub fn positions_by(car: Car, designer: Int) -> List<Text> {
  claim every position: Text {
    result.has(position) == (car.get(position) is some(part) and part.designers.has(designer))
  }

  car.keys().filter(position => car[position].designers.has(designer))
}
