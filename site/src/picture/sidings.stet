// Each yard's siding, with the car that's on it at this moment of the ride.
import ../cliff { Ledge, Siding }
import ../journey
import ../route { Route }
import ./spur { Spur }
import ./train { Car }

pub view Sidings(route: Route, time: F64) {
  live sidings = journey.position(route, time).sidings(route)

  for slope in route.slopes.filter(slope => slope.shunt() is not none) key slope.word {
    course = Spur(route.puzzle.cliff, slope).path()
    <g class="spur"><path class="bed" d={course}/><path class="metal" d={course}/></g>
  }
  for i, siding in @sidings key i {
    if siding is some(holds) {
      <Trestle yard={route.puzzle.cliff.ledges[i]} holds={holds}/>
    }
  }
}

view Trestle(yard: Ledge, holds: Siding) {
  <g class="siding {holds.name}" transform={spur.stand(yard).translation()}>
    <path class="legs" d="M-24 6 V78 M24 6 V78 M-24 36 L24 76 M24 36 L-24 76"/>
    <path class="bed" d="M-34 0 H34"/>
    <path class="metal" d="M-34 0 H34"/>
    if holds == :spare {
      <g class="spare-car"><Car is_engine={false}/></g>
    } else {
      <rect class="vacancy" x="-24" y="-37" width="48" height="31" rx="5"/>
    }
    <g class="board" transform="translate(0 20)">
      <rect x="-33" y="-11" width="66" height="22" rx="4"/>
      <text y="0.36em">
        if holds == :spare { "SPARE" } else { "EMPTY" }
      </text>
    </g>
  </g>
}
