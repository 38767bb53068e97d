// Words, drawn as a girder that has a plate for each letter and a rail along its top.
import ../cliff { Spot }
import ../route { Route }
import ../slope { Slope }
import ./geometry { center, path_through, plate_radius }

pub view Track(route: Route) {
  // Slopes overlap at each switch, so all the girders go behind all the rails and letters.
  for slope in route.slopes key slope.word {
    <path class="girder" pathLength="1" d={course(slope)}/>
  }
  for slope in route.slopes key slope.word { <Rail slope={slope}/> }
  for number, slope in route.slopes key slope.word {
    // A word's first letters are there already, as the end of the word before.
    first = if number == 0 { 0 } else { slope.start_cars }
    for i in first..slope.word.size {
      <Plate
        letter={slope.word[i]}
        spot={slope.spots[i]}
        is_shared={i >= slope.word.size - slope.end_cars}
        order={i}
      />
    }
  }
}

fn course(slope: Slope) -> Text { path_through(slope.spots.map(center)) }

view Rail(slope: Slope) {
  step = slope.heading.step

  // The rail runs on past the end letters, under the outermost wheels.
  rail = "{path_through([center(slope.spots[0])])} h{step * -20} {course(slope)} h{step * 26}"

  <g class="rails" transform="translate(0 {-plate_radius})">
    <path class="sleepers" d={rail}/>
    <path class="rail" transform="translate(0 -3)" d={rail}/>
    <path
      class="buffer"
      transform="{center(slope.end()).translation()} scale({step} 1)"
      d="M14 12 L28 -2 V-14 h-3"
    />
  </g>
}

view Plate(letter: u8, spot: Spot, is_shared: Bool, order: Int) {
  <g class="plate" class.shared={is_shared} transform={center(spot).translation()}>
    <g style.animation-delay="{order * 45}ms">
      <circle r="14"/>
      <text y="6.5">"{Char(letter)}"</text>
    </g>
  </g>
}
