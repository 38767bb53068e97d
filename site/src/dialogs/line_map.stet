// The dialog in which a line is chosen.
import ../game
import ../line { LineNumber, last_number }
import ../network { Listing }
import ../panel/stamp_card { Seal }
import ../picture/train { Car }
import ../slope { Cars }
import ../stamps { Stamp }
import ./poster { Poster }

const trains: List<Cars> = [1, 2, 3]

pub view LineMap(on.close) {
  fn choose(number: LineNumber) {
    game.act(:open(number))
    on.close()
  }

  fn choose_among(numbers: [LineNumber]) {
    others = numbers.filter(number => number != game.line.number)
    choose(others[Random.below(others.size)])
  }

  <Poster title="Choose a line" on.close={on.close()}>
    <div class="postcards">
      for listing in network.charted {
        <Postcard listing={listing} on.choose={choose(listing.number)}/>
      }
    </div>
    <div class="uncharted">
      <p>"Or try one of {last_number - network.charted.size} uncharted cliffs, with"</p>
      for cars in trains {
        <button on.click={choose_among(network.uncharted_numbers(cars))}>
          {cars.with_noun("car", "cars")}
        </button>
      }
      <button on.click={choose_among(network.uncharted_with_yards())}>"Yards"</button>
    </div>
    <NumberBox on.choose={choose(value)}/>
    // This comes last, so that however long it is, it's in the way of no other control.
    <PlayedCliffs on.choose={choose(value)}/>
  </Poster>
}

view NumberBox(on.choose: LineNumber) {
  var typed = ""
  var is_refused = false

  fn submit() {
    if line.parse_number(@typed) is some(number) { on.choose(number) } else { @is_refused = true }
  }

  <form class="number-box" on.submit={submit()}>
    // The refusal takes the label's place, so that the box stays still.
    <label for="line-number" class.sr-only={@is_refused}>"Or open a line by its number"</label>
    if @is_refused {
      <p id="line-numbers" role="alert">"Lines run from 1 to {last_number}."</p>
    }
    <div class="entry">
      <input
        id="line-number"
        inputmode="numeric"
        autocomplete="off"
        aria-invalid={@is_refused}
        aria-describedby={if @is_refused { some("line-numbers") } else { none }}
        value={edit @typed}
        on.input={@is_refused = false}
      />
      <button>"Open"</button>
    </div>
  </form>
}

view PlayedCliffs(on.choose: LineNumber) {
  live numbers = game.log.played_cliffs()

  if not @numbers.is_empty() {
    <h3>"Played cliffs"</h3>
    <ul class="played" aria-label="Played cliffs">
      for number in @numbers row_height 46 {
        <li><PlayedCliff number={number} on.choose={on.choose(number)}/></li>
      }
    </ul>
  }
}

view PlayedCliff(number: LineNumber, on.choose) {
  live cars = network.uncharted_recipe(number).cars
  live earned = game.log.stamps(number)

  <button
    class="plain played-cliff"
    aria-label="Line {number}"
    aria-description={description(number, @cars, @earned)}
    aria-current={number == game.line.number}
    on.click={on.choose()}
  >
    <b>"Line {number}"</b>
    <small>{summary(number, @cars)}</small>
    <Seals earned={@earned}/>
  </button>
}

view Postcard(listing: Listing, on.choose) {
  live earned = game.log.stamps(listing.number)

  <button
    class="plain postcard sky-{listing.sky.name}"
    aria-label={listing.name}
    aria-description={description(listing.number, listing.cars, @earned)}
    aria-current={listing.number == game.line.number}
    on.click={on.choose()}
  >
    <svg viewBox="0 0 240 90" aria-hidden="true">
      <path class="peaks" d="M0 60 L38 16 L70 52 L112 24 L150 58 L200 10 L240 52 V90 H0 Z"/>
      <path class="stone" d="M-5 64 L245 84 V95 H-5 Z"/>
      <g transform="translate(120 72) rotate(4.6)">
        for car in 0..listing.cars {
          <g transform="translate({26 * (listing.cars - 1) - 52 * car} 0)">
            <Car is_engine={car == 0}/>
          </g>
        }
      </g>
    </svg>
    <b>"{listing.number}. {listing.name}"</b>
    <Seals earned={@earned}/>
  </button>
}

view Seals(earned: [Stamp]) {
  <span class="seals">
    for stamp in Stamp.all { <Seal stamp={stamp} is_earned={earned.has(stamp)}/> }
  </span>
}

fn summary(number: LineNumber, cars: Cars) -> Text {
  cars.with_noun("car", "cars") + (if network.has_yards(number) { ", yards" } else { "" })
}

fn description(number: LineNumber, cars: Cars, earned: [Stamp]) -> Text {
  "{summary(number, cars)}, {earned.size} of 3 stamps"
}
