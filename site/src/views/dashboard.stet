// The gauges under the kitchen.
import ../art/colors { color_of }
import ../rules/contents { Contents, full_liquid }
import ../rules/flight { Flight }
import ../rules/readouts

pub view Dashboard(flight: Flight) {
  contents = flight.bottle.contents
  fresh_fizz = Contents.fresh(contents.drink).dissolved
  top_pressure = F64(contents.drink.top_pressure)

  <dl class="dashboard" style.--drink={color_of(contents.drink)}>
    <Gauge
      name="Pressure"
      reading={readouts.bars(contents.pressure())}
      level={F64(contents.pressure()) / top_pressure}
      mark={flight.bottle.hover_pressure() / top_pressure}
    />
    <Gauge
      name={contents.drink.title}
      reading={readouts.milliliters(contents.liquid)}
      level={F64(contents.liquid) / F64(full_liquid)}
    />
    <Gauge
      name="Fizz left"
      reading={readouts.percent(contents.dissolved, fresh_fizz)}
      level={F64(contents.dissolved) / F64(fresh_fizz)}
    />
    <div class="figure">
      <dt>"Coasters"</dt><dd>"{flight.landings()} of {flight.landings_needed()}"</dd>
    </div>
    <div class="figure"><dt>"Spills"</dt><dd>"{flight.spills}"</dd></div>
    <div class="figure"><dt>"Time"</dt><dd>{readouts.clock(flight.ticks)}</dd></div>
    <div class="figure mint" class.used={not flight.has_mint}>
      <dt>"Mint"</dt>
      <dd>
        {if flight.has_mint { "Ready" } else { "Used" }}
      </dd>
    </div>
  </dl>
}

// `level` and `mark` go from 0 to 1. The mark is the level that it takes to lift off.
view Gauge(name: Str, reading: Str, level: F64, mark: F64? = none) {
  <div class="gauge" class.weak={level < (mark else 0.0)}>
    <dt>{name}</dt>
    <dd>{reading}</dd>
    <dd class="track" aria-hidden="true">
      <span class="level" style.width="{(level * 100.0).round_to(1)}%"></span>
      if mark is some(lift) {
        <span class="mark" style.left="{(lift * 100.0).round_to(1)}%"></span>
      }
    </dd>
  </div>
}
