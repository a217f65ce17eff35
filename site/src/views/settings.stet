// The forms for the weather and the gear, which save each entry as it's made.
import ../rules/plan { Gear, Light, Weather, Wind }
import ../rules/route
import ../store
import ../words
import ./entry { Entry }

const light_step = 15

pub view WeatherFields(weather: Weather, gear: Gear, on.change: Weather) {
  fn set_wind(wind: Wind) { on.change(Weather { ..weather, wind }) }

  fn set_light(from: Int, until: Int) {
    on.change(Weather { ..weather, light: Light { from, until } })
  }

  (wind, light) = (weather.wind, weather.light)

  <div class="entries">
    <Entry label="Wind speed" unit="m/s" accepts={:wind_speed}>
      <input
        inputmode="numeric"
        value={wind.speed}
        on.change={set_wind(Wind { ..wind, speed: value })}
      />
    </Entry>
    <Entry label="Wind from" unit="°" accepts={:bearing}>
      <input
        inputmode="numeric"
        value={wind.from}
        on.change={set_wind(Wind { ..wind, from: value })}
      />
    </Entry>
    <label>
      "Light from"
      <select value={light.from} on.change={set_light(value, light.until)}>
        <Times from={0} until={light.until}/>
      </select>
    </label>
    <label>
      "Light until"
      <select value={light.until} on.change={set_light(light.from, value)}>
        <Times from={light.from + light_step} until={24 * 60}/>
      </select>
    </label>
  </div>
  <p class="hint">
    "Give the wind at flying height. No flight is offered above {route.wind_limit(gear.airspeed)} m/s, "
    "which is two thirds of the airspeed."
  </p>
}

view Times(from: Int, until: Int) {
  for minute in from..until by light_step {
    <option value={minute}>{words.clock(minute * 60)}</option>
  }
}

pub view GearFields(gear: Gear) {
  fn save(changed: Gear) { store.change_plan(plan => plan.gear = changed) }

  <div class="entries">
    <Entry label="Airspeed" unit="m/s" accepts={:airspeed}>
      <input
        inputmode="numeric"
        value={gear.airspeed}
        on.change={save(Gear { ..gear, airspeed: value })}
      />
    </Entry>
    <Entry label="Strip spacing" unit="m" accepts={:spacing}>
      <input
        inputmode="numeric"
        value={gear.spacing}
        on.change={save(Gear { ..gear, spacing: value })}
      />
    </Entry>
    <Entry label="Reserve" unit="%" accepts={:reserve}>
      <input
        inputmode="numeric"
        value={gear.reserve}
        on.change={save(Gear { ..gear, reserve: value })}
      />
    </Entry>
    <Entry label="Cooling time" unit="min" accepts={:minutes}>
      <input
        inputmode="numeric"
        value={gear.cooling_minutes}
        on.change={save(Gear { ..gear, cooling_minutes: value })}
      />
    </Entry>
    <Entry label="Full charge takes" unit="min" accepts={:minutes}>
      <input
        inputmode="numeric"
        value={gear.charging_minutes}
        on.change={save(Gear { ..gear, charging_minutes: value })}
      />
    </Entry>
    <Entry label="Charger has" unit="bays" accepts={:bays}>
      <input inputmode="numeric" value={gear.bays} on.change={save(Gear { ..gear, bays: value })}/>
    </Entry>
  </div>
}
