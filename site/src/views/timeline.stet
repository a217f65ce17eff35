// A row for each battery, which shows it flying, cooling and charging through the day.
import ../rules/day { Day }
import ../rules/plan { Seconds }
import ../rules/spells { Spell }
import ../words

// Whatever comes after `now` is a forecast.
pub view Timeline(today: Day, now: Seconds? = none) {
  (first_hour, last_hour) = spells.hours_to_show(today)
  axis = Axis { from: first_hour * 3600, until: last_hour * 3600 }

  <section class="panel padded timeline" aria-label="Battery rotation">
    <header class="heading">
      <h2>"Battery rotation"</h2>
      <ul class="legend">
        <li class="flying">"Flying"</li>
        <li class="cooling">"Cooling"</li>
        <li class="charging">"Charging"</li>
      </ul>
    </header>
    <div class="chart">
      for battery, entered in today.plan.batteries {
        <div class="lane">
          <b>{entered.name}</b>
          <div class="track">
            for index, spell in axis.spells(today, battery) key index {
              <Bar spell={spell} axis={axis}/>
            }
            if now is some(time) {
              <div class="to-come" style.left="{axis.percent(time)}%"></div>
            }
          </div>
        </div>
      }
      <div class="lane" aria-hidden="true"><b></b><Hours axis={axis}/></div>
    </div>
    <Times today={today} axis={axis}/>
  </section>
}

// What the bars' tooltips say, for a pilot who has no mouse.
view Times(today: Day, axis: Axis) {
  <details class="times">
    <summary>"List the times"</summary>
    <dl>
      for battery, entered in today.plan.batteries {
        <div>
          <dt>"Battery {entered.name}"</dt>
          <dd>
            <ul>
              for index, spell in axis.spells(today, battery) key index {
                <li>{describe(spell)}</li>
              }
            </ul>
          </dd>
        </div>
      }
    </dl>
  </details>
}

data Axis { from: Seconds, until: Seconds }

fn Axis.percent(self, time: Seconds) -> F64 {
  (F64(time - @from) * 100.0 / F64(@until - @from)).clamp(0.0, 100.0).round_to(2)
}

fn Axis.spells(self, today: Day, battery: Size) -> List<Spell> {
  spells.of_battery(today, battery).filter(spell => spell.from < @until and spell.until >= @from)
}

view Bar(spell: Spell, axis: Axis) {
  description = describe(spell)

  <div
    class="bar"
    class.flying={spell.activity is :flying(_)}
    class.cooling={spell.activity == :cooling}
    class.charging={spell.activity == :charging}
    style.left="{axis.percent(spell.from)}%"
    style.width="{(axis.percent(spell.until) - axis.percent(spell.from)).round_to(2)}%"
    role="img"
    aria-label={description}
    data-tip={description}
  >
    if spell.activity is :flying(number) { "{number}" }
  </div>
}

fn describe(spell: Spell) -> Text {
  "{activity_name(spell)}, {words.clock(spell.from)}–{words.clock(spell.until)}"
}

fn activity_name(spell: Spell) -> Text {
  match spell.activity {
    :flying(number) => "Flight {number}"
    :cooling => "Cooling"
    :charging => "Charging"
  }
}

view Hours(axis: Axis) {
  hours = (axis.until - axis.from) / 3600
  step = hours.ceil_div(5) * 3600

  <div class="hours">
    for tick in 0..=(axis.until - axis.from) / step {
      time = axis.from + tick * step
      <span style.left="{axis.percent(time)}%">{words.clock(time)}</span>
    }
  </div>
}
