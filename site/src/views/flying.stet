// The screen for a day that's under way.
import extra/zoomable { Zoomable }
import ../logbook
import ../rules/advice { Pick, Step }
import ../rules/coverage
import ../rules/day { Day }
import ../rules/device_clock { Slip }
import ../rules/flight { Launch }
import ../rules/forecast { Forecast }
import ../rules/plan { Seconds }
import ../words
import ./air_card { AirCard }
import ./farm_map { CoverageKey, FarmMap }
import ./flight_log { FlightLog }
import ./frame
import ./hold_card { HoldCard }
import ./launch_card { LaunchCard }
import ./planning { Verdict }
import ./rack { ChoreList, Rack }
import ./timeline { Timeline }
import ./toolbar { Toolbar }
import ./track { Track }

pub view Flying(today: Day, this_minute: Day) {
  var pick: Pick? = none
  live is_clock_wrong = logbook.clock_slip is not none
  live advised = advice.advise(today, pick: @pick, is_clock_wrong: @is_clock_wrong)
  live future = if @is_clock_wrong {
    Forecast { day: this_minute, ending: :wrong_clock }
  } else {
    forecast.forecast(this_minute)
  }

  // The buttons that launch and land are at the foot of a tall card, which then changes under them.
  task show_new_step {
    restart on today.flights.size, today.airborne is none

    if not today.flights.is_empty() or today.airborne is not none {
      Window.scroll_into_view("step")
    }
  }

  fn choose(launch: Launch?) {
    @pick = launch.map(it => Pick {
      flights_before: today.flights.size,
      field: it.field,
      battery: it.battery,
    })
  }

  <Toolbar today={today}/>
  <div class="workspace is-under-way">
    <div class="side">
      <section id="step" class="panel padded step" tabindex="-1" aria-label="Next step">
        if logbook.clock_slip is some(slip) { <ClockWarning today={today} slip={slip}/> }
        if today.airborne is none and coverage.unjoined_strip(today) is some(strip) {
          <p class="alert warning unjoined" role="status">{words.unjoined(strip)}</p>
        }
        match @advised.step {
          :fly(launch) => <LaunchCard today={today} launch={launch} on.pick={choose(value)}/>
          :flying(launch) => <AirCard key={today.flights.size} today={today} launch={launch}/>
          :hold(hold) => {
            next = @future.day.flights.get(today.flights.size)?.launch
            <HoldCard
              today={today}
              hold={hold}
              has_chores={not @advised.chores.is_empty()}
              next={next}
              on.pick={choose(value)}
            />
          }
        }
        <ChoreList today={today} chores={@advised.chores}/>
      </section>
      if @advised.step is not :hold(:finished) and not @is_clock_wrong {
        <Verdict future={@future} way_out={way_out(logbook.is_rehearsal)}/>
      }
    </div>
    <div class="stage">
      <Rack today={today} chores={@advised.chores}/>
      <ProgressMap today={this_minute} step={@advised.step} now={today.now}/>
      <Timeline today={@future.day} now={today.now}/>
    </div>
  </div>
  if not today.flights.is_empty() { <FlightLog today={this_minute} is_under_way={true}/> }
}

view ClockWarning(today: Day, slip: Slip) {
  <p class="alert danger" role="alert">
    match slip {
      :set_back(time) => {
        "This device's clock says {words.clock(time)}, which is {words.duration(today.now - time)} "
        "before the day's last step, at {words.clock(today.now)}."
      }
      :new_zone(time) => {
        "This device's time zone has changed. Its clock says {words.clock(time)}, and the day's says "
        "{words.clock(today.now)}."
      }
    }
    if today.airborne is not none {
      " This flight's times can't be trusted. Record its landing, then end the day and plan the next."
    }
  </p>
}

table way_out(is_rehearsal: Bool) -> Str {
  true  => "undo it, or stop rehearsing and forget that battery's earlier flights, under Batteries"
  false => "end the day, plan the next, and forget that battery's flights, under Batteries"
}

view ProgressMap(today: Day, step: Step, now: Seconds) {
  live fitted = frame.around(today.plan.fields)

  <div class="panel map-panel">
    <Zoomable label="Map">
      <FarmMap today={today} frame={@fitted} label="The strips covered so far">
        if step is :fly(launch) | :flying(launch) {
          <Track launch={launch} frame={@fitted} now={now}/>
        }
      </FarmMap>
    </Zoomable>
    <CoverageKey/>
  </div>
}
