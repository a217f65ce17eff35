// The screen for a day that's under way.
import extra/zoomable { Zoomable }
import ../logbook
import ../rules/advice { Pick, Step }
import ../rules/briefing
import ../rules/coverage
import ../rules/day { Day }
import ../rules/flight { Launch }
import ../rules/plan { Seconds }
import ../words
import ./air_card { AirCard }
import ./farm_map { CoverageKey, FarmMap }
import ./flight_log { FlightLog }
import ./frame
import ./hold_card { HoldCard }
import ./launch_card { LaunchCard }
import ./planning { Verdict }
import ./rack { ChoreList, Rack }
import ./timeline { Timeline }
import ./toolbar { Toolbar }
import ./track { Track }
import ./wrong_clock { ClockWarning, WrongClockCard }

pub view Flying(today: Day, this_minute: Day) {
  var pick: Pick? = none
  live advised = briefing.advise(today, logbook.clock_slip, @pick)
  live chores = @advised?.chores else []
  live future = briefing.look_ahead(this_minute, logbook.clock_slip)

  // The buttons that launch and land are at the foot of a tall card, which then changes under them.
  task show_new_step {
    restart on today.flights.size, today.airborne is none

    if not today.flights.is_empty() or today.airborne is not none {
      Window.scroll_into_view("step")
    }
  }

  fn choose(launch: Launch?) {
    @pick = launch.map(it => Pick {
      flights_before: today.flights.size,
      field: it.field,
      battery: it.battery,
    })
  }

  <Toolbar today={today}/>
  <div class="workspace is-under-way">
    <div class="side">
      <section id="step" class="panel padded step" tabindex="-1" aria-label="Next step">
        if logbook.clock_slip is some(slip) { <ClockWarning today={today} slip={slip}/> }
        if today.airborne is none and coverage.unjoined_strip(today) is some(strip) {
          <p class="alert warning unjoined" role="status">{words.unjoined(strip)}</p>
        }
        match @advised?.step {
          some(:fly(launch)) => <LaunchCard today={today} launch={launch} on.pick={choose(value)}/>
          some(:flying(launch)) => <AirCard key={today.flights.size} today={today} launch={launch}/>
          some(:hold(hold)) => <HoldCard
            today={today}
            hold={hold}
            has_chores={not @chores.is_empty()}
            next={@future?.day.flights.get(today.flights.size)?.launch}
            on.pick={choose(value)}
          />
          none => <WrongClockCard/>
        }
        <ChoreList today={today} chores={@chores}/>
      </section>
      if @future is some(future) and @advised?.step is not some(:hold(:finished)) {
        <Verdict future={future} way_out={way_out(logbook.is_rehearsal)}/>
      }
    </div>
    <div class="stage">
      <Rack today={today} chores={@chores}/>
      <ProgressMap today={this_minute} step={@advised?.step} now={today.now}/>
      <Timeline today={@future?.day else this_minute} now={today.now}/>
    </div>
  </div>
  if not today.flights.is_empty() { <FlightLog today={this_minute} is_under_way={true}/> }
}

table way_out(is_rehearsal: Bool) -> Str {
  true  => "undo it, or stop rehearsing and forget that battery's earlier flights, under Batteries"
  false => "end the day, plan the next, and forget that battery's flights, under Batteries"
}

view ProgressMap(today: Day, step: Step?, now: Seconds) {
  live fitted = frame.around(today.plan.fields)

  <div class="panel map-panel">
    <Zoomable label="Map">
      <FarmMap today={today} frame={@fitted} label="The strips covered so far">
        if step is some(:fly(launch) | :flying(launch)) {
          <Track launch={launch} frame={@fitted} now={now}/>
        }
      </FarmMap>
    </Zoomable>
    <CoverageKey/>
  </div>
}
