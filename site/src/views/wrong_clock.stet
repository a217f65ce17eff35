// What the page says while the device's clock disagrees with the day's.
import ../rules/day { Day }
import ../rules/device_clock { Slip }
import ../words
import ./hold_card { OnTheGround }

pub view ClockWarning(today: Day, slip: Slip) {
  <p class="alert danger" role="alert">
    match slip {
      :set_back(time) => {
        "This device's clock says {words.clock(time)}, which is {words.duration(today.now - time)} "
        "before the day's last step, at {words.clock(today.now)}."
      }
      :new_zone(time) => {
        "This device's time zone has changed. Its clock says {words.clock(time)}, and the day's says "
        "{words.clock(today.now)}."
      }
    }
    if today.airborne is not none {
      " This flight's times can't be trusted. Record its landing, then end the day and plan the next."
    }
  </p>
}

pub view WrongClockCard() {
  <OnTheGround
    title="The clock has changed"
    reason="No flight is offered. End the day, and plan the next."
  />
}
