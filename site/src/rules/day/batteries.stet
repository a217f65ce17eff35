// The batteries' moves on the ground: charging, being read and being set aside.
part of day

// The batteries that haven't been set aside.
pub fn Day.fit_batteries(self) -> List<Size> {
  between(0, @packs.size).filter(battery => @packs[battery].place != :set_aside)
}

pub fn Day.likely_charge(self, battery: Size) -> Percent {
  @packs[battery].likely_charge(@plan.gear, @now)
}

pub fn Day.free_bays(self) -> Size { @plan.gear.bays - @packs.count(pack => pack.is_charging()) }

pub fn Day.put_on_charge(edit self, battery: Size) {
  spec before = old @packs[battery]
  claim succeeds
    == (before.place == :shelf
      and before.cool_at <= @now
      and (old @packs).count(pack => pack.is_charging()) < @plan.gear.bays)
  claim if succeeds { @packs[battery].place == :charger(@now) } else { identical(self, old self) }

  // The harm, from the battery's side: it has been out of the aircraft for the whole cooling time.
  claim if succeeds {
    @airborne?.battery != battery and every flown in @flights {
      flown.launch.battery != battery or @now - flown.landed_at >= @plan.gear.cooling_minutes * 60
    }
  }

  if @packs[battery].place != :shelf { fail Refusal.not_on_shelf }
  if @now < @packs[battery].cool_at { fail Refusal.still_warm }
  if @free_bays() == 0 { fail Refusal.no_free_bay }
  @packs[battery].place = :charger(@now)
}

// The flight that a reading would put right: the battery's last, if it landed with more than that,
// and hasn't gone on charge or flown since.
pub fn Day.flight_revised_by(self, battery: Size, charge: Percent) -> Size? {
  position = try @flights.find_last_where(it => it.launch.battery == battery)
  (flown, pack) = (@flights[position], @packs[battery])
  has_charged =
    pack.is_charging() or @charges.any(it => it.battery == battery and it.from > flown.landed_at)

  // A launch that was undone may have flown, and all that it leaves is a later cooling time.
  has_flown = pack.place == :aircraft or pack.cool_at > flown.landed_at + @plan.gear.cooling_time()
  if charge < flown.report.charge_left and not has_charged and not has_flown {
    position
  } else {
    none
  }
}

// The flight that a reading puts right has it as its charge left, and nothing else in the log
// changes.
pub spec fn Day.has_logged_reading(self, battery: Size, charge: Percent, before: Day) -> Bool {
  @flights.size == before.flights.size and every at, flown in @flights {
    was = before.flights[at]
    is_revised = before.flight_revised_by(battery, charge) == at
    flown.launch == was.launch
      and flown.landed_at == was.landed_at
      and flown.report
        == (if is_revised { Report { ..was.report, charge_left: charge } } else { was.report })
  }
}

// The pilot has the battery in hand, and says what it holds. So it ends up on the shelf, even if it
// was charging or set aside, and the reading may put its last flight right.
pub fn Day.take_reading(edit self, battery: Size, charge: Percent) {
  claim fails == (old @packs[battery].place == :aircraft)
  claim @packs[battery].cool_at == old @packs[battery].cool_at
  claim if succeeds {
    @packs[battery].charge == charge
      and @packs[battery].place == :shelf
      and every other, pack in old @packs { other == battery or @packs[other] == pack }
      and @has_logged_reading(battery, charge, old self)
  }

  claim if fails { identical(self, old self) }

  // The harm: a reading makes a flight look lighter than it was, or changes another battery's.
  claim every at, was in old @flights {
    left = @flights[at].report.charge_left
    left == was.report.charge_left
      or (was.launch.battery == battery and left < was.report.charge_left)
  }

  if @packs[battery].place == :aircraft { fail Refusal.in_the_air }
  if @flight_revised_by(battery, charge) is some(at) { @flights[at].report.charge_left = charge }
  @return_to_shelf(battery)
  @packs[battery].charge = charge
}

// If it comes off the charger, the day notes how long it was on.
fn Day.return_to_shelf(edit self, battery: Size) {
  proved require @packs[battery].place != :aircraft

  if @packs[battery].place is :charger(since) {
    @charges.push(Charge { battery, from: since, until: @now })
  }

  @packs[battery].place = :shelf
}

// The battery is unfit to use, until a new reading brings it back.
pub fn Day.set_aside(edit self, battery: Size) {
  spec before = old @packs[battery]
  claim succeeds == (before.place == :shelf)
  claim if succeeds { @packs[battery] == Pack { ..before, place: :set_aside } }
  claim every other, pack in old @packs { (succeeds and other == battery) or @packs[other] == pack }
  claim identical(self, Day { ..old self, packs: @packs })

  if @packs[battery].place != :shelf { fail Refusal.not_on_shelf }
  @packs[battery].place = :set_aside
}
