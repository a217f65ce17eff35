// What the device says the time is. The rules never read it themselves.
import ./plan { Seconds }

pub data DeviceClock { moment: Moment, utc_offset_minutes: Int }

// How the device's clock has parted from a real day's, and the time of day that it now gives.
pub type Slip = set_back(device_time: Seconds) | new_zone(device_time: Seconds)

// The time of day of any moment, in the device's zone.
pub fn DeviceClock.time_of_day(self, moment: Moment) -> Seconds {
  (moment.seconds() + @utc_offset_minutes * 60).floor_mod(24 * 3600)
}
