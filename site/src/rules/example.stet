// The farm that's shown on a first visit.
import ./plan { Battery, Field, Gear, Light, Plan, Weather, Wind }

pub const farm = Plan {
  fields: [
    Field {
      id: 1,
      name: "Long Acre",
      length: 640,
      width: 660,
      heading: 10,
      east: -400,
      north: 420,
    },
    Field {
      id: 2,
      name: "Mill Field",
      length: 480,
      width: 660,
      heading: 10,
      east: 380,
      north: 250,
    },
    Field {
      id: 3,
      name: "Brook Meadow",
      length: 760,
      width: 300,
      heading: 100,
      east: 360,
      north: -290,
    },
    Field {
      id: 4,
      name: "Church Piece",
      length: 400,
      width: 480,
      heading: 10,
      east: -450,
      north: -180,
    },
  ],
  batteries: [
    Battery { id: 5, name: "A", minutes: 24, charge: 100 },
    Battery { id: 6, name: "B", minutes: 24, charge: 100 },
    Battery { id: 7, name: "C", minutes: 21, charge: 100 },
  ],
  gear: Gear {
    airspeed: 10,
    spacing: 30,
    reserve: 20,
    cooling_minutes: 15,
    charging_minutes: 55,
    bays: 2,
  },
  weather: Weather {
    wind: Wind { speed: 3, from: 250 },
    light: Light { from: 10 * 60, until: 15 * 60 },
  },
}
