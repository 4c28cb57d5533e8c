// How quantities other than millimeters are written.

pub fn degrees(tenths: Int) -> Text { "{(F64(tenths) / 10).to_fixed(1)}°" }

pub fn percent(thousandths: Int) -> Text { "{(F64(thousandths) / 10).to_fixed(1)}%" }

// This rounds up, since it says how much cloth to buy.
pub fn meters(millimeters: Int) -> Text { "{(F64(millimeters.ceil_div(10)) / 100).to_fixed(2)} m" }

pub fn square_meters(area: Int) -> Text { "{(F64(area) / 1_000_000).to_fixed(2)} m²" }

expect degrees(-5) == "-0.5°" and percent(270) == "27.0%"
expect meters(3151) == "3.16 m" and square_meters(2_160_000) == "2.16 m²"
