// How figures are written, so that they read the same on every screen.
import locale
import ../../share/units { Meters, Tonnes }

pub fn tonnes(weight: Tonnes) -> Text { "{locale.number(weight, decimals: 2)} t" }
pub fn meters(length: Meters) -> Text { "{locale.number(length, decimals: 2)} m" }
