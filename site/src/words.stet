// How the page puts things.

pub fn in_liters(liters: Int) -> Text { "{liters.with_commas()} L" }
