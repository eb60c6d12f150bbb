// The names and figures that the page shows.

pub fn girder_letter(number: Size) -> Text { "{Char(u8('A' + number))}" }
