// The weather, which is chosen before a game and lasts for all of it.

pub type Weather = fair | gale | rain | frost

// What WEATHER says. In bad weather, the opening says it too.
pub table Weather.report(self) -> Str {
  :fair  => "It's a lovely morning, for those on the footpath."
  :gale  => "It's blowing a gale. Whatever you throw will come straight back, so a tool has to be stiff enough to hold out."
  :rain  => "It's pouring. Wet knots and lashings lose a third of their strength, everything sinks fast, and a hole starts to fill as soon as you stop digging."
  :frost => "There's a hard frost. The mud holds tighter and is too hard to dig, but nothing sinks. The gate and the tow bar are glazed, and no hook will grip more than 10kg on them."
}
