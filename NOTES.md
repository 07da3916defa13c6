# Notes

## Open questions
- **Should the range hold only for the logged year?** The brief asks for a replay. A range that's
  tuned to one year's weather can split a panel in a longer winter, so the range also has to be safe
  for any weather inside it. That makes it narrower than the replay alone would allow.
- **Which strain has the limit?** It's taken to be stretching, which splits wood. Squeezing has a
  threshold of its own, past which the panel is crushed for good.

## Rules that must always hold
1. The first day that a panel exceeds its strain limit is the day that a plain simulation gives,
   whichever other panels are on the list.
2. A panel with room to move carries no stress from its frame.
3. A humidity range is recommended only after a replay within it keeps every panel under its limit.
4. An owner who stays inside the recommended range never splits or crushes a panel, whatever the
   weather does there.
5. A joint that's given the clearance that the report asks for doesn't bind, gap or strain its panel
   in the logged year.
6. A mistake in the list or the log is refused with its line, and never turned into a forecast.
