6 panels over 365 days, from 2025-10-01 to 2026-09-30
Logged humidity: 22% to 68%

Joints at risk: 5 of 6
  left side      may split: over its strain limit on 2025-11-10, and peaks at 192% of it
                 is crushed by its frame, and stays up to 1.2 mm narrower
  top            may split: over its strain limit on 2026-01-08, and peaks at 103% of it
  backboard      opens a gap of up to 2.0 mm, first on 2025-10-28
  drawer side    binds, first on 2026-06-07
                 is crushed by its frame, and stays up to 0.3 mm narrower
  drawer bottom  is crushed by its frame, and stays up to 0.1 mm narrower

Clearance that each joint needs to move freely, in mm
  panel          joint     to swell  has  to shrink  has  of strain limit
  left side      fixed          3.1  0.0        8.3  0.0             192%
  top            fixed          1.7  0.0        5.1  0.5             103%
  backboard      floating       1.9  3.0        4.0  2.0                -
  door panel     floating       1.0  1.5        2.7  4.0                -
  drawer side    floating       1.4  0.3        3.3  5.0                -
  drawer bottom  fixed          1.8  0.0        3.9  1.5              63%

Recommended humidity: 43% to 61%
  Below 43%, left side is at risk of splitting.
  Above 61%, left side is at risk of being crushed.
  The logged room is too dry on 178 days, and too damp on 44 days.
  Replayed within this range, the log keeps every panel under its strain limit.
  Careful: keep to this range from the first day. Once crushed, a panel may split inside it.

Joints still at risk within that range: 1 of 6
  drawer side  binds, first on 2026-06-07
