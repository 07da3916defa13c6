// The lists and logs that the tests share.
pub const headings =
  "name,wood,cut,width_mm,thickness_mm,front,back,joint,swell_room_mm,shrink_room_mm,measured_at_rh"

// These are for panels that give their own numbers in place of a wood and a cut.
pub const headings_without_wood = "name,swelling,diffusivity,width_mm,thickness_mm,front,back,joint,swell_room_mm,shrink_room_mm,measured_at_rh"

// Boards this thin settle within the hour, so the expected figures can be worked out by hand. Wood
// holds 6.170% water at 30% humidity, 9.243% at 50% and 13.089% at 70%.
pub const thin_boards = """
  {headings_without_wood}
  glued,0.3,1,1000,0.1,bare,bare,fixed,0,0,50
  nailed,0.1,1,1000,0.1,bare,bare,fixed,0,0,50
  tight,0.3,1,100,0.1,bare,bare,floating,1,0.25,50
  loose,0.3,1,100,0.1,bare,bare,floating,5,5,50
  """

pub const cabinet = """
  {headings}
  side,oak,flat,480,14,wax,bare,fixed,0,0,42
  front panel,beech,flat,300,10,bare,bare,floating,0.5,3,42
  thick lid,oak,flat,400,60,paint,paint,floating,1.8,6,42
  backboard,pine,flat,300,8,bare,bare,floating,5,3,42
  plinth,oak,flat,350,45,varnish,varnish,fixed,0,0,42
  heavy door,oak,flat,400,60,paint,paint,floating,3.5,6,42
  """

pub const chest = """
  {headings}
  left side,oak,flat,480,14,veneer,bare,fixed,0,0,55
  backboard,pine,flat,300,8,bare,bare,floating,3,1.5,55
  drawer side,oak,flat,180,10,bare,bare,floating,0.6,5,55
  """

pub const dust_board = """
  {headings}
  dust board,pine,flat,400,3,bare,bare,floating,3,2,50
  """

pub const left_side = """
  {headings}
  left side,oak,flat,480,14,veneer,bare,fixed,0,0,55
  """

pub const five_days = """
  time,humidity
  2027-01-01,50
  2027-01-02,70
  2027-01-05,30
  """

// Its winter comes before its summer.
pub const from_october = """
  time,humidity
  2025-10-01,50
  2025-11-01,40
  2025-12-01,34
  2026-01-01,32
  2026-02-01,33
  2026-03-01,38
  2026-04-01,46
  2026-05-01,55
  2026-06-01,64
  2026-07-01,70
  2026-08-01,70
  2026-09-01,62
  2026-09-30,55
  """

// The same year in fewer readings, and a little drier.
pub const sparse_year = """
  time,humidity
  2025-10-01,50
  2025-11-15,38
  2026-01-01,30
  2026-03-15,44
  2026-05-15,58
  2026-07-01,68
  2026-09-01,60
  2026-09-30,54
  """
