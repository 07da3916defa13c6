// Typical properties of furniture woods and finishes. A list of panels can override a wood's.
import ./panel { Limit }

// How the board was sawn. Wood moves about twice as far along its growth rings as across them.
pub type Cut = flat | rift | quarter

// `radial` and `tangential` are the percent of its width that a board gains for each percent of
// moisture. `diffusivity` is across the grain, in square mm an hour, and is lower in denser wood.
pub table Wood | radial: F64 | tangential: F64 | diffusivity: F64 {
  ash          | 0.169       | 0.274           | 0.25
  beech        | 0.190       | 0.431           | 0.25
  birch        | 0.256       | 0.338           | 0.25
  cherry       | 0.126       | 0.248           | 0.3
  elm          | 0.144       | 0.338           | 0.3
  lime         | 0.230       | 0.330           | 0.45
  mahogany     | 0.172       | 0.238           | 0.3
  maple        | 0.165       | 0.353           | 0.25
  oak          | 0.180       | 0.365           | 0.2
  pine         | 0.130       | 0.260           | 0.45
  poplar       | 0.158       | 0.289           | 0.4
  spruce       | 0.148       | 0.263           | 0.5
  teak         | 0.101       | 0.186           | 0.15
  walnut       | 0.190       | 0.274           | 0.25
}

pub fn Wood.swelling(self, cut: Cut) -> F64 {
  match cut {
    :flat => @tangential
    :rift => (@radial + @tangential) / 2.0
    :quarter => @radial
  }
}

// Across the grain, most woods yield and break at about the same strains.
pub const usual_crush_limit: Limit = 4000
pub const usual_strain_limit: Limit = 9000

// `conductance` is how readily water crosses the face from still air, in mm an hour.
pub table Finish | conductance: F64 {
  bare           | 1.8
  wax            | 0.4
  oil            | 0.2
  veneer         | 0.1
  shellac        | 0.03
  varnish        | 0.018
  paint          | 0.012
}
