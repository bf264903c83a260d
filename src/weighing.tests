// What the tests of sag share.
import ./boards { Parts }
import ./design { Design }
import ./geometry { Length }
import ./sag { Estimate }
import ./things { Thing }

pub fn sags(design: Design) -> List<Estimate> { sag.estimates(design, Parts(design).boards) }

pub fn fifty_kg(width: Length) -> Thing {
  Thing { name: "Load", count: 1, width, height: 100, depth: 100, weight: 50 }
}

// `tolerance` is a share of what's wanted.
pub fn is_near(found: F64?, wanted: F64, tolerance: F64 = 1e-6) -> Bool {
  found is some(value) and (value - wanted).abs() <= wanted * tolerance
}
