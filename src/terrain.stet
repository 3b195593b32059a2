// The hazards that are really there in one trial, and which of them the camera can see.
import random
import vectors { vec3 }
import ./mission { Amount, Hazard, Mission }
import ./moon { Vector }

data Placed { hazard: Hazard, site: Int, center: Vector, is_overlooked: Bool }

pub type Terrain { hazards: List<Placed>, camera_range_m: Amount }

// Each hazard here is one that the mission lists for its site.
pub spec fn Terrain.is_from(self, plan: Mission) -> Bool {
  every placed in @hazards {
    plan.sites.get(placed.site) is some(site)
      and any hazard in site.hazards { identical(hazard, placed.hazard) }
  }
}

pub fn Terrain.new(plan: Mission, seed: i128) -> Terrain {
  claim result.is_from(plan)

  var rng = random.new(seed)
  camera = plan.errors.hazard_camera
  var hazards = List<Placed>()
  for index, site in plan.sites {
    for hazard in site.hazards {
      is_there = rng.float() < hazard.chance
      is_overlooked = rng.float() < camera.miss_chance
      center = site.center() + vec3(hazard.downrange_m, hazard.crossrange_m, 0.0)
      if is_there {
        hazards.push(Placed { hazard, site: index, center, is_overlooked })
      }
    }
  }

  Terrain { hazards, camera_range_m: camera.range_m }
}

fn Placed.distance_m(self, position: Vector) -> F64 {
  moon.ground_offset(@center, position).length()
}

// This is zero from anywhere over the hazard.
fn Placed.distance_to_edge_m(self, position: Vector) -> F64 {
  to_center_m = @distance_m(position)
  if to_center_m <= @hazard.radius_m { 0.0 } else { to_center_m - @hazard.radius_m }
}

// It's right under this position, near enough to be visible, and not one that the camera overlooks.
spec fn Placed.is_in_plain_view(self, position: Vector) -> Bool {
  moon.ground_offset(@center, position).length() <= @hazard.radius_m
    and position.z < @hazard.visible_below_m
    and not @is_overlooked
}

pub fn Terrain.sites_with_visible_hazards(self, position: Vector) -> List<Int> {
  // From too high up, the camera gives nothing away.
  claim every site in result {
    any placed in @hazards {
      placed.site == site and position.z < placed.hazard.visible_below_m
    }
  }

  // Whatever its range, it sees a hazard that's in plain view.
  claim every placed in @hazards {
    if placed.is_in_plain_view(position) { result.has(placed.site) }
  }

  var sites = List<Int>()
  for at, placed in @hazards {
    invariant every done in @hazards[..at] {
      if done.is_in_plain_view(position) { sites.has(done.site) }
    }

    if position.z < placed.hazard.visible_below_m
        and not placed.is_overlooked
        and placed.distance_to_edge_m(position) <= @camera_range_m {
      sites.push(placed.site)
    }
  }

  sites
}

// Returns the name of a hazard that's under this position, whether or not it was seen.
pub fn Terrain.hazard_at(self, position: Vector) -> Text? {
  claim (result is not none) == any placed in @hazards {
    moon.ground_offset(placed.center, position).length() <= placed.hazard.radius_m
  }

  @hazards.first_where(placed => placed.distance_m(position) <= placed.hazard.radius_m)?.hazard.name
}
