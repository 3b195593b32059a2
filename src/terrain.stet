// The hazards that are really there in one trial, and which of them the camera can see.
import random
import ./mission { Amount, Hazard, Mission }
import ./moon { Vector }

// A hazard that reaches into several sites is placed once for each.
data Placed { hazard: Hazard, site: Int, center: Vector, is_overlooked: Bool }

pub type Terrain { hazards: List<Placed>, camera_range_m: Amount }

// Each hazard here is one that the mission lists, and that reaches its site.
pub spec fn Terrain.is_from(self, plan: Mission) -> Bool {
  every placed in @hazards {
    plan.sites.get(placed.site) is some(site) and any owner in plan.sites {
      any hazard in owner.hazards {
        identical(hazard, placed.hazard) and site.is_reached_by(hazard, owner)
      }
    }
  }
}

// Whether a hazard that reaches into this site is visible from this altitude.
pub spec fn could_show_hazard(plan: Mission, index: Int, altitude_m: F64) -> Bool {
  plan.sites.get(index) is some(site) and any owner in plan.sites {
    any hazard in owner.hazards {
      site.is_reached_by(hazard, owner) and altitude_m < hazard.visible_below_m
    }
  }
}

pub fn Terrain.new(plan: Mission, seed: i128) -> Terrain {
  claim result.is_from(plan)

  var rng = random.new(seed)
  camera = plan.errors.hazard_camera
  var hazards = List<Placed>()
  for owner in plan.sites {
    for hazard in owner.hazards {
      is_there = rng.float() < hazard.chance
      is_overlooked = rng.float() < camera.miss_chance
      if not is_there { continue }
      for index, site in plan.sites {
        if site.is_reached_by(hazard, owner) {
          hazards.push(Placed {
            hazard,
            site: index,
            center: owner.center_of(hazard),
            is_overlooked,
          })
        }
      }
    }
  }

  Terrain { hazards, camera_range_m: camera.range_m }
}

fn Placed.distance_m(self, position: Vector) -> F64 {
  moon.ground_offset(@center, position).length()
}

// This is zero from anywhere over the hazard.
fn Placed.distance_to_edge_m(self, position: Vector) -> F64 {
  to_center_m = @distance_m(position)
  if to_center_m <= @hazard.radius_m { 0.0 } else { to_center_m - @hazard.radius_m }
}

// It's right under this position, near enough to be visible, and not one that the camera overlooks.
spec fn Placed.is_in_plain_view(self, position: Vector) -> Bool {
  moon.ground_offset(@center, position).length() <= @hazard.radius_m
    and position.z < @hazard.visible_below_m
    and not @is_overlooked
}

pub fn Terrain.sites_with_visible_hazards(self, position: Vector) -> List<Int> {
  // From too high up, the camera gives nothing away.
  claim every site in result {
    any placed in @hazards {
      placed.site == site and position.z < placed.hazard.visible_below_m
    }
  }

  claim every plan: Mission {
    if @is_from(plan) {
      every site in result { could_show_hazard(plan, site, position.z) }
    }
  }

  // Whatever its range, it sees a hazard that's in plain view.
  claim every placed in @hazards {
    if placed.is_in_plain_view(position) { result.has(placed.site) }
  }

  var sites = List<Int>()
  for at, placed in @hazards {
    invariant every done in @hazards[..at] {
      if done.is_in_plain_view(position) { sites.has(done.site) }
    }

    if position.z < placed.hazard.visible_below_m
        and not placed.is_overlooked
        and placed.distance_to_edge_m(position) <= @camera_range_m {
      sites.push(placed.site)
    }
  }

  sites
}

// Returns the name of a hazard that's under this position, whether or not it was seen.
pub fn Terrain.hazard_at(self, position: Vector) -> Text? {
  claim (result is not none) == any placed in @hazards {
    moon.ground_offset(placed.center, position).length() <= placed.hazard.radius_m
  }

  @hazards.first_where(placed => placed.distance_m(position) <= placed.hazard.radius_m)?.hazard.name
}
