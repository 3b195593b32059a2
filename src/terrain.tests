import vectors { vec3 }
import ./samples

// Bela is at (120, 90), so this pit's center is at (130, 85).
fn with_pit(chance: mission.Chance, miss_chance: mission.Chance, seed: Int = 1) -> Terrain {
  var plan = samples.perfect()
  plan.sites[1].hazards = [
    Hazard {
      name: "pit",
      downrange_m: 10.0,
      crossrange_m: -5.0,
      radius_m: 4.0,
      visible_below_m: 50.0,
      chance,
    },
  ]
  plan.errors.hazard_camera = mission.HazardCamera { range_m: 100.0, miss_chance }
  Terrain(plan, seed)
}

const over_pit = vec3(130.0, 85.0, 10.0)

test "a hazard is seen only from low down and nearby" {
  terrain = with_pit(1.0, 0.0)  // The pit's near edge is at 126 m.
  expect terrain.sites_with_visible_hazards(vec3(26.1, 85.0, 49.9)) == [1]
  expect terrain.sites_with_visible_hazards(vec3(26.1, 85.0, 50.0)) == []
  expect terrain.sites_with_visible_hazards(vec3(25.9, 85.0, 49.9)) == []
}

test "a hazard that's overlooked is still there, and one that's absent isn't" {
  expect with_pit(1.0, 1.0).sites_with_visible_hazards(over_pit) == []
  expect with_pit(1.0, 1.0).hazard_at(vec3(130.0, 81.0, 0.0)) == "pit"
  expect with_pit(1.0, 1.0).hazard_at(vec3(130.0, 80.9, 0.0)) is none
  expect with_pit(0.0, 0.0).hazard_at(over_pit) is none
}

test "hazards are there, and are overlooked, as often as the mission says" {
  terrains = List.filled_by(1000, seed => with_pit(0.4, 0.25, seed))
  expect 350 < terrains.count(terrain => terrain.hazard_at(over_pit) is not none) < 450
  expect 255 < terrains.count(terrain => terrain.sites_with_visible_hazards(over_pit) == [1]) < 345
}

test "every hazard of every site is there, and is seen from its own height" {
  var plan = samples.perfect()
  for index, edit site in plan.sites {
    site.hazards = List.filled_by(3, i => Hazard {
      name: "{index}.{i}",
      downrange_m: mission.Offset(10.0 * F64(i)),
      radius_m: 4.0,
      visible_below_m: mission.Amount(F64(100 * index + 10 * i + 10)),
    })
  }

  terrain = Terrain(plan, 1)
  for index, site in plan.sites {
    for hazard in site.hazards {
      center = site.center() + vec3(hazard.downrange_m, 0.0, 0.0)
      expect terrain.hazard_at(center) == hazard.name
    }

    top_m = F64(100 * index + 30)
    expect terrain.sites_with_visible_hazards(site.center() + vec3(0.0, 0.0, top_m - 0.1))
      .has(index)
    expect not terrain.sites_with_visible_hazards(site.center() + vec3(0.0, 0.0, top_m)).has(index)
  }
}

test "a hazard is reported at each site that it reaches into, and at no other" {
  // Bela's edge is 125 m from Asha's center.
  (radius_m, sites) = each((124.9, [0][..]), (125.1, [0, 1][..]))
  terrain = Terrain(samples.with_crater(samples.perfect(), 0, 50.0, mission.Positive(radius_m)), 1)
  expect terrain.sites_with_visible_hazards(vec3(0.0, 0.0, 10.0)) == sites
}
