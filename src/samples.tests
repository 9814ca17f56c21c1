// Briefs and parts that several modules' tests share.
import ./brief { Brief }
import ./demands { GearDemands }
import ./teeth { Pair, Teeth }

pub const scooter_json: Str = embed "../examples/scooter.json"

pub fn scooter() -> Brief { brief.parse(scooter_json) }

pub fn pair(driver: Teeth, driven: Teeth) -> Pair { Pair { driver, driven } }

// The demand that a gear, counted from 1, keeps these teeth.
pub fn kept(gear: Int, teeth: Pair) -> GearDemands { GearDemands { gear, keep: teeth } }

// The example, with this JSON as its demands.
pub fn demanding_json(demands: Str) -> Text {
  scooter_json.replace(`"min_teeth"`, "\"demands\": {demands}, \"min_teeth\"")
}

pub fn demanding(demands: Str) -> Brief { brief.parse(demanding_json(demands)) }

// Gives every gear the same pool.
pub fn same_for_all(brief: Brief, pairs: [Pair]) -> List<[Pair]> {
  List.filled(brief.speeds_kmh.size, pairs)
}
