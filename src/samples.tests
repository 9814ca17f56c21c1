// Briefs that several modules' tests share.
import ./brief { Brief }
import ./teeth { Pair, Teeth }

pub const scooter_json: Str = embed "../examples/scooter.json"

pub fn scooter() -> Brief { brief.parse(scooter_json) }

pub fn pair(driver: Teeth, driven: Teeth) -> Pair { Pair { driver, driven } }
