// Briefs that several modules' tests share.
import ./brief { Brief }

pub const scooter_json: Str = embed "../examples/scooter.json"

pub fn scooter() -> Brief { brief.parse(scooter_json) }
