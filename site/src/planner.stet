// The plan that's on the page, and the ways to change it.
import storage
import ./rules/examples { Example }
import ./rules/gear { Gear }
import ./rules/outlook

live saved = storage.slot("plan", Example.deep_seahorse.plan(Gear {}))

pub live plan = @saved.value
pub live forecast = outlook.of(@plan)
