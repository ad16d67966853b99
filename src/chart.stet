// A chart lists the lights as they were when the harbor master issued it.

import json { Json }
import ./light { Light }

pub data Chart is Json { edition: Int, issued_on_day: Int, lights: List<Light> }

// What ships carry until there's a newer chart. It has the coast, and no lights.
pub fn old_survey() -> Chart { Chart { edition: 0, issued_on_day: 0, lights: [] } }
