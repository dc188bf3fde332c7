// What the operator supplies, in the file that --setup names.
import json { Json }
import ./shape { Shape }

pub data Setup is Json { grid: Shape }
