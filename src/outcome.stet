// How a run ended, with a script or without.
import ./audit { Violation }
import ./cluster { Cluster, Tick }
import ./script { Line }

pub data Outcome {
  cluster: Cluster,         // As the run left it.
  transcript: Transcript?,  // Only a script has one.
  violation: Violation?,    // The broken rule that ended the run, if one did.
}

pub data Transcript {
  lines: List<Line>,
  answers: List<Text>,  // One for each line, up to where a broken rule ended the run.
  // The line that was running at each tick that the ancestry may name.
  line_numbers: Map<Tick, Size>,
}
