// Reads sewer inspection logs, and rewrites surveys made from opposite ends of a pipe as one log.

// A panic would stop the county's program, so each index and sum has to be proved.
must only panic explicitly

// So would a loop that never ends.
must terminate

import ./src/codes
import ./src/combining
import ./src/condition
import ./src/observation { Observation }
import ./src/reading
import ./src/rows
import ./src/survey { Pipe, Survey }
import ./src/writing

// Returns the pipe's name, manholes and length.
export fn pipe_of(survey: Survey) -> Pipe { survey.pipe }

// Lends the survey's observations, in the order that its log opens them. Those of a reversed or
// combined survey aren't in order of distance.
export fn observations_of(survey: Survey) -> [Observation] { survey.observations }
