// Reads sewer inspection logs, and rewrites surveys made from opposite ends of a pipe as one log.

// A panic would stop the county's program, so each index and sum has to be proved.
must only panic explicitly
