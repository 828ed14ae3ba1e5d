# backpressure

A Stet package that chooses which compatible transfers to run in a network of queues, from observed backlogs alone.
